import ./apiary
import ./breed { Birth, Mother }

test "daughters shift the temperament in proportion to their number" {
  elder = apiary.open_hive(:soot, :golden, 1).colony.workers[0]
  soot = Worker { ..elder, birth: Birth { id: 0, mother: :old_queen(:soot), laid_at: 0 } }
  golden = Worker { ..elder, birth: Birth { id: 1, mother: :new_queen(:golden), laid_at: 1 } }

  expect temperament_of([soot]).in_words() == "Fierce and steady"
  expect temperament_of([soot, golden]) == Temperament { gentleness: 51, curiosity: 42, pace: 45 }
  expect temperament_of([soot, golden, golden, golden]).in_words() == "Sweet and drowsy"
}

// The apiary's dialog promises these tempers, in its story of each hive and each queen.
test "a hive of one mother's daughters has her temperament" {
  (mother, expected) = each(
    (Mother.old_queen(:cottage), "Mild and steady"),
    (Mother.old_queen(:orchard), "Mild and drowsy"),
    (Mother.old_queen(:forest), "Fiery and steady"),
    (Mother.old_queen(:soot), "Fierce and steady"),
    (Mother.new_queen(:golden), "Sweet and drowsy"),
    (Mother.new_queen(:silver), "Mild and inquisitive"),
    (Mother.new_queen(:copper), "Fiery and restless"),
  )

  elder = apiary.open_hive(:soot, :golden, 1).colony.workers[0]
  daughter = Worker { ..elder, birth: Birth { id: 0, mother, laid_at: 0 } }
  expect temperament_of([daughter]).in_words() == expected
}
