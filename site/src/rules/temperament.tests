import ./apiary
import ./breed { Birth }

test "daughters shift the temperament in proportion to their number" {
  elder = apiary.open_hive(:soot, :golden, 1).colony.workers[0]
  soot = Worker { ..elder, birth: Birth { id: 0, mother: :old_queen(:soot), laid_at: 0 } }
  golden = Worker { ..elder, birth: Birth { id: 1, mother: :new_queen(:golden), laid_at: 1 } }

  expect temperament_of([soot]).in_words() == "Fierce and steady"
  expect temperament_of([soot, golden]) == Temperament { gentleness: 51, curiosity: 42, pace: 45 }
  expect temperament_of([soot, golden, golden, golden]).in_words() == "Sweet and drowsy"
}
