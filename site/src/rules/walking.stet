// Where the bees choose to go. Walking changes nothing but their strides.
import math { tau }
import random { Rng }
import ./calendar { day }
import ./contact { Kind }
import ./fetching
import ./hive { Hive, smells_the_same }
import ./point { Point, polar }
import ./stride { Stride }
import ./worker { Worker }

// Bees nudge each other apart at this distance, which is close enough to stay touching.
const elbow_room = 33.0

// A bee who's fetching feels only this share of a nudge. She'd otherwise be stuck for days in the
// crowd at a door.
const errand_give = 0.1

const queen_sight = 170.0
const queen_speed = 2.0
const arrival = 20.0
const hurry = 1.4
pub const syrup_lure = 250.0

pub fn move_workers(edit hive: Hive) {
  claim smells_the_same(hive, old hive) and identical(hive.syrup, old hive.syrup)

  var rng = hive.rng
  places = hive.colony.workers.map(bee => bee.stride.at)
  is_any_laden = hive.colony.workers.any(bee => bee.has_drop)
  larders = if is_any_laden { fetching.larders_with_room(hive) } else { [] }
  for i in 0..places.size {
    errand = fetching.errand(hive, larders, hive.colony.workers[i])
    var moved = next_stride(hive, hive.colony.workers[i], errand, edit rng)
    push = if errand is none { jostle(places, i) } else { jostle(places, i) * errand_give }
    moved.at = hive.cavity.keep_inside(clear_of_queen(hive, moved.at + push))
    hive.colony.set_stride(i, moved)
  }

  hive.rng = rng
}

// A free queen goes from one empty cell to the next.
pub fn move_queen(edit hive: Hive) {
  claim smells_the_same(hive, old hive) and identical(hive.syrup, old hive.syrup)

  if hive.colony.is_queen_caged() { return }
  var rng = hive.rng
  var next = Stride { ..hive.queen.stride, was: hive.queen.stride.at }
  if next.rest > 0 {
    next.rest -= 1
  } else {
    if next.at.is_within(arrival, next.goal) { next.goal = laying_place(hive, edit rng) }
    approach(hive, edit next, next.goal, queen_speed, edit rng)
    next.at = hive.cavity.keep_inside(next.at)
  }

  hive.queen.stride = next
  hive.rng = rng
}

// The nearest of a few cells that are picked at random, and a vacant one if possible.
fn laying_place(hive: Hive, edit rng: Rng) -> Point {
  here = hive.queen.stride.at
  cells = List.filled_by(8, _ => rng.below(hive.comb.fillings.size))
  best = cells.min_by(cell => (not hive.is_vacant(cell), hive.comb.place_of(cell).distance(here)))
    else return here
  hive.comb.place_of(best)
}

fn next_stride(hive: Hive, bee: Worker, errand: Point?, edit rng: Rng) -> Stride {
  var next = Stride { ..bee.stride, was: bee.stride.at }
  if next.rest > 0 { return Stride { ..next, rest: next.rest - 1 } }

  next.resolve -= 1
  if next.resolve <= 0 {
    next.goal = hive.cavity.keep_inside(pick_goal(hive, bee, edit rng), margin: 14.0)
    next.resolve = 40 + rng.below(70)
  }

  speed = 1.6 + F64(bee.birth.traits().pace) / 45.0
  if (craving(hive, bee) else quarry(hive, bee)) is some(target) {
    approach(hive, edit next, target, hurry * speed, edit rng)
  } else {
    approach(hive, edit next, errand else next.goal, speed, edit rng)
  }

  next
}

// The syrup that a hungry bee would leave her work for. A guard won't go far.
fn craving(hive: Hive, bee: Worker) -> Point? {
  if bee.is_fed() { return none }
  nearest = try hive.syrup.min_by(spoonful => spoonful.at.distance(bee.stride.at))
  reach = if bee.job == :guard { 130.0 } else { syrup_lure }
  if nearest.at.is_within(reach, bee.stride.at) { nearest.at } else { none }
}

// A bee who rejects the queen goes after her, once there's no cage in the way.
fn quarry(hive: Hive, bee: Worker) -> Point? {
  // Her own verdict decides it. For two days she comes from anywhere, and then only from nearby.
  spec is_near = bee.stride.at.is_within(queen_sight, hive.queen.stride.at)
  spec has_noticed =
    hive.colony.released_at is some(release) and (hive.colony.now < release + 2 * day or is_near)
  claim (result is not none) == (has_noticed and not bee.accepts(hive.queen.coat))

  if hive.colony.is_queen_caged() or bee.accepts(hive.queen.coat) { return none }
  queen_at = hive.queen.stride.at
  if hive.is_holding_audience() or bee.stride.at.is_within(queen_sight, queen_at) {
    queen_at
  } else {
    none
  }
}

fn approach(hive: Hive, edit walker: Stride, goal: Point, speed: F64, edit rng: Rng) {
  if walker.at.is_within(arrival, goal) { return }
  walker.turn_toward(hive.cavity.waypoint(walker.at, goal))
  walker.heading += 0.3 * (rng.float() - 0.5)
  walker.step(speed)
}

fn pick_goal(hive: Hive, bee: Worker, edit rng: Rng) -> Point {
  // A bee who accepts the queen mostly goes back to work, and takes the scent with her.
  interest = if bee.accepts(hive.queen.coat) { 0.15 } else { 0.4 }
  queen_at = hive.queen.stride.at
  if bee.stride.at.is_within(queen_sight, queen_at) and rng.chance(interest) { return queen_at }

  // Now and then a house bee wanders off, which carries news across the hive.
  if bee.job == :house_bee and rng.chance(0.15) {
    return rng.choice(hive.cavity.sites) else bee.haunt
  }

  match bee.job {
    :guard => somewhere_near(bee.haunt, 100.0, edit rng)
    :nurse => somewhere_near(some_nursery(hive, bee.stride.at, edit rng), 75.0, edit rng)
    :house_bee => somewhere_near(bee.haunt, 170.0, edit rng)
  }
}

fn somewhere_near(place: Point, reach: F64, edit rng: Rng) -> Point {
  angle = tau * rng.float()
  place + polar(angle, reach * rng.float().sqrt())
}

// The nearer of two nurseries that are picked at random.
fn some_nursery(hive: Hive, from: Point, edit rng: Rng) -> Point {
  nurseries = hive.comb.pieces.filter(piece => piece.purpose == :nursery).map(piece => piece.at)
  rng.sample(nurseries, 2).min_by(place => place.distance(from)) else from
}

fn jostle(places: [Point], index: Int) -> Point {
  here = places[index]
  var push = Point {}
  for other in places {
    if not here.is_within(elbow_room, other) { continue }
    gap = here.distance(other)
    if gap > 0.0 { push += (here - other) * (0.4 * (elbow_room - gap) / gap) }
  }

  push
}

fn clear_of_queen(hive: Hive, place: Point) -> Point {
  queen_at = hive.queen.stride.at
  room = if hive.colony.is_queen_caged() { Kind.caged_queen.radius + 11.0 } else { 28.0 }
  if queen_at.is_within(room, place) {
    queen_at + polar(queen_at.angle_to(place), room)
  } else {
    place
  }
}
