// How one shopper decides where to go. Nothing here knows where the stalls are.
import math { pi }
import ./aroma { Aroma }
import ./end { Both, End }
import ./floor { Cell, Floor, cell_at }
import ./nose { Whiff, sniff, underfoot }
import ./vector { Vector }

// The fewest specks in a cell that anyone can smell.
pub const faintest_scent = 20_000

// These are in cells, or radians, per tick.
const strolling_pace = 0.018
const hurrying_pace = 0.15
const sharpest_turn = 0.16

pub data Shopper {
  position: Vector,
  heading: F64,
  // Some hurry faster than others, which strings a group out along a trail.
  haste: F64 = 1.0,
  // Whose scent they're following.
  craving: End? = none,
  // Their way of wandering repeats as this grows, so it starts differently for each of them.
  distance_walked: F64 = 0.0,
}

// Turns toward where the stronger scent gets stronger, or wanders if there's nothing to smell.
pub fn Shopper.decide(edit self, aromas: Both<Aroma>) {
  claim identical(self, Shopper { ..old self, heading: @heading, craving: @craving })

  // They follow a cook if, and only if, that cook's scent is noticeable here and the stronger.
  claim every end: End {
    (@craving == end) == is_tempting(aromas.of(end), aromas.of(end.opposite()), cell_at(@position))
  }

  whiffs = @whiffs(aromas)
  @craving = more_tempting(whiffs)
  match @craving {
    some(end) => @turn_toward(whiffs.of(end).rise)
    none => @heading += 0.004 * (@distance_walked * 0.6).sin()
  }
}

// Whose scent tempts them just where they stand, which may be a step on from where they decided.
pub fn Shopper.tempted_by(self, aromas: Both<Aroma>) -> End? {
  claim every end: End {
    (result == end) == is_tempting(aromas.of(end), aromas.of(end.opposite()), cell_at(@position))
  }

  more_tempting(@whiffs(aromas))
}

fn Shopper.whiffs(self, aromas: Both<Aroma>) -> Both<Whiff> {
  Both { near: sniff(aromas.near, @position), far: sniff(aromas.far, @position) }
}

pub spec fn is_tempting(aroma: Aroma, other: Aroma, cell: Cell) -> Bool {
  aroma.at(cell) >= faintest_scent and aroma.at(cell) > other.at(cell)
}

// A shopper goes only by the scent underfoot, and can't have learned where the stalls are. Move the
// pots, change the air everywhere else, or put them down anywhere that smells the same, in any
// market, and they decide just the same.
pub proof fn decides_the_same_anywhere(
  shopper: Shopper,
  one: Both<Aroma>,
  elsewhere: Vector,
  other: Both<Aroma>,
) {
  require underfoot(one.near, shopper.position) == underfoot(other.near, elsewhere)
  require underfoot(one.far, shopper.position) == underfoot(other.far, elsewhere)
  claim identical(decided(Shopper { ..shopper, position: elsewhere }, other), Shopper {
    ..decided(shopper, one),
    position: elsewhere,
  })
}

// Swap the two aromas, and a shopper goes just the same way, but after the other cook.
pub proof fn favors_neither_cook(shopper: Shopper, aromas: Both<Aroma>, floor: Floor) {
  spec swapped = Both { near: aromas.far, far: aromas.near }
  spec usual = stepped(decided(shopper, aromas), floor)
  claim identical(stepped(decided(shopper, swapped), floor), Shopper {
    ..usual,
    craving: usual.craving?.opposite(),
  })
}

pub spec fn decided(shopper: Shopper, aromas: Both<Aroma>) -> Shopper {
  var after = shopper
  after.decide(aromas)
  after
}

// An exact tie tempts nobody, so that it favors neither cook.
fn more_tempting(whiffs: Both<Whiff>) -> End? {
  spec near_scent = whiffs.near.strength
  spec far_scent = whiffs.far.strength
  claim (result == :near) == (near_scent >= faintest_scent and near_scent > far_scent)
  claim (result == :far) == (far_scent >= faintest_scent and far_scent > near_scent)

  (near, far) = (whiffs.near.strength, whiffs.far.strength)
  if max(near, far) < faintest_scent or near == far { return none }
  if near > far { :near } else { :far }
}

fn Shopper.turn_toward(edit self, direction: Vector) {
  if direction == Vector {} { return }
  turn = (direction.angle() - @heading + pi).floor_mod(2.0 * pi) - pi
  @heading += turn.clamp(-sharpest_turn, sharpest_turn)
}

// Takes a step. Someone who meets a wall slides along it, and turns away unless a scent holds them.
pub fn Shopper.walk(edit self, floor: Floor) {
  claim if floor.is_open_at(old @position) { floor.is_open_at(@position) }
  claim identical(self, stepped(old self, floor))

  pace = if @craving is none { strolling_pace } else { hurrying_pace * @haste }
  step = Vector.at_angle(@heading) * pace
  went_across = @move_to(Vector { ..@position, x: @position.x + step.x }, floor)
  went_down = @move_to(Vector { ..@position, y: @position.y + step.y }, floor)
  @distance_walked += pace
  if @craving is not none { return }
  if not went_across { @heading = pi - @heading }
  if not went_down { @heading = -@heading }
}

// Walking leaves no room for another decision. They go the way that they were facing, at their own
// pace, and only a wall that they would have stepped into can stop them or turn them.
pub spec fn stepped(before: Shopper, floor: Floor) -> Shopper {
  is_strolling = before.craving is none
  pace = if is_strolling { strolling_pace } else { hurrying_pace * before.haste }
  goal = before.position + Vector.at_angle(before.heading) * pace
  can_go_across = floor.is_open_at(Vector { x: goal.x, y: before.position.y })
  x = if can_go_across { goal.x } else { before.position.x }
  can_go_down = floor.is_open_at(Vector { x, y: goal.y })
  y = if can_go_down { goal.y } else { before.position.y }

  bounced = if is_strolling and not can_go_across { pi - before.heading } else { before.heading }
  heading = if is_strolling and not can_go_down { -bounced } else { bounced }
  distance_walked = before.distance_walked + pace
  Shopper { ..before, position: Vector { x, y }, heading, distance_walked }
}

fn Shopper.move_to(edit self, point: Vector, floor: Floor) -> Bool {
  is_free = floor.is_open_at(point)
  if is_free { @position = point }
  is_free
}
