// Where things are, as the crane's driver sees them: by bearing and distance from the mast.
//
// The arithmetic is on whole tenths of a degree and of a meter. Sines and cosines are rounded so
// that a tree at the very edge of a disturbance is inside it.

pub type Tenths = Decimal(1)

// Degrees clockwise from north.
pub type Bearing = Tenths where 0 <= it < 360, "must be from 0 to 359.9 degrees"
pub type Meters = Tenths where 0 <= it <= 1_000, "must be from 0 to 1000 meters"

pub data Position { bearing: Bearing, distance: Meters }

// The jib turns from one bearing to another by the shorter way. If they're exactly opposite, the
// driver may choose, so it counts as turning both ways.
pub data Swing { from: Bearing, to: Bearing }

// ## Angles, in tenths of a degree

const full_turn = 3_600
const half_turn = 1_800
const quarter_turn = 900

type Angle = Int where 0 <= it <= half_turn

fn angle_between(a: Bearing, b: Bearing) -> Angle {
  difference = (a.units - b.units).abs()
  min(difference, full_turn - difference)
}

// How close the jib comes to a bearing during a swing.
fn Swing.closest_angle(self, bearing: Bearing) -> Angle {
  claim every jib: Bearing {
    if @passes(jib) { result <= angle_between(jib, bearing) }
  }

  claim if @passes(bearing) {
    result == 0
  } else {
    result == angle_between(@from, bearing) or result == angle_between(@to, bearing)
  }

  (from_start, from_end) = (angle_between(@from, bearing), angle_between(@to, bearing))
  is_on_the_way = from_start + from_end == angle_between(@from, @to)
  if is_on_the_way { 0 } else { min(from_start, from_end) }
}

spec fn clockwise(from: Bearing, to: Bearing) -> Int { (to.units - from.units).floor_mod(3_600) }

// Whether the jib points at a bearing at some time during the swing.
pub spec fn Swing.passes(self, bearing: Bearing) -> Bool {
  clockwise(@from, bearing) <= clockwise(@from, @to) <= 1_800
    or clockwise(bearing, @from) <= clockwise(@to, @from) <= 1_800
}

// ## Distances

const cosine_scale = 1_000_000_000

// For each Angle, a whole number that's just above its cosine times `cosine_scale`.
const cosines: List<Int> = List.filled_by(half_turn + 1, angle => {
  scaled = (F64(angle) / 10.0).to_radians().cos() * F64(cosine_scale)
  (scaled.round().to_int() else panic("a cosine is finite")) + 1
})

// Whether two positions are at most `reach` apart, by the law of cosines.
pub fn Position.is_within(self, reach: Meters, other: Position) -> Bool {
  (a, b, limit) = (@distance.units, other.distance.units, reach.units)
  cosine = cosines[angle_between(@bearing, other.bearing)]
  (a * a + b * b - limit * limit) * cosine_scale <= 2 * a * b * cosine
}

// Work that's done in one tree.
pub data Work { position: Position, reach: Meters }

pub fn Work.reaches(self, tree: Position) -> Bool { @position.is_within(@reach, tree) }

fn is_near_the_jib(tree: Position, angle: Angle, reach: Meters) -> Bool {
  // Past a right angle, the nearest part of the jib is at the mast.
  sine = -cosines[quarter_turn + min(angle, quarter_turn)]
  tree.distance.units * sine <= reach.units * cosine_scale
}

// Whether the jib comes within `reach` of a tree. It's taken to be long enough to pass over any.
pub fn Swing.comes_within(self, reach: Meters, tree: Position) -> Bool {
  is_near_the_jib(tree, @closest_angle(tree.bearing), reach)
}

// ## Several swings at once

// The one arc that swings cover if each begins where the last ended. Its ends are in tenths of a
// degree clockwise from north, and don't wrap around.
pub data Sweep { least: Int, most: Int } where @least <= @most

// How far the jib turns clockwise, which is negative if it turns the other way.
fn Swing.turn(self) -> Int {
  (@to.units - @from.units + half_turn).floor_mod(full_turn) - half_turn
}

spec fn Sweep.angle_to(self, bearing: Bearing) -> Int {
  along = (bearing.units - @least).floor_mod(3_600)
  max(min(@least + along - @most, 3_600 - along), 0)
}

// The swing comes no closer to any bearing than the sweep does.
pub spec fn Sweep.covers(self, swing: Swing) -> Bool {
  every bearing: Bearing { @angle_to(bearing) <= swing.closest_angle(bearing) }
}

// `at` is the place in this sweep where the swing begins.
fn Sweep.with_swing(self, swing: Swing, at: Int) -> Sweep {
  proved require @least <= at <= @most and at.floor_mod(full_turn) == swing.from.units
  claim result.least <= at + swing.turn() <= result.most
  claim result.covers(swing)
  claim every earlier: Swing {
    if @covers(earlier) { result.covers(earlier) }
  }

  end = at + swing.turn()
  other_end = if swing.turn() == -half_turn { at + half_turn } else { end }
  Sweep { least: min(@least, end), most: max(@most, other_end) }
}

// What the jib covers as it swings from `first` to each of the stops in turn.
pub fn sweep(first: Bearing, stops: [Bearing]) -> Sweep {
  spec route = [first] + stops
  claim every leg in 0..stops.size {
    result.covers(Swing { from: route[leg], to: route[leg + 1] })
  }

  var from = first, at: Int = first.units
  var covered = Sweep { least: at, most: at }
  for done, to in stops {
    invariant from == route[done] and at.floor_mod(full_turn) == from.units

    swing = Swing { from, to }
    covered = covered.with_swing(swing, at)
    at += swing.turn()
    from = to
  }

  covered
}

proof fn cosines_fall() {
  claim every i in 0..=half_turn {
    every j in i..=half_turn { cosines[j] <= cosines[i] }
  }

  prove every i in 0..half_turn { cosines[i + 1] <= cosines[i] }
}

fn Sweep.closest_angle(self, bearing: Bearing) -> Angle {
  (along, width) = ((bearing.units - @least).floor_mod(full_turn), @most - @least)
  if along <= width { 0 } else { min(along - width, full_turn - along) }
}

pub fn Sweep.comes_within(self, reach: Meters, tree: Position) -> Bool {
  claim every swing: Swing {
    if @covers(swing) and swing.comes_within(reach, tree) { result }
  }

  proof cosines_fall()
  is_near_the_jib(tree, @closest_angle(tree.bearing), reach)
}

// ## What's proved of them

// However short the reach, work disturbs the tree that it's done in.
pub proof fn work_reaches_its_own_tree(tree: Position, reach: Meters) {
  claim tree.is_within(reach, tree)
}

pub proof fn swing_reaches_every_tree_under_it(swing: Swing, tree: Position, reach: Meters) {
  claim if swing.passes(tree.bearing) { swing.comes_within(reach, tree) }
}

// Turning the whole site by any angle changes no answer, so north is a bearing like any other.
pub proof fn north_is_not_special(
  swing: Swing,
  tree: Position,
  turned_swing: Swing,
  turned_tree: Position,
  reach: Meters,
) {
  require clockwise(swing.from, turned_swing.from) == clockwise(tree.bearing, turned_tree.bearing)
  require clockwise(swing.to, turned_swing.to) == clockwise(tree.bearing, turned_tree.bearing)
  require tree.distance == turned_tree.distance
  claim swing.comes_within(reach, tree) == turned_swing.comes_within(reach, turned_tree)
}

// The same goes for the reach of the work in a tree.
pub proof fn work_reaches_across_north(
  work: Position,
  tree: Position,
  turned_work: Position,
  turned_tree: Position,
  reach: Meters,
) {
  require clockwise(work.bearing, turned_work.bearing)
    == clockwise(tree.bearing, turned_tree.bearing)
  require work.distance == turned_work.distance and tree.distance == turned_tree.distance
  claim work.is_within(reach, tree) == turned_work.is_within(reach, turned_tree)
}
