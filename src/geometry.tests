fn at(bearing: Bearing, distance: Meters) -> Position { Position { bearing, distance } }

test "a tree exactly at the edge of the reach is inside it" {
  expect at(0, 30).is_within(50, at(90, 40)) and not at(0, 30).is_within(49.9, at(90, 40))
  expect at(330, 20).is_within(20, at(30, 20)) and not at(330, 20).is_within(19.9, at(30, 20))
  expect at(10, 30).is_within(70, at(190, 40)) and not at(10, 30).is_within(69.9, at(190, 40))
  expect at(45, 30).is_within(10, at(45, 40)) and not at(45, 30).is_within(9.9, at(45, 40))
}

test "a swing across north passes the north, and not the south" {
  swing = each(Swing { from: 350, to: 10 }, Swing { from: 10, to: 350 })
  expect swing.comes_within(0, at(each(350, 359.9, 0, 0.1, 10), 40))
  expect not swing.comes_within(0, at(each(349.9, 10.1, 180), 40))
}

test "a swing's reach spreads past its ends, across north too" {
  swing = Swing { from: 20, to: 90 }
  expect swing.comes_within(20, at(350, 40)) and not swing.comes_within(19.9, at(350, 40))
  expect swing.comes_within(5, at(235, 5)) and not swing.comes_within(4.9, at(235, 5))
}

test "a half turn counts as going both ways" {
  expect Swing { from: 90, to: 270 }.comes_within(0, at(each(0, 180), 40))
  expect not Swing { from: 90, to: 269.9 }.comes_within(0, at(0, 40))
}

// ## Against plain coordinates

fn float(number: Tenths) -> F64 { F64(number.units) / 10.0 }

fn east_and_north(degrees: F64, distance: F64) -> (F64, F64) {
  (distance * degrees.to_radians().sin(), distance * degrees.to_radians().cos())
}

fn meters_apart(a: (F64, F64), b: (F64, F64)) -> F64 {
  ((a.0 - b.0).powi(2) + (a.1 - b.1).powi(2)).sqrt()
}

fn Position.point(self) -> (F64, F64) { east_and_north(float(@bearing), float(@distance)) }

// Tries the reaches on either side of the true distance, where rounding would show.
fn expect_edge_at(meters: F64, is_reached: fn(Meters) -> Bool) {
  tenths = (meters * 10.0).to_int() else panic("a distance is finite")
  if Meters.of(Tenths.units(tenths + 1)) is some(longer) { expect is_reached(longer) }
  if Meters.of(Tenths.units(tenths - 1)) is some(shorter) { expect not is_reached(shorter) }
}

test "every cosine is rounded up, so rounding never leaves a tree out" {
  for angle, cosine in cosines {
    (_, north) = east_and_north(F64(angle) / 10.0, 1e9)
    expect north < F64(cosine) < north + 2.0
  }
}

test "distances agree with plain coordinates" (a: Position, b: Position) {
  expect_edge_at(meters_apart(a.point(), b.point()), reach => a.is_within(reach, b))
}

test "a swing agrees with turning the jib a step at a time" (swing: Swing, tree: Position) {
  point = tree.point()
  var nearest = F64.infinity()
  for direction in [1, -1] {
    steps = (direction * (swing.to.units - swing.from.units)).floor_mod(3_600)
    if steps > 1_800 { continue }
    for step in 0..=steps {
      degrees = F64(swing.from.units + direction * step) / 10.0
      (east, north) = east_and_north(degrees, 1.0)
      along_jib = max(point.0 * east + point.1 * north, 0.0)
      nearest = min(nearest, meters_apart(point, east_and_north(degrees, along_jib)))
    }
  }

  expect_edge_at(nearest, reach => swing.comes_within(reach, tree))
}

test "a sweep comes near just the trees that one of its swings does" (
  first: Bearing,
  later: List<Bearing>,
  tree: Position,
  reach: Meters,
) {
  stops = [first] + later + [first]
  swings = List.filled_by(stops.size - 1, i => Swing { from: stops[i], to: stops[i + 1] })
  covered = sweep(first, stops[1..])
  expect covered.closest_angle(tree.bearing)
    == swings.map(it => it.closest_angle(tree.bearing)).min()
  expect covered.comes_within(reach, tree) == swings.any(it => it.comes_within(reach, tree))
}

test "a sweep between opposite bearings goes both ways" {
  expect sweep(10, [190]).closest_angle(each(100, 280)) == 0
}
