import ./layouts { curve, main_line, northward_line, straight, the_bend, the_straight }
import ./surveys { indexes, northward, piers, shifted }

const five: List<Size> = [48, 49, 50, 51, 52]
const six: List<Size> = [47, 48, 49, 51, 52, 53]

fn five_piers_out(meters: F64) -> List<Point> { piers(the_straight(), shifted(five, meters)) }

fn six_piers_out_and_one_across(meters: F64) -> List<Point> {
  piers(the_straight(), shifted(six, 0.014) + [(50, meters)])
}

fn is_about(meters: F64, expected: F64) -> Bool { meters.is_near(expected, 0.0002) }

fn is_left_alone(points: [Point], max_shift: F64, held: [Int]) -> Bool {
  steer(points, main_line, max_shift, held)
    == Steered { alignment: fit(points, main_line), shift: points.map(_ => 0.0), spared: [] }
}

test "the line moves just far enough to spare five supports" {
  points = five_piers_out(0.014)
  expect fit(points, main_line).beyond_adjustment == five
  Steered { alignment, shift, spared } = steer(points, main_line, 0.02, [])
  expect alignment.elements.map(element => element.kind) == [:straight]
  expect alignment.beyond_adjustment.is_empty() and spared == five
  expect shift.size == 101 and shift.all(meters => is_about(meters, 0.0037))
  for i, measured in alignment.measurements {
    expect is_about(measured.offset, if five.has(i) { 0.01 } else { -0.004 })
  }
}

test "the answer is the plain fit's if the line can't shift far enough, or needn't shift" {
  expect is_left_alone(five_piers_out(0.014), 0.003, [])
  expect is_left_alone(five_piers_out(0.008), 0.02, [])
}

test "supports that can only move one way are spared" {
  var points = five_piers_out(0.004)
  for i in five {
    points[i] = Point { ..points[i], adjustment_left: 0.0, adjustment_right: 0.02 }
  }

  steered = steer(points, main_line, 0.02, [])
  expect steered.spared == five and steered.shift.all(meters => is_about(meters, 0.0038))
}

test "a support with no adjustment isn't spared, but one with 0.1 mm each way is" {
  var points = piers(the_straight(), [(50, 0.004)])
  points[50] = Point { ..points[50], adjustment_left: 0.0, adjustment_right: 0.0 }
  expect fit(points, main_line).beyond_adjustment == [50] and is_left_alone(points, 0.02, [])

  points[50] = Point { ..points[50], adjustment_left: 0.0001, adjustment_right: 0.0001 }
  Steered { alignment, shift, spared } = steer(points, main_line, 0.02, [])
  expect spared == [50] and alignment.beyond_adjustment.is_empty()
  expect shift.size == 101 and shift.all(meters => 0.0038 <= meters <= 0.0039)
}

test "supports that can't be spared don't pull the line" {
  points = piers(the_straight(), shifted([20, 80], -0.06) + shifted(five, 0.014))
  Steered { alignment, spared, .. } = steer(points, main_line, 0.02, [])
  expect alignment.beyond_adjustment == [20, 80] and spared == five
  expect is_about(alignment.measurements[each(20, 80)].offset, -0.064)
}

// At 12 mm, the one is easier to spare than the six.
test "six supports are spared, and not the one that's across from them" {
  across = each(-0.014, -0.012)
  Steered { alignment, spared, .. } =
    steer(six_piers_out_and_one_across(across), main_line, 0.02, [])
  expect alignment.beyond_adjustment == [50] and spared == six
  expect is_about(alignment.measurements[50].offset, across - 0.004)
}

test "no support is spared at the cost of listing another" {
  points = six_piers_out_and_one_across(-0.008)
  expect fit(points, main_line).beyond_adjustment == six and is_left_alone(points, 0.02, [])
}

test "the line swings about a held point, and two can keep it from moving" {
  points = five_piers_out(0.014)
  Steered { shift, spared, .. } = steer(points, main_line, 0.02, [0])
  expect spared == five and is_about(shift[0], 0.001) and shift[0] <= 0.001
  expect is_about(shift[48], 0.0037) and 0.0067 <= shift[100] <= 0.0072
  expect is_left_alone(points, 0.02, [100, 0, 0])
}

test "holding a point doesn't let it shift by more than the others may" {
  expect is_left_alone(five_piers_out(0.011), 0.0005, List.filled_by(101, i => i))
  expect steer(five_piers_out(0.011), main_line, 0.02, List.filled_by(101, i => i)).spared == five
}

test "a curve is steered by its radius, or by its lengths if that's at the limit" {
  (min_radius, least, most, spread) =
    each((5000.0, 6996.0, 6998.0, 0.0018), (7000.0, 7000.0, F64.infinity(), 0.0035))
  points = piers(the_bend(), shifted(indexes(49, 53), -0.016))
  limits = Limits { ..main_line, min_radius }
  expect fit(points, limits).beyond_adjustment == [49, 50, 51, 52, 53]

  Steered { alignment, shift, spared } = steer(points, limits, 0.02, [])
  expect alignment.elements.size == 5 and spared == [49, 50, 51, 52, 53]
  expect least <= 1.0 / alignment.elements[2].start.curvature <= most
  expect (shift.sum(meters => meters * meters) / 101.0).sqrt() < spread
}

test "steering doesn't settle a doubt" {
  points = piers(the_straight(), shifted(five, 0.03), adjustment: 0.018)
  plain = fit(points, main_line)
  expect plain.beyond_adjustment == five and plain.doubtful == [0]

  Steered { alignment, shift, spared } = steer(points, main_line, 0.02, [])
  expect spared == five and five.all(i => is_about(alignment.measurements[i].offset, 0.018))
  expect shift.all(meters => is_about(meters, 0.0117))
  expect alignment.measurements.all(measured => measured.offset.abs() <= main_line.wander)
  expect alignment.doubtful == [0]
}

test "a bad max_shift is refused first, then a bad hold, and then what the plain fit refuses" {
  points = five_piers_out(0.014)
  bad = each(0.0, -0.01, F64.infinity(), F64.nan())
  expect steer(points, main_line, bad, []) fails :bad_limits
  expect steer(points, main_line, bad, [101]) fails :bad_limits
  expect steer(points, main_line, 0.02, [0, each(101, -1)]) fails :bad_hold
  expect steer(points, main_line, 0.02, [100]).spared == five

  no_wander = Limits { ..main_line, wander: 0.0 }
  expect steer(points, no_wander, 0.02, [101]) fails :bad_hold
  expect steer(points, no_wander, 0.02, []) fails :bad_limits

  lone = northward([0.0, 51.0, 61.0, 71.0, 81.0])
  expect steer(lone, main_line, 0.02, []) fails :lone_end(0)
  expect steer(lone, main_line, 0.02, [5]) fails :bad_hold
}

// Each of the three is 0.002 mm inside its adjustment, and they're on alternate sides.
test "supports that barely reach the line on one straight don't stop steering on another" {
  line = northward_line(straight(1000.0) + curve(300.0, 300.0, 7000.0) + straight(1300.0))
  var points = piers(line, [(10, 0.005), (11, -0.005), (12, 0.005), (90, 0.012)])
  plain = fit(points, main_line)
  for i in 10..=12 {
    adjustment = plain.measurements[i].offset.abs() + 2e-6
    points[i] = Point { ..points[i], adjustment_left: adjustment, adjustment_right: adjustment }
  }

  expect steer(points, main_line, 0.02, []).spared == [90]
}
