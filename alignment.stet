// Recovers a railway's straights, arcs and transitions from surveyed points on its centerline.

must not panic

part steer

import ./doubt { find_doubtful, is_doubtful }
import ./fitting { Fit, keeps_lengths }
import ./geometry { Piece, Position }
import ./left_out { find_kept, pick, recover_without }
import ./limits { Limits }
import ./lone_ends { find_lone_end }
import ./problem { Problem }
import ./projection { Foot }
import ./recovery { is_finished, recover }
import ./report {
  Element, Measurement, are_rising_indexes, elements_of, feet_stay_within, is_in, measurements_of,
  stays_within,
}
import ./site { Site }
import ./steering_search { are_like, find_line }

// A surveyed point on the centerline, in meters on a plane grid.
pub data Point {
  north: F64,
  east: F64,
  // How far its support can still move the track each way, as seen facing the later points. Use
  // infinity for a point that isn't at a support.
  adjustment_left: F64,
  adjustment_right: F64,
  // If it's set, the point has no say in the plain fit's shape. It's still measured and listed.
  left_out: Bool = false,
}

pub data Alignment {
  // In order along the line.
  elements: List<Element>,
  // One for each point, in the order that they were given.
  measurements: List<Measurement>,
  // The index of each point whose correction is more than its support's adjustment, in order.
  beyond_adjustment: List<Size>,
  // The index of each element that may be wrong, in order. It's an inner one that's within 1% of
  // its limit on length, or one that holds part of a run of points that's over `wander` off to one
  // side for 100 m or more.
  doubtful: List<Size>,
}

// Fits one unbroken line to points that are in order along it, and measures each point against it.
// The line takes its shape from those that aren't left out.
export fn fit(points: [Point], limits: Limits) -> Alignment fails Problem {
  claim if succeeds { keeps_rules(result, points, limits) }

  // Each measurement is of its own point, from a foot that's within 1 mm of being abreast of it.
  claim if succeeds {
    feet = recover_without(marks_of(points), positions_of(points), limits).feet
    measures_from(result, points, feet)
  }

  // With no point left out, the line is simply that of all the points.
  claim if succeeds and points.all(point => not point.left_out) {
    measures_from(result, points, recover(positions_of(points), limits).feet)
  }

  // Otherwise the other points' offsets are those from a line of their own, to 0.1 mm.
  claim if succeeds and points.any(point => point.left_out) {
    others = find_kept(marks_of(points))
    feet = recover(pick(positions_of(points), others), limits).feet
    every at, i in others {
      (result.measurements[i].offset - feet[at].offset).abs() <= 0.0001
    }
  }

  // An element is marked doubtful just when the rule says so, in order and with no repeats.
  claim if succeeds {
    are_rising_indexes(result.doubtful, result.elements.size)
      and every at in 0..result.elements.size {
        result.doubtful.has(at) == is_doubtful(at, result.elements, result.measurements, limits)
      }
  }

  // Bad input is always refused.
  spec is_valid = are_lengths(limits)
    and every point in points { has_place(point) and has_adjustments(point) }
  claim if succeeds { is_valid }

  // An end point that's too far out is always refused, unless the input is bad in those ways too.
  spec lone_end = end_to_blame(points)
  claim (fails :lone_end(_)) == (is_valid and lone_end is not none)

  // A refusal that blames the input is right to, and its index is of a point that was given.
  claim never fails :bad_hold
  claim if fails :bad_limits { not are_lengths(limits) }
  claim if fails :bad_coordinate(i) { i < points.size and not has_place(points[i]) }
  claim if fails :bad_adjustment(i) { i < points.size and not has_adjustments(points[i]) }
  claim if fails :doubles_back(i) { i < points.size and not points[i].left_out }
  claim if fails :lone_end(i) { i < points.size and lone_end == i }

  if not limits.are_valid() { fail :bad_limits }
  for i, point in points {
    if not (point.north.is_finite() and point.east.is_finite()) { fail :bad_coordinate(i) }
    if not (point.adjustment_left >= 0.0 and point.adjustment_right >= 0.0) {
      fail :bad_adjustment(i)
    }
  }

  (positions, marks) = (positions_of(points), marks_of(points))
  if find_lone_end(positions, marks) is some(i) { fail :lone_end(i) }
  prove lone_end is none

  findings = findings_of(recover_without(marks, positions, limits), points, limits)
  doubtful = find_doubtful(findings.elements, findings.measurements, limits)
  findings.with_doubtful(doubtful)
}

// The other points' offsets are those that they'd have if the left-out ones weren't in the survey.
pub proof fn left_out_points_never_pull(points: [Point], others: [Point], limits: Limits) {
  spec kept = find_kept(marks_of(points))

  require points.any(point => point.left_out)
  require others.size == kept.size and every at, i in kept { identical(others[at], points[i]) }
  require fit(points, limits) succeeds and fit(others, limits) succeeds

  claim every at, i in kept {
    offset = fit(points, limits).measurements[i].offset
    (offset - fit(others, limits).measurements[at].offset).abs() <= 0.0001
  }

  prove identical(positions_of(others), pick(positions_of(points), kept))
}

// All of an answer but for what's doubtful, which a steered line takes from the plain fit.
data Findings {
  elements: List<Element>,
  measurements: List<Measurement>,
  beyond_adjustment: List<Size>,
}

fn Findings.with_doubtful(take self, take doubtful: List<Size>) -> Alignment {
  Findings { elements, measurements, beyond_adjustment } = take self
  Alignment { elements, measurements, beyond_adjustment, doubtful }
}

fn findings_of(fitted: Fit, points: [Point], limits: Limits) -> Findings {
  proved require limits.are_valid() and is_finished(fitted, positions_of(points), limits)

  // Neither of these rules looks at what's doubtful.
  claim keeps_rules(result.with_doubtful([]), points, limits)
  claim measures_from(result.with_doubtful([]), points, fitted.feet)

  claim every measured in result.measurements { measured.element < result.elements.size }
  claim result.elements.size == fitted.line.size
    and every i in 0..fitted.line.size { result.elements[i].describes(fitted.line[i]) }

  elements = elements_of(fitted.line)
  proof lengths_carry_over(fitted.line, elements, limits)

  // Rounding can't carry a foot's chainage out of its element.
  proof feet_stay_within(fitted.feet, fitted.line, elements)
  measurements = measurements_of(fitted.feet, elements)
  beyond_adjustment = find_beyond_adjustment(points, measurements)
  Findings { elements, measurements, beyond_adjustment }
}

fn positions_of(points: [Point]) -> List<Position> {
  points.map(point => Position { north: point.north, east: point.east })
}

fn marks_of(points: [Point]) -> List<Bool> { points.map(point => point.left_out) }

// What holds of any line that's returned, plain or steered.
spec fn keeps_rules(alignment: Alignment, points: [Point], limits: Limits) -> Bool {
  is_unbroken(alignment.elements)
    and keeps_radius(alignment.elements, limits)
    and starts_at_zero(alignment.elements)
    and have_true_kinds(alignment.elements)
    and clothoids_alternate(alignment.elements)
    and are_long_enough(alignment.elements, limits)
    and places_each_point(alignment, points)
    and lists_exactly(alignment, points)
    and unlisted_can_reach(alignment, points)
}

// The line has no break.
spec fn is_unbroken(elements: [Element]) -> Bool {
  every i in 1..elements.size {
    identical(elements[i].start, elements[i - 1].end)
      and elements[i].start_chainage == elements[i - 1].end_chainage
  }
}

// No curve is tighter than the minimum radius.
spec fn keeps_radius(elements: [Element], limits: Limits) -> Bool {
  every element in elements {
    element.start.curvature.abs() <= 1.0 / limits.min_radius
      and element.end.curvature.abs() <= 1.0 / limits.min_radius
  }
}

spec fn starts_at_zero(elements: [Element]) -> Bool {
  not elements.is_empty() and elements[0].start_chainage == 0.0
}

// Each element is of the kind that its curvatures make it.
spec fn have_true_kinds(elements: [Element]) -> Bool {
  every element in elements {
    match element.kind {
      :straight => element.start.curvature == 0.0 and element.end.curvature == 0.0
      :arc => element.start.curvature == element.end.curvature and element.end.curvature != 0.0
      :clothoid => element.start.curvature != element.end.curvature
    }
  }
}

// Of any two elements that meet, exactly one is a clothoid.
spec fn clothoids_alternate(elements: [Element]) -> Bool {
  every i in 1..elements.size {
    (elements[i].kind == :clothoid) != (elements[i - 1].kind == :clothoid)
  }
}

// No element is under 1 mm, and only the first and last may be under their limit on length.
spec fn are_long_enough(elements: [Element], limits: Limits) -> Bool {
  every i, element in elements {
    element.end_chainage >= element.start_chainage + 0.001
      and (i == 0 or i == elements.size - 1 or keeps_length(element, limits))
  }
}

// Every point is in the element that it names, and in no other.
spec fn places_each_point(alignment: Alignment, points: [Point]) -> Bool {
  alignment.measurements.size == points.size and every measured in alignment.measurements {
    every at: Int {
      is_in(measured.chainage, alignment.elements, at) == (at == measured.element)
    }
  }
}

// A support is listed just when it needs more than its adjustment. The list holds nothing but the
// indexes of points, in order and with no repeats.
spec fn lists_exactly(alignment: Alignment, points: [Point]) -> Bool {
  are_rising_indexes(alignment.beyond_adjustment, points.size)
    and alignment.measurements.size == points.size
    and every i in 0..points.size {
      alignment.beyond_adjustment.has(i)
        == not (-points[i].adjustment_left
          <= alignment.measurements[i].correction
          <= points[i].adjustment_right)
    }
}

// However the correction's sign is meant, a support that isn't listed can reach the line.
spec fn unlisted_can_reach(alignment: Alignment, points: [Point]) -> Bool {
  alignment.measurements.size == points.size and every i in 0..points.size {
    alignment.beyond_adjustment.has(i)
      or (alignment.measurements[i].offset <= points[i].adjustment_left
        and -alignment.measurements[i].offset <= points[i].adjustment_right)
  }
}

spec fn are_lengths(limits: Limits) -> Bool {
  0.0 < limits.min_radius < F64.infinity()
    and 0.0 < limits.min_transition_length < F64.infinity()
    and 0.0 < limits.min_arc_or_straight_length < F64.infinity()
    and 0.0 < limits.wander < F64.infinity()
}

spec fn has_place(point: Point) -> Bool { point.north.is_finite() and point.east.is_finite() }

spec fn has_adjustments(point: Point) -> Bool {
  point.adjustment_left >= 0.0 and point.adjustment_right >= 0.0
}

// The ends of the whole survey come first, and then those of the points that aren't left out.
spec fn end_to_blame(points: [Point]) -> Int? {
  if end_too_far_out(points, 0, points.size - 1) is some(end) { return end }

  first = try points.find_where(point => not point.left_out)
  last = try points.find_last_where(point => not point.left_out)
  end_too_far_out(points, first, last)
}

// Of the part of the survey from `first` to `last`.
spec fn end_too_far_out(points: [Point], first: Int, last: Int) -> Int? {
  if last - first + 1 < 5 { return none }
  if is_too_far_out(points, first, 1) { return first }
  if is_too_far_out(points, last, -1) { return last }
  none
}

// `inward` is 1 at the first point, and -1 at the last.
spec fn is_too_far_out(points: [Point], end: Int, inward: Int) -> Bool {
  if not (0 <= end < points.size and 0 <= end + 4 * inward < points.size) { return false }

  gap = distance(points[end], points[end + inward])
  gap > 50.0
    and gap > 3.0 * distance(points[end + inward], points[end + 2 * inward])
    and gap > 3.0 * distance(points[end + 2 * inward], points[end + 3 * inward])
    and gap > 3.0 * distance(points[end + 3 * inward], points[end + 4 * inward])
}

spec fn distance(from: Point, to: Point) -> F64 {
  (to.north - from.north).hypot(to.east - from.east)
}

spec fn keeps_length(element: Element, limits: Limits) -> Bool {
  if element.kind == :clothoid {
    element.end_chainage >= element.start_chainage + limits.min_transition_length
  } else {
    element.end_chainage >= element.start_chainage + limits.min_arc_or_straight_length
  }
}

spec fn measures_from(alignment: Alignment, points: [Point], feet: [Foot]) -> Bool {
  feet.size == points.size
    and alignment.measurements.size == points.size
    and every i in 0..points.size {
      is_measured(points[i], feet[i], alignment.measurements[i], alignment.elements)
    }
}

spec fn is_measured(point: Point, foot: Foot, measured: Measurement, elements: [Element]) -> Bool {
  measured.is_at(foot, elements)
    and foot.measures(
      Position { north: point.north, east: point.east },
      elements[foot.piece].start.position,
    )
    and foot.overshoot.abs() <= 0.001
}

fn find_beyond_adjustment(points: [Point], measurements: [Measurement]) -> List<Size> {
  require points.size == measurements.size
  claim are_rising_indexes(result, points.size)
  claim every i in 0..points.size {
    result.has(i) == not points[i].can_move(measurements[i].correction)
  }

  var found = List<Size>()
  for i, point in points {
    if not point.can_move(measurements[i].correction) { found.push(i) }
  }

  found
}

fn Point.can_move(self, rightward: F64) -> Bool {
  -@adjustment_left <= rightward <= @adjustment_right
}

proof fn lengths_carry_over(line: [Piece], elements: [Element], limits: Limits) {
  require limits.are_valid() and elements.size == line.size and keeps_lengths(line, limits)
  require every i in 0..line.size {
    line[i].length > 0.0
      and elements[i].start_chainage >= 0.0
      and elements[i].end_chainage == elements[i].start_chainage + line[i].length
      and (elements[i].kind == :clothoid) == (line[i].kind == :clothoid)
  }

  claim every i in 0..line.size {
    elements[i].end_chainage >= elements[i].start_chainage + 0.001
      and (i == 0 or i == line.size - 1 or keeps_length(elements[i], limits))
  } by {
    // Each limit is a distance within the piece, so it's still within the element after rounding.
    stays_within(elements[i], line[i].length, 0.001)
    stays_within(elements[i], line[i].length, limits.min_transition_length)
    stays_within(elements[i], line[i].length, limits.min_arc_or_straight_length)
  }
}
