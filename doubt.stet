// Finds the elements that may be wrong, so that a crew knows where to look before it moves track.

import ./limits { Limits }
import ./report { Element, Measurement, are_rising_indexes }

// An element that only serves to hide a fault is usually as short as it may be.
const least_share_of_limit = 1.01

// In meters.
const long_run = 100.0

pub spec fn is_doubtful(
  at: Int,
  elements: [Element],
  measurements: [Measurement],
  limits: Limits,
) -> Bool {
  (0 < at < elements.size - 1 and is_short(elements[at], limits)) or any i in 0..measurements.size {
    measurements[i].element == at and is_in_long_run(i, measurements, limits.working_wander())
  }
}

spec fn is_short(element: Element, limits: Limits) -> Bool {
  length = element.end_chainage - element.start_chainage
  if element.kind == :clothoid {
    length < 1.01 * limits.min_transition_length
  } else {
    length < 1.01 * limits.min_arc_or_straight_length
  }
}

spec fn is_in_long_run(at: Int, measurements: [Measurement], wander: F64) -> Bool {
  any from in 0..at + 1 {
    any to in at + 1..measurements.size + 1 {
      is_run(measurements, from, to, wander) and is_long(measurements, from, to)
    }
  }
}

// Whether the points from `from` up to `to` are all more than `wander` off, on the same side.
spec fn is_run(measurements: [Measurement], from: Int, to: Int, wander: F64) -> Bool {
  0 <= from <= to <= measurements.size
    and ((every i in from..to { measurements[i].offset > wander })
      or (every i in from..to { measurements[i].offset < -wander }))
}

spec fn is_long(measurements: [Measurement], from: Int, to: Int) -> Bool {
  0 <= from <= to <= measurements.size and any i in from..to {
    any k in from..to { measurements[k].chainage - measurements[i].chainage >= 100.0 }
  }
}

pub fn find_doubtful(
  elements: [Element],
  measurements: [Measurement],
  limits: Limits,
) -> List<Size> {
  require limits.are_valid()
  proved require every measured in measurements {
    measured.element < elements.size and not measured.chainage.is_nan()
  }

  claim are_rising_indexes(result, elements.size)
  claim every at in 0..elements.size {
    result.has(at) == is_doubtful(at, elements, measurements, limits)
  }

  var holds_run = List.filled(elements.size, false)
  is_in_run = mark_long_runs(measurements, limits.working_wander())
  for done, measured in measurements {
    invariant holds_run.size == elements.size and every at in 0..elements.size {
      holds_run[at] == any i in 0..done { measurements[i].element == at and is_in_run[i] }
    }

    if is_in_run[done] { holds_run[measured.element] = true }
  }

  var found = List<Size>()
  for at, element in elements {
    invariant are_rising_indexes(found, at) and every index in found { index < at }
    invariant every done in 0..at {
      found.has(done) == is_doubtful(done, elements, measurements, limits)
    }

    is_inner = 0 < at < elements.size - 1
    if holds_run[at] or (is_inner and is_near_limit(element, limits)) { found.push(at) }
  }

  found
}

fn is_near_limit(element: Element, limits: Limits) -> Bool {
  limit = match element.kind {
    :clothoid => limits.min_transition_length
    :straight | :arc => limits.min_arc_or_straight_length
  }

  element.end_chainage - element.start_chainage < least_share_of_limit * limit
}

type Side = left | near | right

fn side_of(measured: Measurement, wander: F64) -> Side {
  if measured.offset > wander { :right } else if measured.offset < -wander { :left } else { :near }
}

// For each point, whether it's in a long run.
fn mark_long_runs(measurements: [Measurement], wander: F64) -> List<Bool> {
  require wander > 0.0
  proved require every measured in measurements { not measured.chainage.is_nan() }
  claim result.size == measurements.size
  claim every i in 0..result.size { result[i] == is_in_long_run(i, measurements, wander) }

  var marks = List<Bool>()
  while marks.size < measurements.size {
    // The marks so far are right, and no run goes on past them.
    invariant marks.size <= measurements.size
    invariant every i in 0..marks.size { marks[i] == is_in_long_run(i, measurements, wander) }
    invariant marks.is_empty()
      or marks.size == measurements.size
      or side_of(measurements[marks.size - 1], wander) != side_of(measurements[marks.size], wander)

    from = marks.size
    side = side_of(measurements[from], wander)
    var to = from + 1
    while to < measurements.size and side_of(measurements[to], wander) == side {
      invariant from < to <= measurements.size
      invariant every i in from..to { side_of(measurements[i], wander) == side }

      to += 1
    }

    is_marked = side != :near and spans_long_run(measurements, from, to)
    prove every i in from..to { is_in_long_run(i, measurements, wander) == is_marked }
    marks.grow_to(to, is_marked)
  }

  marks
}

// The points may be a little out of order, so the first and last aren't always the furthest apart.
fn spans_long_run(measurements: [Measurement], from: Size, to: Size) -> Bool {
  require from < to <= measurements.size
  proved require every measured in measurements { not measured.chainage.is_nan() }
  claim result == is_long(measurements, from, to)

  var least = from, greatest = from
  for i in from..to {
    invariant from <= least < to and from <= greatest < to

    if measurements[i].chainage < measurements[least].chainage { least = i }
    if measurements[i].chainage > measurements[greatest].chainage { greatest = i }
  }

  (low, high) = (measurements[least].chainage, measurements[greatest].chainage)
  prove every i in from..to {
    every k in from..to {
      if measurements[k].chainage - measurements[i].chainage >= long_run { high - low >= long_run }
    }
  } by {
    stays_long(low, measurements[i].chainage, measurements[k].chainage, high)
  }

  high - low >= long_run
}

// Rounding can't make a wider span come out shorter.
proof fn stays_long(low: F64, from: F64, to: F64, high: F64) {
  claim if low <= from and to <= high and to - from >= long_run { high - low >= long_run }

  prove if to <= high and to - from >= long_run { high - from >= long_run }
}
