// The exported `steer`, with its results and its claims. steering_search.stet finds the line.

part of alignment

pub data Steered {
  // It's all of the steered line, but for `doubtful`, which is the plain fit's.
  alignment: Alignment,
  // For each point, how far the line moved to the right there, in meters. That's the point's plain
  // offset less its steered one.
  shift: List<F64>,
  // The index of each support that the plain fit lists and this answer doesn't, in order.
  spared: List<Size>,
}

// In meters.
const max_held_shift = 0.001

// Fits the points as `fit` does, and then moves the line so as to spare the supports that it lists.
// The line moves by no more than `max_shift` meters at any point, and 1 mm at one whose index is in
// `held`. If no support can be spared, the answer is the plain fit's.
export fn steer(points: [Point], limits: Limits, max_shift: F64, held: [Int]) -> Steered
    fails Problem {
  // The rules on joins, limits, chainage and listing hold as they do of the plain fit.
  claim if succeeds { keeps_rules(result.alignment, points, limits) }

  // A line that has moved is measured as the plain fit is, from feet that are abreast of the
  // points.
  claim if succeeds and not result.spared.is_empty() {
    find_steered(points, fit(points, limits), limits, max_shift, held) is some(found)
      and measures_from(result.alignment, points, found.feet)
  }

  // It has the plain fit's elements and doubts.
  claim if succeeds {
    are_alike(result.alignment.elements, fit(points, limits).elements)
  }

  claim if succeeds { result.alignment.doubtful == fit(points, limits).doubtful }

  // The line never shifts further than it may, at a held point or any other.
  claim if succeeds {
    result.shift.size == points.size and every i in 0..points.size {
      result.shift[i].abs() <= max_shift and (result.shift[i].abs() <= 0.001 or not held.has(i))
    }
  }

  // Each shift is what the point's offset has lost, unless the answer is exactly the plain fit's.
  claim if succeeds and not result.spared.is_empty() { are_shifts(result, fit(points, limits)) }
  claim if succeeds and result.spared.is_empty() {
    identical(result.alignment, fit(points, limits))
      and every shift in result.shift { shift == 0.0 }
  }

  // No support is listed unless the plain fit lists it, and `spared` is exactly the difference.
  claim if succeeds {
    before = fit(points, limits).beyond_adjustment
    after = result.alignment.beyond_adjustment
    are_rising_indexes(result.spared, points.size) and every i in 0..points.size {
      (before.has(i) or not after.has(i))
        and result.spared.has(i) == (before.has(i) and not after.has(i))
    }
  }

  // A bad `max_shift` is refused first, and then a bad hold. Any other refusal is the plain fit's.
  spec has_max_shift = 0.0 < max_shift < F64.infinity()
  spec has_holds = every i in held { 0 <= i < points.size }
  claim if not has_max_shift { fails :bad_limits }
  claim (fails :bad_hold) == (has_max_shift and not has_holds)
  claim if has_max_shift and has_holds {
    if fit(points, limits) fails problem { fails problem } else { succeeds }
  }

  if not (max_shift.is_finite() and max_shift > 0.0) { fail :bad_limits }
  if not held.all(i => 0 <= i < points.size) { fail :bad_hold }

  plain = fit(points, limits)
  if find_steered(points, plain, limits, max_shift, held) is some(found) {
    alignment = findings_of(found, points, limits).with_doubtful(plain.doubtful)
    spared = find_spared(points, plain, alignment)
    shift = List.filled_by(
      points.size,
      i => plain.measurements[i].offset - alignment.measurements[i].offset,
    )
    if not spared.is_empty() { return Steered { alignment, shift, spared } }
  }

  Steered { alignment: plain, shift: List.filled(points.size, 0.0), spared: [] }
}

fn find_steered(
  points: [Point],
  plain: Alignment,
  limits: Limits,
  max_shift: F64,
  held: [Int],
) -> Fit? {
  proved require limits.are_valid() and keeps_rules(plain, points, limits)
  proved require every i in held { 0 <= i < points.size }
  claim if result is some(found) {
    is_finished(found, positions_of(points), limits)
      and are_like(found.line, pieces_of(plain.elements))
      and every i in 0..points.size {
        site_of(points[i], plain.measurements[i], max_shift, held.has(i))
          .allows(found.feet[i].offset)
      }
  }

  var is_held = List.filled(points.size, false)
  for done, i in held {
    invariant is_held.size == points.size
      and every k in 0..points.size { is_held[k] == held[..done].has(k) }

    is_held[i] = true
  }

  sites = List.filled_by(
    points.size,
    i => site_of(points[i], plain.measurements[i], max_shift, is_held[i]),
  )
  find_line(pieces_of(plain.elements), positions_of(points), marks_of(points), sites, limits)
}

fn find_spared(points: [Point], plain: Alignment, steered: Alignment) -> List<Size> {
  proved require lists_exactly(plain, points) and lists_exactly(steered, points)
  claim are_rising_indexes(result, points.size)
  claim every i in 0..points.size {
    result.has(i) == (plain.beyond_adjustment.has(i) and not steered.beyond_adjustment.has(i))
  }

  var spared = List<Size>()
  for i, point in points {
    was_listed = not point.can_move(plain.measurements[i].correction)
    if was_listed and point.can_move(steered.measurements[i].correction) { spared.push(i) }
  }

  spared
}

fn site_of(point: Point, plain: Measurement, max_shift: F64, is_held: Bool) -> Site {
  Site {
    plain_offset: plain.offset,
    max_shift: if is_held { min(max_shift, max_held_shift) } else { max_shift },
    adjustment_left: point.adjustment_left,
    adjustment_right: point.adjustment_right,
  }
}

fn pieces_of(elements: [Element]) -> List<Piece> {
  elements.map(element => Piece {
    kind: element.kind,
    length: element.end_chainage - element.start_chainage,
    start: element.start,
    end_curvature: element.end.curvature,
  })
}

// Whether they're of the same kinds in the same order, and each arc turns the same way.
spec fn are_alike(elements: [Element], plain: [Element]) -> Bool {
  elements.size == plain.size and every i in 0..plain.size {
    elements[i].kind == plain[i].kind
      and (plain[i].kind != :arc
        or (elements[i].end.curvature > 0.0) == (plain[i].end.curvature > 0.0))
  }
}

spec fn are_shifts(steered: Steered, plain: Alignment) -> Bool {
  measurements = steered.alignment.measurements
  steered.shift.size == plain.measurements.size == measurements.size
    and every i, shift in steered.shift {
      identical(shift, plain.measurements[i].offset - measurements[i].offset)
    }
}
