// Steers the plain fit's line, so that more of its supports can reach it.

part of alignment

pub data Steered {
  // It's all of the steered line, but for `doubtful`, which is the plain fit's.
  alignment: Alignment,
  // For each point, how far the line moved to the right there, in meters. That's the point's plain
  // offset less its steered one.
  shift: List<F64>,
  // The index of each support that the plain fit lists and this answer doesn't, in order.
  spared: List<Size>,
}

// In meters.
const max_held_shift = 0.001

// Fits the points as `fit` does, and then moves the line so as to spare the supports that it lists.
// The line moves by no more than `max_shift` meters at any point, and 1 mm at one whose index is in
// `held`. If no support can be spared, the answer is the plain fit's.
export fn steer(points: [Point], limits: Limits, max_shift: F64, held: [Int]) -> Steered
    fails Problem {
  if not (max_shift.is_finite() and max_shift > 0.0) { fail :bad_limits }
  if not held.all(i => 0 <= i < points.size) { fail :bad_hold }

  plain = fit(points, limits)
  sites = sites_of(points, plain.measurements, max_shift, held)
  if find_line(pieces_of(plain.elements), positions_of(points), sites, limits) is some(found) {
    alignment = Alignment { ..alignment_of(found, points, limits), doubtful: plain.doubtful }
    spared =
      plain.beyond_adjustment.filter(i => points[i].can_move(alignment.measurements[i].correction))
    shift = List.filled_by(
      points.size,
      i => plain.measurements[i].offset - alignment.measurements[i].offset,
    )
    if not spared.is_empty() { return Steered { alignment, shift, spared } }
  }

  Steered { alignment: plain, shift: List.filled(points.size, 0.0), spared: [] }
}

fn sites_of(points: [Point], plain: [Measurement], max_shift: F64, held: [Int]) -> List<Site> {
  var sites = List.filled_by(points.size, i => Site {
    plain_offset: plain[i].offset,
    max_shift,
    adjustment_left: points[i].adjustment_left,
    adjustment_right: points[i].adjustment_right,
  })

  for i in held { sites[i].max_shift = min(max_shift, max_held_shift) }
  sites
}

fn pieces_of(elements: [Element]) -> List<Piece> {
  elements.map(element => Piece {
    kind: element.kind,
    length: element.end_chainage - element.start_chainage,
    start: element.start,
    end_curvature: element.end.curvature,
  })
}
