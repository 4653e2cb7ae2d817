// Revises a sketch until it has just the elements that the survey calls for.
//
// Each change is tried by fitting the pieces around it both with and without it. This file has the
// order of the steps, and what they share. pruning.stet takes pieces out, slight_bends.stet keeps
// it from taking out a slight curve, and ends.stet adds pieces at the ends.

part pruning, slight_bends, ends

import ./fitting { Fit, Goal, fit }
import ./geometry {
  Kind, Piece, Pose, Position, alternates, can_follow_within, fused, length_of, peak_curvature,
}
import ./limits { Limits }
import ./projection { Foot, find_feet }

// A line that's being revised. Parts of it are fitted by themselves, so it has small gaps.
type Draft {
  line: List<Piece>,
  stations: [Position],
  // For each piece, the first station that isn't before it. A last entry has the number of
  // stations.
  first_stations: List<Size>,
  limits: Limits,
  max_curvature: F64,
  // Where the sketch had a short bend. What's left of a fault can look like one later on.
  sketched_bends: List<Position>,
}
  claim not @line.is_empty() and alternates(@line)
  claim not @stations.is_empty() and @max_curvature >= 0.0
  claim @first_stations.size == @line.size + 1 and rise_up_to(@first_stations, @stations.size)

spec fn rise_up_to(indexes: [Size], most: Int) -> Bool {
  every i in 0..indexes.size {
    indexes[i] <= most and every later in i..indexes.size { indexes[i] <= indexes[later] }
  }
}

spec fn Draft.has_part(self, from: Int, to: Int) -> Bool { 0 <= from < to <= @line.size }

// Whether pieces that begin and end with these kinds can stand in for those from `from` up to `to`.
spec fn fits_between(line: [Piece], from: Size, to: Size, first: Kind, last: Kind) -> Bool {
  (from == 0 or from >= line.size or (first == :clothoid) == (line[from].kind == :clothoid))
    and (to == 0 or to >= line.size or (last == :clothoid) == (line[to - 1].kind == :clothoid))
}

// So that one or two bad points can't keep a piece that only serves to hide them.
const witnesses = 3

pub fn revise(sketch: [Piece], stations: [Position], limits: Limits) -> List<Piece> {
  require not sketch.is_empty() and not stations.is_empty() and limits.are_valid()
  proved require sketch.all(piece => piece.is_traceable()) and alternates(sketch)
  claim alternates(result)

  first_stations = first_stations_of(find_feet(sketch, stations), sketch.size) + [stations.size]

  // The limit on radius comes last, so that it can't hide what was built. This one only keeps a
  // piece that shrinks to nothing from becoming a kink.
  max_curvature = max(4.0 * peak_curvature(sketch), limits.max_curvature())
  var draft = Draft {
    line: copy sketch,
    stations,
    first_stations,
    limits: limits.for_sketch(),
    max_curvature,
    sketched_bends: find_bends(sketch),
  }

  draft.refit()

  // The ends come second. While a transition is still a staircase, a clothoid that ran on to the
  // end of the survey could fit better than the straight that's really there.
  draft.absorb_all(but_first: 1, but_last: 1)
  draft.absorb_all()
  for end in End.all { draft.add_early_stubs(end) }

  // A change can fail only because the pieces near it were still poorly fitted, so try them all
  // again, with the real limits on length, until none is left to make.
  draft.limits = limits
  loop {
    count = draft.line.size
    draft.refit()
    draft.absorb_all()
    draft.smooth_staircases()
    if draft.line.size == count { break }
  }

  draft.straighten_all()

  // Only the real limit on radius shows that a clothoid has run on into an arc.
  draft.max_curvature = limits.max_curvature()
  for end in End.all { draft.mend(end) }

  draft.line
}

// Fits the whole line at once. A part can't move its own ends, so if its pieces are all as short as
// they may be, it can't put right a join that's out of place.
fn Draft.refit(edit self) {
  if fit(@line, @goal_for(0, @line.size)) is some(whole) { @splice(0, @line.size, whole) }
}

// The pieces to refit along with those from `first` up to `end`. They reach to an arc or a straight
// on each side. If that has too few stations to speak for itself, they reach to the next.
fn Draft.part_around(self, first: Size, end: Size) -> (Size, Size) {
  proved require @has_part(first, end)
  claim result.0 <= first and end <= result.1 <= @line.size

  var from = max(first - margin_beside(@line[first]), 0)
  var to = min(end + margin_beside(@line[end - 1]), @line.size)
  if @first_stations[from + 1] - @first_stations[from] < witnesses { from = max(from - 2, 0) }
  if @first_stations[to] - @first_stations[to - 1] < witnesses { to = min(to + 2, @line.size) }
  (from, to)
}

// How many pieces it takes to get past the next clothoid, and take in the piece beyond that.
fn margin_beside(piece: Piece) -> Size {
  if piece.kind == :clothoid { 3 } else { 2 }
}

fn Draft.goal_for(self, from: Size, to: Size) -> Goal {
  proved require @has_part(from, to)

  Goal {
    points: @stations[@first_stations[from]..@first_stations[to]],
    from: if from == 0 { @stations[0] } else { @line[from].start.position },
    to: if to == @line.size { @stations[@stations.size - 1] } else { @line[to].start.position },
    limits: @limits,
    max_curvature: @max_curvature,
    cuts_first: from == 0,
    cuts_last: to == @line.size,
  }
}

// The simpler line is worse if it misses some point by an extra `wander`, and enough points agree.
fn is_as_good(simpler: Fit, original: Fit, limits: Limits) -> Bool {
  require simpler.feet.size == original.feet.size

  if simpler.loss <= original.loss { return true }

  harms = List.filled_by(
    simpler.feet.size,
    i => simpler.feet[i].offset.abs() - original.feet[i].offset.abs(),
  )
  (wander, scatter) = (limits.working_wander(), limits.scatter())
  harms.all(harm => harm <= wander) or harms.count(harm => harm > scatter) < witnesses
}

fn Draft.splice(edit self, from: Size, to: Size, part: Fit) {
  proved require @has_part(from, to) and not part.line.is_empty()
  proved require alternates(part.line)
    and fits_between(@line, from, to, part.line[0].kind, part.line[part.line.size - 1].kind)
  proved require part.feet.size == @first_stations[to] - @first_stations[from]
  claim identical(@line, (old @line)[..from] + part.line + (old @line)[to..])

  base = @first_stations[from]
  firsts = first_stations_of(part.feet, part.line.size).map(first => Size(base + first))
  @first_stations = @first_stations[..from] + firsts + @first_stations[to..]
  @line = @line[..from] + part.line + @line[to..]
}

fn first_stations_of(feet: [Foot], pieces: Size) -> List<Size> {
  claim result.size == pieces and rise_up_to(result, feet.size)

  var firsts = List<Size>(), station = 0
  for piece in 0..pieces {
    while station < feet.size and feet[station].piece < piece { station += 1 }
    firsts.push(station)
  }

  firsts
}
