// Takes out of a sketch every piece that the survey doesn't call for, and finds its straights.
//
// Each simplification is tried by fitting the pieces around it both with and without it.

part ends

import ./fitting { Fit, Goal, fit }
import ./geometry {
  Kind, Piece, Pose, Position, alternates, can_follow_within, fused, length_of, peak_curvature,
}
import ./limits { Limits }
import ./projection { Foot, find_feet }

// A line that's being simplified. Parts of it are fitted by themselves, so it has small gaps.
type Draft {
  line: List<Piece>,
  stations: [Position],
  // For each piece, the first station that isn't before it. A last entry has the number of
  // stations.
  first_stations: List<Size>,
  limits: Limits,
  max_curvature: F64,
  // Where the sketch had a short bend. What's left of a fault can look like one later on.
  sketched_bends: List<Position>,
}
  claim not @line.is_empty() and alternates(@line)
  claim not @stations.is_empty() and @max_curvature >= 0.0
  claim @first_stations.size == @line.size + 1 and rise_up_to(@first_stations, @stations.size)

spec fn rise_up_to(indexes: [Size], most: Int) -> Bool {
  every i in 0..indexes.size {
    indexes[i] <= most and every later in i..indexes.size { indexes[i] <= indexes[later] }
  }
}

spec fn Draft.has_part(self, from: Int, to: Int) -> Bool { 0 <= from < to <= @line.size }

// Replaces the pieces from `from` up to `to` with one of this kind.
data Change { from: Size, to: Size, kind: Kind }

// Whether the clothoids would still take turns with the other pieces after a change.
spec fn Draft.allows(self, change: Change) -> Bool {
  @has_part(change.from, change.to)
    and fits_between(@line, change.from, change.to, change.kind, change.kind)
}

// Whether pieces that begin and end with these kinds can stand in for those from `from` up to `to`.
spec fn fits_between(line: [Piece], from: Size, to: Size, first: Kind, last: Kind) -> Bool {
  (from == 0 or from >= line.size or (first == :clothoid) == (line[from].kind == :clothoid))
    and (to == 0 or to >= line.size or (last == :clothoid) == (line[to - 1].kind == :clothoid))
}

// So that one or two bad points can't keep a piece that only serves to hide them.
const witnesses = 3

// In meters. A part that grows by more has run on past its stations, and looped back to its end.
const max_growth = 100.0

// In meters. Shifted piers bend the track out, over and back, with less than this between bends.
const bend_clearance = 200.0

// In meters. Taking out a fault's pieces moves the line off less track than this.
const longest_fault = 2.0 * bend_clearance

pub fn prune(sketch: [Piece], stations: [Position], limits: Limits) -> List<Piece> {
  require not sketch.is_empty() and not stations.is_empty() and limits.are_valid()
  proved require sketch.all(piece => piece.is_traceable()) and alternates(sketch)
  claim alternates(result)

  first_stations = first_stations_of(find_feet(sketch, stations), sketch.size) + [stations.size]

  // The limit on radius comes last, so that it can't hide what was built. This one only keeps a
  // piece that shrinks to nothing from becoming a kink.
  max_curvature = max(4.0 * peak_curvature(sketch), limits.max_curvature())
  var draft = Draft {
    line: copy sketch,
    stations,
    first_stations,
    limits: limits.for_sketch(),
    max_curvature,
    sketched_bends: find_bends(sketch),
  }

  draft.refit()

  // The ends come second. While a transition is still a staircase, a clothoid that ran on to the
  // end of the survey could fit better than the straight that's really there.
  draft.absorb_all(but_first: 1, but_last: 1)
  draft.absorb_all()
  for end in End.all { draft.add_early_stubs(end) }

  // A change can fail only because the pieces near it were still poorly fitted, so try them all
  // again, with the real limits on length, until none is left to make.
  draft.limits = limits
  loop {
    count = draft.line.size
    draft.refit()
    draft.absorb_all()
    draft.smooth_staircases()
    if draft.line.size == count { break }
  }

  draft.straighten_all()

  // Only the real limit on radius shows that a clothoid has run on into an arc.
  draft.max_curvature = limits.max_curvature()
  for end in End.all { draft.mend(end) }

  draft.line
}

fn Draft.straighten_all(edit self, but_first: Size = 0, but_last: Size = 0) {
  for i in but_first..@line.size - but_last {
    if @straightening(i) is some(change) { _ = @attempt(change) }
  }
}

// Fits the whole line at once. A part can't move its own ends, so if its pieces are all as short as
// they may be, it can't put right a join that's out of place.
fn Draft.refit(edit self) {
  if fit(@line, @goal_for(0, @line.size)) is some(whole) { @splice(0, @line.size, whole) }
}

// Tries to do without each piece, but for this many at each end.
fn Draft.absorb_all(edit self, but_first: Size = 0, but_last: Size = 0) {
  var at = but_first
  while at < @line.size - but_last {
    if @absorption(at) is some(change) and @attempt(change) {
      at = max(at - 3, but_first)  // The pieces just before it may be ready to go now.
    } else {
      at += 1
    }
  }
}

// A staircase of steep steps can fit worse with any one of them gone, and better with all of them
// gone. So this tries one clothoid in place of three or more that bend the same way.
fn Draft.smooth_staircases(edit self) {
  var from = 0
  while from < @line.size {
    var to = from + 1
    while to + 1 < @line.size
        and @line[from].kind == :clothoid
        and @line[from].sharpness() * @line[to + 1].sharpness() > 0.0 {
      invariant from < to <= @line.size
        and (@line[from].kind == :clothoid) == (@line[to - 1].kind == :clothoid)

      to += 2
      if to - from > 3 and @attempt(Change { from, to, kind: :clothoid }) { to = from + 1 }
    }

    from += 1
  }
}

// Has a piece's neighbors meet in its place. That joins two steps of a staircase into one clothoid,
// or two arcs into one.
fn Draft.absorption(self, at: Size) -> Change? {
  require at < @line.size
  claim if result is some(change) { @allows(change) }

  (from, to) = (max(at - 1, 0), min(at + 2, @line.size))
  if @line[at].kind == :clothoid { return Change { from, to, kind: :arc } }

  // One clothoid can't stand in for two where the curvature rises and then falls.
  is_peak = to - from == 3 and @line[from].sharpness() * @line[to - 1].sharpness() < 0.0
  if @line.size == 1 or is_peak { none } else { Change { from, to, kind: :clothoid } }
}

// A clothoid between two straights couldn't bend, so an arc that's next to a straight stays an arc.
fn Draft.straightening(self, at: Size) -> Change? {
  require at < @line.size
  claim if result is some(change) { @allows(change) and change.to == change.from + 1 }

  if @line[at].kind != :arc or @line.get(at - 2)?.kind == :straight { return none }
  Change { from: at, to: at + 1, kind: :straight }
}

// Makes the change if the line follows the survey about as well with it.
fn Draft.attempt(edit self, change: Change) -> Bool {
  proved require @allows(change)
  claim @line.size == (old @line).size - if result { change.to - change.from - 1 } else { 0 }

  (from, to) = @part_around(change.from, change.to)
  goal = @goal_for(from, to)
  with_all = fit(@line[from..to], goal) else return false

  (first, end) = (change.from - from, change.to - from)
  simpler =
    with_all.line[..first] + [fused(with_all.line[first..end], change.kind)] + with_all.line[end..]
  with_fewer = fit(simpler, goal, ceiling: with_all.loss + goal.loss_of_wander()) else return false
  if not is_as_good(with_fewer, with_all, @limits) { return false }
  if length_of(with_fewer.line) > length_of(@line[from..to]) + max_growth { return false }
  if @loses_bend(from, to, with_fewer.line) { return false }
  @splice(from, to, with_fewer)
  true
}

// A part that ends in a slight curve can straighten it at no cost, since the track that it turns
// toward is outside the part. So this fits the simpler part together with that track.
//
// Faults are taken apart in just that way, a bend at a time, so a check that was any stricter would
// leave more of them as curves.
fn Draft.loses_bend(self, from: Size, to: Size, simpler: [Piece]) -> Bool {
  proved require @has_part(from, to)

  wide_from = if @is_slight_curve(from) { from - 2 } else { from }
  wide_to = if @is_slight_curve(to - 1) { to + 2 } else { to }
  if wide_from == from and wide_to == to { return false }

  goal = @goal_for(wide_from, wide_to)
  before = fit(@line[wide_from..wide_to], goal) else return false
  after = fit(@line[wide_from..from] + simpler + @line[to..wide_to], goal) else return false
  not is_as_good(after, before, @limits)
    and length_spoiled(after, before, goal.points, @limits) > longest_fault
}

// Whether a piece is a short arc between two long pieces, where the sketch had a bend.
fn Draft.is_slight_curve(self, at: Size) -> Bool {
  2 <= at < @line.size - 2
    and is_long(@line[at - 2])
    and @line[at].kind == :arc
    and not is_long(@line[at])
    and is_long(@line[at + 2])
    and @sketched_bends.any(bend => (bend - @line[at].start.position).length() < bend_clearance)
}

// The short arcs between two long ones are a bend if they all turn the same way from those. A
// fault's turn both ways, and a staircase's lie in between.
fn find_bends(sketch: [Piece]) -> List<Position> {
  var bends = List<Position>(), short_arcs = List<Pose>(), last_curvature: F64? = none
  for piece in sketch {
    if piece.kind == :clothoid { continue }
    if not is_long(piece) {
      short_arcs.push(piece.start)
      continue
    }

    after = piece.start.curvature
    if last_curvature is some(before)
        and (short_arcs.all(arc => arc.curvature > max(before, after))
          or short_arcs.all(arc => arc.curvature < min(before, after))) {
      bends += short_arcs.map(arc => arc.position)
    }

    short_arcs.clear()
    last_curvature = after
  }

  bends
}

fn is_long(piece: Piece) -> Bool { piece.length >= bend_clearance }

// The pieces to refit along with those from `first` up to `end`. They reach to an arc or a straight
// on each side. If that has too few stations to speak for itself, they reach to the next.
fn Draft.part_around(self, first: Size, end: Size) -> (Size, Size) {
  proved require @has_part(first, end)
  claim result.0 <= first and end <= result.1 <= @line.size

  var from = max(first - margin_beside(@line[first]), 0)
  var to = min(end + margin_beside(@line[end - 1]), @line.size)
  if @first_stations[from + 1] - @first_stations[from] < witnesses { from = max(from - 2, 0) }
  if @first_stations[to] - @first_stations[to - 1] < witnesses { to = min(to + 2, @line.size) }
  (from, to)
}

// How many pieces it takes to get past the next clothoid, and take in the piece beyond that.
fn margin_beside(piece: Piece) -> Size {
  if piece.kind == :clothoid { 3 } else { 2 }
}

fn Draft.goal_for(self, from: Size, to: Size) -> Goal {
  proved require @has_part(from, to)

  Goal {
    points: @stations[@first_stations[from]..@first_stations[to]],
    from: if from == 0 { @stations[0] } else { @line[from].start.position },
    to: if to == @line.size { @stations[@stations.size - 1] } else { @line[to].start.position },
    limits: @limits,
    max_curvature: @max_curvature,
    cuts_first: from == 0,
    cuts_last: to == @line.size,
  }
}

// The simpler line is worse if it misses some point by an extra `wander`, and enough points agree.
fn is_as_good(simpler: Fit, original: Fit, limits: Limits) -> Bool {
  require simpler.feet.size == original.feet.size

  if simpler.loss <= original.loss { return true }

  harms = List.filled_by(
    simpler.feet.size,
    i => simpler.feet[i].offset.abs() - original.feet[i].offset.abs(),
  )
  (wander, scatter) = (limits.working_wander(), limits.scatter())
  harms.all(harm => harm <= wander) or harms.count(harm => harm > scatter) < witnesses
}

// How much track the original line follows closely, and the simpler one leaves.
fn length_spoiled(simpler: Fit, original: Fit, stations: [Position], limits: Limits) -> F64 {
  require simpler.feet.size == stations.size and original.feet.size == stations.size

  scatter = limits.scatter()
  var length = 0.0
  for i in 1..stations.size {
    miss = original.feet[i].offset.abs()
    if miss <= scatter and simpler.feet[i].offset.abs() > miss + scatter {
      length += (stations[i] - stations[i - 1]).length()
    }
  }

  length
}

fn Draft.splice(edit self, from: Size, to: Size, part: Fit) {
  proved require @has_part(from, to) and not part.line.is_empty()
  proved require alternates(part.line)
    and fits_between(@line, from, to, part.line[0].kind, part.line[part.line.size - 1].kind)
  proved require part.feet.size == @first_stations[to] - @first_stations[from]
  claim identical(@line, (old @line)[..from] + part.line + (old @line)[to..])

  base = @first_stations[from]
  firsts = first_stations_of(part.feet, part.line.size).map(first => Size(base + first))
  @first_stations = @first_stations[..from] + firsts + @first_stations[to..]
  @line = @line[..from] + part.line + @line[to..]
}

fn first_stations_of(feet: [Foot], pieces: Size) -> List<Size> {
  claim result.size == pieces and rise_up_to(result, feet.size)

  var firsts = List<Size>(), station = 0
  for piece in 0..pieces {
    while station < feet.size and feet[station].piece < piece { station += 1 }
    firsts.push(station)
  }

  firsts
}
