// Takes out of a draft every piece that the survey doesn't call for, and finds its straights.

part of draft

// Replaces the pieces from `from` up to `to` with one of this kind.
data Change { from: Size, to: Size, kind: Kind }

// Whether the clothoids would still take turns with the other pieces after a change.
spec fn Draft.allows(self, change: Change) -> Bool {
  @has_part(change.from, change.to)
    and fits_between(@line, change.from, change.to, change.kind, change.kind)
}

// In meters. A part that grows by more has run on past its stations, and looped back to its end.
const max_growth = 100.0

// Tries to do without each piece, but for this many at each end.
fn Draft.absorb_all(edit self, but_first: Size = 0, but_last: Size = 0) {
  var at = but_first
  while at < @line.size - but_last {
    if @absorption(at) is some(change) and @attempt(change) {
      at = max(at - 3, but_first)  // The pieces just before it may be ready to go now.
    } else {
      at += 1
    }
  }
}

// A staircase of steep steps can fit worse with any one of them gone, and better with all of them
// gone. So this tries one clothoid in place of three or more that bend the same way.
fn Draft.smooth_staircases(edit self) {
  var from = 0
  while from < @line.size {
    var to = from + 1
    while to + 1 < @line.size
        and @line[from].kind == :clothoid
        and @line[from].sharpness() * @line[to + 1].sharpness() > 0.0 {
      invariant from < to <= @line.size
        and (@line[from].kind == :clothoid) == (@line[to - 1].kind == :clothoid)

      to += 2
      if to - from > 3 and @attempt(Change { from, to, kind: :clothoid }) { to = from + 1 }
    }

    from += 1
  }
}

fn Draft.straighten_all(edit self, but_first: Size = 0, but_last: Size = 0) {
  for i in but_first..@line.size - but_last {
    if @straightening(i) is some(change) { _ = @attempt(change) }
  }
}

// Has a piece's neighbors meet in its place. That joins two steps of a staircase into one clothoid,
// or two arcs into one.
fn Draft.absorption(self, at: Size) -> Change? {
  require at < @line.size
  claim if result is some(change) { @allows(change) }

  (from, to) = (max(at - 1, 0), min(at + 2, @line.size))
  if @line[at].kind == :clothoid { return Change { from, to, kind: :arc } }

  // One clothoid can't stand in for two where the curvature rises and then falls.
  is_peak = to - from == 3 and @line[from].sharpness() * @line[to - 1].sharpness() < 0.0
  if @line.size == 1 or is_peak { none } else { Change { from, to, kind: :clothoid } }
}

// A clothoid between two straights couldn't bend, so an arc that's next to a straight stays an arc.
fn Draft.straightening(self, at: Size) -> Change? {
  require at < @line.size
  claim if result is some(change) { @allows(change) and change.to == change.from + 1 }

  if @line[at].kind != :arc or @line.get(at - 2)?.kind == :straight { return none }
  Change { from: at, to: at + 1, kind: :straight }
}

// Makes the change if the line follows the survey about as well with it.
fn Draft.attempt(edit self, change: Change) -> Bool {
  proved require @allows(change)
  claim @line.size == (old @line).size - if result { change.to - change.from - 1 } else { 0 }

  (from, to) = @part_around(change.from, change.to)
  goal = @goal_for(from, to)
  with_all = fit(@line[from..to], goal) else return false

  (first, end) = (change.from - from, change.to - from)
  simpler =
    with_all.line[..first] + [fused(with_all.line[first..end], change.kind)] + with_all.line[end..]
  with_fewer = fit(simpler, goal, ceiling: with_all.loss + goal.loss_of_wander()) else return false
  if not is_as_good(with_fewer, with_all, @limits) { return false }
  if length_of(with_fewer.line) > length_of(@line[from..to]) + max_growth { return false }
  if @loses_bend(from, to, with_fewer.line) { return false }
  @splice(from, to, with_fewer)
  true
}
