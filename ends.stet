// Adds the elements that are missing near an end of the survey.
//
// A sketch has no room for an element that the survey cuts short. A *stub* makes up for that: it's
// cut off the first or last piece, and is of the kind that would come next. Stubs are added twice.
//
// 1. `add_early_stubs` runs while the line is still being pruned. It fits each stub once, and keeps
//    it by the rule that would keep any piece from being pruned.
// 2. `mend` runs last, under the real limits. By then one long clothoid may stand in for several
//    pieces, or have run on into an arc that's at the limit on radius. Either can throw out sound
//    track hundreds of meters from the end. So it searches harder, with stubs of several lengths
//    and an arc inside the end clothoid. Such a search can follow a fault too, so what it finds is
//    only kept if the track then proves sound.
//
// An early stub on such a clothoid may be false, and would keep it from being the end piece. So
// where `mend` tries an arc, it first takes off any short end piece, and adds its own stubs after.

part of draft

type End = first | last

// In meters. It's only where the fit starts from.
const early_stub_length = 100.0

// In meters. An end piece that's under this may be a false stub, however it came to be there.
const longest_suspect_stub = 100.0

// In meters. One shifted pier takes its two spans along, and the line should miss those.
const longest_local_miss = 70.0

// Missing elements account for nearly all of a line's misses, so no more than this share is left.
const most_misses_left = 0.25

// The fit finds a join only if it starts fairly near, so each new one is tried in several places.
// A stub's length is in meters, and a split's place is a share of its clothoid.
const stub_lengths = [30.0, 100.0, 300.0]
const split_places = [0.5, 0.25, 0.75]

// The share of a clothoid that a new arc starts with, on each side of its place. The fit finds its
// real length. This has to be under a quarter, so that every place leaves a clothoid on both sides.
const split_reach = 0.15

// Both ends of a short survey may want one, and one of them two.
const max_mending_stubs = 3

// A survey can reach through a short transition, and just into what follows, so it may want two.
fn Draft.add_early_stubs(edit self, end: End) {
  if @attempt_early_stub(end) { _ = @attempt_early_stub(end) }
}

// Adds the stub if the line follows the survey clearly better with it.
fn Draft.attempt_early_stub(edit self, end: End) -> Bool {
  reach = min(3, @line.size)
  (from, to) = if end == :first { (0, reach) } else { (@line.size - reach, @line.size) }
  goal = @goal_for(from, to)
  without = fit(@line[from..to], goal) else return false
  with_stub = fit(with_stub_at(end, without.line, early_stub_length), goal) else return false
  if is_as_good(without, with_stub, @limits) { return false }
  @splice(from, to, with_stub)
  true
}

// The stub takes a third of the end piece, or `longest` meters if that's less.
fn with_stub_at(end: End, line: [Piece], longest: F64) -> List<Piece> {
  require not line.is_empty()
  proved require line.all(piece => piece.is_traceable()) and 1.0 <= longest <= 1000.0
  claim result.size == line.size + 1 and if alternates(line) { alternates(result) }
  claim if end == :first {
    result[line.size].kind == line[line.size - 1].kind
  } else {
    result[0].kind == line[0].kind
  }

  piece = if end == :first { line[0] } else { line[line.size - 1] }
  stub = min(piece.length / 3.0, longest)
  distance = if end == :first { stub } else { piece.length - stub }
  proof can_follow_within(piece, 0.0, distance)
  cut = piece.pose_at(distance)
  before = Piece { ..piece, length: distance, end_curvature: cut.curvature }
  after = Piece { ..piece, length: piece.length - distance, start: cut }

  kind: Kind = if piece.kind == :clothoid { :arc } else { :clothoid }
  match end {
    :first => [fused([before], kind), after] + line[1..]
    :last => line[..line.size - 1] + [before, fused([after], kind)]
  }
}

// The pieces at an end stay as they are unless more of them would show the track to be sound.
// Shifted piers can be followed more closely too, but seldom all the way, or by real transitions.
fn Draft.mend(edit self, end: End) {
  at = if end == :first { 0 } else { @line.size - 1 }
  (from, to) = @part_around(at, at + 1)
  goal = @goal_for(from, to)
  original = fit(@line[from..to], goal) else return
  if not misses_a_curve(original, @limits) { return }

  richer = find_richer(original, goal)
  if is_as_good(original, richer, @limits)
      or has_long_miss(richer, goal.points, @limits)
      or total_miss(richer, @limits) > most_misses_left * total_miss(original, @limits)
      or richer.line.any(piece => is_slight_clothoid(piece, @limits)) {
    return
  }

  later = @line.size - to
  @splice(from, to, richer)
  @absorb_all(but_first: from, but_last: later)
  @straighten_all(but_first: from, but_last: later)
}

// Whether two stations in a row are well off a curve, as they are where an element is missing. One
// by itself is only a bad point, and a long straight would be slow to search for each of its
// faults.
fn misses_a_curve(fitted: Fit, limits: Limits) -> Bool {
  proved require fitted.has_line()

  var was_off = false
  for foot in fitted.feet {
    is_off = foot.offset.abs() > limits.working_wander() / 2.0
    if was_off and is_off and fitted.line[foot.piece].kind != :straight { return true }
    was_off = is_off
  }

  false
}

// Whether the line leaves its stations for further than one shifted pier would explain.
fn has_long_miss(fitted: Fit, stations: [Position], limits: Limits) -> Bool {
  require fitted.feet.size == stations.size

  var length = 0.0
  for i in 1..stations.size {
    is_off = min(fitted.feet[i - 1].offset.abs(), fitted.feet[i].offset.abs()) > limits.scatter()
    length = if is_off { length + (stations[i] - stations[i - 1]).length() } else { 0.0 }
    if length > longest_local_miss { return true }
  }

  false
}

// Unlike the loss, this leaves out the survey's noise, however many stations there are.
fn total_miss(fitted: Fit, limits: Limits) -> F64 {
  fitted.feet.sum(foot => max(foot.offset.abs() - limits.scatter(), 0.0))
}

// Whether it would shift its curve by less than `wander`. If the survey cuts it short, it was built
// at least as long as the limit. Faults are made of such clothoids.
fn is_slight_clothoid(piece: Piece, limits: Limits) -> Bool {
  length = max(piece.length, limits.shortest_transition())
  shift = piece.sharpness().abs() * length.powi(3) / 24.0
  piece.kind == :clothoid and shift < limits.working_wander()
}

// Whether a line can take a part's place. It may only differ in kind where the survey ends.
spec fn can_replace(line: [Piece], part: [Piece], goal: Goal) -> Bool {
  not line.is_empty()
    and not part.is_empty()
    and alternates(line)
    and (goal.cuts_first or line[0].kind == part[0].kind)
    and (goal.cuts_last or line[line.size - 1].kind == part[part.size - 1].kind)
}

// The best line that's found by adding stubs, with or without an arc inside an end clothoid. Such
// an arc may do no good until it has its stubs, so it's only judged with them.
fn find_richer(original: Fit, goal: Goal) -> Fit {
  proved require original.meets(goal) and alternates(original.line)
  claim result.meets(goal) and can_replace(result.line, original.line, goal)

  var best = with_mending_stubs(original, goal)
  bare = without_suspect_stubs(original.line, goal)
  for at, piece in bare {
    invariant best.meets(goal) and can_replace(best.line, original.line, goal)

    is_cut = (goal.cuts_first and at == 0) or (goal.cuts_last and at == bare.size - 1)
    if piece.kind != :clothoid or not is_cut { continue }
    for place in split_places {
      if is_mended(best, goal) { return best }
      sketch = with_split(bare, at, place) else continue
      other = with_mending_stubs(fit(sketch, goal, ceiling: original.loss) else continue, goal)
      if other.loss < best.loss / 2.0 { best = other }
    }
  }

  best
}

// Whether there's nothing left for another piece to do.
fn is_mended(fitted: Fit, goal: Goal) -> Bool {
  proved require fitted.meets(goal)

  not misses_a_curve(fitted, goal.limits) and not has_long_miss(fitted, goal.points, goal.limits)
}

// Adds the best stub, for as long as one is needed and takes a tenth off the loss.
fn with_mending_stubs(start: Fit, goal: Goal) -> Fit {
  proved require start.meets(goal) and alternates(start.line)
  claim result.meets(goal) and can_replace(result.line, start.line, goal)

  var best = copy start
  for _ in 0..max_mending_stubs {
    if is_mended(best, goal) { break }
    next = with_best_stub(best, goal)
    if next.loss > 0.9 * best.loss { break }
    best = next
  }

  best
}

// It's the same line if no stub helps. A straight gets none here, since a clothoid that wasn't
// found beside one earlier would be hard to tell from a fault.
fn with_best_stub(start: Fit, goal: Goal) -> Fit {
  proved require start.meets(goal) and alternates(start.line)
  claim result.meets(goal) and can_replace(result.line, start.line, goal)

  var best = copy start
  for end in End.all {
    invariant best.meets(goal) and can_replace(best.line, start.line, goal)

    (is_cut, piece) = match end {
      :first => (goal.cuts_first, start.line[0])
      :last => (goal.cuts_last, start.line[start.line.size - 1])
    }

    if not is_cut or piece.kind == :straight { continue }
    for longest in stub_lengths {
      sketch = with_stub_at(end, start.line, longest)
      trial = fit(sketch, goal, ceiling: start.loss / 2.0) else continue
      if trial.loss < best.loss { best = trial }
    }
  }

  best
}

fn without_suspect_stubs(line: [Piece], goal: Goal) -> [Piece] {
  proved require not line.is_empty() and alternates(line)
  claim can_replace(result, line, goal)

  var from = 0, to = line.size
  if goal.cuts_first and to - from > 1 and line[from].length < longest_suspect_stub { from += 1 }
  if goal.cuts_last and to - from > 1 and line[to - 1].length < longest_suspect_stub { to -= 1 }
  line[from..to]
}

// Puts an arc inside a clothoid, with its middle at this share of the way along.
fn with_split(line: [Piece], at: Size, place: F64) -> List<Piece>? {
  proved require alternates(line) and at < line.size and line[at].kind == :clothoid
  claim if result is some(split) {
    split.size == line.size + 2
      and alternates(split)
      and split[0].kind == line[0].kind
      and split[split.size - 1].kind == line[line.size - 1].kind
  }

  clothoid = line[at]
  (from, to) = (clothoid.length * (place - split_reach), clothoid.length * (place + split_reach))
  if not (clothoid.can_follow(from) and clothoid.can_follow(to)) { return none }
  curvature = clothoid.curvature_at(clothoid.length * place)
  entry = Pose { ..clothoid.pose_at(from), curvature }
  exit = Pose { ..clothoid.pose_at(to), curvature }
  before = Piece { ..clothoid, length: from, end_curvature: curvature }
  arc = Piece { kind: :arc, length: to - from, start: entry, end_curvature: curvature }
  after = Piece { ..clothoid, length: clothoid.length - to, start: exit }
  line[..at] + [before, arc, after] + line[at + 1..]
}
