// Reads a first sketch of the line from its curvature.
//
// Curvature is the slope of heading against distance, so the chords are divided into runs over
// which that slope is steady. Each run becomes an arc, and clothoids join them. A straight is read
// as a very flat arc, and a long transition as a staircase of arcs, which pruning sorts out later.

import ./geometry { Piece, Pose, Position, alternates }
import ./limits { Limits }
import ./stations { Chord, usual_spacing }

// A stretch of steady curvature, between two chainages.
data Run { from: F64, to: F64, trend: Trend }

// The least-squares line through some chords' headings, kept by Welford's updates.
data Trend {
  count: F64 = 0.0,
  mean_chainage: F64 = 0.0,
  mean_heading: F64 = 0.0,
  chainage_spread: F64 = 0.0,
  heading_spread: F64 = 0.0,
  joint_spread: F64 = 0.0,
}

fn Trend.add(edit self, chainage: F64, heading: F64) {
  (along, turned) = (chainage - @mean_chainage, heading - @mean_heading)
  @count += 1.0
  @mean_chainage += along / @count
  @mean_heading += turned / @count
  @chainage_spread += along * (chainage - @mean_chainage)
  @heading_spread += turned * (heading - @mean_heading)
  @joint_spread += along * (heading - @mean_heading)
}

fn Trend.curvature(self) -> F64 {
  if @count < 2.0 { 0.0 } else { @joint_spread / @chainage_spread }
}

fn Trend.heading_at(self, chainage: F64) -> F64 {
  @mean_heading + @curvature() * (chainage - @mean_chainage)
}

// The sum of the squared errors in heading.
fn Trend.misfit(self) -> F64 { @heading_spread - @curvature() * @joint_spread }

// Arcs and clothoids in turn, which keep the limits on length. Each starts where the survey says,
// so they don't quite meet until they've been fitted.
pub fn sketch(chords: [Chord], limits: Limits) -> List<Piece> {
  require not chords.is_empty()
  claim not result.is_empty() and alternates(result)

  runs = with_kinks(divide(chords, limits), limits)
  var line = List<Piece>(), from = chords[0].chainage
  for i, run in runs {
    invariant if 0 < i < runs.size { line[line.size - 1].kind == :clothoid }

    next = runs.get(i + 1)
    transition = if next is some(other) { transition_length(run, other, limits) } else { 0.0 }
    to = run.to - transition / 2.0
    curvature = run.trend.curvature()
    line.push(Piece {
      kind: :arc,
      length: to - from,
      start: run.pose_at(chords, from),
      end_curvature: curvature,
    })

    if next is some(other) {
      line.push(Piece {
        kind: :clothoid,
        length: transition,
        start: run.pose_at(chords, to),
        end_curvature: other.trend.curvature(),
      })
    }

    from = to + transition
  }

  line
}

// A division is free to let the heading jump between two runs, and it does at a slight, short bend.
// A clothoid can't make such a turn, so the bend is given a run of its own.
fn with_kinks(runs: [Run], limits: Limits) -> List<Run> {
  claim result.is_empty() == runs.is_empty()

  var all = List<Run>(), half = length_of_kink(limits) / 2.0
  for run in runs {
    if all.last() is some(before) and is_kink(before, run, limits) {
      var bend = Run { from: run.from - half, to: run.from + half, trend: Trend {} }
      bend.trend.add(bend.from, before.trend.heading_at(bend.from))
      bend.trend.add(bend.to, run.trend.heading_at(bend.to))
      all[all.size - 1].to = bend.from
      all += [bend, Run { ..run, from: bend.to }]
    } else {
      all.push(run)
    }
  }

  all
}

// Whether the heading jumps by more than moving the join could make up, with room for a bend there.
fn is_kink(before: Run, after: Run, limits: Limits) -> Bool {
  jump = after.trend.heading_at(after.from) - before.trend.heading_at(after.from)
  change = after.trend.curvature() - before.trend.curvature()
  room = min(before.to - before.from, after.to - after.from)
  room >= 1.5 * length_of_kink(limits) and jump.abs() > change.abs() * room / 2.0
}

// However small the limits are, it spans several stations, or the fit would have nothing to go by.
fn length_of_kink(limits: Limits) -> F64 { max(shortest_run(limits), 10.0 * usual_spacing) }

// The shortest transition, and half of the room that the shorter run has to spare.
fn transition_length(before: Run, after: Run, limits: Limits) -> F64 {
  spare = min(before.to - before.from, after.to - after.from) - shortest_run(limits)
  limits.shortest_transition() + max(spare, 0.0) / 2.0
}

// A run holds an arc and half of each transition beside it.
fn shortest_run(limits: Limits) -> F64 {
  limits.shortest_arc_or_straight() + limits.shortest_transition()
}

fn Run.pose_at(self, chords: [Chord], chainage: F64) -> Pose {
  require not chords.is_empty()

  Pose {
    position: position_at(chords, chainage),
    heading: @trend.heading_at(chainage),
    curvature: @trend.curvature(),
  }
}

fn position_at(chords: [Chord], chainage: F64) -> Position {
  require not chords.is_empty()

  chord = chords[chords[1..].partition_point(later => later.chainage <= chainage)]
  chord.from + (chord.to - chord.from) * ((chainage - chord.chainage) / chord.length)
}

// The cheapest division of the chords up to some point, and where its last run begins.
data Division { cost: F64, last_start: Size, last_trend: Trend }

// Finds the runs with the least misfit, plus a price for each, by dynamic programming.
fn divide(chords: [Chord], limits: Limits) -> List<Run> {
  claim result.is_empty() == chords.is_empty()

  headings = without_spikes(chords.map(chord => chord.heading))
  price = price_of_run(chords, limits)
  var best: List<Division> = [Division { cost: 0.0, last_start: 0, last_trend: Trend {} }]
  for done in 0..chords.size {
    invariant best.size == done + 1 and every end in 1..best.size { best[end].last_start < end }

    best.push(best_division(chords, headings, best, price, limits))
  }

  var runs = List<Run>(), end = chords.size
  while end > 0 {
    division = best[end]
    to = chords[end - 1].chainage + chords[end - 1].length
    runs.push(Run { from: chords[division.last_start].chainage, to, trend: division.last_trend })
    end = division.last_start
  }

  runs.reversed()
}

// Given the best division for each smaller number of chords, finds the one for the next. Its cost
// is infinite if there isn't room for a run yet.
fn best_division(
  chords: [Chord],
  headings: [F64],
  best: [Division],
  price: F64,
  limits: Limits,
) -> Division {
  require 0 < best.size <= chords.size and headings.size == chords.size
  claim result.last_start < best.size

  end = best.size
  to = chords[end - 1].chainage + chords[end - 1].length
  var found = Division { cost: F64.infinity(), last_start: 0, last_trend: Trend {} }
  var trend = Trend {}, horizon = -F64.infinity()
  for start in reverse 0..end {
    from = chords[start].chainage
    if from < horizon { break }
    trend.add(chords[start].middle(), headings[start])

    cost = best[start].cost + trend.misfit() + price
    has_room = match (start == 0, end == chords.size) {
      (true, true) => true
      (false, false) => end - start >= 2 and to - from >= shortest_run(limits)
      else => end - start >= 2 and to - from > limits.shortest_transition()
    }

    if has_room and cost < found.cost {
      found = Division { cost, last_start: start, last_trend: trend }
    }

    // A run that also covered a whole run before `start` would cost at least this much.
    if cost.is_finite() and cost - price > found.cost {
      horizon = max(horizon, chords[max(start - 2, 0)].chainage - shortest_run(limits))
    }
  }

  found
}

// How much misfit a run has to save. That's well above what the survey's noise could, and for a
// survey without noise it's what a few chords would show of track that strays by `wander` in 100 m.
fn price_of_run(chords: [Chord], limits: Limits) -> F64 {
  var wobbles = List<F64>()
  for i in 2..chords.size {
    (before, chord, after) = (chords[i - 2], chords[i - 1], chords[i])
    share = (chord.middle() - before.middle()) / (after.middle() - before.middle())
    wobbles.push((chord.heading - before.heading - share * (after.heading - before.heading)).abs())
  }

  noise = if wobbles.is_empty() { 0.0 } else { median(wobbles) }
  10.0 * noise.powi(2) + 4.0 * (limits.working_wander() / 100.0).powi(2)
}

// One bad point spoils the two chords beside it, which a median of five leaves out. It doesn't
// change headings that only rise or only fall.
fn without_spikes(headings: [F64]) -> List<F64> {
  claim result.size == headings.size

  List.filled_by(headings.size, i => {
    reach = min(2, min(i, headings.size - 1 - i))
    median(headings[i - reach..i + reach + 1])
  })
}

fn median(values: [F64]) -> F64 {
  require not values.is_empty()

  values.sorted_by(value => value)[values.size / 2]
}
