// Keeps pruning from straightening a slight curve, which looks much like a part of a fault.

part of draft

// In meters. Shifted piers bend the track out, over and back, with less than this between bends.
const bend_clearance = 200.0

// In meters. Taking out a fault's pieces moves the line off less track than this.
const longest_fault = 2.0 * bend_clearance

// A part that ends in a slight curve can straighten it at no cost, since the track that it turns
// toward is outside the part. So this fits the simpler part together with that track.
//
// Faults are taken apart in just that way, a bend at a time, so a check that was any stricter would
// leave more of them as curves.
fn Draft.loses_bend(self, from: Size, to: Size, simpler: [Piece]) -> Bool {
  proved require @has_part(from, to)

  wide_from = if @is_slight_curve(from) { from - 2 } else { from }
  wide_to = if @is_slight_curve(to - 1) { to + 2 } else { to }
  if wide_from == from and wide_to == to { return false }

  goal = @goal_for(wide_from, wide_to)
  before = fit(@line[wide_from..wide_to], goal) else return false
  after = fit(@line[wide_from..from] + simpler + @line[to..wide_to], goal) else return false
  not is_as_good(after, before, @limits)
    and length_spoiled(after, before, goal.points, @limits) > longest_fault
}

// How much track the original line follows closely, and the simpler one leaves.
fn length_spoiled(simpler: Fit, original: Fit, stations: [Position], limits: Limits) -> F64 {
  require simpler.feet.size == stations.size and original.feet.size == stations.size

  scatter = limits.scatter()
  var length = 0.0
  for i in 1..stations.size {
    miss = original.feet[i].offset.abs()
    if miss <= scatter and simpler.feet[i].offset.abs() > miss + scatter {
      length += (stations[i] - stations[i - 1]).length()
    }
  }

  length
}

// Whether a piece is a short arc between two long pieces, where the sketch had a bend.
fn Draft.is_slight_curve(self, at: Size) -> Bool {
  2 <= at < @line.size - 2
    and is_long(@line[at - 2])
    and @line[at].kind == :arc
    and not is_long(@line[at])
    and is_long(@line[at + 2])
    and @sketched_bends.any(bend => (bend - @line[at].start.position).length() < bend_clearance)
}

// The short arcs between two long ones are a bend if they all turn the same way from those. A
// fault's turn both ways, and a staircase's lie in between.
fn find_bends(sketch: [Piece]) -> List<Position> {
  var bends = List<Position>(), short_arcs = List<Pose>(), last_curvature: F64? = none
  for piece in sketch {
    if piece.kind == :clothoid { continue }
    if not is_long(piece) {
      short_arcs.push(piece.start)
      continue
    }

    after = piece.start.curvature
    if last_curvature is some(before)
        and (short_arcs.all(arc => arc.curvature > max(before, after))
          or short_arcs.all(arc => arc.curvature < min(before, after))) {
      bends += short_arcs.map(arc => arc.position)
    }

    short_arcs.clear()
    last_curvature = after
  }

  bends
}

fn is_long(piece: Piece) -> Bool { piece.length >= bend_clearance }
