// Restates what the points and the design ask of a line, as windows on a small change to it.

import ./geometry { Piece }
import ./least_squares { Equation }
import ./plan { Bound }
import ./projection { Foot }
import ./site { Span }
import ./sparing { Window }
import ./stage { curvature, end_curvature, length, rightward_movement }

// Roughly how far a change of each shifts a line, so that all windows are of one scale.
const shift_per_length = 0.01
const shift_per_curvature = 1e7

// An arc keeps this share of its curvature, and a clothoid of its change of curvature.
const least_bend = 0.001

// A clothoid whose curvature changes by less than this is trusted little further for that.
const slight_easing = 1e-5

// Asks for the shift at a foot to come within a span, from what it is now.
pub fn shift_window(piece: Piece, foot: Foot, shift: F64, span: Span) -> Window {
  factors = rightward_movement(piece, foot)
  Window { piece: foot.piece, factors, low: span.low - shift, high: span.high - shift }
}

pub fn bound_window(at: Size, bound: Bound) -> Window {
  scale = if bound.unknown == length { shift_per_length } else { shift_per_curvature }
  factors = Equation.fixing(bound.unknown, 0.0) * scale
  Window { piece: at, factors, low: bound.low * scale, high: bound.high * scale }
}

// Keeps an arc from straightening or turning the other way, and a clothoid from becoming an arc.
pub fn bend_window(at: Size, piece: Piece, plain: Piece) -> Window? {
  claim if result is some(window) { window.piece == at }

  (start, end) = (Equation.fixing(curvature, 0.0), Equation.fixing(end_curvature, 0.0))
  (factors, now, was) = match plain.kind {
    :straight => return none
    :arc => (start, piece.end_curvature, plain.end_curvature)
    :clothoid => (end - start, easing_of(piece), easing_of(plain))
  }

  scale = shift_per_curvature * was.sign()
  low = (least_bend * was - now) * scale
  Window { piece: at, factors: factors * scale, low, high: F64.infinity() }
}

// Keeps a change of length to where the model is out by no more than about `error` meters. What a
// straight or an arc gains, it takes from the clothoids beside it.
pub fn trust_window(line: [Piece], at: Size, error: F64) -> Window {
  require at < line.size
  claim result.piece == at

  clothoids = line[max(at - 1, 0)..min(at + 2, line.size)].filter(piece => piece.kind == :clothoid)
  reach = clothoids.map(piece => reach_of(piece, error)).max() else F64.infinity()
  bound_window(at, Bound { unknown: length, low: -reach, high: reach })
}

fn easing_of(piece: Piece) -> F64 { piece.end_curvature - piece.start.curvature }

// A clothoid moves its arc inward by its length squared times its change of curvature, over 24.
fn reach_of(clothoid: Piece, error: F64) -> F64 {
  (24.0 * error / (easing_of(clothoid).abs() + slight_easing)).sqrt()
}
