// The design limits that a fitted line has to keep.

// Each is in meters, and has to be finite and above zero. The first and last elements are cut short
// by the ends of the survey, so the two lengths don't apply to them.
pub data Limits {
  min_radius: F64,
  min_transition_length: F64,
  min_arc_or_straight_length: F64,
  // How far the track may stray sideways from its design. A bend that moves the line by less than
  // this is a fault to correct, and isn't given elements of its own. 0.02 suits high-speed track.
  wander: F64,
}

pub fn Limits.are_valid(self) -> Bool {
  is_positive(@min_radius)
    and is_positive(@min_transition_length)
    and is_positive(@min_arc_or_straight_length)
    and is_positive(@wander)
}

// In meters. No piece may vanish altogether, since a clothoid with no length is a jump in
// curvature.
pub const shortest_piece = 0.001

pub fn Limits.shortest_transition(self) -> F64 { max(@min_transition_length, shortest_piece) }

pub fn Limits.shortest_arc_or_straight(self) -> F64 {
  max(@min_arc_or_straight_length, shortest_piece)
}

// The wander scales each point's pull. Far below what a survey can show, the points would be too
// weak to move the line, and far above the size of the earth, its square would overflow.
pub fn Limits.working_wander(self) -> F64 { @wander.clamp(1e-4, 1e7) }

// Most points on sound track are this near their line, which is well inside the limit on wander. So
// a smaller miss is taken for noise.
pub fn Limits.scatter(self) -> F64 { @working_wander() / 4.0 }

// A sketch's joins fall on whole chords, so it has no room for a series of elements that are all as
// short as they may be. It's drawn to this share of the limits on length instead.
const sketch_share = 0.85

pub fn Limits.for_sketch(self) -> Limits {
  Limits {
    ..self,
    min_transition_length: @min_transition_length * sketch_share,
    min_arc_or_straight_length: @min_arc_or_straight_length * sketch_share,
  }
}

// It's a hair inside the limit, so that rounding can't put one over a curvature below `min_radius`.
pub fn Limits.max_curvature(self) -> F64 {
  claim if @are_valid() { 0.0 <= result <= 1.0 / @min_radius }

  (1.0 / @min_radius) * (1.0 - 1e-15)
}

fn is_positive(meters: F64) -> Bool { meters.is_finite() and meters > 0.0 }
