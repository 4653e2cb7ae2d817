// What one point allows of a steered line, and asks of it. All is in meters.

pub data Site { plain_offset: F64, max_shift: F64, adjustment_left: F64, adjustment_right: F64 }

// The least and greatest shift to aim for.
pub data Span { low: F64, high: F64 }

// The line aims this far inside each bound, so that the model's errors don't carry it over.
const margin = 1e-5

// This is still more than the rounding of a real grid's coordinates.
const least_margin = 1e-7

pub fn Site.shift(self, offset: F64) -> F64 { @plain_offset - offset }

pub fn Site.reaches(self, offset: F64) -> Bool { -@adjustment_left <= -offset <= @adjustment_right }

fn Site.is_listed(self) -> Bool { not @reaches(@plain_offset) }

// Whether a steered line may leave the point at this offset.
pub fn Site.allows(self, offset: F64) -> Bool {
  @shift(offset).abs() <= @max_shift and (@is_listed() or @reaches(offset))
}

// The shifts that it allows. Where the plain fit is within the margin of a bound, the margin gives
// way. Otherwise a few such points could rule out every line, even one that leaves them be.
pub fn Site.allowed_span(self) -> Span {
  Span { low, high } = if @is_listed() { @bounded_span() } else { @reachable_span() }
  inset = (high - low) / 2.0
  Span { low: low + min(margin_for(-low), inset), high: high - min(margin_for(high), inset) }
}

fn margin_for(room: F64) -> F64 { room.clamp(least_margin, margin) }

// The shifts that would spare it, or none if it isn't listed or no line could.
pub fn Site.sparing_span(self) -> Span? {
  Span { low, high } = @reachable_span()
  if not @is_listed() or high - low < 2.0 * margin { return none }
  Span { low: low + margin, high: high - margin }
}

fn Site.bounded_span(self) -> Span { Span { low: -@max_shift, high: @max_shift } }

// Those of the bounded shifts that its support can reach. There are none if `low` is over `high`.
fn Site.reachable_span(self) -> Span {
  Span {
    low: max(@plain_offset - @adjustment_left, -@max_shift),
    high: min(@plain_offset + @adjustment_right, @max_shift),
  }
}
