// It can move 10 mm to the left and 4 mm to the right, and the line may shift by 8 mm.
fn site_at(plain_offset: F64) -> Site {
  Site { plain_offset, max_shift: 0.008, adjustment_left: 0.01, adjustment_right: 0.004 }
}

fn Span.in_millimeters(self) -> (F64, F64) {
  ((@low * 1000.0).round_to(4), (@high * 1000.0).round_to(4))
}

test "a support that isn't listed keeps the line within its reach" {
  site = site_at(0.003)
  expect site.allowed_span().in_millimeters() == (-6.99, 6.99) and site.sparing_span() is none
  expect site.allows(0.01) and site.allows(-0.004)
  expect not site.allows(0.0101) and not site.allows(-0.0041)
}

test "a listed support only bounds the shift, and asks to be spared if that's within the bound" {
  site = site_at(0.013)
  expect site.allowed_span().in_millimeters() == (-7.99, 7.99)
  expect site.allows(0.0209) and not site.allows(0.0211) and not site.allows(0.0049)
  expect site.sparing_span()?.in_millimeters() == (3.01, 7.99)
  expect site_at(each(0.0181, -0.0121)).sparing_span() is none
}

test "a support that barely reaches the plain fit doesn't push the line away" {
  expect site_at(0.009997).allowed_span().in_millimeters() == (0.0, 7.99)
}
