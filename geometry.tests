import math { pi }

fn from_origin(kind: Kind, length: F64, curvature: F64, end_curvature: F64) -> Piece {
  start = Pose { position: Position { north: 0.0, east: 0.0 }, heading: 0.0, curvature }
  Piece { kind, length, start, end_curvature }
}

fn Position.is_at(self, north: F64, east: F64) -> Bool {
  @north.is_near(north, 1e-8) and @east.is_near(east, 1e-8)
}

test "a straight keeps its heading" {
  end = from_origin(:straight, 500.0, 0.0, 0.0).end()
  expect end.position.is_at(500.0, 0.0) and end.heading == 0.0
}

test "an arc stays on its circle, and a positive curvature turns right" {
  angle = each(0.01, 0.124, 1.0, pi, 7.0)
  end = from_origin(:arc, 7000.0 * angle, 1.0 / 7000.0, 1.0 / 7000.0).end()
  expect end.position.is_at(7000.0 * angle.sin(), 7000.0 * (1.0 - angle.cos()))
  expect end.heading.is_near(angle, 1e-14)
}

test "a clothoid ends at the tabulated Fresnel integrals C(1) and S(1)" {
  end = from_origin(:clothoid, 1000.0, 0.0, pi / 1000.0).end()
  expect end.position.is_at(779.8934003768228, 438.2591473903548)
  expect end.heading.is_near(pi / 2.0, 1e-14)
}

test "a clothoid that's cut in two ends at the same place" {
  whole = from_origin(:clothoid, 600.0, -1.0 / 3000.0, 1.0 / 800.0)
  cut = Piece { ..whole, length: 250.0, end_curvature: whole.curvature_at(250.0) }.end()
  rest = Piece { ..whole, start: cut, length: 350.0 }
  expect (rest.end().position - whole.end().position).length() < 1e-8
}

test "a trace in many small steps, forward and back, agrees with one long step" {
  piece = from_origin(:clothoid, 600.0, each(0.0, -1.0 / 3000.0), 1.0 / 300.0)
  var trace = piece.trace(600.0)
  for i in 0..=500 { trace = piece.trace_on(trace, F64(i)) }
  direct = piece.trace(500.0)
  expect (trace.travel - direct.travel).length() < 1e-9
  expect (trace.second_moment - direct.second_moment).length() < 1e-4
}

test "a piece with no length, a NaN or endless turning isn't traceable" {
  expect from_origin(:arc, 1000.0, 0.001, 0.001).is_traceable()
  expect not from_origin(:arc, 0.0, 0.001, 0.001).is_traceable()
  expect not from_origin(:arc, 1e9, 0.001, 0.001).is_traceable()
  expect not from_origin(:clothoid, 10.0, 0.0, F64.nan()).is_traceable()
  expect not from_origin(:straight, F64.infinity(), 0.0, 0.0).is_traceable()
}
