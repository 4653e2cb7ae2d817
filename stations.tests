import ./layouts { line_of, survey_of }

fn northward(distances: [F64]) -> List<Position> {
  distances.map(north => Position { north, east: 0.0 })
}

test "close points are thinned, and the chords still reach both ends" {
  points = survey_of(line_of(0.0, [(1000.0, 0.0)]), 0.65)
  chords = chords_of(points)
  expect chords.all(chord => 10.0 <= chord.length < 21.0)
  expect chords[0].from == points[0] and chords[chords.size - 1].to == points[points.size - 1]
}

test "thinning never leaves a gap of over 12 m that it could have filled" {
  spacing = F64(each(1..=120)) / 10.0
  chords = chords_of(survey_of(line_of(0.002, [(400.0, 0.002)]), spacing))

  // The last one also takes what's left over.
  expect chords[..chords.size - 1].all(chord => 5.9 < chord.length < 12.001)
}

test "the heading runs on through south and round a whole loop" {
  chords = chords_of(survey_of(line_of(0.002, [(4000.0, 0.002)]), 20.0))
  expect chords.all(chord => chord.heading.is_near(2.9 + 0.002 * chord.middle(), 1e-3))
}

test "a repeated shot and a small step back are allowed" {
  chords = chords_of(northward([0.0, 0.0, 100.0, 100.0, 99.0, 200.0]))
  expect chords.map(chord => chord.length) == [100.0, 100.0]
}

test "a small step back is allowed in a short survey too" {
  chords = chords_of(northward([0.0, 10.0, 20.0, 15.0, 30.0, 40.0, 50.0, 60.0]))
  expect chords.all(chord => chord.heading == 0.0)
}

test "a last point that steps back nearly 10 m doesn't turn the line" {
  points = northward([0.0, 100.0, 200.0, 210.0]) + [Position { north: 200.01, east: 0.02 }]
  expect chords_of(points).all(chord => chord.heading.abs() < 0.01)
}

test "points that are out of order are refused where the line turns back" {
  expect chords_of(northward([0.0, 32.0, 96.0, 64.0, 128.0])) fails :doubles_back(2)
}

test "a turn of up to a right angle between chords is allowed, and no more" {
  east = each(100.0, -100.0)
  corner = northward([0.0, 100.0])
  expect chords_of(corner + [Position { north: 101.0, east }]).size == 2
  expect chords_of(corner + [Position { north: 99.0, east }]) fails :doubles_back(1)
}

test "it takes two different points to make a line" {
  expect chords_of([]) fails :too_few_points
  expect chords_of(northward([5.0])) fails :too_few_points
  expect chords_of(northward([5.0, 5.0, 5.0])) fails :too_few_points
  expect chords_of(northward([5.0, 5.5])).size == 1
}
