import random

// Presses the walls until the point is behind none, or else returns the ids of those at fault.
fn Nearest.pass(edit self, walls: [Wall]) -> List<Size>? {
  while walls.first_where(wall => dot(wall.normal, @point) < wall.level - 1e-9) is some(wall) {
    if @press(wall) is some(blockers) { return blockers.map(blocker => blocker.id).sorted() }
  }

  none
}

fn Nearest.is_at(self, place: [F64]) -> Bool {
  var gap = copy place
  add_times(edit gap, @point, -1.0)
  dot(gap, gap) < 1e-12
}

fn walls_of(rows: [(List<F64>, F64)]) -> List<Wall> {
  List.filled_by(rows.size, id => Wall { id, normal: rows[id].0, level: rows[id].1 })
}

test "the point rests in a corner, and leaves a wall that it no longer needs" {
  var nearest = Nearest.new()
  walls = walls_of([([2.0], 2.0), ([0.0, 1.0], 2.0), ([1.0, 1.0], 8.0)])
  expect nearest.pass(walls[..2]) is none and nearest.is_at([1.0, 2.0])
  expect nearest.pass(walls) is none and nearest.is_at([4.0, 4.0])
  expect nearest.squared_distance().is_near(32.0, 1e-9)
}

test "only the walls that leave no way are blamed, and releasing one opens it" {
  var nearest = Nearest.new()
  walls = walls_of([([0.0, 0.0, 1.0], 5.0), ([1.0], 1.0), ([0.0, 1.0], 1.0), ([-1.0, -1.0], -1.0)])
  expect nearest.pass(walls) == [1, 2, 3]
  nearest.release(1)
  expect nearest.pass([walls[0], walls[2], walls[3]]) is none and nearest.is_at([0.0, 1.0, 5.0])
}

// Hildreth's method, which is slow and simple.
fn nearest_by_sweeps(walls: [Wall]) -> List<F64> {
  var point = List<F64>(), forces = List.filled(walls.size, 0.0), is_moving = true
  while is_moving {
    is_moving = false
    for i, wall in walls {
      miss = (wall.level - dot(wall.normal, point)) / dot(wall.normal, wall.normal)
      push = max(miss, -forces[i])
      forces[i] += push
      add_times(edit point, wall.normal, push)
      if push.abs() > 1e-12 { is_moving = true }
    }
  }

  point
}

test "it agrees with a slow method, before and after a wall is released" (seed: u32) {
  var rng = random.new(seed), walls = List<Wall>(), nearest = Nearest.new()
  inside = List.filled_by(5, _ => 3.0 * rng.normal())
  for id in 0..12 {
    normal = List.filled_by(2 + id % 4, _ => rng.normal())
    walls.push(Wall { id, normal, level: dot(normal, inside) - 0.1 - rng.float() })
  }

  expect nearest.pass(walls) is none and nearest.is_at(nearest_by_sweeps(walls))
  nearest.release(0)
  expect nearest.pass(walls[1..]) is none and nearest.is_at(nearest_by_sweeps(walls[1..]))
}
