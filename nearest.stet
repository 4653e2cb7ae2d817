// Finds the point that's nearest to the origin on the open side of some walls, which come one at a
// time. This is Goldfarb and Idnani's dual method. Each wall takes only a few steps from the last
// answer, and one that can't be passed shows which others are in its way.
//
// A vector here is a list that may leave off its trailing zeros.

// A point is on its open side if `normal . point >= level`.
pub data Wall { id: Size, normal: List<F64>, level: F64 }

// One of a set of walls that no point can pass together. The more weight it has, the less it would
// have to give way.
pub data Blocker { id: Size, weight: F64 }

pub type Nearest {
  pub readonly point: List<F64> = [],
  // The walls that the point rests on.
  contacts: List<Contact> = [],
}

// The contacts' normals are kept as QR factors. The axes are at right angles and of length one, and
// a contact's `parts` make up its normal from the axes up to its own.
type Contact { id: Size, level: F64, force: F64, axis: List<F64>, parts: List<F64> }

// A share of a normal that's smaller than this is put down to rounding.
const least_share = 1e-8

// The point only ever gets further from the origin. An answer that's this far out counts as none,
// since on the way there rounding would swamp the walls.
const too_far = 1e4

pub fn Nearest.new() -> Nearest { Nearest {} }

pub fn Nearest.squared_distance(self) -> F64 { dot(@point, @point) }

// Moves the point onto a wall that it's behind. That may put it behind walls that it doesn't rest
// on, and the caller has to look for those. If there's no way, this returns the walls at fault, and
// the point means nothing until one is released.
pub fn Nearest.press(edit self, wall: Wall) -> List<Blocker>? {
  size = dot(wall.normal, wall.normal).sqrt()
  (normal, level) = (wall.normal.map(cell => cell / size), wall.level / size)
  var force = 0.0
  loop {
    (parts, rest) = @split(normal)
    shares = @shares_of(parts)
    freedom = dot(rest, rest).sqrt()
    is_free = freedom > least_share
    needed = if is_free { (level - dot(normal, @point)) / freedom.powi(2) } else { F64.infinity() }

    // As this wall takes more of the load, others take less, and one may be left with none.
    var step = needed, unloaded: Size? = none
    for i, contact in @contacts {
      if shares[i] > least_share and contact.force / shares[i] < step {
        (step, unloaded) = (contact.force / shares[i], i)
      }
    }

    if not (step * freedom < too_far) { return @blockers_of(wall.id, shares) }
    if is_free { add_times(edit @point, rest, step) }
    for i, share in shares { @contacts[i].force -= step * share }
    force += step
    if unloaded is some(at) {
      @remove(at)
    } else {
      axis = rest.map(cell => cell / freedom)
      @contacts.push(Contact { id: wall.id, level, force, axis, parts: parts + [freedom] })
      return none
    }
  }
}

// Takes a wall away, and lets the point fall back. It may then be behind others.
pub fn Nearest.release(edit self, id: Size) {
  if @contacts.find_where(contact => contact.id == id) is some(at) { @remove(at) }
  loop {
    var parts = List<F64>()
    for contact in @contacts {
      parts.push((contact.level - dot(contact.parts, parts)) / cell_of(contact.parts, parts.size))
    }

    // A wall can only push, so one that would have to pull is let go too.
    forces = @shares_of(parts)
    if forces.find_min_by(force => force) is some(at) and forces[at] < 0.0 {
      @remove(at)
      continue
    }

    @point.clear()
    for i, force in forces {
      @contacts[i].force = force
      add_times(edit @point, @contacts[i].axis, parts[i])
    }

    return
  }
}

// A vector's part along each axis, and the rest of it.
fn Nearest.split(self, vector: [F64]) -> (List<F64>, List<F64>) {
  var parts = List.filled(@contacts.size, 0.0), rest = copy vector

  // If little is left, much of that is rounding, which a second pass takes out.
  for _ in 0..2 {
    for i, contact in @contacts {
      part = dot(contact.axis, rest)
      parts[i] += part
      add_times(edit rest, contact.axis, -part)
    }

    if dot(rest, rest) > 0.01 { break }
  }

  (parts, rest)
}

// How much of each contact's normal it takes to make up these parts.
fn Nearest.shares_of(self, parts: [F64]) -> List<F64> {
  claim result.size == @contacts.size

  var shares = List.filled(@contacts.size, 0.0), rest = copy parts
  for i, contact in reverse @contacts {
    shares[i] = cell_of(rest, i) / cell_of(contact.parts, i)
    add_times(edit rest, contact.parts, -shares[i])
  }

  shares
}

fn Nearest.blockers_of(self, id: Size, shares: [F64]) -> List<Blocker> {
  require shares.size == @contacts.size

  var blockers: List<Blocker> = [Blocker { id, weight: 1.0 }]
  for i, contact in @contacts {
    if shares[i] < -least_share {
      blockers.push(Blocker { id: contact.id, weight: -shares[i] })
    }
  }

  blockers
}

// Carries the contact's axis past the later ones, turning each so that it needs no part of that.
fn Nearest.remove(edit self, at: Size) {
  require at < @contacts.size

  var spare = @contacts.remove(at).axis
  for i in at..@contacts.size {
    (near, far) = (cell_of(@contacts[i].parts, i), cell_of(@contacts[i].parts, i + 1))
    (cosine, sine) = (near / near.hypot(far), far / near.hypot(far))
    for edit later in @contacts[i..] {
      later.parts.grow_to(i + 2, 0.0)
      (a, b) = (later.parts[i], later.parts[i + 1])
      later.parts[i] = cosine * a + sine * b
      later.parts[i + 1] = cosine * b - sine * a
    }

    edit contact = @contacts[i]
    contact.parts.truncate(i + 1)
    spare.grow_to(contact.axis.size, 0.0)
    contact.axis.grow_to(spare.size, 0.0)
    for k in 0..spare.size {
      (a, b) = (spare[k], contact.axis[k])
      contact.axis[k] = cosine * a + sine * b
      spare[k] = cosine * b - sine * a
    }
  }
}

pub fn cell_of(vector: [F64], at: Int) -> F64 { vector.get(at) else 0.0 }

// It keeps several sums, so that each addition needn't wait for the one before.
fn dot(a: [F64], b: [F64]) -> F64 {
  size = min(a.size, b.size)
  var sums = [0.0; 8], at = 0
  while at + 8 <= size {
    for i in 0..8 { sums[i] += a[at + i] * b[at + i] }
    at += 8
  }

  for i in at..size { sums[0] += a[i] * b[i] }
  sums.sum()
}

fn add_times(edit sum: List<F64>, vector: [F64], factor: F64) {
  sum.grow_to(vector.size, 0.0)
  for i, cell in vector { sum[i] += cell * factor }
}
