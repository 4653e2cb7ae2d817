// Chooses which supports to spare, and the least move that does it, in a linear model of the line.
//
// Each listed support is a wish. They're granted from the easiest on, and then each one that was
// refused is tried in place of those in its way.

import ./least_squares { Equation, unknowns }
import ./leeway { Leeway }
import ./nearest { Blocker, Nearest }

// Asks for `low <= factors . x <= high` of one piece's unknowns. It's scaled to be in meters.
pub data Window { piece: Size, factors: Equation, low: F64, high: F64 }

pub data Puzzle {
  leeway: Leeway,
  // The first of these are wishes, and the rest are firm.
  windows: List<Window>,
  wishes: Size,
  // These are firm too, but few of them will matter. They're only looked over before a choice is
  // settled on, and one that it misses is watched with the others from then on.
  reserve: List<Window>,
}
  where wishes <= windows.size
    and windows.all(window => window.piece < leeway.legs.size)
    and reserve.all(window => window.piece < leeway.legs.size)

pub type Choice { nearest: Nearest, pub readonly verdicts: List<Verdict> }

// A refusal names the wishes that were in the way, and stands for as long as they're all granted.
pub type Verdict = granted | untried | refused(List<Size>)

// In meters. A window that's missed by less counts as met.
const tolerance = 1e-8

// Few windows are pressed more than once. Far more than that means that rounding has the search
// going round in circles, and it gives up with nothing to blame.
const presses_per_window = 4

// Where every fastener is a support, thousands of wishes are refused, and those side by side lead
// to much the same exchange. So a pass tries no more than this many, spread along the line.
const exchanges_per_pass = 200
const max_passes = 4

// An exchange has to spare more, or else cut the squared shifts by this share.
const least_saving = 1e-3

// The least move that meets the firm windows and these wishes, less any that are in the way.
// Returns none if the firm ones can't be met.
pub fn keep(edit puzzle: Puzzle, wanted: [Bool]) -> Choice? {
  require wanted.size == puzzle.wishes
  claim if result is some(choice) { choice.verdicts.size == wanted.size }

  var choice = Choice {
    nearest: Nearest.new(),
    verdicts: wanted.map(is_wanted => if is_wanted { Verdict.granted } else { Verdict.untried }),
  }

  loop {
    if not choice.make_way(puzzle, none) { return none }
    if not puzzle.watch_missed(choice) { return choice }
  }
}

// The same, and then it grants as many more as it can.
pub fn choose(edit puzzle: Puzzle, wanted: [Bool]) -> Choice? {
  require wanted.size == puzzle.wishes
  claim if result is some(choice) { choice.verdicts.size == wanted.size }

  var best = try keep(edit puzzle, wanted)
  best.grant_more(puzzle)
  if not best.confirm(edit puzzle) { return none }

  for pass in 0..max_passes {
    contested = best.contested()
    stride = max(contested.size.ceil_div(exchanges_per_pass), 1)
    var has_improved = false
    for i, wish in contested {
      if (i + pass) % stride == 0 and best.exchange(wish, edit puzzle) { has_improved = true }
    }

    if not has_improved { break }
  }

  best
}

pub fn Choice.move(self) -> [F64] { @nearest.point }

pub fn Choice.granted(self) -> List<Bool> { @verdicts.map(verdict => verdict is :granted) }

fn Choice.is_granted(self, id: Size) -> Bool { @verdicts.get(id) is some(:granted) }

// The wishes that others are in the way of.
fn Choice.contested(self) -> List<Size> {
  List.filled_by(@verdicts.size, wish => Size(wish)).filter(wish => @is_contested(wish))
}

fn Choice.is_contested(self, wish: Size) -> Bool {
  @verdicts.get(wish) is some(:refused(rivals)) and not rivals.is_empty()
}

fn Choice.is_better_than(self, other: Choice) -> Bool {
  gain =
    @granted().count(is_granted => is_granted) - other.granted().count(is_granted => is_granted)
  is_nearer = @nearest.squared_distance() < (1.0 - least_saving) * other.nearest.squared_distance()
  gain > 0 or (gain == 0 and is_nearer)
}

// Grants a wish in place of those in its way, if that makes a better choice.
fn Choice.exchange(edit self, wish: Size, edit puzzle: Puzzle) -> Bool {
  require @verdicts.size == puzzle.wishes
  claim @verdicts.size == puzzle.wishes

  if not @is_contested(wish) { return false }

  loop {
    var other = self
    other.verdicts[wish] = :granted
    if not other.make_way(puzzle, wish) {
      @verdicts[wish] = :refused([])
      return false
    }

    other.grant_more(puzzle)
    if not other.is_better_than(self) { return false }
    if not puzzle.watch_missed(other) {
      self = other
      return true
    }
  }
}

// Mends the choice until it meets the windows in reserve too. Returns false if that fails.
fn Choice.confirm(edit self, edit puzzle: Puzzle) -> Bool {
  require @verdicts.size == puzzle.wishes
  claim @verdicts.size == puzzle.wishes

  while puzzle.watch_missed(self) {
    if not @make_way(puzzle, none) { return false }
    @grant_more(puzzle)
  }

  true
}

// Watches the window in reserve that's missed most on each piece. Returns false if none is missed.
fn Puzzle.watch_missed(edit self, choice: Choice) -> Bool {
  changes = @leeway.changes_by(choice.move())
  var missed = List<Window>()
  for windows in @reserve.chunks_by(window => window.piece) {
    worst = windows.max_by(window => window.miss(changes)) else continue
    if worst.miss(changes) > tolerance { missed.push(worst) }
  }

  @windows.extend(missed)
  not missed.is_empty()
}

// Tries each wish whose refusal doesn't stand, from the one that's nearest to being met.
fn Choice.grant_more(edit self, puzzle: Puzzle) {
  require @verdicts.size == puzzle.wishes
  claim @verdicts.size == puzzle.wishes

  changes = puzzle.leeway.changes_by(@nearest.point)
  var open = List<(F64, Size)>()
  for wish, verdict in @verdicts {
    is_open = match verdict {
      :granted => false
      :untried => true
      :refused(rivals) => not rivals.all(rival => @is_granted(rival))
    }

    if is_open { open.push((puzzle.windows[wish].miss(changes), wish)) }
  }

  for (_, wish) in open.sorted_by(((miss, _)) => miss) {
    before = @nearest
    @verdicts[wish] = :granted
    if @meet_windows(puzzle) is some(blockers) {
      @nearest = before
      @refuse(wish, blockers)
    }
  }
}

// Refuses wishes until the rest can be met, but never the favorite. Returns false if that fails.
fn Choice.make_way(edit self, puzzle: Puzzle, favorite: Size?) -> Bool {
  while @meet_windows(puzzle) is some(blockers) {
    rivals = blockers.filter(blocker => @is_granted(blocker.id) and blocker.id != favorite)
    loser = rivals.max_by(rival => rival.weight) else return false
    @refuse(loser.id, blockers)
    @nearest.release(loser.id)
  }

  true
}

fn Choice.refuse(edit self, wish: Size, blockers: [Blocker]) {
  require wish < @verdicts.size

  ids = blockers.map(blocker => blocker.id)
  @verdicts[wish] = :refused(ids.filter(id => id != wish and @is_granted(id)))
}

// Moves until it meets the firm windows and the granted ones, or else returns those that clash.
fn Choice.meet_windows(edit self, puzzle: Puzzle) -> List<Blocker>? {
  var last_piece: Size? = none
  for _ in 0..presses_per_window * puzzle.windows.size + 1 {
    changes = puzzle.leeway.changes_by(@nearest.point)
    id = try @next_to_meet(puzzle, changes, last_piece)
    window = puzzle.windows[id]
    last_piece = window.piece
    wall = puzzle.leeway.wall(id, window.piece, window.missed_side(changes))
    if @nearest.press(wall) is some(blockers) { return blockers }
  }

  []
}

// The window that's missed most, on the piece that's nearest to the last. Two windows side by side
// can tilt a piece wildly, until a third shows that they clash. If the worst of all came next, that
// would chase the tilt along the line, and it would grow at each curve until it was all rounding.
fn Choice.next_to_meet(self, puzzle: Puzzle, changes: [[F64; 6]], last_piece: Size?) -> Size? {
  require changes.size == puzzle.leeway.legs.size

  var next: Size? = none, first = (Int.max_value(), 0.0)
  for id, window in puzzle.windows {
    if id < puzzle.wishes and not @is_granted(id) { continue }
    miss = window.miss(changes)
    if miss > tolerance {
      order = ((window.piece - (last_piece else window.piece)).abs(), -miss)
      if order < first { (next, first) = (id, order) }
    }
  }

  next
}

// It's negative if the window is met.
fn Window.miss(self, changes: [[F64; 6]]) -> F64 {
  require @piece < changes.size

  value = @factors.value_at(changes[@piece])
  max(@low - value, value - @high)
}

// The side that's missed, as `factors . x >= target`.
fn Window.missed_side(self, changes: [[F64; 6]]) -> Equation {
  require @piece < changes.size

  is_under = @factors.value_at(changes[@piece]) < @low
  var side = @factors
  side.cells[unknowns] = if is_under { @low } else { @high }
  if is_under { side } else { -side }
}
