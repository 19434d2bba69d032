// Puts a draft's ripples before its ground lines, wherever the way out allows.
//
// When a draft runs out of lines that she can get to, it un-rakes the nearest ripple, whether or
// not that leads to another line. So this goes through the same moves again, backward in time as
// before, and holds each ripple back until a line can't do without it.
part of schedule

fn Work.with_ripples_first(self, take draft: Draft) -> Draft {
  if draft.waiting_ripples() == 0 { return draft }
  moves = ripples_last(@grid, draft.undone, @is_one_way)
  if moves.map(move => move.index).is_sorted() { return draft }

  var reordered = Draft { unraked_after: List.filled(@grid.is_open.size, 0) }
  for move in moves {
    undone = draft.undone[move.index]
    reordered.undone.push(undone.ended(move.ending))
    for cell in undone.raked { reordered.unraked_after[cell] = reordered.undone.size }
  }

  reordered
}

// How many ripples are raked after a ground line.
fn Draft.waiting_ripples(self) -> Size {
  first_raked = @undone.find_last_where(undone => not undone.is_ripple()) else return 0
  @undone[..first_raked].count(undone => undone.is_ripple())
}

fn Undone.is_ripple(self) -> Bool { @stroke.ring is not none }

fn Undone.ends(self) -> [Cell; 2] { [@track[0], @track[@track.size - 1]] }

fn ripples_last(grid: Grid, undone: [Undone], is_one_way: Bool) -> List<Move> {
  indexes = List.filled_by(undone.size, index => index)
  ripples = indexes.filter(index => undone[index].is_ripple())
  lines = indexes.filter(index => not undone[index].is_ripple())

  var trial = Trial(grid, undone, is_one_way)
  trial.make_moves(lines)

  // One ripple may lead to all that another does, so these are chosen for all the lines at once.
  needed = trial.needed(lines, ripples, most_lines_left: 0)
  while trial.lines_left > 0 {
    next = trial.needed(lines, trial.unmade(needed), most_lines_left: trial.lines_left - 1)
    trial.make_moves(next)
    trial.make_moves(lines)
  }

  // The rest come before every line, and end where the draft had the last of them. So those in the
  // open are still raked before any by the gate.
  var here = trial.unmade(ripples).first().map(index => undone[index].ends()[1]) else grid.gate
  while trial.moves.size < undone.size { here = trial.make_nearest_move(here, ripples) }
  take trial.moves
}

// One of the draft's moves as it's made again, and how many cells she could reach before it.
data Move { index: Size, ending: Ending, reached_before: Size }

// Moves that can be taken back.
data Trial {
  grid: read Grid,
  undone: [Undone],
  is_one_way: Bool,
  near_ends: List<List<Cell>>,  // For each move, the cells that she might step off to.
  cover: Cover,
  lines_left: Int,
  moves: List<Move> = [],
  is_made: List<Bool>,
  reached: List<Cell> = [],  // The unraked cells that lead to the gate, as they were found.
  is_reached: List<Bool>,
}

fn Trial.new(grid: Grid, undone: [Undone], is_one_way: Bool) -> Trial {
  var trial = Trial {
    grid,
    undone,
    is_one_way,
    near_ends: undone.map(job => {
      job.ends().flat_map(end => grid.steps_from(end, _ => true, reach).keys())
    }),
    cover: Cover(grid),
    lines_left: undone.count(job => not job.is_ripple()),
    is_made: List.filled(undone.size, false),
    is_reached: List.filled(grid.is_open.size, false),
  }

  for index, job in undone { trial.cover.add(index, job.raked) }
  trial.reach_from(grid.gate)
  trial
}

// Which of the ripples it takes, beside the moves that are allowed anyway, to leave so few lines.
// All of them together have to be enough. None of the answer can be spared, and it favors the
// earlier ones. Halving finds it in few tries (Junker's QuickXplain).
fn Trial.needed(edit self, allowed: [Int], ripples: [Int], most_lines_left: Int) -> List<Int> {
  before = @moves.size
  @make_moves(allowed)
  needed: List<Int> = if @lines_left <= most_lines_left {
    []
  } else if ripples.size == 1 {
    copy ripples
  } else {
    (early, late) = (ripples[..ripples.size / 2], ripples[ripples.size / 2..])
    rest = @unmade(allowed)
    of_late = @needed(rest + early, late, most_lines_left)
    @needed(rest + of_late, early, most_lines_left) + of_late
  }

  @take_back_to(before)
  needed
}

fn Trial.unmade(self, indexes: [Int]) -> List<Int> { indexes.filter(index => not @is_made[index]) }

// Makes as many of these as it can, in the draft's order as far as that works.
fn Trial.make_moves(edit self, allowed: [Int]) {
  loop {
    before = @moves.size
    for index in @unmade(allowed).sorted() {
      if @ending(index) is some(ending) { @make_move(index, ending) }
    }

    if @moves.size == before { return }
  }
}

// This keeps her walks short, and each rock's rings together. Returns where the move leaves her.
fn Trial.make_nearest_move(edit self, here: Cell, allowed: [Int]) -> Cell {
  var nearest_first = @unmade(allowed)
  nearest_first.sort_by_int(index => {
    [start, end] = @undone[index].ends()
    min(@grid.steps_apart(here, start), @grid.steps_apart(here, end))
  })

  for index in nearest_first {
    ending = @ending(index) else continue
    [start, end] = @undone[index].ends()
    @make_move(index, ending)
    return if ending.is_reversed { end } else { start }
  }

  panic("the draft shows that some move can be made")
}

// It's none if the move can't be made yet.
fn Trial.ending(self, index: Size) -> Ending? {
  track = @undone[index].track
  if not @near_ends[index].any(cell => @is_reached[cell]) { return none }
  if not track.all(cell => @cover.is_unraked_before(index, cell)) { return none }
  for (is_reversed, end) in [(false, track[track.size - 1]), (true, track[0])] {
    if is_reversed and @is_one_way and not @undone[index].is_ripple() { continue }
    step_off = @grid.walk(
      end,
      cell => @cover.is_unraked_before(index, cell),
      cell => @is_reached[cell],
      max_steps: reach,
    ) else continue
    return Ending { is_reversed, step_off }
  }

  none
}

fn Trial.make_move(edit self, index: Size, take ending: Ending) {
  @moves.push(Move { index, ending, reached_before: @reached.size })
  @is_made[index] = true
  if not @undone[index].is_ripple() { @lines_left -= 1 }
  @cover.remove(index, @undone[index].raked)
  for cell in @undone[index].raked {
    if @is_unexplored(cell) and @grid.neighbors(cell).any(next => @is_reached[next]) {
      @reach_from(cell)
    }
  }
}

fn Trial.take_back_to(edit self, count: Size) {
  while @moves.size > count and @moves.pop() is some(move) {
    @is_made[move.index] = false
    if not @undone[move.index].is_ripple() { @lines_left += 1 }
    @cover.add(move.index, @undone[move.index].raked)
    for cell in @reached.split_off(move.reached_before) { @is_reached[cell] = false }
  }
}

fn Trial.is_unexplored(self, cell: Cell) -> Bool {
  not @is_reached[cell] and @grid.is_open[cell] and @cover.is_unraked(cell)
}

fn Trial.reach_from(edit self, start: Cell) {
  var pending: List<Cell> = [start]
  while pending.pop() is some(cell) {
    if not @is_unexplored(cell) { continue }
    @is_reached[cell] = true
    @reached.push(cell)
    pending.extend(@grid.neighbors(cell))
  }
}
