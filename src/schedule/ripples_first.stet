// Puts a draft's ripples before its ground lines, wherever the way out allows.
//
// When a draft runs out of lines that she can get to, it un-rakes the nearest ripple, whether or
// not that leads to another line. So this goes through the same moves again, backward in time as
// before, and holds each ripple back until a line can't do without it.
part of schedule

fn Work.with_ripples_first(self, take draft: Draft) -> Draft {
  if draft.waiting_ripples() == 0 { return draft }
  var trial = Trial(self, draft)
  trial.hold_ripples_back()
  if trial.order().is_sorted() { return draft }
  trial.shorten_walks()

  var reordered = Draft { unraked_after: List.filled(@grid.is_open.size, 0) }
  for replay in trial.made {
    job = trial.job(replay.index)
    reordered.moves.push(Move(job, replay.ending))
    for cell in job.raked { reordered.unraked_after[cell] = reordered.moves.size }
  }

  reordered
}

// How many ripples are raked after a ground line.
fn Draft.waiting_ripples(self) -> Size {
  first_raked = @moves.find_last_where(move => not move.job.is_ripple()) else return 0
  @moves[..first_raked].count(move => move.job.is_ripple())
}

// One of the draft's moves as it's made again, and how many cells she could reach before it.
data Replay { index: Size, ending: Ending, reached_before: Size }

// Moves that can be taken back.
data Trial {
  work: read Work,
  draft: read Draft,
  near_ends: List<List<Cell>>,  // For each move, the cells that she might step off to.
  cover: Cover,
  lines_left: Int,
  made: List<Replay> = [],
  is_made: List<Bool>,
  reached: List<Cell> = [],  // The unraked cells that lead to the gate, as they were found.
  is_reached: List<Bool>,
}

fn Trial.new(work: Work, draft: Draft) -> Trial {
  grid = work.grid
  var trial = Trial {
    work,
    draft,
    near_ends: draft.moves.map(move => work.cells_near_ends(move.job)),
    cover: Cover(grid),
    lines_left: draft.moves.count(move => not move.job.is_ripple()),
    is_made: List.filled(draft.moves.size, false),
    is_reached: List.filled(grid.is_open.size, false),
  }

  for index, move in draft.moves { trial.cover.add(index, move.job.raked) }
  trial.reach_from(grid.gate)
  trial
}

fn Work.cells_near_ends(self, job: Job) -> List<Cell> {
  @allowed_ends(job).flat_map(end => @grid.steps_from(job.cell_at(end), _ => true, reach).keys())
}

fn Trial.job(self, index: Size) -> read Job { @draft.moves[index].job }

// Makes every move: each line as soon as it can, and a ripple only when a line needs it.
fn Trial.hold_ripples_back(edit self) {
  indexes = List.filled_by(@draft.moves.size, index => index)
  ripples = indexes.filter(index => @job(index).is_ripple())
  lines = indexes.filter(index => not @job(index).is_ripple())
  @make_moves(lines)

  // One ripple may lead to all that another does, so these are chosen for all the lines at once.
  needed = @needed(lines, ripples, most_lines_left: 0)
  while @lines_left > 0 {
    next = @needed(lines, @unmade(needed), most_lines_left: @lines_left - 1)
    @make_moves(next)
    @make_moves(lines)
  }

  @make_moves(ripples)
}

fn Trial.order(self) -> List<Int> { @made.map(replay => replay.index) }

// Which of the ripples it takes, beside the moves that are allowed anyway, to leave so few lines.
// All of them together have to be enough. None of the answer can be spared, and it favors the
// earlier ones. Halving finds it in few tries (Junker's QuickXplain).
fn Trial.needed(edit self, allowed: [Int], ripples: [Int], most_lines_left: Int) -> List<Int> {
  before = @made.size
  @make_moves(allowed)
  needed: List<Int> = if @lines_left <= most_lines_left {
    []
  } else if ripples.size == 1 {
    copy ripples
  } else {
    (early, late) = (ripples[..ripples.size / 2], ripples[ripples.size / 2..])
    rest = @unmade(allowed)
    of_late = @needed(rest + early, late, most_lines_left)
    @needed(rest + of_late, early, most_lines_left) + of_late
  }

  @take_back_to(before)
  needed
}

fn Trial.unmade(self, indexes: [Int]) -> List<Int> { indexes.filter(index => not @is_made[index]) }

// Makes as many of these as it can, in the draft's order as far as that works.
fn Trial.make_moves(edit self, allowed: [Int]) {
  loop {
    before = @made.size
    for index in @unmade(allowed).sorted() {
      for end in @work.allowed_ends(@job(index)) {
        @make_move(index, @ending(index, end) else continue)
        break
      }
    }

    if @made.size == before { return }
  }
}

// Makes each run of lines or of ripples again, nearest first. A run begins where it did, so rings
// that were held back at the gate are still raked after those in the open.
fn Trial.shorten_walks(edit self) {
  order = @order()
  runs = order.chunks_by(index => @job(index).is_ripple()).map(run => copy run)
  @take_back_to(0)
  for run in runs {
    var here = @job(run[0]).cell_at(:last)
    for _ in run { here = @make_nearest_move(here, run) }
  }
}

// Returns where the move leaves her.
fn Trial.make_nearest_move(edit self, here: Cell, allowed: [Int]) -> Cell {
  var choices = List<(Int, Int, End)>()
  for index in @unmade(allowed) {
    for end in @work.allowed_ends(@job(index)) {
      choices.push((@work.grid.steps_apart(here, @job(index).cell_at(end)), index, end))
    }
  }

  choices.sort_by_int(choice => choice.0)
  for (_, index, end) in choices {
    @make_move(index, @ending(index, end) else continue)
    return @job(index).cell_at(end.other())
  }

  panic("these moves have been made before, and none can spoil another")
}

// It's none if she can't yet finish the move's job at this end.
fn Trial.ending(self, index: Size, end: End) -> Ending? {
  job = @job(index)
  if not @near_ends[index].any(cell => @is_reached[cell]) { return none }
  if not job.track.all(cell => @cover.is_unraked_before(index, cell)) { return none }
  step_off = try @work.grid.walk(
    job.cell_at(end),
    cell => @cover.is_unraked_before(index, cell),
    cell => @is_reached[cell],
    max_steps: reach,
  )

  Ending { end, step_off }
}

fn Trial.make_move(edit self, index: Size, take ending: Ending) {
  @made.push(Replay { index, ending, reached_before: @reached.size })
  @is_made[index] = true
  if not @job(index).is_ripple() { @lines_left -= 1 }
  @cover.remove(index, @job(index).raked)
  for cell in @draft.moves[index].job.raked {
    if @is_unexplored(cell) and @work.grid.neighbors(cell).any(next => @is_reached[next]) {
      @reach_from(cell)
    }
  }
}

fn Trial.take_back_to(edit self, count: Size) {
  while @made.size > count and @made.pop() is some(replay) {
    @is_made[replay.index] = false
    if not @job(replay.index).is_ripple() { @lines_left += 1 }
    @cover.add(replay.index, @job(replay.index).raked)
    for cell in @reached.split_off(replay.reached_before) { @is_reached[cell] = false }
  }
}

fn Trial.is_unexplored(self, cell: Cell) -> Bool {
  not @is_reached[cell] and @work.grid.is_open[cell] and @cover.is_unraked(cell)
}

fn Trial.reach_from(edit self, start: Cell) {
  var pending: List<Cell> = [start]
  while pending.pop() is some(cell) {
    if not @is_unexplored(cell) { continue }
    @is_reached[cell] = true
    @reached.push(cell)
    pending.extend(@work.grid.neighbors(cell))
  }
}
