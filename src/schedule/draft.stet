// An order of work as it's found, from the last stroke to the first.
part of schedule

// A stroke with the cells that it rakes, and those that she walks along it.
data Job { stroke: Stroke, raked: List<Cell>, track: List<Cell> }

fn Job.is_ripple(self) -> Bool { @stroke.is_ripple() }

fn Job.reversed(self) -> Job {
  Job { stroke: @stroke.reversed(), raked: @raked, track: @track.reversed() }
}

// The ends of a job's track. To finish at the first, she rakes the stroke backward.
type End = first | last

fn End.other(self) -> End {
  if self is :first { :last } else { :first }
}

fn Job.cell_at(self, end: End) -> Cell {
  @track[if end is :first { 0 } else { @track.size - 1 }]
}

// Which end of a job she finishes at, and her steps from there to unraked ground.
data Ending { end: End, step_off: List<Cell> }

// A job that's been un-raked, the way round that she rakes it. `step_off` leads on from its track
// to unraked ground.
data Move { job: Job, step_off: List<Cell> }

fn Move.new(job: Job, ending: Ending) -> Move {
  Move {
    job: if ending.end is :first { job.reversed() } else { job },
    step_off: ending.step_off[1..],
  }
}

// The moves, without the walks between them.
data Draft {
  moves: List<Move> = [],
  unraked_after: List<Int>,       // For each cell, how many moves it takes to free it.
  has_worked_back: Bool = false,  // Whether a line was cut because it's pulled one way.
}

// It allows a millimeter for rounding.
fn Draft.rakes_as_much_as(self, other: Draft) -> Bool {
  @raked_length() > other.raked_length() - 1.0
}

fn Draft.raked_length(self) -> F64 {
  @moves.flat_map(move => move.job.stroke.groove_lengths()).sum()
}

// Turns the moves round, so that time runs forward, and adds the walks between them.
fn Draft.finish(self, grid: Grid) -> Schedule {
  var tasks = List<Task>(), here = grid.gate
  for index, move in reverse @moves {
    approach = @walk(grid, here, move.job.track[0], index + 1)
    track = move.job.track + move.step_off
    here = track[track.size - 1]
    tasks.push(Task { stroke: move.job.stroke, approach, track })
  }

  Schedule { tasks, way_out: @walk(grid, here, grid.gate, 0) }
}

fn Draft.walk(self, grid: Grid, from: Cell, to: Cell, moves_made: Size) -> List<Cell> {
  grid.walk(from, cell => @unraked_after[cell] <= moves_made, cell => cell == to)
    else panic("each move ends on ground that she can reach")
}
