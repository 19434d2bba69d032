// An order of work as it's found, from the last stroke to the first.
part of schedule

type Kind = ripple | ground_line

// A stroke with the cells that it rakes, and those that she walks along it. Once it's been
// un-raked or replaced, it rakes no cells.
data Job { stroke: Stroke, kind: Kind, raked: List<Cell>, track: List<Cell> }

// Which end of a job she finishes at, and her steps from there to unraked ground.
data Ending { is_reversed: Bool, step_off: List<Cell> }

// A job that's been un-raked. `step_off` leads on from its track to unraked ground.
data Undone { stroke: Stroke, raked: List<Cell>, track: List<Cell>, step_off: List<Cell> = [] }

fn Undone.ended(take self, ending: Ending) -> Undone {
  step_off = ending.step_off[1..]
  if not ending.is_reversed { return Undone { ..self, step_off } }
  Undone { stroke: @stroke.reversed(), raked: @raked, track: @track.reversed(), step_off }
}

// The moves, without the walks between them.
data Draft {
  undone: List<Undone> = [],
  unraked_after: List<Int>,       // For each cell, how many moves it takes to free it.
  has_worked_back: Bool = false,  // Whether a line was cut because it's pulled one way.
}

// It allows a millimeter for rounding.
fn Draft.rakes_as_much_as(self, other: Draft) -> Bool {
  @raked_length() > other.raked_length() - 1.0
}

fn Draft.raked_length(self) -> F64 {
  var total = 0.0
  for undone in @undone {
    for line in undone.stroke.lines() { total += plane.line_length(line) }
  }

  total
}

// Turns the moves round, so that time runs forward, and adds the walks between them.
fn Draft.finish(self, grid: Grid) -> Schedule {
  var tasks = List<Task>(), here = grid.gate
  for index, undone in reverse @undone {
    approach = @walk(grid, here, undone.track[0], index + 1)
    track = undone.track + undone.step_off
    here = track[track.size - 1]
    tasks.push(Task { stroke: undone.stroke, approach, track })
  }

  Schedule { tasks, way_out: @walk(grid, here, grid.gate, 0) }
}

fn Draft.walk(self, grid: Grid, from: Cell, to: Cell, moves: Size) -> List<Cell> {
  grid.walk(from, cell => @unraked_after[cell] <= moves, cell => cell == to)
    else panic("each move ends on ground that she can reach")
}
