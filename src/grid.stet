// The squares that the gardener walks on. She steps to any of the four beside her.
part grid_exact, proofs/grid

import vectors { vec2 }
import ./garden { Garden, InvalidGarden, Width }
import ./gateway { Gateway }
import ./geometry { Point }
import ./plane { Vector }
import ./spot { Spot }

const cells_per_rake_width = 4

// The grid reaches this many rake widths past the garden, which leaves room to stand outside the
// gate, and gives every cell that's ever looked at four neighbors.
const margin = 2

const half_root_two = 0.7072  // It's rounded up.

// Cells are numbered row by row.
pub type Cell = Int

pub type Grid {
  left: Int,
  top: Int,
  rake_width: Width,
  groove_radius: F64,
  pub readonly cell_size: F64,
  pub readonly columns: Int where it >= 1,

  // Whether each cell is clear of rocks, and wholly in the gravel or the gateway.
  pub readonly is_open: List<Bool> = [],

  // Where she starts and ends. It's just outside the boundary, so it's never raked.
  pub readonly gate: Cell = 0,
}

pub fn Grid.new(garden: Garden) -> Grid {
  width = garden.rake.width
  bounds = garden.boundary.bounds
  cell_size = F64(width) / F64(cells_per_rake_width)
  half_diagonal = cell_size * half_root_two
  rows = cells_to_span(bounds.high.y - bounds.low.y, width)
  var grid = Grid {
    left: bounds.low.x - margin * width,
    top: bounds.low.y - margin * width,
    rake_width: width,
    groove_radius: max(half_diagonal, garden.rake.spacing() / 2.0),
    cell_size,
    columns: cells_to_span(bounds.high.x - bounds.low.x, width),
  }

  gateway = Gateway(garden)
  grid.is_open = List.filled_by(rows * grid.columns, cell => {
    center = grid.center(cell)
    is_in_gateway = gateway.has_room_at(center, half_diagonal)
    (is_in_gateway or plane.is_well_inside(center, garden.boundary, half_diagonal))
      and garden.rocks.all(rock => plane.is_well_outside(center, rock, half_diagonal))
  })

  gate = grid.best_start(grid.doorsteps(garden, gateway))
    else fail InvalidGarden { message: "there's no room to stand outside the gate" }
  grid.gate = gate
  grid
}

// The cells where she could stand outside the gateway, best first. A short gateway may have none
// straight in front of it, so those that are just past its corners come next.
fn Grid.doorsteps(self, garden: Garden, gateway: Gateway) -> List<Cell> {
  outside = @cells_near([garden.gate, garden.gate], gateway.radius)
    .filter(
      cell => @is_open[cell]
        and plane.is_well_outside(@center(cell), garden.boundary, @half_diagonal())
    )
    .sorted_by(cell => (@center(cell) - garden.gate).length())
  outside.filter(cell => gateway.is_ahead_of(@center(cell)))
    + outside.filter(cell => gateway.is_nearest_to(@center(cell)))
}

// Rocks may shut some of these cells out, so this is the first of those that lead to the most
// ground.
fn Grid.best_start(self, cells: [Cell]) -> Cell? {
  var best: Cell? = none, most = 0, reached = Set<Cell>()
  for start in cells {
    if reached.has(start) { continue }
    before = reached.size
    _ = @walk(
      start,
      _ => true,
      cell => {
        reached.add(cell)
        false
      },
    )

    if reached.size - before > most {
      best = start
      most = reached.size - before
    }
  }

  best
}

fn cells_to_span(length: Int, rake_width: Int) -> Int {
  (length.ceil_div(rake_width) + 2 * margin) * cells_per_rake_width
}

// No part of a cell is farther than this from its center.
pub fn Grid.half_diagonal(self) -> F64 { @cell_size * half_root_two }

fn Grid.origin(self) -> Vector { vec2(F64(@left), F64(@top)) }

pub fn Grid.center(self, cell: Cell) -> Vector {
  @origin() + vec2(F64(cell % @columns) + 0.5, F64(cell / @columns) + 0.5) * @cell_size
}

fn Grid.column_and_row(self, position: Vector) -> (Int, Int) {
  place = ((position - @origin()) / @cell_size).map(F64.floor)
  column = place.x.to_int(0, @columns - 1) else panic("the position is on the grid")
  row = place.y.to_int(0, 1 << 40) else panic("the position is on the grid")
  (column, row)
}

pub fn Grid.cell_at(self, position: Vector) -> Cell {
  (column, row) = @column_and_row(position)
  row * @columns + column
}

pub fn Grid.neighbors(self, cell: Cell) -> [Cell; 4] {
  [cell - 1, cell + 1, cell - @columns, cell + @columns]
}

// How many steps lie between two cells, if nothing is in the way.
pub fn Grid.steps_apart(self, from: Cell, to: Cell) -> Int {
  (from % @columns - to % @columns).abs() + (from / @columns - to / @columns).abs()
}

// The cells whose centers are within the radius of a line. A cell may be listed more than once.
pub fn Grid.cells_near(self, line: [Vector], radius: F64) -> List<Cell> {
  var cells = List<Cell>()
  points = plane.subdivided(line, 4.0 * @cell_size)
  for at in 1..points.size {
    (from, to) = (points[at - 1], points[at])
    (left, top) = @column_and_row(from.min(to) - vec2(radius, radius))
    (right, bottom) = @column_and_row(from.max(to) + vec2(radius, radius))
    for row in top..=bottom {
      for cell in row * @columns + left..=row * @columns + right {
        if plane.distance_to_segment(@center(cell), from, to) <= radius { cells.push(cell) }
      }
    }
  }

  cells
}

// The cells that can't be walked on once grooves are raked within `slack` of these lines, each
// listed once. That's every cell that a groove touches, and the ridges between the grooves too.
pub fn Grid.cells_raked_by(self, lines: [List<Vector>], slack: F64 = 0.0) -> List<Cell> {
  var cells = lines.flat_map(line => @cells_near(line, @groove_radius + slack))
  cells.sort_by_int(cell => cell)
  cells.dedup()
  cells
}

// The steps that follow a line, whether or not their cells are open.
pub fn Grid.steps_along(self, line: [Vector]) -> List<Cell> {
  var steps: List<Cell> = [@cell_at(line[0])]
  for position in plane.subdivided(line, @cell_size / 4.0) {
    // The points are so close that this is at most one step sideways, and one up or down.
    (column, row) = @column_and_row(position)
    from_row = steps[steps.size - 1] / @columns
    for cell in [from_row * @columns + column, row * @columns + column] {
      if cell != steps[steps.size - 1] { steps.push(cell) }
    }
  }

  steps
}

// The shortest walk from `start` to a goal, including both ends, or none if there isn't one of at
// most `max_steps`. `is_goal` is asked about each cell once, nearest first.
pub fn Grid.walk(
  self,
  start: Cell,
  can_enter: fn(Cell) -> Bool,
  is_goal: fn(Cell) -> Bool,
  max_steps: Int = Int.max_value(),
) -> List<Cell>? {
  var trail = Trail(@is_open.size), queue = Deque<(Cell, Int)>()
  trail.mark(start, 0)
  queue.push_back((start, 0))
  while queue.pop_front() is some((cell, steps)) {
    if is_goal(cell) { return @retrace(trail, cell, steps) }
    if steps == max_steps { continue }
    for side, next in @neighbors(cell) {
      if @is_open[next] and trail.side(next) is none and can_enter(next) {
        trail.mark(next, u8(side))
        queue.push_back((next, steps + 1))
      }
    }
  }

  none
}

// How many steps it takes to each cell that can be reached in at most `max_steps`, nearest first.
pub fn Grid.steps_from(
  self,
  start: Cell,
  can_enter: fn(Cell) -> Bool,
  max_steps: Int = Int.max_value(),
) -> Map<Cell, Int> {
  var steps = Map<Cell, Int>()
  _ = @walk(start, can_enter, cell => {
    nearer = @neighbors(cell).filter_map(next => steps.get(next).map(count => count + 1))
    steps[cell] = nearer.min() else 0
    false
  }, max_steps)

  steps
}

fn Grid.retrace(self, trail: Trail, end: Cell, steps: Int) -> List<Cell> {
  var cells: List<Cell> = [end]
  for at in 0..steps {
    side = trail.side(cells[at]) else panic("the search came this way")
    cells.push(cells[at] - @neighbors(0)[side])
  }

  cells.reversed()
}

const page_size = 2048

// For each cell that a search has come to, which neighbor it is of the cell before. A search may
// cover a dozen cells or millions, so a page is filled in only when it's needed.
data Trail { pages: List<List<u8?>> }

fn Trail.new(cells: Size) -> Trail { Trail { pages: List.filled(cells.ceil_div(page_size), []) } }

fn Trail.side(self, cell: Size) -> u8? {
  page = @pages[cell / page_size]
  if page.is_empty() { none } else { page[cell % page_size] }
}

fn Trail.mark(edit self, cell: Size, side: u8) {
  edit page = @pages[cell / page_size]
  if page.is_empty() { page = List.filled(page_size, none) }
  page[cell % page_size] = side
}
