// Finds the cells that a groove touches in whole numbers, so that it can be proved to miss none.
part of grid

spec fn Grid.column_under(self, spot: Spot) -> Int {
  scale = max(spot.scale, 1)
  (cells_per_rake_width * (spot.x - @left * scale)).floor_div(@rake_width * scale)
}

spec fn Grid.row_under(self, spot: Spot) -> Int {
  scale = max(spot.scale, 1)
  (cells_per_rake_width * (spot.y - @top * scale)).floor_div(@rake_width * scale)
}

// The cell that a spot is in. A cell includes its top and left edges.
pub spec fn Grid.cell_under(self, spot: Spot) -> Int {
  @row_under(spot) * @columns + @column_under(spot)
}

// The cells that a line touches. A cell may be listed more than once.
pub fn Grid.cells_under(self, line: [Point]) -> List<Cell> {
  claim every spot: Spot {
    if spot.is_on(line) { result.has(@cell_under(spot)) }
  }

  var cells = List<Cell>()
  for at in 1..line.size {
    (from, to) = (line[at - 1], line[at])
    cells.append(if from.y <= to.y { @cells_down(from, to) } else { @cells_down(to, from) })
  }

  cells
}

fn Grid.cells_down(self, from: Point, to: Point) -> List<Cell> {
  require from.y <= to.y
  claim every spot: Spot {
    if spot.is_between(from, to) { result.has(@cell_under(spot)) }
  }

  first_row = @place(from).y.floor_div(@rake_width)
  last_row = @place(to).y.floor_div(@rake_width)
  prove every spot: Spot {
    if spot.is_between(from, to) { first_row <= @row_under(spot) <= last_row }
  } by {
    is_within_rows(self, from, to, spot)
  }

  var cells = List<Cell>()
  for row in first_row..last_row + 1 {
    invariant every spot: Spot {
      if spot.is_between(from, to) and @row_under(spot) < row { cells.has(@cell_under(spot)) }
    }

    (first, last) = @columns_in_row(from, to, row)
    strip = run(row * @columns + first, row * @columns + last)
    prove every spot: Spot {
      if spot.is_between(from, to) and @row_under(spot) == row { strip.has(@cell_under(spot)) }
    }

    cells.append(strip)
  }

  cells
}

fn run(first: Cell, last: Cell) -> List<Cell> {
  claim every cell in first..=last { result.has(cell) }

  var cells = List<Cell>()
  for cell in first..last + 1 { cells.push(cell) }
  cells
}

// A point's offset from the grid's corner, in units that make a cell `rake_width` across.
data Place { x: Int, y: Int }

fn Grid.place(self, point: Point) -> Place {
  Place { x: cells_per_rake_width * (point.x - @left), y: cells_per_rake_width * (point.y - @top) }
}

// The first and last columns that a segment touches while it's in this row.
fn Grid.columns_in_row(self, from: Point, to: Point, row: Int) -> (Int, Int) {
  require from.y <= to.y
  claim every spot: Spot {
    if spot.is_between(from, to) and @row_under(spot) == row {
      result.0 <= @column_under(spot) <= result.1
    }
  }

  (start, end) = (@place(from), @place(to))
  if start.y == end.y {
    (left, right) = (min(start.x, end.x), max(start.x, end.x))
    proof level_segment_is_within_columns(self, from, to, left, right)
    return (left.floor_div(@rake_width), right.floor_div(@rake_width))
  }

  // Its x where it enters the row and where it leaves, each times `drop`.
  drop = end.y - start.y
  entry = start.x * drop + (end.x - start.x) * (max(start.y, row * @rake_width) - start.y)
  exit = start.x * drop + (end.x - start.x) * (min(end.y, (row + 1) * @rake_width) - start.y)
  proof slope_is_within_columns(self, from, to, row, entry, exit)
  (min(entry, exit).floor_div(@rake_width * drop), max(entry, exit).floor_div(@rake_width * drop))
}
