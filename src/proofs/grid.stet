// Why a spot of a segment is within the rows and columns that are found for it.
part of grid

proof fn level_segment_is_within_columns(
  grid: Grid,
  from: Point,
  to: Point,
  left: Int,
  right: Int,
) {
  require left == min(grid.place(from).x, grid.place(to).x),
    right == max(grid.place(from).x, grid.place(to).x)
  claim every spot: Spot {
    if spot.is_between(from, to) {
      left.floor_div(grid.rake_width) <= grid.column_under(spot) <= right.floor_div(grid.rake_width)
    }
  } by {
    is_within_columns(grid, spot, left, right, 1)
  }
}

proof fn slope_is_within_columns(
  grid: Grid,
  from: Point,
  to: Point,
  row: Int,
  entry: Int,
  exit: Int,
) {
  spec start = grid.place(from)
  spec end = grid.place(to)
  spec drop = end.y - start.y
  spec entry_depth = max(start.y, row * grid.rake_width) - start.y
  spec exit_depth = min(end.y, (row + 1) * grid.rake_width) - start.y

  require drop > 0
  require entry == start.x * drop + (end.x - start.x) * entry_depth
  require exit == start.x * drop + (end.x - start.x) * exit_depth

  claim every spot: Spot {
    if spot.is_between(from, to) and grid.row_under(spot) == row {
      min(entry, exit).floor_div(grid.rake_width * drop)
        <= grid.column_under(spot)
        <= max(entry, exit).floor_div(grid.rake_width * drop)
    }
  } by {
    x = cells_per_rake_width * (spot.x - grid.left * spot.scale)
    y = cells_per_rake_width * (spot.y - grid.top * spot.scale)
    depth = y - start.y * spot.scale

    // The spot's x follows from its depth as `entry` and `exit` do, and its depth is between
    // theirs.
    prove x * drop == start.x * drop * spot.scale + (end.x - start.x) * depth
    prove row * grid.rake_width * spot.scale <= y <= (row + 1) * grid.rake_width * spot.scale
    prove start.y * spot.scale <= y <= end.y * spot.scale
    slope_is_monotonic(start.x * drop, end.x - start.x, entry_depth, exit_depth, depth, spot.scale)
    is_within_columns(grid, spot, min(entry, exit), max(entry, exit), drop)
  }
}

proof fn slope_is_monotonic(base: Int, slope: Int, low: Int, high: Int, value: Int, scale: Int) {
  require scale > 0, low * scale <= value <= high * scale
  claim min(base + slope * low, base + slope * high) * scale
    <= base * scale + slope * value
    <= max(base + slope * low, base + slope * high) * scale
}

proof fn is_within_columns(grid: Grid, spot: Spot, low: Int, high: Int, divisor: Int) {
  require spot.scale > 0, divisor > 0
  require low * spot.scale
    <= cells_per_rake_width * (spot.x - grid.left * spot.scale) * divisor
    <= high * spot.scale
  claim low.floor_div(grid.rake_width * divisor)
    <= grid.column_under(spot)
    <= high.floor_div(grid.rake_width * divisor)

  x = cells_per_rake_width * (spot.x - grid.left * spot.scale)
  floor_keeps_order(low, divisor, x, spot.scale, grid.rake_width)
  floor_keeps_order(x, spot.scale, high, divisor, grid.rake_width)
}

proof fn is_within_rows(grid: Grid, from: Point, to: Point, spot: Spot) {
  require from.y <= to.y, spot.is_between(from, to)
  claim (cells_per_rake_width * (from.y - grid.top)).floor_div(grid.rake_width)
    <= grid.row_under(spot)
    <= (cells_per_rake_width * (to.y - grid.top)).floor_div(grid.rake_width)

  y = cells_per_rake_width * (spot.y - grid.top * spot.scale)
  floor_keeps_order(cells_per_rake_width * (from.y - grid.top), 1, y, spot.scale, grid.rake_width)
  floor_keeps_order(y, spot.scale, cells_per_rake_width * (to.y - grid.top), 1, grid.rake_width)
}

// If a / b is at most c / d, it stays so when both are divided by `size` and rounded down.
proof fn floor_keeps_order(a: Int, b: Int, c: Int, d: Int, size: Int) {
  require b > 0, d > 0, size > 0, a * d <= c * b
  claim a.floor_div(size * b) <= c.floor_div(size * d)

  quotient = a.floor_div(size * b)
  prove quotient * size * b * d <= c * b
}
