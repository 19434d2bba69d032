import ./samples { rectangle, yard }

// A yard with a rock ten cells above the gate.
fn rocky_grid() -> Grid { Grid(yard([rectangle(2940, 3140, 2960, 3160)])) }

// The cells that are these numbers of rows above the gate.
fn Grid.above_gate(self, rows: [Int]) -> List<Cell> { rows.map(row => @gate - row * @columns) }

// Checks a route whose legs each give the rows that they walk and the rows that they rake.
fn accepts(legs: [(List<Int>, List<Int>)]) -> Bool {
  grid = rocky_grid()
  passes_check(grid, legs.map(((steps, raked)) => Leg {
    steps: grid.above_gate(steps),
    raked: grid.above_gate(raked),
  }))
}

test "she may rake over her own footprints" {
  expect accepts([([0, 1, 2, 3, 4, 3], [4]), ([3, 2], [3]), ([2, 1, 0], [])])
}

test "a route that rakes her in is rejected" {
  expect not accepts([([0, 1, 2, 3, 4], [3]), ([4, 3, 2, 1, 0], [])])
  expect not accepts([([0, 1, 2, 3], [3]), ([3, 2, 1, 0], [])])
}

test "a route that jumps, climbs a rock, or doesn't start and end at the gate is rejected" {
  expect not accepts([([0, 1, 2, 3, 4], [3]), ([4, 2, 1, 0], [])])
  expect not accepts([([0, 1, 2, 3, 4], [3]), ([2, 1, 0], [])])
  expect accepts([([0, 1, 2, 3, 4, 5, 6, 7, 8, 9, 8, 7, 6, 5, 4, 3, 2, 1, 0], [])])
  expect not accepts([([0, 1, 2, 3, 4, 5, 6, 7, 8, 9, 10, 9, 8, 7, 6, 5, 4, 3, 2, 1, 0], [])])
  expect not accepts([([1, 0], [])])
  expect not accepts([([0, 1], [])])
}
