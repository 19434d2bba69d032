import random
import ./garden { Rake }
import ./geometry { Bounds, Outline }
import ./plane { vector }
import ./samples { outline, random_garden, rectangle, walled_garden, yard }

fn Grid.at(self, x: Int, y: Int) -> Cell { @cell_at(vec2(F64(x), F64(y))) }

fn Grid.steps_to_gate(self, x: Int, y: Int, max_steps: Int = 999) -> Int? {
  @walk(@at(x, y), _ => true, cell => cell == @gate, max_steps).map(cells => cells.size - 1)
}

test "a cell is open if it's all gravel, or in the gateway" {
  grid = Grid(yard([rectangle(1020, 1020, 1030, 1980)]))
  expect grid.is_open[grid.at(850, 1500)] and not grid.is_open[grid.at(1050, 1500)]
  expect grid.is_open[grid.at(3000, 4050)] and not grid.is_open[grid.at(2000, 4050)]
  expect grid.center(grid.gate) == vec2(2950.0, 4150.0)
}

test "a rock on the gate is refused" {
  expect Grid(yard([rectangle(2500, 3900, 3500, 4500)])) fails InvalidGarden { .. }
}

test "she comes in by the open side of a gateway that a rock has half blocked" {
  grid = Grid(yard([rectangle(2500, 3800, 3050, 4000), rectangle(3020, 3800, 3050, 4500)]))
  expect grid.steps_to_gate(1000, 1000) is not none
}

// A yard with a notch in its bottom wall, from x = 3000 to `right`.
fn notched_yard(right: Int, gate: Vector) -> Garden {
  notch = [(right, 4000), (right, 3000), (3000, 3000), (3000, 4000)]
  Garden {
    ..yard([]),
    boundary: outline([(0, 0), (6000, 0), (6000, 4000)] + notch + [(0, 4000)]),
    gate,
  }
}

test "she starts in front of a gate in the side of a notch, even if the other side is nearer" {
  grid = Grid(notched_yard(3250, vec2(3000.0, 3520.0)))
  expect grid.center(grid.gate) == vec2(3150.0, 3550.0)
  expect grid.steps_to_gate(1000, 1000) is not none
  expect not grid.is_open[grid.at(3250, 3550)]
}

test "a gate in a notch that's too narrow to stand in is refused" {
  expect Grid(notched_yard(3100, vec2(3000.0, 3800.0))) fails InvalidGarden { .. }
}

test "a gateway that's too short to get through isn't refused" {
  boundary = outline([(0, 0), (6000, 0), (3030, 4000), (3000, 4000)])
  grid = Grid(Garden { ..yard([]), boundary, gate: vec2(3015.0, 4000.0) })
  expect grid.center(grid.gate) == vec2(3050.0, 4150.0)
  expect grid.steps_to_gate(3000, 1000) is none
}

test "if there's a way in from anywhere outside the gate, there's one from where she starts" (
  seed: u32,
) {
  var rng = random.new(seed)
  for _ in 0..10 {
    rocks = List.filled_by(3, _ => {
      (left, top) = (rng.between(2500, 3300), rng.between(3500, 4100))
      (long, short) = (rng.between(300, 700), rng.between(1, 100))
      if rng.chance(0.5) {
        rectangle(left, top, left + long, top + short)
      } else {
        rectangle(left, top, left + short, top + long)
      }
    })

    grid = Grid(yard(rocks)) catch _ { continue }  // plan.tests says when a garden may be refused.
    way_out = grid.walk(grid.at(3000, 3000), _ => true, cell => grid.center(cell).y > 4100.0)
    expect (grid.steps_to_gate(3000, 3000) is none) == (way_out is none)
  }
}

test "a walk is the shortest one that goes round the rocks" {
  expect Grid(yard([])).steps_to_gate(2950, 1150) == 30
  expect Grid(yard([])).steps_to_gate(2950, 1150, max_steps: 29) is none
  expect Grid(yard([rectangle(2490, 2000, 4000, 2010)])).steps_to_gate(2950, 1150) == 42
  expect Grid(yard([rectangle(-10, 2000, 6010, 2010)])).steps_to_gate(2950, 1150) is none
}

type InYard = Int where 100 <= it <= 3900

test "a groove spoils every cell that it touches" (a: InYard, b: InYard, c: InYard, d: InYard) {
  grid = Grid(yard([]))
  groove = [Point { x: a, y: b }, Point { x: c, y: d }]
  raked = grid.cells_raked_by([groove.map(vector)])
  for cell in 0..grid.is_open.size {
    Point { x, y } = plane.rounded(grid.center(cell))
    if (x - (a + c) / 2).abs() > (a - c).abs() / 2 + 60 { continue }
    if not rectangle(x - 50, y - 50, x + 50, y + 50).excludes(groove) { expect raked.has(cell) }
  }
}

// The claims find a spot's cell in whole numbers, and the picture finds a cell's place in floats.
test "the exact cells lie along the groove, where the picture has them" (
  a: InYard,
  b: InYard,
  c: InYard,
  d: InYard,
  extra_width: u8,
) {
  grid = Grid(Garden { ..yard([]), rake: Rake { width: 200 + Int(extra_width), tines: 20 } })
  groove = [Point { x: a, y: b }, Point { x: c, y: d }]
  cells = grid.cells_under(groove)
  expect cells.has(grid.at(a, b)) and cells.has(grid.at(c, d))
  expect Set.of(grid.cells_raked_by([groove.map(vector)])).has_all(Set.of(cells))
}

test "steps follow a line one cell at a time" (a: InYard, b: InYard, c: InYard, d: InYard) {
  grid = Grid(yard([]))
  steps = grid.steps_along([vec2(F64(a), F64(b)), vec2(F64(c), F64(d))])
  expect steps.first() == grid.at(a, b) and steps.last() == grid.at(c, d)
  for at in 1..steps.size { expect grid.neighbors(steps[at - 1]).has(steps[at]) }
}

// A cell's corners are whole numbers of quarter millimeters.
fn quarters(position: Vector) -> Point { plane.rounded(position * 4.0) }

fn in_quarters(outline: Outline) -> Outline {
  Outline(outline.corners.map(corner => quarters(vector(corner)))) catch _ {
    panic("it's still simple")
  }
}

// The line round a square with the cell's center, which is `scale` times as wide as the cell.
fn Grid.rim(self, cell: Cell, scale: F64) -> List<Vector> {
  corners = [vec2(-1.0, -1.0), vec2(1.0, -1.0), vec2(1.0, 1.0), vec2(-1.0, 1.0), vec2(-1.0, -1.0)]
  corners.map(corner => @center(cell) + corner * (scale * @cell_size / 2.0))
}

// Whether any of the line is on or inside the square with this rim.
fn reaches_into(line: [Point], rim: [Point]) -> Bool {
  square = Outline(rim) catch _ { panic("a square is simple") }
  line.size >= 2 and not square.excludes(line)
}

// This judges by the exact tests, which are proved, where the grid goes by distances in floats.
test "no open cell has any rock or wall in it, and one with room to spare is open" (shape: u32) {
  garden = if each(true, false) { random_garden(shape) } else { walled_garden(shape) }
  grid = Grid(garden) catch _ { return }  // plan.tests says when a garden may be refused.
  wall = in_quarters(garden.boundary)
  rocks = garden.rocks.map(in_quarters)
  solid = Gateway(garden).solid_line().map(quarters)
  for cell, is_open in grid.is_open {
    rim = grid.rim(cell, if is_open { 1.0 } else { 1.5 })
    exact = rim.map(quarters)
    square = Bounds.around(exact)
    is_clear = rocks.all(
      rock => rock.excludes(exact) and not square.overlaps(Bounds.around(rock.corners[..1]))
    )
    is_in_gateway = rim.all(corner => (corner - garden.gate).length() <= F64(garden.rake.width))
      and not reaches_into(solid, exact)
    expect is_open == (is_clear and (wall.encloses(exact) or is_in_gateway))
  }

  expect grid.is_open[grid.gate] and wall.excludes(grid.rim(grid.gate, 1.0).map(quarters))
}
