// Finds the gravel that a plan leaves bare, and says why.
import ./garden { Garden }
import ./grid { Cell, Grid }
import ./layout { Layout }
import ./plane { Vector, vector }
import ./stroke { max_stray }

// Nearer than this to an edge, rounding could put a position on the wrong side of it.
const min_clearance = 1.0

pub table Reason | label: Str {
  too_tight      | "too tight for the rake"
  no_way_out     | "no way in or out without stepping on grooves"
}

// Bare cells that are side by side in one row, including both ends.
pub data Patch { first: Cell, last: Cell, reason: Reason }

// `raked` has the lines of the grooves that the plan gets to.
pub fn patches(garden: Garden, grid: Grid, layout: Layout, raked: [List<Vector>]) -> List<Patch> {
  radius = max_bare(garden.rake.spacing(), grid.cell_size)
  survey = Survey { garden, grid, raked, radius }
  laid_out = layout.strokes.flat_map(stroke => stroke.lines())
  is_laid_out = cells_near(grid, laid_out, radius - max_stray)

  var patches = List<Patch>()
  for cell, is_bare in survey.bare_cells(layout.given_up) {
    if not is_bare { continue }
    reason: Reason = if is_laid_out[cell] { :no_way_out } else { :too_tight }
    if patches.last() is some(patch) and patch.last == cell - 1 and patch.reason == reason {
      patches[patches.size - 1].last = cell
    } else {
      patches.push(Patch { first: cell, last: cell, reason })
    }
  }

  patches
}

// A search for gravel that's farther than `radius` from every groove that's raked.
data Survey { garden: read Garden, grid: read Grid, raked: [List<Vector>], radius: F64 }

// Whether each cell has such gravel.
fn Survey.bare_cells(self, given_up: [List<Vector>]) -> List<Bool> {
  is_raked = cells_near(@grid, @raked, @radius)
  has_bare_middle = @bare_middles(is_raked)
  edge_spots = gravel_along_edges(@garden, @grid.cell_size / 2.0)

  // The rim of an area that's already been found is left out, so that it isn't counted as larger
  // than it is.
  var is_bare = copy has_bare_middle
  for cell in @crevices(edge_spots) + @strips(edge_spots, given_up) {
    if not is_raked[cell] and not @grid.neighbors(cell).any(next => has_bare_middle[next]) {
      is_bare[cell] = true
    }
  }

  is_bare
}

// Open ground is judged at the middle of each cell.
fn Survey.bare_middles(self, is_raked: [Bool]) -> List<Bool> {
  List.filled_by(
    is_raked.size,
    cell => not is_raked[cell] and is_gravel(@garden, @grid.center(cell)),
  )
}

// A crevice may miss the middles of its cells, but it runs along a wall or a rock.
fn Survey.crevices(self, edge_spots: [Vector]) -> List<Cell> {
  is_partly_raked = cells_near(@grid, @raked, @radius + @grid.half_diagonal())
  edge_spots.map(spot => @grid.cell_at(spot)).filter(cell => not is_partly_raked[cell])
}

// One groove that's given up leaves a strip that's too narrow to be found by cells, so the spots
// beside it are measured exactly.
fn Survey.strips(self, edge_spots: [Vector], given_up: [List<Vector>]) -> List<Cell> {
  is_given_up = cells_near(@grid, given_up, @radius)
  @bare_spots(edge_spots.filter(spot => is_given_up[@grid.cell_at(spot)]))
    .flat_map(spot => @grid.cells_near([spot, spot], @grid.half_diagonal()))
}

fn Survey.bare_spots(self, spots: [Vector]) -> List<Vector> {
  if spots.is_empty() { return [] }
  var by_cell = spots.group_by(spot => @grid.cell_at(spot))
  for line in @raked {
    for at in 1..line.size {
      for cell in @grid.cells_near(line[at - 1..at + 1], @radius + @grid.half_diagonal()) {
        edit bare = by_cell.get(cell) else continue
        bare.retain(spot => plane.distance_to_segment(spot, line[at - 1], line[at]) > @radius)
      }
    }
  }

  by_cell.values().flat_map(bare => bare)
}

// Spots of gravel right beside the walls and rocks, at most `step` apart.
fn gravel_along_edges(garden: Garden, step: F64) -> List<Vector> {
  var spots = List<Vector>()
  for edge in garden.boundary.edges() + garden.rocks.flat_map(rock => rock.edges()) {
    (from, to) = (vector(edge.from), vector(edge.to))
    aside = (to - from).perpendicular().normalize_or_zero() * 1.5 * min_clearance
    for point in plane.subdivided([from, to], step) {
      spots.append([point + aside, point - aside].filter(spot => is_gravel(garden, spot)))
    }
  }

  spots
}

// Gravel that's farther than this from every groove is unfinished. A groove's own strip reaches
// half a spacing, and a finished pattern leaves up to a spacing more where it meets a wall at a
// slant. That allowance stops at one cell, or it could hide a whole pass of a rake with few tines.
fn max_bare(spacing: F64, cell_size: F64) -> F64 {
  max(spacing / 2.0 + min(spacing, cell_size), cell_size)
}

pub fn square_meters(grid: Grid, patches: [Patch]) -> F64 {
  F64(patches.sum(patch => patch.last - patch.first + 1)) * (grid.cell_size / 1000.0).powi(2)
}

fn cells_near(grid: Grid, lines: [List<Vector>], radius: F64) -> List<Bool> {
  var is_near = List.filled(grid.is_open.size, false)
  for line in lines {
    for cell in grid.cells_near(line, radius) { is_near[cell] = true }
  }

  is_near
}

fn is_gravel(garden: Garden, position: Vector) -> Bool {
  plane.is_well_inside(position, garden.boundary, min_clearance)
    and garden.rocks.all(rock => plane.is_well_outside(position, rock, min_clearance))
}
