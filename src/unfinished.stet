// Finds the gravel that a plan leaves bare, and says why.
import ./garden { Garden }
import ./grid { Cell, Grid }
import ./plane { Vector }
import ./stroke { max_stray }

pub table Reason | label: Str {
  too_tight      | "too tight for the rake"
  no_way_out     | "no way in or out without stepping on grooves"
}

// Bare cells that are side by side in one row, including both ends.
pub data Patch { first: Cell, last: Cell, reason: Reason }

// `laid_out` has the lines of the whole pattern, and `raked` those that the plan gets to.
pub fn patches(
  garden: Garden,
  grid: Grid,
  laid_out: [List<Vector>],
  raked: [List<Vector>],
) -> List<Patch> {
  radius = max_bare(garden.rake.spacing(), grid.cell_size)
  is_laid_out = cells_near(grid, laid_out, radius - max_stray)
  is_raked = cells_near(grid, raked, radius)

  var patches = List<Patch>()
  for cell in 0..grid.is_open.size {
    if is_raked[cell] or not is_gravel(garden, grid.center(cell)) { continue }
    reason: Reason = if is_laid_out[cell] { :no_way_out } else { :too_tight }
    if patches.last() is some(patch) and patch.last == cell - 1 and patch.reason == reason {
      patches[patches.size - 1].last = cell
    } else {
      patches.push(Patch { first: cell, last: cell, reason })
    }
  }

  patches
}

// Gravel that's farther than this from every groove is unfinished. A groove's own strip reaches
// half a spacing, and a finished pattern leaves up to a spacing more where it meets a wall at a
// slant. That allowance stops at one cell, or it could hide a whole pass of a rake with few tines.
fn max_bare(spacing: F64, cell_size: F64) -> F64 {
  max(spacing / 2.0 + min(spacing, cell_size), cell_size)
}

pub fn square_meters(grid: Grid, patches: [Patch]) -> F64 {
  F64(patches.sum(patch => patch.last - patch.first + 1)) * (grid.cell_size / 1000.0).powi(2)
}

fn cells_near(grid: Grid, lines: [List<Vector>], radius: F64) -> List<Bool> {
  var is_near = List.filled(grid.is_open.size, false)
  for line in lines {
    for cell in grid.cells_near(line, radius) { is_near[cell] = true }
  }

  is_near
}

fn is_gravel(garden: Garden, position: Vector) -> Bool {
  plane.is_well_inside(position, garden.boundary, 1.0)
    and garden.rocks.all(rock => plane.is_well_outside(position, rock, 1.0))
}
