// Which jobs' grooves lie over each cell, as jobs are raked and un-raked.
import ./grid { Cell, Grid }

// For each cell, how many jobs cover it, and the sum of their indexes. Where there's just one, the
// sum says which.
pub type Cover { count: List<Int>, job_sum: List<Int> }

pub fn Cover.new(grid: Grid) -> Cover {
  Cover { count: List.filled(grid.is_open.size, 0), job_sum: List.filled(grid.is_open.size, 0) }
}

pub fn Cover.add(edit self, job: Size, cells: [Cell]) {
  for cell in cells {
    @count[cell] += 1
    @job_sum[cell] += job
  }
}

pub fn Cover.remove(edit self, job: Size, cells: [Cell]) {
  for cell in cells {
    @count[cell] -= 1
    @job_sum[cell] -= job
  }
}

pub fn Cover.is_unraked(self, cell: Cell) -> Bool { @count[cell] == 0 }

pub fn Cover.sole_job(self, cell: Cell) -> Int? {
  if @count[cell] == 1 { @job_sum[cell] } else { none }
}

pub fn Cover.is_unraked_before(self, job: Size, cell: Cell) -> Bool {
  @is_unraked(cell) or @sole_job(cell) == job
}
