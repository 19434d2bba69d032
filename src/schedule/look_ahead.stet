// Looks ahead for the way across a one-way garden that takes the fewest joins.
//
// It imagines making every cut that she can get to, all at once, round after round, until no line
// is left. The cuts that led to the last line's end are the ones worth making. It only estimates
// what each would open up, so the planner still decides whether it can be made.
part of schedule

// Makes the cut that seems to lead to the fewest others. Returns false if it can't.
fn Planner.cut_on_course(edit self) -> Bool {
  // A forecast covers the whole garden, and its errors add up. So she follows half of each one.
  if @course.is_empty() or @jobs[@course[0]].raked.is_empty() {
    best = @best_course()
    @course = best.first_items(best.size.ceil_div(2))
  }

  if @course.is_empty() { return false }
  job = @course.remove(0)
  if not @cut_job(job) {
    @course.clear()
    return false
  }

  // The rest of a line is the job that was added last.
  @course = @course.map(later => if later == job { @jobs.size - 1 } else { later })
  true
}

fn Planner.cut_job(edit self, job: Size) -> Bool {
  if not @jobs[job].is_ripple() {
    return @work_back(@foremost_contacts().filter(contact => contact.job == job))
  }

  beside =
    @find_contact(:all_jobs, contact => contact.job == job and @can_cut(contact)) else return false
  @cut(beside)
  true
}

// The job for each cut that she should make, in order. It's empty if none leads to a line's end.
fn Planner.best_course(self) -> List<Int> {
  var job_at = List<Size?>.filled(@work.grid.is_open.size, none)
  for index, job in @jobs {
    for cell in job.raked { job_at[cell] = index }
  }

  var forecast = Forecast {
    work: @work,
    jobs: @jobs,
    job_at,
    is_reached: List.filled(@work.grid.is_open.size, false),
    openings: List.filled(@jobs.size, Opening { extent: -F64.infinity(), last_cut: none }),
  }

  var front = forecast.spread([Foothold { cell: @here, last_cut: none }])
  while not front.is_empty() {
    forecast.cut_all()
    front = forecast.spread(front)
  }

  var jobs = List<Int>(), next = forecast.toward_last_end
  while next is some(cut) {
    jobs.push(forecast.cuts[cut].job)
    next = forecast.cuts[cut].previous
  }

  jobs.reversed()
}

// A cut that she could make, once she has made the previous one.
data ImaginedCut { job: Size, previous: Size? }

// A cell that she'd get to, and the last of the cuts that would take her there.
data Foothold { cell: Cell, last_cut: Size? }

// A job would be un-raked this far in the lines' direction.
data Opening { extent: F64, last_cut: Size? }

data Forecast {
  work: read Work,
  jobs: [Job],
  job_at: List<Size?>,  // One of the jobs that cover each cell.
  is_reached: List<Bool>,
  openings: List<Opening>,
  cuts: List<ImaginedCut> = [],
  foremost: Map<Size, Foothold> = Map(),  // Beside each job that's in her way in this round.
  toward_last_end: Size? = none,
}

// Goes as far as she could without another cut. Returns the footholds where she's stopped.
fn Forecast.spread(edit self, take footholds: List<Foothold>) -> List<Foothold> {
  var stopped = List<Foothold>()
  while footholds.pop() is some(from) {
    var is_stopped = false
    for cell in @work.grid.neighbors(from.cell) {
      if @is_reached[cell] or not @work.grid.is_open[cell] { continue }
      if @step(from, cell) is some(next) {
        @is_reached[cell] = true
        footholds.push(next)
      } else {
        is_stopped = true
      }
    }

    if is_stopped { stopped.push(from) }
  }

  stopped
}

// Returns none if the step would take another cut.
fn Forecast.step(edit self, from: Foothold, cell: Cell) -> Foothold? {
  job = @job_at[cell] else return Foothold { ..from, cell }
  if @ahead(cell) > @openings[job].extent {
    if not @is_near_end(job, from.cell) {
      is_foremost = @foremost.get(job).map(best => @ahead(from.cell) > @ahead(best.cell)) else true
      if is_foremost { @foremost[job] = from }
      return none
    }

    @openings[job] = Opening { extent: F64.infinity(), last_cut: from.last_cut }
    if not @jobs[job].is_ripple() { @toward_last_end = from.last_cut }
  }

  Foothold { cell, last_cut: @openings[job].last_cut }
}

fn Forecast.ahead(self, cell: Cell) -> F64 { @work.grid.center(cell).dot(@work.way()) }

// Whether she could rake the job whole, and step off to the cell.
fn Forecast.is_near_end(self, index: Size, cell: Cell) -> Bool {
  job = @jobs[index]
  job.stroke.is_loop
    or @work.allowed_ends(job).any(end => @work.grid.steps_apart(job.cell_at(end), cell) <= reach)
}

// One cut opens all of a ripple, but only as much of a line as she can step back over.
fn Forecast.cut_all(edit self) {
  grid = @work.grid
  for index, from in replace(edit @foremost, Map()) {
    job = @jobs[index]
    extent = if job.is_ripple() {
      F64.infinity()
    } else {
      // The rake goes on past where she stops, which frees one more square.
      stop = job.track.last_where(cell => grid.steps_apart(cell, from.cell) <= reach)
      max(@ahead(stop else from.cell), @ahead(from.cell)) + 1.5 * grid.cell_size
    }

    if extent > @openings[index].extent {
      @openings[index] = Opening { extent, last_cut: @cuts.size }
      @cuts.push(ImaginedCut { job: index, previous: from.last_cut })
    }
  }
}
