// Looks ahead for the way across a one-way garden that takes the fewest joins.
//
// It imagines making every cut that she can get to, all at once, round after round, until no line
// is left. The cuts that led to the last line's end are the ones worth making. It only estimates
// what each would open up, so the planner still decides whether it can be made.
part of schedule

// How a series of cuts begins: with so many in this job.
data Course { job: Size, cuts: Int, has_left_job: Bool = false }

// The same series, with a cut in this job at its end.
fn extended(course: Course?, job: Size) -> Course {
  start = course else return Course { job, cuts: 1 }
  if start.has_left_job or start.job != job { return Course { ..start, has_left_job: true } }
  Course { job, cuts: start.cuts + 1 }
}

// Makes the cut that seems to lead to the fewest others. Returns false if it can't. A forecast
// covers the whole garden, so she keeps to one for as long as it stays on one line.
fn Planner.cut_on_course(edit self, way: Vector) -> Bool {
  Course { job, cuts, .. } = if @course.take() is some(rest)
      and not @jobs[rest.job].raked.is_empty() {
    rest
  } else {
    @best_course(way) else return false
  }

  if @jobs[job].kind is :ripple {
    beside = @find_contact(none, contact => contact.job == job and @can_cut(contact))
    @cut(beside else return false)
    return true
  }

  if not @cut_ahead(@foremost_contacts(way).filter(contact => contact.job == job)) { return false }

  // The rest of the line is the job that was added last.
  if cuts > 1 { @course = Course { job: @jobs.size - 1, cuts: cuts - 1 } }
  true
}

// Returns none if no cut seems to lead to a line's end.
fn Planner.best_course(self, way: Vector) -> Course? {
  var job_at = List<Size?>.filled(@grid.is_open.size, none)
  for index, job in @jobs {
    for cell in job.raked { job_at[cell] = index }
  }

  var forecast = Forecast {
    planner: self,
    way,
    job_at,
    is_reached: List.filled(@grid.is_open.size, false),
    openings: List.filled(@jobs.size, Opening { extent: -F64.infinity(), course: none }),
  }

  var front = forecast.spread([Foothold { cell: @here, course: none }])
  while not front.is_empty() {
    forecast.cut_all()
    front = forecast.spread(front)
  }

  forecast.toward_last_end
}

// A cell that she'd get to, and the cuts that would take her there.
data Foothold { cell: Cell, course: Course? }

// A job would be un-raked this far in the lines' direction.
data Opening { extent: F64, course: Course? }

data Forecast {
  planner: read Planner,
  way: Vector,
  job_at: List<Size?>,  // One of the jobs that cover each cell.
  is_reached: List<Bool>,
  openings: List<Opening>,
  foremost: Map<Size, Foothold> = Map(),  // Beside each job that's in her way in this round.
  toward_last_end: Course? = none,
}

// Goes as far as she could without another cut. Returns the footholds where she's stopped.
fn Forecast.spread(edit self, take footholds: List<Foothold>) -> List<Foothold> {
  var stopped = List<Foothold>()
  while footholds.pop() is some(from) {
    var is_stopped = false
    for cell in @planner.grid.neighbors(from.cell) {
      if @is_reached[cell] or not @planner.grid.is_open[cell] { continue }
      if @step(from, cell) is some(next) {
        @is_reached[cell] = true
        footholds.push(next)
      } else {
        is_stopped = true
      }
    }

    if is_stopped { stopped.push(from) }
  }

  stopped
}

// Returns none if the step would take another cut.
fn Forecast.step(edit self, from: Foothold, cell: Cell) -> Foothold? {
  job = @job_at[cell] else return Foothold { ..from, cell }
  if @ahead(cell) > @openings[job].extent {
    if not @is_near_end(job, from.cell) {
      is_foremost = @foremost.get(job).map(best => @ahead(from.cell) > @ahead(best.cell)) else true
      if is_foremost { @foremost[job] = from }
      return none
    }

    @openings[job] = Opening { extent: F64.infinity(), course: from.course }
    if @planner.jobs[job].kind is :ground_line { @toward_last_end = from.course }
  }

  Foothold { cell, course: @openings[job].course }
}

fn Forecast.ahead(self, cell: Cell) -> F64 { @planner.grid.center(cell).dot(@way) }

// Whether she could rake the job whole, and step off to the cell.
fn Forecast.is_near_end(self, index: Size, cell: Cell) -> Bool {
  job = @planner.jobs[index]
  job.stroke.is_loop
    or @planner.grid.steps_apart(job.track[job.track.size - 1], cell) <= reach
    or (job.kind is :ripple and @planner.grid.steps_apart(job.track[0], cell) <= reach)
}

// One cut opens all of a ripple, but only as much of a line as she can step back over.
fn Forecast.cut_all(edit self) {
  grid = @planner.grid
  for index, from in replace(edit @foremost, Map()) {
    job = @planner.jobs[index]
    extent = match job.kind {
      :ripple => F64.infinity()
      :ground_line => {
        // The rake goes on past where she stops, which frees one more square.
        stop = job.track.last_where(cell => grid.steps_apart(cell, from.cell) <= reach)
        max(@ahead(stop else from.cell), @ahead(from.cell)) + 1.5 * grid.cell_size
      }
    }

    if extent > @openings[index].extent {
      @openings[index] = Opening { extent, course: extended(from.course, index) }
    }
  }
}
