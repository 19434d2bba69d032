// Makes a draft, by un-raking one job after another.
part of schedule

// An unraked cell that she can reach, beside a job that's still raked.
data Contact { cell: Cell, job: Size }

// Which jobs a search is for.
type Among = ripples | ground_lines | all_jobs

fn Among.has(self, job: Job) -> Bool {
  match self {
    :ripples => job.is_ripple()
    :ground_lines => not job.is_ripple()
    :all_jobs => true
  }
}

data Planner {
  work: read Work,
  here: Cell,
  jobs: List<Job> = [],  // One that's been un-raked or replaced rakes no cells.
  draft: Draft,
  cover: Cover,            // Of the jobs that are still raked.
  course: List<Int> = [],  // The jobs to cut next, if she has looked ahead.
}

fn Planner.new(work: Work) -> Planner {
  var planner = Planner {
    work,
    here: work.grid.gate,
    draft: Draft { unraked_after: List.filled(work.grid.is_open.size, 0) },
    cover: Cover(work.grid),
  }

  for stroke in work.strokes { planner.add(stroke) }
  planner
}

fn Planner.into_draft(take self) -> Draft { take @draft }

fn Planner.add(edit self, stroke: Stroke) {
  // The cells come from the exact lines, so that no part of a stroke rakes a cell that the whole
  // didn't. The route may already use such a cell.
  raked = @work.grid.cells_raked_by(stroke.lines(), slack: max_stray)
  @cover.add(@jobs.size, raked)
  for cell in raked { @draft.unraked_after[cell] = Int.max_value() }
  @jobs.push(Job { stroke, raked, track: @work.grid.steps_along(stroke.walked_line(@work.rake)) })
}

fn Planner.remove(edit self, job: Size) {
  @cover.remove(job, @jobs[job].raked)
  for cell in @jobs[job].raked {
    if @cover.is_unraked(cell) { @draft.unraked_after[cell] = @draft.moves.size }
  }

  @jobs[job].raked = []
}

// A cell of the job's track that she couldn't stand on, even before it's raked.
fn Planner.obstruction(self, job: Size) -> Cell? {
  @jobs[job].track.first_where(
    cell => not (@work.grid.is_open[cell] and @cover.is_unraked_before(job, cell))
  )
}

// The nearest contact that's wanted, with one of these jobs.
fn Planner.find_contact(
  self,
  among: Among,
  is_wanted: fn(Contact) -> Bool,
  max_steps: Int = Int.max_value(),
) -> Contact? {
  var found: Contact? = none
  _ = @work.grid.walk(
    @here,
    cell => @cover.is_unraked(cell),
    cell => {
      for neighbor in @work.grid.neighbors(cell) {
        job = @cover.sole_job(neighbor) else continue
        if among.has(@jobs[job]) and is_wanted(Contact { cell, job }) {
          found = Contact { cell, job }
          return true
        }
      }

      false
    },
    max_steps,
  )
  found
}

// Un-rakes a job, or else cuts one so that it ends where she can get to it. Returns false if
// neither can be done.
fn Planner.advance(edit self, among: Among, max_steps: Int = Int.max_value()) -> Bool {
  if @take_whole(among, max_steps) { return true }
  contact = @find_contact(among, contact => @can_cut(contact), max_steps) else return false
  @cut(contact)
  true
}

// After a ripple she looks for a line only around it, rather than search the garden for each ring.
fn Planner.steps_to_search(self) -> Int {
  if @draft.moves.last() is some(last) and last.job.is_ripple() {
    last.job.track.size + last.step_off.size + reach
  } else {
    Int.max_value()
  }
}

// Makes the nearest move that adds no join. Returns false if there isn't one.
fn Planner.take_whole(edit self, among: Among, max_steps: Int = Int.max_value()) -> Bool {
  contact = @find_contact(among, contact => @can_start_with(contact), max_steps) else return false
  if @jobs[contact.job].stroke.is_loop { @cut(contact) } else { @undo(contact) }
  true
}

// A loop can end anywhere, so it's as good as a stroke that ends at the contact.
fn Planner.can_start_with(self, contact: Contact) -> Bool {
  @jobs[contact.job].stroke.is_loop or @ending(contact) is not none
}

// How she could finish the job and step off by the contact, if she could.
fn Planner.ending(self, contact: Contact) -> Ending? {
  job = @jobs[contact.job]
  for end in @work.allowed_ends(job) {
    if @work.grid.steps_apart(job.cell_at(end), contact.cell) > reach { continue }
    if @obstruction(contact.job) is not none { return none }
    step_off = @step_off(job.cell_at(end), contact) else continue
    return Ending { end, step_off }
  }

  none
}

// She steps off by the shortest way, which may come out a little way from the contact. `shut` has
// any of the job's own cells that she can't use.
fn Planner.step_off(self, end: Cell, contact: Contact, shut: [Cell] = []) -> List<Cell>? {
  @work.grid.walk(
    end,
    cell => @cover.is_unraked_before(contact.job, cell) and not shut.has(cell),
    cell => @cover.is_unraked(cell) and @unraked_walk(cell, contact.cell, 2 * reach) is not none,
    max_steps: reach,
  )
}

fn Planner.unraked_walk(self, from: Cell, to: Cell, max_steps: Int) -> List<Cell>? {
  @work.grid.walk(from, cell => @cover.is_unraked(cell), cell => cell == to, max_steps)
}

fn Planner.undo(edit self, contact: Contact) {
  ending = @ending(contact) else panic("the contact is at an end")
  move = Move(@jobs[contact.job], ending)
  @here = move.job.track[0]
  @draft.moves.push(move)
  @remove(contact.job)
}

// The pose of a stroke's body that's nearest to the cell.
fn Planner.nearest_pose(self, cell: Cell, spine: [Vector]) -> Size {
  spine.find_min_by(point => (point - @work.grid.center(cell)).length())
    else panic("a body has poses")
}

// A cut has to be beside the contact, and leave each part at least as long as the rake is wide.
fn Planner.can_cut(self, contact: Contact) -> Bool {
  width = F64(@work.rake.width)
  stroke = @jobs[contact.job].stroke
  spine = stroke.spine()
  at = @nearest_pose(contact.cell, spine)
  (spine[at] - @work.grid.center(contact.cell)).length() <= width
    and plane.line_length(spine[..at + 1]) >= width
    and plane.line_length(spine[at..]) >= width
    and stroke.cut(at).all(part => part.is_long_enough(@work.rake))
}

fn Planner.cut(edit self, contact: Contact) {
  stroke = @jobs[contact.job].stroke
  @replace(contact.job, stroke.cut(@nearest_pose(contact.cell, stroke.spine())))
}

fn Planner.replace(edit self, job: Size, parts: [Stroke]) {
  @remove(job)
  for part in parts { @add(part) }
}
