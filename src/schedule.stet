// Puts the strokes in an order that lets the gardener walk out.
//
// It works backward, from the finished garden with her at the gate. Each move un-rakes a stroke
// that ends beside ground which she can reach, and leaves her at its start. That only ever adds to
// the ground she can reach, so no move can spoil a later one.
part schedule_ahead, schedule_ripples

import ./cover { Cover }
import ./garden { Rake }
import ./grid { Cell, Grid }
import ./plane { Vector }
import ./stroke { Stroke, max_stray }

// How many steps she may take from the end of a stroke, and still rake over her own footprints.
pub const reach = 8

// She walks the approach, and then the track as she rakes. The track's last cell is left unraked.
pub data Task { stroke: Stroke, approach: List<Cell>, track: List<Cell> }

// `way_out` leads from the end of the last task to the gate.
pub data Schedule { tasks: List<Task>, way_out: List<Cell> }

// Strokes that she couldn't walk out from are left out, and others may be cut or shortened.
// `one_way` is the way that the ground lines run, if she may not pull them backward.
pub fn make(
  grid: Grid,
  rake: Rake,
  ripples: [Stroke],
  ground_lines: [Stroke],
  one_way: Vector? = none,
) -> Schedule {
  work = Work { grid, rake, ripples, ground_lines, is_one_way: one_way is not none }
  best = if one_way is some(way) { work.best_one_way(way) } else { work.best_to_and_fro() }
  best.finish(grid)
}

// Whether she could rake any part of any stroke, to and fro, and walk out.
pub fn has_any_task(grid: Grid, rake: Rake, ripples: [Stroke], ground_lines: [Stroke]) -> Bool {
  work = Work { grid, rake, ripples, ground_lines, is_one_way: false }
  var planner = Planner(work)
  while planner.advance(none) or planner.give_way() {
    if not planner.draft.undone.is_empty() { return true }
  }

  false
}

data Work {
  grid: read Grid,
  rake: Rake,
  ripples: [Stroke],
  ground_lines: [Stroke],
  is_one_way: Bool,
}

// The ripples should be raked first wherever they can be, so they're un-raked last.
fn Work.best_to_and_fro(self) -> Draft {
  var planner = Planner(self)
  while planner.advance(:ground_line) {}
  while planner.advance(none) or planner.give_way() {}
  plain = @with_ripples_first(planner.into_draft())
  if plain.waiting_ripples() == 0 { return plain }

  // That draft would rather take a ripple than cut a line, once it has had to take one. More cuts
  // are kept only if fewer ripples wait.
  planner = Planner(self)
  while planner.advance(:ground_line, planner.steps_to_search())
    or planner.advance(none)
    or planner.give_way() {}
  other = @with_ripples_first(planner.into_draft())
  is_better = other.waiting_ripples() < plain.waiting_ripples() and other.rakes_as_much_as(plain)
  if is_better { other } else { plain }
}

fn Work.best_one_way(self, way: Vector) -> Draft {
  var best = @one_way_draft(way, looks_ahead: false)

  // Looking ahead can spread the joins or misjudge them, so it's kept only where it saves some.
  if best.has_worked_back {
    other = @one_way_draft(way, looks_ahead: true)
    if other.undone.size < best.undone.size and other.rakes_as_much_as(best) { best = other }
  }

  @with_ripples_first(best)
}

fn Work.one_way_draft(self, way: Vector, looks_ahead: Bool) -> Draft {
  var planner = Planner(self)
  while planner.advance_one_way(way, looks_ahead)
    or planner.advance(:ripple)
    or planner.give_way() {}
  planner.into_draft()
}

// The moves, without the walks between them.
data Draft {
  undone: List<Undone> = [],
  unraked_after: List<Int>,       // For each cell, how many moves it takes to free it.
  has_worked_back: Bool = false,  // Whether a line was cut because it's pulled one way.
}

// It allows a millimeter for rounding.
fn Draft.rakes_as_much_as(self, other: Draft) -> Bool {
  @raked_length() > other.raked_length() - 1.0
}

fn Draft.raked_length(self) -> F64 {
  var total = 0.0
  for undone in @undone {
    for line in undone.stroke.lines() { total += plane.line_length(line) }
  }

  total
}

type Kind = ripple | ground_line

// A stroke with the cells that it rakes, and those that she walks along it. Once it's been
// un-raked or replaced, it rakes no cells.
data Job { stroke: Stroke, kind: Kind, raked: List<Cell>, track: List<Cell> }

// An unraked cell that she can reach, beside a job that's still raked.
data Contact { cell: Cell, job: Size }

// A job that's been un-raked. `step_off` leads on from its track to unraked ground.
data Undone { stroke: Stroke, raked: List<Cell>, track: List<Cell>, step_off: List<Cell> = [] }

fn Undone.ended(take self, ending: Ending) -> Undone {
  step_off = ending.step_off[1..]
  if not ending.is_reversed { return Undone { ..self, step_off } }
  Undone { stroke: @stroke.reversed(), raked: @raked, track: @track.reversed(), step_off }
}

data Planner {
  grid: read Grid,
  rake: Rake,
  is_one_way: Bool,
  course: List<Int> = [],  // The jobs to cut next, if she has looked ahead.
  here: Cell,
  jobs: List<Job> = [],
  draft: Draft,
  cover: Cover,  // Of the jobs that are still raked.
}

fn Planner.new(work: Work) -> Planner {
  var planner = Planner {
    grid: work.grid,
    rake: work.rake,
    is_one_way: work.is_one_way,
    here: work.grid.gate,
    draft: Draft { unraked_after: List.filled(work.grid.is_open.size, 0) },
    cover: Cover(work.grid),
  }

  for ripple in work.ripples { planner.add(ripple, :ripple) }
  for line in work.ground_lines { planner.add(line, :ground_line) }
  planner
}

fn Planner.into_draft(take self) -> Draft { take @draft }

fn Planner.add(edit self, stroke: Stroke, kind: Kind) {
  // The cells come from the exact lines, so that no part of a stroke rakes a cell that the whole
  // didn't. The route may already use such a cell.
  raked = @grid.cells_raked_by(stroke.lines(), slack: max_stray)
  @cover.add(@jobs.size, raked)
  for cell in raked { @draft.unraked_after[cell] = Int.max_value() }
  @jobs.push(Job { stroke, kind, raked, track: @grid.steps_along(stroke.walked_line(@rake)) })
}

fn Planner.remove(edit self, job: Size) {
  @cover.remove(job, @jobs[job].raked)
  for cell in @jobs[job].raked {
    if @cover.is_unraked(cell) { @draft.unraked_after[cell] = @draft.undone.size }
  }

  @jobs[job].raked = []
}

// A cell of the job's track that she couldn't stand on, even before it's raked.
fn Planner.obstruction(self, job: Size) -> Cell? {
  @jobs[job].track.first_where(
    cell => not (@grid.is_open[cell] and @cover.is_unraked_before(job, cell))
  )
}

// The nearest contact that's wanted, with a job of this kind or of any.
fn Planner.find_contact(
  self,
  kind: Kind?,
  is_wanted: fn(Contact) -> Bool,
  max_steps: Int = Int.max_value(),
) -> Contact? {
  var found: Contact? = none
  _ = @grid.walk(
    @here,
    cell => @cover.is_unraked(cell),
    cell => {
      for neighbor in @grid.neighbors(cell) {
        job = @cover.sole_job(neighbor) else continue
        if (kind is none or kind == @jobs[job].kind) and is_wanted(Contact { cell, job }) {
          found = Contact { cell, job }
          return true
        }
      }

      false
    },
    max_steps,
  )
  found
}

// Un-rakes a job, or else cuts one so that it ends where she can get to it. Returns false if
// neither can be done.
fn Planner.advance(edit self, kind: Kind?, max_steps: Int = Int.max_value()) -> Bool {
  if @take_whole(kind, max_steps) { return true }
  contact = @find_contact(kind, contact => @can_cut(contact), max_steps) else return false
  @cut(contact)
  true
}

// The same, for ground lines that are all pulled this way. A ripple may be raked either way round,
// so it can bring her back from the lines' ends, and no line is cut until the ripples have been
// tried.
fn Planner.advance_one_way(edit self, way: Vector, looks_ahead: Bool) -> Bool {
  @take_whole(:ground_line, @steps_to_search())
    or @take_whole(none)
    or (looks_ahead and @cut_on_course(way))
    or @cut_ahead(@foremost_contacts(way))
}

// After a ripple she looks for a line only around it, rather than search the garden for each ring.
fn Planner.steps_to_search(self) -> Int {
  if @draft.undone.last() is some(last) and last.is_ripple() {
    last.track.size + last.step_off.size + reach
  } else {
    Int.max_value()
  }
}

// Makes the nearest move that adds no join. Returns false if there isn't one.
fn Planner.take_whole(edit self, kind: Kind?, max_steps: Int = Int.max_value()) -> Bool {
  contact = @find_contact(kind, contact => @can_start_with(contact), max_steps) else return false
  if @jobs[contact.job].stroke.is_loop { @cut(contact) } else { @undo(contact) }
  true
}

// A loop can end anywhere, so it's as good as a stroke that ends at the contact.
fn Planner.can_start_with(self, contact: Contact) -> Bool {
  @jobs[contact.job].stroke.is_loop or @ending(contact) is not none
}

// Which end of a job she finishes at, and her steps from there to unraked ground.
data Ending { is_reversed: Bool, step_off: List<Cell> }

fn Planner.ending(self, contact: Contact) -> Ending? {
  track = @jobs[contact.job].track
  for (is_reversed, end) in [(false, track[track.size - 1]), (true, track[0])] {
    if is_reversed and @is_one_way and @jobs[contact.job].kind is :ground_line { continue }
    if @grid.steps_apart(end, contact.cell) > reach { continue }
    if @obstruction(contact.job) is not none { return none }
    step_off = @step_off(end, contact) else continue
    return Ending { is_reversed, step_off }
  }

  none
}

// She steps off by the shortest way, which may come out a little way from the contact. `shut` has
// any of the job's own cells that she can't use.
fn Planner.step_off(self, end: Cell, contact: Contact, shut: [Cell] = []) -> List<Cell>? {
  @grid.walk(
    end,
    cell => @cover.is_unraked_before(contact.job, cell) and not shut.has(cell),
    cell => @cover.is_unraked(cell) and @unraked_walk(cell, contact.cell, 2 * reach) is not none,
    max_steps: reach,
  )
}

fn Planner.unraked_walk(self, from: Cell, to: Cell, max_steps: Int) -> List<Cell>? {
  @grid.walk(from, cell => @cover.is_unraked(cell), cell => cell == to, max_steps)
}

fn Planner.undo(edit self, contact: Contact) {
  ending = @ending(contact) else panic("the contact is at an end")
  job = @jobs[contact.job]
  undone = Undone { stroke: job.stroke, raked: job.raked, track: job.track }.ended(ending)
  @here = undone.track[0]
  @draft.undone.push(undone)
  @remove(contact.job)
}

// The pose of a stroke's body that's nearest to the cell.
fn Planner.nearest_pose(self, cell: Cell, spine: [Vector]) -> Size {
  spine.find_min_by(point => (point - @grid.center(cell)).length()) else panic("a body has poses")
}

// A cut has to be beside the contact, and leave each part at least as long as the rake is wide.
fn Planner.can_cut(self, contact: Contact) -> Bool {
  width = F64(@rake.width)
  stroke = @jobs[contact.job].stroke
  spine = stroke.spine()
  at = @nearest_pose(contact.cell, spine)
  (spine[at] - @grid.center(contact.cell)).length() <= width
    and plane.line_length(spine[..at + 1]) >= width
    and plane.line_length(spine[at..]) >= width
    and stroke.cut(at).all(part => part.is_long_enough(@rake))
}

fn Planner.cut(edit self, contact: Contact) {
  stroke = @jobs[contact.job].stroke
  @replace(contact.job, stroke.cut(@nearest_pose(contact.cell, stroke.spine())))
}

// The pose to cut a job at, and how much of its length is beyond her longest pass.
data Cut { job: Size, at: Size, out_of_reach: F64 }

// When she can't get to the end of any line, she has to work along one in pieces. Each is as long
// as she can step back from, and she takes the line with the least left, since one end leads to the
// next. Returns false if no line can be cut.
fn Planner.cut_ahead(edit self, contacts: [Contact]) -> Bool {
  cuts = contacts.filter_map(contact => @farthest_cut(contact))
  cut = cuts.min_by(cut => cut.out_of_reach) else return false
  (piece, rest) = @jobs[cut.job].stroke.split(cut.at, @rake)
  @replace(cut.job, [piece, rest])
  @draft.has_worked_back = true
  true
}

// For each ground line that she can get to, the contact that's farthest this way.
fn Planner.foremost_contacts(self, way: Vector) -> List<Contact> {
  var foremost = Map<Size, Contact>()
  _ = @find_contact(:ground_line, contact => {
    edit best = foremost.get_or_insert(contact.job, contact)
    if (@grid.center(contact.cell) - @grid.center(best.cell)).dot(way) > 0.0 { best = contact }
    false
  })

  foremost.values()
}

// The last place where she could end a pass, and still step back to the contact. It leaves at least
// a rake's width of the line, if any such place does.
fn Planner.farthest_cut(self, contact: Contact) -> Cut? {
  if @obstruction(contact.job) is not none { return none }
  width = F64(@rake.width)
  stroke = @jobs[contact.job].stroke
  spine = stroke.spine()

  // A line may be very long, so the cuts are tried on just the stretch that bears on them.
  radius = F64(reach) * @grid.cell_size + 2.0 * width
  distances = spine.map(point => (point - @grid.center(contact.cell)).length())
  first = try distances.find_where(distance => distance <= radius)
  last = try distances.find_last_where(distance => distance <= radius)
  stretch = stroke.stretch(first, last)

  // A rake with many tines has poses far closer than the squares, so not all of them are tried.
  stride = @rake.tines.ceil_div(10)
  poses = List.filled_by(stretch.body.size.ceil_div(stride), index => first + index * stride)
  farthest = try poses.last_where(at => @can_end_at(contact, stretch, at - first))
  without_stub = poses.last_where(at => {
    at <= farthest
      and plane.line_length(spine[at..]) >= width
      and @can_end_at(contact, stretch, at - first)
  })

  Cut {
    job: contact.job,
    at: without_stub else farthest,
    out_of_reach: plane.line_length(spine[farthest..]),
  }
}

// Whether she could rake up to this pose and step off, if the rest had already been raked.
fn Planner.can_end_at(self, contact: Contact, stroke: Stroke, at: Size) -> Bool {
  (piece, rest) = stroke.split(at, @rake)
  if not (piece.is_long_enough(@rake) and rest.is_long_enough(@rake)) { return false }
  shut = @grid.cells_raked_by(rest.lines(), slack: max_stray)
  track = @grid.steps_along(piece.walked_line(@rake))
  not track.any(cell => shut.has(cell))
    and @step_off(track[track.size - 1], contact, shut) is not none
}

fn Planner.replace(edit self, job: Size, parts: [Stroke]) {
  @remove(job)
  for part in parts { @add(part, @jobs[job].kind) }
}

// When no job can be un-raked, this changes the nearest one that's in her way, and gives up as
// little of it as it can. Returns false if nothing is in her way.
fn Planner.give_way(edit self) -> Bool {
  contact = @nearest_obstacle() else return false
  parts = @cut_at_obstruction(contact.job) else @without_lead(contact) else []
  @replace(contact.job, parts.filter(part => part.is_long_enough(@rake)))
  true
}

// Unlike `find_contact`, this also stops where several jobs cover a cell.
fn Planner.nearest_obstacle(self) -> Contact? {
  steps = try @grid.walk(@here, _ => true, cell => not @cover.is_unraked(cell))
  blocked = steps[steps.size - 1]
  job = @cover.sole_job(blocked)
    else @jobs.find_where(job => job.raked.has(blocked))
    else panic("a job covers the cell")
  Contact { cell: steps[steps.size - 2], job }
}

// Where ripples converge, a track can run too near another groove or a rock. She keeps back from a
// stroke's ends, so a cut there lets her avoid the spot.
fn Planner.cut_at_obstruction(self, job: Size) -> List<Stroke>? {
  stroke = @jobs[job].stroke
  cell = try @obstruction(job)
  at = @nearest_pose(cell, stroke.spine())
  if 0 < at < stroke.body.size - 1 { stroke.cut(at) } else { none }
}

// The stroke without the lead that's nearer to the contact, if it has one there.
fn Planner.without_lead(self, contact: Contact) -> List<Stroke>? {
  stroke = @jobs[contact.job].stroke
  is_near_start = 2 * @nearest_pose(contact.cell, stroke.spine()) < stroke.body.size
  if is_near_start and not stroke.lead_in.is_empty() { return [Stroke { ..stroke, lead_in: [] }] }
  if not is_near_start and not stroke.lead_out.is_empty() {
    return [Stroke { ..stroke, lead_out: [] }]
  }

  none
}

// Turns the moves round, so that time runs forward, and adds the walks between them.
fn Draft.finish(self, grid: Grid) -> Schedule {
  var tasks = List<Task>(), here = grid.gate
  for index, undone in reverse @undone {
    approach = @walk(grid, here, undone.track[0], index + 1)
    track = undone.track + undone.step_off
    here = track[track.size - 1]
    tasks.push(Task { stroke: undone.stroke, approach, track })
  }

  Schedule { tasks, way_out: @walk(grid, here, grid.gate, 0) }
}

fn Draft.walk(self, grid: Grid, from: Cell, to: Cell, moves: Size) -> List<Cell> {
  grid.walk(from, cell => @unraked_after[cell] <= moves, cell => cell == to)
    else panic("each move ends on ground that she can reach")
}
