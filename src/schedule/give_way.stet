// Gives up some of the pattern, where there's no other way to go on.
part of schedule

// When no job can be un-raked, this changes the nearest one that's in her way, and gives up as
// little of it as it can. Returns false if nothing is in her way.
fn Planner.give_way(edit self) -> Bool {
  contact = @nearest_obstacle() else return false
  parts = @cut_at_obstruction(contact.job) else @without_lead(contact) else []
  @replace(contact.job, parts.filter(part => part.is_long_enough(@work.rake)))
  true
}

// Unlike `find_contact`, this also stops where several jobs cover a cell.
fn Planner.nearest_obstacle(self) -> Contact? {
  steps = try @work.grid.walk(@here, _ => true, cell => not @cover.is_unraked(cell))
  blocked = steps[steps.size - 1]
  job = @cover.sole_job(blocked)
    else @jobs.find_where(job => job.raked.has(blocked))
    else panic("a job covers the cell")
  Contact { cell: steps[steps.size - 2], job }
}

// Where ripples converge, a track can run too near another groove or a rock. She keeps back from a
// stroke's ends, so a cut there lets her avoid the spot.
fn Planner.cut_at_obstruction(self, job: Size) -> List<Stroke>? {
  stroke = @jobs[job].stroke
  cell = try @obstruction(job)
  at = @nearest_pose(cell, stroke.spine())
  if 0 < at < stroke.body.size - 1 { stroke.cut(at) } else { none }
}

// The stroke without the lead that's nearer to the contact, if it has one there.
fn Planner.without_lead(self, contact: Contact) -> List<Stroke>? {
  stroke = @jobs[contact.job].stroke
  is_near_start = 2 * @nearest_pose(contact.cell, stroke.spine()) < stroke.body.size
  if is_near_start and not stroke.lead_in.is_empty() { return [Stroke { ..stroke, lead_in: [] }] }
  if not is_near_start and not stroke.lead_out.is_empty() {
    return [Stroke { ..stroke, lead_out: [] }]
  }

  none
}
