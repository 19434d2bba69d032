// Works back along ground lines in pieces, where she may not pull them backward.
part of schedule

// Like `advance`, for ground lines that are all pulled one way. A ripple may be raked either way
// round, so it can bring her back from the lines' ends, and no line is cut until the ripples have
// been tried.
fn Planner.advance_one_way(edit self, looks_ahead: Bool) -> Bool {
  @take_whole(:ground_lines, @steps_to_search())
    or @take_whole(:all_jobs)
    or (looks_ahead and @cut_on_course())
    or @work_back(@foremost_contacts())
}

// The pose to cut a job at, and how much of its length is beyond her longest pass.
data Cut { job: Size, at: Size, out_of_reach: F64 }

// When she can't get to the end of any line, she has to work along one in pieces. Each is as long
// as she can step back from, and she takes the line with the least left, since one end leads to the
// next. Returns false if no line can be cut.
fn Planner.work_back(edit self, contacts: [Contact]) -> Bool {
  cuts = contacts.filter_map(contact => @farthest_cut(contact))
  cut = cuts.min_by(cut => cut.out_of_reach) else return false
  (piece, rest) = @jobs[cut.job].stroke.cut_with_room_to_stop(cut.at, @work.rake)
  @replace(cut.job, [piece, rest])
  @draft.has_worked_back = true
  true
}

// For each ground line that she can get to, the contact that's farthest along it.
fn Planner.foremost_contacts(self) -> List<Contact> {
  var foremost = Map<Size, Contact>()
  _ = @find_contact(:ground_lines, contact => {
    edit best = foremost.get_or_insert(contact.job, contact)
    if (@work.grid.center(contact.cell) - @work.grid.center(best.cell)).dot(@work.way()) > 0.0 {
      best = contact
    }

    false
  })

  foremost.values()
}

// The last place where she could end a pass, and still step back to the contact. It leaves at least
// a rake's width of the line, if any such place does.
fn Planner.farthest_cut(self, contact: Contact) -> Cut? {
  if @obstruction(contact.job) is not none { return none }
  width = F64(@work.rake.width)
  stroke = @jobs[contact.job].stroke
  spine = stroke.spine()

  // A line may be very long, so the cuts are tried on just the stretch that bears on them.
  radius = F64(reach) * @work.grid.cell_size + 2.0 * width
  distances = spine.map(point => (point - @work.grid.center(contact.cell)).length())
  first = try distances.find_where(distance => distance <= radius)
  last = try distances.find_last_where(distance => distance <= radius)
  stretch = stroke.stretch(first, last)

  // A rake with many tines has poses far closer than the squares, so not all of them are tried.
  stride = @work.rake.tines.ceil_div(10)
  poses = List.filled_by(stretch.body.size.ceil_div(stride), index => first + index * stride)
  farthest = try poses.last_where(at => @can_end_at(contact, stretch, at - first))
  without_stub = poses.last_where(at => {
    at <= farthest
      and plane.line_length(spine[at..]) >= width
      and @can_end_at(contact, stretch, at - first)
  })

  Cut {
    job: contact.job,
    at: without_stub else farthest,
    out_of_reach: plane.line_length(spine[farthest..]),
  }
}

// Whether she could rake up to this pose and step off, if the rest had already been raked.
fn Planner.can_end_at(self, contact: Contact, stroke: Stroke, at: Size) -> Bool {
  (piece, rest) = stroke.cut_with_room_to_stop(at, @work.rake)
  if not (piece.is_long_enough(@work.rake) and rest.is_long_enough(@work.rake)) { return false }
  shut = @work.grid.cells_raked_by(rest.lines(), slack: max_stray)
  track = @work.grid.steps_along(piece.walked_line(@work.rake))
  not track.any(cell => shut.has(cell))
    and @step_off(track[track.size - 1], contact, shut) is not none
}
