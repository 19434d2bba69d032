// Puts the strokes in an order that lets the gardener walk out.
//
// It works backward, from the finished garden with her at the gate. Each move un-rakes a stroke
// that ends beside ground which she can reach, and leaves her at its start. That only ever adds to
// the ground she can reach, so no move can spoil a later one.
//
// This file chooses among drafts, and the parts make them.
part schedule/draft, schedule/planner, schedule/give_way
part schedule/one_way, schedule/look_ahead, schedule/ripples_first

import ./cover { Cover }
import ./garden { Rake }
import ./grid { Cell, Grid }
import ./plane { Vector }
import ./stroke { Stroke, max_stray }

// How many steps she may take from the end of a stroke, and still rake over her own footprints.
pub const reach = 8

// She walks the approach, and then the track as she rakes. The track's last cell is left unraked.
pub data Task { stroke: Stroke, approach: List<Cell>, track: List<Cell> }

// `way_out` leads from the end of the last task to the gate.
pub data Schedule { tasks: List<Task>, way_out: List<Cell> }

// Strokes that she couldn't walk out from are left out, and others may be cut or shortened.
// `one_way` is the way that the ground lines run, if she may not pull them backward.
pub fn make(grid: Grid, rake: Rake, strokes: [Stroke], one_way: Vector?) -> Schedule {
  work = Work { grid, rake, strokes, one_way }
  best = if one_way is none { work.best_to_and_fro() } else { work.best_one_way() }
  best.finish(grid)
}

// Whether she could rake any part of any stroke, to and fro, and walk out.
pub fn has_any_task(grid: Grid, rake: Rake, strokes: [Stroke]) -> Bool {
  work = Work { grid, rake, strokes, one_way: none }
  var planner = Planner(work)
  while planner.advance(:all_jobs) or planner.give_way() {
    if not planner.draft.moves.is_empty() { return true }
  }

  false
}

// What's to be scheduled. It's the same for every draft.
data Work { grid: read Grid, rake: Rake, strokes: [Stroke], one_way: Vector? }

// The way that she has to pull the ground lines.
fn Work.way(self) -> Vector { @one_way else panic("only a one-way draft asks for the way") }

// The ends of a job that she may finish at, in the order to try them. A ripple may be raked either
// way round, even if the ground lines may not.
fn Work.allowed_ends(self, job: Job) -> [End] {
  if @one_way is none or job.is_ripple() { both_ends[..] } else { last_end[..] }
}

const both_ends = [End.last, End.first]
const last_end = [End.last]

// The ripples should be raked first wherever they can be, so they're un-raked last.
fn Work.best_to_and_fro(self) -> Draft {
  var planner = Planner(self)
  while planner.advance(:ground_lines) {}
  while planner.advance(:all_jobs) or planner.give_way() {}
  plain = @with_ripples_first(planner.into_draft())
  if plain.waiting_ripples() == 0 { return plain }

  // That draft would rather take a ripple than cut a line, once it has had to take one. More cuts
  // are kept only if fewer ripples wait.
  planner = Planner(self)
  while planner.advance(:ground_lines, planner.steps_to_search())
    or planner.advance(:all_jobs)
    or planner.give_way() {}
  other = @with_ripples_first(planner.into_draft())
  is_better = other.waiting_ripples() < plain.waiting_ripples() and other.rakes_as_much_as(plain)
  if is_better { other } else { plain }
}

fn Work.best_one_way(self) -> Draft {
  var best = @one_way_draft(looks_ahead: false)

  // Looking ahead can spread the joins or misjudge them, so it's kept only where it saves some.
  if best.has_worked_back {
    other = @one_way_draft(looks_ahead: true)
    if other.moves.size < best.moves.size and other.rakes_as_much_as(best) { best = other }
  }

  @with_ripples_first(best)
}

fn Work.one_way_draft(self, looks_ahead: Bool) -> Draft {
  var planner = Planner(self)
  while planner.advance_one_way(looks_ahead) or planner.advance(:ripples) or planner.give_way() {}
  planner.into_draft()
}
