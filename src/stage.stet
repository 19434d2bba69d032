// Some of a plan's passes, raked in one visit: in from the gate, and out again.
import ./garden { Garden }
import ./grid { Cell, Grid }
import ./plan { Pass, Plan }
import ./route { Leg }
import ./schedule

// Passes are numbered from 1, and both ends are included. `last` may be past the plan's end.
pub data Range { first: Int, last: Int } where 1 <= first <= last

pub Range is Shown {
  fn text(self) -> Text { "{@first}-{@last}" }
}

pub Range is FromText {
  misfit = "must be A or A-B, with passes counted from 1 and A no greater than B"

  fn read(text: Str) -> Range? {
    (start, end) = text.cut('-')
    first = try pass_number(start)
    last = try pass_number(end else start)
    if 1 <= first <= last { Range { first, last } } else { none }
  }
}

// A number that's too long for an Int is past the last pass, just as the largest Int is.
fn pass_number(digits: Str) -> Int? {
  if digits.is_empty() or not digits.bytes.all(digit => digit.is_digit()) { return none }
  digits.to_int() else Int.max_value()
}

// `earlier` has the passes that were raked before she came. The first of `passes` is approached
// from the gate, and `way_out` leads from the end of the last one to the gate.
pub data Stage {
  earlier: [Pass],
  passes: List<Pass>,
  way_out: List<Cell>,
  is_whole_plan: Bool,  // It's false for any range that she asks for, even one of every pass.
}

// The whole plan, as one day's work with its own route.
pub fn Stage.all_of(whole: Plan) -> Stage {
  Stage { earlier: [], passes: whole.passes, way_out: whole.way_out, is_whole_plan: true }
}

// The number that the whole plan gives to one of `passes`.
pub fn Stage.number(self, index: Size) -> Int { @earlier.size + index + 1 }

// The range starts after the plan's last pass.
pub data PastTheEnd {}

// The new walks aren't proved, so they're checked as the whole plan's route is.
pub fn make(garden: Garden, whole: Plan, range: Range) -> Stage {
  claim fails == (range.first > whole.passes.size)
  claim if succeeds { result.is_part_of(whole, range) }
  claim if succeeds { route.is_safe(whole.grid, result.legs(whole.grid)) }
  claim if succeeds { result.keeps_off_grooves(whole.grid) }
  claim if succeeds {
    every leg in result.legs(whole.grid) {
      every cell in leg.steps { plan.has_no_solid_wall(garden, whole.grid, cell) }
    }
  }

  if range.first > whole.passes.size { fail PastTheEnd {} }

  grid = whole.grid
  earlier = whole.passes[..range.first - 1]
  var passes = copy whole.passes[range.first - 1..min(range.last, whole.passes.size)]
  last = passes.size - 1

  var ground = Ground { grid, is_raked: List.filled(grid.is_open.size, false) }
  for pass in earlier { ground.rake(pass) }
  passes[0].approach = ground.walk(grid.gate, passes[0].track[0])

  for pass in passes[..last] { ground.rake(pass) }
  (track, way_out) = ground.finish_with(passes[last])
  passes[last].track = track

  stage = Stage { earlier, passes, way_out, is_whole_plan: false }
  legs = stage.legs(grid)
  if not route.passes_check(grid, legs) { panic("the stage's route isn't safe") }
  if not plan.is_off_walls(garden, grid, legs) { panic("the stage's route goes through a wall") }

  stage
}

// It finds the grooves before the range raked, and rakes just those of the range, in order. Between
// its passes, she walks as she does in the whole plan.
spec fn Stage.is_part_of(self, whole: Plan, range: Range) -> Bool {
  @earlier.size == range.first - 1
    and @earlier.size + @passes.size == min(range.last, whole.passes.size)
    and every at in 0..@earlier.size { @earlier[at].grooves == whole.passes[at].grooves }
    and every at in 0..@passes.size {
      planned = whole.passes[@earlier.size + at]
      @passes[at].grooves == planned.grooves
        and (at == 0 or @passes[at].approach == planned.approach)
        and (at == @passes.size - 1 or @passes[at].track == planned.track)
    }
}

// Her steps once `done` of its passes are over: to and along the next, or else back to the gate.
spec fn Stage.steps_after(self, done: Int) -> [Int] {
  if 0 <= done < @passes.size { @passes[done].approach + @passes[done].track } else { @way_out }
}

// She never steps on a cell that holds any part of a groove that she found there, or of an earlier
// pass of this stage.
spec fn Stage.keeps_off_grooves(self, grid: Grid) -> Bool {
  every done in 0..=@passes.size {
    every pass in @earlier { pass.is_off(grid, @steps_after(done)) }
      and every before in 0..done { @passes[before].is_off(grid, @steps_after(done)) }
  }
}

// The first leg stands for her earlier visits, which left her at the gate.
fn Stage.legs(self, grid: Grid) -> List<Leg> {
  claim result.size == @passes.size + 2 and result[0].steps == [grid.gate]
  claim every pass in @earlier { pass.is_within(grid, result[0].raked) }
  claim every done in 0..=@passes.size { result[done + 1].steps == @steps_after(done) }
  claim every done in 0..@passes.size { @passes[done].is_within(grid, result[done + 1].raked) }

  before = Leg { steps: [grid.gate], raked: @earlier.flat_map(pass => pass.raked(grid)) }
  [before] + plan.legs_of(grid, @passes, @way_out)
}

// The garden at some moment of the work.
data Ground { grid: read Grid, is_raked: List<Bool> }

fn Ground.rake(edit self, pass: Pass) {
  for cell in pass.raked(@grid) { @is_raked[cell] = true }
}

// The shortest walk over unraked ground.
fn Ground.walk(self, from: Cell, to: Cell) -> List<Cell> {
  @grid.walk(from, cell => not @is_raked[cell], cell => cell == to)
    else panic("the rest of the plan's route joins them")
}

// Rakes her last pass, and returns its track and her walk from there to the gate. The plan's track
// steps off toward the next pass, which may be the long way home, so this chooses its own way off.
fn Ground.finish_with(edit self, pass: Pass) -> (List<Cell>, List<Cell>) {
  stop = pass.stop(@grid)
  ways_off = @short_walks(pass.track[stop])
  @rake(pass)

  steps_home = @grid.steps_from(@grid.gate, cell => not @is_raked[cell])
  step_off = ways_off
      .filter(way => steps_home.has(end(way)))
      .min_by(way => way.size + (steps_home.get(end(way)) else panic("it leads home")))
    else panic("the plan's own way off leads home")
  (pass.track[..stop] + step_off, @walk(end(step_off), @grid.gate))
}

// A walk to each cell that she could step off to, the shortest first.
fn Ground.short_walks(self, from: Cell) -> List<List<Cell>> {
  @grid
    .steps_from(from, cell => not @is_raked[cell], max_steps: schedule.reach)
    .map((cell, _) => @walk(from, cell))
}

fn end(steps: [Cell]) -> Cell { steps[steps.size - 1] }
