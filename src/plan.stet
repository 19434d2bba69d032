// A day's work in the garden: the passes in order, and the route that joins them.
import ./garden { Garden }
import ./geometry { Point }
import ./grid { Cell, Grid }
import ./ground_lines
import ./pattern { Pattern }
import ./plane { Vector, vector }
import ./ripples
import ./route { Leg }
import ./schedule
import ./spot { Spot }
import ./stroke { Groove }
import ./unfinished { Patch }

// She walks the approach, and then the track as she rakes. The track follows `spine`, which is the
// middle of the rake, and ends with her steps onto unraked ground.
pub data Pass {
  grooves: List<Groove>,
  spine: List<Vector>,
  approach: List<Cell>,
  track: List<Cell>,
}

// `way_out` leads from the end of the last pass to the gate.
pub data Plan { grid: Grid, passes: List<Pass>, way_out: List<Cell>, unfinished: List<Patch> }

// The layout and the scheduler aren't proved, so their work is checked before anyone sees it.
pub fn make(garden: Garden, pattern: Pattern) -> Plan {
  claim if succeeds {
    every pass in result.passes { pass.grooves.size == garden.rake.tines }
  }

  claim if succeeds {
    every pass in result.passes {
      every groove in pass.grooves { stays_on_gravel(garden, groove) }
    }
  }

  claim if succeeds { route.is_safe(result.grid, result.legs()) }
  claim if succeeds { result.keeps_off_grooves() }

  grid = Grid(garden)
  rings = ripples.strokes(garden, pattern)
  lanes = ground_lines.strokes(garden, pattern)
  order = schedule.make(grid, garden.rake, rings, lanes)
  passes = order.tasks.map(task => Pass {
    grooves: task.stroke.grooves(garden.rake),
    spine: task.stroke.walked_line(garden.rake),
    approach: task.approach,
    track: task.track,
  })

  laid_out = (rings + lanes).flat_map(stroke => stroke.lines())
  raked = passes.flat_map(pass => pass.lines())
  plan = Plan {
    unfinished: unfinished.patches(garden, grid, laid_out, raked),
    grid,
    passes,
    way_out: order.way_out,
  }

  if not plan.passes.all(pass => pass.grooves.all(groove => is_in_gravel(garden, groove))) {
    panic("a groove was laid over a rock or a wall")
  }

  if not route.passes_check(plan.grid, plan.legs()) {
    panic("the route that was planned isn't safe")
  }

  plan
}

pub fn Plan.summary(self) -> Text {
  passes = @passes.size.with_noun("pass", "passes")
  if @unfinished.is_empty() and not @passes.is_empty() { return "{passes}, all finished" }
  "{passes}, about {unfinished.square_meters(@grid, @unfinished).to_fixed(2)} m² unfinished"
}

// Every part of the groove is strictly inside the wall, and strictly outside every rock.
spec fn stays_on_gravel(garden: Garden, groove: [Point]) -> Bool {
  every spot: Spot {
    if spot.is_on(groove) {
      spot.is_inside(garden.boundary.corners)
        and every rock in garden.rocks { spot.is_outside(rock.corners) }
    }
  }
}

fn is_in_gravel(garden: Garden, groove: Groove) -> Bool {
  claim if result { stays_on_gravel(garden, groove) }

  garden.boundary.encloses(groove) and garden.rocks.all(rock => rock.excludes(groove))
}

// Her steps once `done` passes are over: to and along the next, or else back to the gate.
spec fn Plan.steps_after(self, done: Int) -> [Int] {
  if 0 <= done < @passes.size { @passes[done].approach + @passes[done].track } else { @way_out }
}

// She never steps on a cell that holds any part of an earlier pass's groove.
spec fn Plan.keeps_off_grooves(self) -> Bool {
  every done in 0..=@passes.size {
    every earlier in 0..done { @passes[earlier].is_off(@grid, @steps_after(done)) }
  }
}

spec fn Pass.is_off(self, grid: Grid, steps: [Int]) -> Bool {
  every groove in @grooves {
    every spot: Spot {
      if spot.is_on(groove) { not steps.has(grid.cell_under(spot)) }
    }
  }
}

spec fn Pass.is_within(self, grid: Grid, cells: [Int]) -> Bool {
  every groove in @grooves {
    every spot: Spot {
      if spot.is_on(groove) { cells.has(grid.cell_under(spot)) }
    }
  }
}

// What each leg rakes comes from the grooves as they're drawn, and not from the scheduler's
// records.
fn Plan.legs(self) -> List<Leg> {
  claim result.size == @passes.size + 1
  claim every done in 0..result.size { result[done].steps == @steps_after(done) }
  claim every done in 0..@passes.size { @passes[done].is_within(@grid, result[done].raked) }

  raking = @passes.map(pass => Leg { steps: pass.approach + pass.track, raked: pass.raked(@grid) })
  raking + [Leg { steps: @way_out, raked: [] }]
}

// The cells under its grooves, and the ridges between them. The first list should hold them all,
// but it's worked out in floats, so the exact cells are added for the proof's sake.
fn Pass.raked(self, grid: Grid) -> List<Cell> {
  claim @is_within(grid, result)

  var cells = grid.cells_raked_by(@lines())
  for groove in @grooves { cells.append(grid.cells_under(groove)) }
  cells
}

fn Pass.lines(self) -> List<List<Vector>> { @grooves.map(groove => groove.map(vector)) }
