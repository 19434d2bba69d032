// A day's work in the garden: the passes in order, and the route that joins them.
import ./garden { Garden, InvalidGarden, Rake }
import ./gateway { Gateway }
import ./geometry { Point, Segment }
import ./grid { Cell, Grid }
import ./ground_lines
import ./layout { Layout }
import ./pattern { Pattern }
import ./plane { Vector, vector }
import ./ripples
import ./route { Leg }
import ./schedule { Task }
import ./spot { Spot }
import ./stroke { Groove, Stroke }
import ./unfinished { Patch }

// She walks the approach, and then the track as she rakes. The track follows `spine`, which is the
// middle of the rake, and ends with her steps onto unraked ground.
pub data Pass {
  grooves: List<Groove>,
  spine: List<Vector>,
  approach: List<Cell>,
  track: List<Cell>,
  ring: Int? = none,  // Which ring of a ripple it is. It's none for a ground line.
}

// `way_out` leads from the end of the last pass to the gate.
pub data Plan { grid: Grid, passes: List<Pass>, way_out: List<Cell>, unfinished: List<Patch> }

// The layout and the scheduler aren't proved, so their work is checked before anyone sees it.
pub fn make(garden: Garden, pattern: Pattern) -> Plan {
  claim if succeeds {
    every pass in result.passes { pass.grooves.size == garden.rake.tines }
  }

  claim if succeeds {
    every pass in result.passes {
      every groove in pass.grooves { stays_on_gravel(garden, groove) }
    }
  }

  claim if succeeds { route.is_safe(result.grid, result.legs()) }
  claim if succeeds { result.keeps_off_grooves() }
  claim if succeeds {
    every leg in result.legs() {
      every cell in leg.steps { has_no_solid_wall(garden, result.grid, cell) }
    }
  }

  claim if succeeds and pattern.is_one_way {
    every pass in result.passes {
      if pass.ring is none { pass.travels(pattern.along(), garden.rake) }
    }
  }

  plan = propose(garden, pattern)
  plan.check_grooves(garden)
  if pattern.is_one_way { plan.check_one_way(pattern.along(), garden.rake) }
  plan.check_route(garden)
  plan
}

// The plan, before it's been checked.
fn propose(garden: Garden, pattern: Pattern) -> Plan {
  claim if succeeds {
    every pass in result.passes { pass.grooves.size == garden.rake.tines }
  }

  grid = Grid(garden)
  layout = lay_out(garden, pattern)
  one_way = if pattern.is_one_way { pattern.along() } else { none }
  order = schedule.make(grid, garden.rake, layout.strokes, one_way)
  if order.tasks.is_empty() { refuse_narrow_way_in(garden, pattern, layout.strokes) }

  passes = order.tasks.map(task => Pass.of(task, garden.rake))
  bare = unfinished.patches(garden, grid, layout, raked: passes.flat_map(pass => pass.lines()))
  Plan { grid, passes, way_out: order.way_out, unfinished: bare }
}

pub fn lay_out(garden: Garden, pattern: Pattern) -> Layout {
  var layout = ripples.lay_out(garden, pattern)
  layout.append(ground_lines.lay_out(garden, pattern))
  layout
}

// Fails if there's ground to rake, and she'd get to none of it even if no rock were in her way.
// The ground under the rocks is tried too, since they may cover all that a good gateway leads to.
fn refuse_narrow_way_in(garden: Garden, pattern: Pattern, strokes: [Stroke]) {
  if strokes.is_empty() { return }
  empty = Garden { ..garden, rocks: [] }
  grid = Grid(empty)
  has_way_in = schedule.has_any_task(grid, garden.rake, strokes)
    or schedule.has_any_task(grid, garden.rake, ground_lines.lay_out(empty, pattern).strokes)
  if not has_way_in {
    fail InvalidGarden {
      message: "the way in is too narrow: try moving the gate, or straightening the wall there",
    }
  }
}

fn Pass.of(task: Task, rake: Rake) -> Pass {
  claim result.grooves.size == rake.tines

  Pass {
    grooves: task.stroke.grooves(rake),
    spine: task.stroke.walked_line(rake),
    approach: task.approach,
    track: task.track,
    ring: task.stroke.ring,
  }
}

fn Plan.check_grooves(self, garden: Garden) {
  claim every pass in @passes {
    every groove in pass.grooves { stays_on_gravel(garden, groove) }
  }

  if not @passes.all(pass => pass.grooves.all(groove => is_in_gravel(garden, groove))) {
    panic("a groove was laid over a rock or a wall")
  }
}

fn Plan.check_one_way(self, way: Vector, rake: Rake) {
  claim every pass in @passes {
    if pass.ring is none { pass.travels(way, rake) }
  }

  if @passes.any(pass => pass.ring is none and not pass.travels(way, rake)) {
    panic("a ground line is pulled the wrong way")
  }
}

fn Plan.check_route(self, garden: Garden) {
  claim route.is_safe(@grid, @legs())
  claim @keeps_off_grooves()
  claim every leg in @legs() {
    every cell in leg.steps { has_no_solid_wall(garden, @grid, cell) }
  }

  legs = @legs()
  if not route.passes_check(@grid, legs) { panic("the route that was planned isn't safe") }
  if not is_off_walls(garden, @grid, legs) { panic("the route was laid through a wall") }
}

pub fn Plan.summary(self) -> Text {
  passes = @passes.size.with_noun("pass", "passes")
  if @unfinished.is_empty() and not @passes.is_empty() { return "{passes}, all finished" }
  figure = unfinished.square_meters(@grid, @unfinished).to_fixed(2)
  area = if figure == "0.00" { "under 0.01" } else { "about {figure}" }
  "{passes}, {area} m² unfinished"
}

// Every part of the groove is strictly inside the wall, and strictly outside every rock.
spec fn stays_on_gravel(garden: Garden, groove: [Point]) -> Bool {
  every spot: Spot {
    if spot.is_on(groove) {
      spot.is_inside(garden.boundary.corners)
        and every rock in garden.rocks { spot.is_outside(rock.corners) }
    }
  }
}

fn is_in_gravel(garden: Garden, groove: Groove) -> Bool {
  claim if result { stays_on_gravel(garden, groove) }

  garden.boundary.encloses(groove) and garden.rocks.all(rock => rock.excludes(groove))
}

// Any part of the boundary that's in the cell is in the gateway.
pub spec fn has_no_solid_wall(garden: Garden, grid: Grid, cell: Int) -> Bool {
  every wall in garden.boundary.edges() {
    every spot: Spot {
      if spot.is_on([wall.from, wall.to]) and grid.cell_under(spot) == cell {
        is_gateway(Gateway(garden), wall, grid, cell)
      }
    }
  }
}

// Whether this is one of the gate's own walls, and all of the cell is within a rake's width of the
// gate.
fn is_gateway(gateway: Gateway, wall: Segment, grid: Grid, cell: Cell) -> Bool {
  gateway.own_walls.has(wall)
    and (grid.center(cell) - gateway.gate).length() + grid.half_diagonal() <= gateway.radius
}

pub fn is_off_walls(garden: Garden, grid: Grid, legs: [Leg]) -> Bool {
  claim if result {
    every leg in legs {
      every cell in leg.steps { has_no_solid_wall(garden, grid, cell) }
    }
  }

  gateway = Gateway(garden)
  walked = Set.of(legs.flat_map(leg => leg.steps))
  garden.boundary.edges().all(wall => {
    grid.cells_under([wall.from, wall.to])
      .all(cell => not walked.has(cell) or is_gateway(gateway, wall, grid, cell))
  })
}

// Her steps once `done` passes are over: to and along the next, or else back to the gate.
spec fn Plan.steps_after(self, done: Int) -> [Int] {
  if 0 <= done < @passes.size { @passes[done].approach + @passes[done].track } else { @way_out }
}

// She never steps on a cell that holds any part of an earlier pass's groove.
spec fn Plan.keeps_off_grooves(self) -> Bool {
  every done in 0..=@passes.size {
    every earlier in 0..done { @passes[earlier].is_off(@grid, @steps_after(done)) }
  }
}

pub spec fn Pass.is_off(self, grid: Grid, steps: [Int]) -> Bool {
  every groove in @grooves {
    every spot: Spot {
      if spot.is_on(groove) { not steps.has(grid.cell_under(spot)) }
    }
  }
}

pub spec fn Pass.is_within(self, grid: Grid, cells: [Int]) -> Bool {
  every groove in @grooves {
    every spot: Spot {
      if spot.is_on(groove) { cells.has(grid.cell_under(spot)) }
    }
  }
}

// What each leg rakes comes from the grooves as they're drawn, and not from the scheduler's
// records.
fn Plan.legs(self) -> List<Leg> {
  claim result.size == @passes.size + 1
  claim every done in 0..result.size { result[done].steps == @steps_after(done) }
  claim every done in 0..@passes.size { @passes[done].is_within(@grid, result[done].raked) }

  legs_of(@grid, @passes, @way_out)
}

pub fn legs_of(grid: Grid, passes: [Pass], way_out: [Cell]) -> List<Leg> {
  claim result.size == passes.size + 1 and result[passes.size].steps == way_out
  claim every done in 0..passes.size {
    result[done].steps == passes[done].approach + passes[done].track
      and passes[done].is_within(grid, result[done].raked)
  }

  raking = passes.map(pass => Leg { steps: pass.approach + pass.track, raked: pass.raked(grid) })
  raking + [Leg { steps: way_out, raked: [] }]
}

// Where in the track she stops raking, and starts to step off.
pub fn Pass.stop(self, grid: Grid) -> Size {
  @track.find_last_where(cell => cell == grid.cell_at(@spine[@spine.size - 1]))
    else panic("a track follows its spine")
}

// The cells under its grooves, and the ridges between them. The first list should hold them all,
// but it's worked out in floats, so the exact cells are added for the proof's sake.
pub fn Pass.raked(self, grid: Grid) -> List<Cell> {
  claim @is_within(grid, result)

  var cells = grid.cells_raked_by(@lines())
  for groove in @grooves { cells.append(grid.cells_under(groove)) }
  cells
}

pub fn Pass.lines(self) -> List<List<Vector>> { @grooves.map(groove => groove.map(vector)) }

// The way that she sets off. It looks half a rake's width ahead, since a pass may start just before
// a sharp turn.
pub fn Pass.heading(self, rake_width: F64) -> Vector {
  ways = plane.leading_part(@spine, rake_width / 2.0).map(point => point - @spine[0])
  way = ways.max_by(way => way.length()) else panic("a spine has a point")
  if way.length() >= 1.0 { way.normalize_or_zero() } else { @groove_heading() }
}

// Whether she sets off within a right angle of this way, and ends farther along it, unless she
// rakes the pass from one spot.
fn Pass.travels(self, way: Vector, rake: Rake) -> Bool {
  progress = @spine[@spine.size - 1] - @spine[0]
  @heading(F64(rake.width)).dot(way) > 0.0 and (progress.length() < 1.0 or progress.dot(way) > 0.0)
}

// She rakes a short pass from one spot, so this is the direction of its middle groove there.
fn Pass.groove_heading(self) -> Vector {
  line = @grooves[@grooves.size / 2].map(vector)
  spans = List.filled_by(line.size - 1, at => (line[at], line[at + 1]))
  (from, to) = spans.min_by(span => plane.distance_to_segment(@spine[0], span.0, span.1))
    else panic("a groove has two points")
  (to - from).normalize_or_zero()
}
