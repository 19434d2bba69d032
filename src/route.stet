// The rule that the gardener can always walk out. The scheduler proposes a route, and this decides.
import ./grid { Cell, Grid }

// She walks the steps, and by the time she stands on the last one, she has raked these cells. A
// route has a leg for each pass, and then one to the gate that rakes nothing.
pub data Leg { steps: List<Cell>, raked: List<Cell> }

// Whether two cells are the same or side by side.
spec fn is_one_step(grid: Grid, from: Int, to: Int) -> Bool {
  (from % grid.columns - to % grid.columns).abs() + (from / grid.columns - to / grid.columns).abs()
    <= 1
}

// Whether she may stand on the cell once the first `done` legs are over.
spec fn is_unraked(grid: Grid, legs: [Leg], done: Int, cell: Int) -> Bool {
  0 <= cell < grid.is_open.size
    and grid.is_open[cell]
    and every earlier in 0..min(done, legs.size) { not legs[earlier].raked.has(cell) }
}

// Where she stands once the first `done` legs are over.
spec fn position(grid: Grid, legs: [Leg], done: Int) -> Int {
  if 0 < done <= legs.size { legs[done - 1].steps.last() else grid.gate } else { grid.gate }
}

// Whether the steps lead on from where she then stands, over ground that's then unraked.
spec fn is_walk(grid: Grid, legs: [Leg], done: Int, steps: [Int]) -> Bool {
  steps.size > 0
    and steps[0] == position(grid, legs, done)
    and every at in 0..steps.size { is_unraked(grid, legs, done, steps[at]) }
    and every at in 1..steps.size { is_one_step(grid, steps[at - 1], steps[at]) }
}

pub spec fn is_safe(grid: Grid, legs: [Leg]) -> Bool {
  position(grid, legs, legs.size) == grid.gate
    and is_unraked(grid, legs, legs.size, grid.gate)
    and every done in 0..legs.size { is_walk(grid, legs, done, legs[done].steps) }
}

pub fn passes_check(grid: Grid, legs: [Leg]) -> Bool {
  claim result == is_safe(grid, legs)

  var raked = Set<Cell>(), here = grid.gate
  for done, leg in legs {
    invariant here == position(grid, legs, done)
    invariant every cell: Int {
      raked.has(cell) == any earlier in 0..done { legs[earlier].raked.has(cell) }
    }

    invariant every earlier in 0..done { is_walk(grid, legs, earlier, legs[earlier].steps) }

    if leg.steps.first() != here { return false }
    if not leg.steps.all(cell => can_stand(grid, raked, cell)) { return false }
    if not is_unbroken(grid, leg.steps) { return false }
    raked.extend(leg.raked)
    here = leg.steps[leg.steps.size - 1]
  }

  here == grid.gate and can_stand(grid, raked, here)
}

fn can_stand(grid: Grid, raked: Set<Cell>, cell: Cell) -> Bool {
  grid.is_open.get(cell) == true and not raked.has(cell)
}

fn is_unbroken(grid: Grid, steps: [Cell]) -> Bool {
  claim result == every at in 1..steps.size { is_one_step(grid, steps[at - 1], steps[at]) }

  for at in 1..steps.size {
    if grid.steps_apart(steps[at - 1], steps[at]) > 1 { return false }
  }

  true
}

// The rest of the route, as one walk.
spec fn way_out(grid: Grid, legs: [Leg], done: Int) -> [Int] {
  decreases legs.size - done

  if 0 <= done < legs.size { legs[done].steps + way_out(grid, legs, done + 1) } else { [grid.gate] }
}

// She's never raked in. If she stops after any pass of a safe route, there's a walk from where she
// stands to the gate, over ground that's still unraked.
pub proof fn can_always_walk_out(grid: Grid, legs: [Leg], done: Int) {
  require is_safe(grid, legs), 0 <= done <= legs.size
  claim is_walk(grid, legs, done, way_out(grid, legs, done))
  claim way_out(grid, legs, done).last() == grid.gate
  decreases legs.size - done

  if done < legs.size { can_always_walk_out(grid, legs, done + 1) }
}
