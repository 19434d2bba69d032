import ./pattern { Wishes }
import ./samples { plan_for, random_garden, rocky_yard, straight_lines, walled_garden, yard }

// A slow model of the shortest walk, which spreads out a step at a time. After a step, she may
// stand on any open cell that isn't `shut`, unless it's `fresh` and that's her eighth step or
// later.
fn fewest_steps(grid: Grid, from: Cell, to: Cell, shut: Set<Cell>, fresh: Set<Cell>) -> Int {
  var seen = Set.of([from]), edge: List<Cell> = [from], steps = 0
  while not edge.has(to) {
    expect not edge.is_empty()
    steps += 1
    var next = List<Cell>()
    for cell in edge.flat_map(cell => copy grid.neighbors(cell)[..]) {
      is_shut = not grid.is_open[cell] or shut.has(cell) or (steps >= 8 and fresh.has(cell))
      if is_shut or seen.has(cell) { continue }
      seen.add(cell)
      next.push(cell)
    }

    edge = next
  }

  steps
}

fn raked_by(grid: Grid, passes: [Pass]) -> Set<Cell> {
  Set.of(passes.flat_map(pass => pass.raked(grid)))
}

fn expect_shortest_walks(site: Garden, whole: Plan, range: Range) {
  grid = whole.grid
  stage = make(site, whole, range) catch _ { panic("the range is in the plan") }
  first = stage.passes[0]
  before = raked_by(grid, whole.passes[..range.first - 1])
  expect first.approach.size - 1
    == fewest_steps(grid, grid.gate, grid.cell_at(first.spine[0]), before, Set())

  last = stage.passes[stage.passes.size - 1]
  step_off = last.track[last.stop(grid)..]
  shut = raked_by(grid, whole.passes[..range.last - 1])
  expect step_off.size - 1 <= 8
  expect step_off.size - 1 + stage.way_out.size - 1
    == fewest_steps(grid, step_off[0], grid.gate, shut, raked_by(grid, [last]))
}

test "the walks in and out are the shortest that the squares allow" (
  shape: u32,
  is_walled: Bool,
  seed: u32,
  is_one_way: Bool,
  a: u8,
  b: u8,
) {
  set_time_limit(120s)
  site = if is_walled { walled_garden(shape) } else { random_garden(shape) }
  whole = plan_for(site, Wishes { seed, is_one_way }) catch _ { return }
  if whole.passes.is_empty() { return }
  ends = [a, b].map(end => Int(end) % whole.passes.size + 1).sorted()
  expect_shortest_walks(site, whole, Range { first: ends[0], last: ends[1] })
}

fn rocky_plan() -> Plan { plan_for(rocky_yard(), straight_lines(rings: 2)) }

test "she can stop after any pass, and come back for the next" {
  whole = rocky_plan()
  for number in 1..=whole.passes.size {
    expect_shortest_walks(rocky_yard(), whole, Range { first: number, last: number })
  }
}

test "she steps off her last pass at once, where staying on it would save nothing" {
  site = yard([])
  whole = plan_for(site, straight_lines())
  pass = make(site, whole, Range { first: 1, last: 1 }).passes[0]
  expect pass.track.size == whole.passes[0].track.size
}

test "a stage has the plan's passes, and its walks between them" {
  whole = rocky_plan()
  stage = make(rocky_yard(), whole, Range { first: 3, last: 7 })
  expect stage.earlier == whole.passes[..2] and stage.passes.size == 5
  expect Pass { ..stage.passes[0], approach: whole.passes[2].approach } == whole.passes[2]
  expect stage.passes[1..4] == whole.passes[3..6]
  expect Pass { ..stage.passes[4], track: whole.passes[6].track } == whole.passes[6]
}

test "a range may end past the last pass, but not start there" {
  whole = rocky_plan()
  count = whole.passes.size
  expect make(rocky_yard(), whole, Range { first: count, last: 999 }).passes.size == 1
  expect make(rocky_yard(), whole, Range { first: count + 1, last: 999 }) fails PastTheEnd {}
}

test "a walk in over an earlier stage's grooves fails the check" {
  whole = rocky_plan()
  var stage = make(rocky_yard(), whole, Range { first: 3, last: 3 })
  grid = whole.grid
  expect route.passes_check(grid, stage.legs(grid))

  ring = whole.passes[0].track[0]
  there = grid.walk(grid.gate, _ => true, cell => cell == ring) else panic("the yard is open")
  stage.passes[0].approach = there + there.reversed() + stage.passes[0].approach
  expect not route.passes_check(grid, stage.legs(grid))
}

test "a range is one number or two" {
  expect Range.read("11-20") == Range { first: 11, last: 20 }
  expect Range.read(each("7", "7-7", "07")) == Range { first: 7, last: 7 }
  expect Range.read("2-{"9".repeat(30)}") == Range { first: 2, last: Int.max_value() }
}
