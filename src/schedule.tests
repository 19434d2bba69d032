import random
import vectors { vec2 }
import ./garden { Garden }
import ./geometry { Point }
import ./pattern
import ./plan
import ./samples { outline, rectangle, straight_lines, yard }

fn strokes_for(garden: Garden, rings: u8, angle: Int) -> List<Stroke> {
  plan.lay_out(garden, pattern.choose(garden, straight_lines(rings, angle))).strokes
}

fn schedule_for(garden: Garden, rings: u8, angle: Int, is_one_way: Bool = false) -> Schedule {
  heading = F64(angle).to_radians()
  one_way = if is_one_way { vec2(heading.cos(), heading.sin()) } else { none }
  make(Grid(garden), garden.rake, strokes_for(garden, rings, angle), one_way)
}

// Where the middle of the rake starts and ends, for each task.
fn ends(schedule: Schedule) -> List<(Point, Point)> {
  schedule.tasks.map(task => {
    spine = task.stroke.spine()
    (plane.rounded(spine[0]), plane.rounded(spine[spine.size - 1]))
  })
}

test "she works to and fro toward the gate, and cuts the last lane in two there" {
  lanes = ends(schedule_for(yard([]), 0, 0))
  expect lanes.map(lane => lane.0.y)
    == [200, 600, 1000, 1400, 1800, 2200, 2600, 3000, 3800, 3400, 3800]
  for at in 1..8 { expect lanes[at].0.x == lanes[at - 1].1.x }
  expect (lanes[8].0.x - 3000).abs() <= 400 and lanes[10].1 == lanes[8].0
}

test "the lane that leads to the gate comes last" {
  lanes = ends(schedule_for(yard([]), 0, 90))
  expect lanes.size == 15
  expect lanes[14].1.x == 3000 and lanes[14].1.y > 3900
}

test "rings come first, from the rock outward, and each in one piece" {
  tasks = schedule_for(yard([rectangle(2700, 1700, 3300, 2300)]), 2, 0).tasks
  for ring, task in tasks[..2] {
    spine = task.stroke.spine()
    expect (spine[0] - spine[spine.size - 1]).length() < 1.0
    expect spine.map(point => plane.rounded(point).x).max() == 3500 + ring * 400
  }
}

test "nothing is raked behind a rock that cuts the garden in two" {
  lanes = ends(schedule_for(yard([rectangle(-100, 1900, 6100, 2000)]), 0, 0))
  expect lanes.map(lane => lane.0.y) == [2200, 2600, 3000, 3800, 3400, 3800]
}

test "she gets through a gap that's too narrow to rake" {
  lanes = ends(schedule_for(yard([rectangle(-100, 1500, 5680, 2500)]), 0, each(0, 90)))
  expect lanes.count(lane => lane.0.y < 1500) >= 3
}

test "pulled one way, every line is whole if the gate is where they end" {
  lanes = ends(schedule_for(yard([]), 0, 90, is_one_way: true))
  expect lanes.size == 15 and lanes.all(((from, to)) => from.y < 100 and to.y > 3900)
}

// She stops two squares short of a pass's end and has eight steps back, but a join spoils a square.
// So a pass gains nine squares, and a line of forty takes five.
test "if one-way lines start at the gate, she works back along one in the fewest passes" {
  garden = Garden { ..yard([]), rake: Rake { width: 400, tines: each(4, 25) } }
  lanes = ends(schedule_for(garden, 0, 270, is_one_way: true))
  expect lanes.all(((from, to)) => from.y > to.y)
  expect lanes.count(((from, to)) => from.y > 3900 and to.y < 100) == 14
  expect lanes.count(lane => lane.0.x == 3000) == 5 and lanes.size == 19
}

test "a line that's only just out of reach isn't left with a stub" {
  garden = Garden {
    ..yard([]),
    boundary: rectangle(0, 0, 2000 + 50 * each(0..20), 400),
    gate: vec2(0.0, 200.0),
  }

  lanes = ends(schedule_for(garden, 0, 0, is_one_way: true))
  expect lanes.all(((from, to)) => to.x - from.x >= 400)
  expect lanes[0].1.x >= garden.boundary.bounds.high.x - 90
}

fn raked_length(schedule: Schedule) -> F64 {
  var total = 0.0
  for line in schedule.tasks.flat_map(task => task.stroke.lines()) {
    total += plane.line_length(line)
  }

  total
}

test "pulling one way costs her no groove, wherever the gate is" {
  garden = Garden {
    ..yard([]),
    gate: each(vec2(0.0, 0.0), vec2(0.0, 2000.0), vec2(1000.0, 4000.0)),
  }

  angle = each(0, 10, 135, 270)
  expect raked_length(schedule_for(garden, 0, angle, is_one_way: true))
    .is_near(raked_length(schedule_for(garden, 0, angle)), 0.01)
}

test "pulled one way, rings still come first if no line needs them" {
  garden = yard([rectangle(2700, 1700, 3300, 2300)])
  tasks = schedule_for(garden, 2, 90, is_one_way: true).tasks
  expect tasks[0].stroke.ring == 1 and tasks[1].stroke.ring == 2
  expect tasks[2..].all(task => task.stroke.ring is none)
}

test "she comes back round a ring, rather than cut a line" {
  garden = yard([rectangle(2700, 900, 3300, 3100)])
  lines = strokes_for(garden, 1, 270).filter(stroke => stroke.ring is none)
  tasks = schedule_for(garden, 1, 270, is_one_way: true).tasks
  expect tasks.size == lines.size + 1
  for line in lines { expect tasks.any(task => task.stroke == line) }
}

// She can cross to the ripple with a join in each lane, and may need one more at each of its ends.
test "however long the yard, she has no more joins than it takes to come back by a ripple" (
  seed: u32,
) {
  set_time_limit(120s)
  var rng = random.new(seed)
  (length, rock_y) = (rng.between(9000, 14_000), rng.between(0, 4600))
  (gate_x, angle) = if rng.chance(0.5) { (0, 0) } else { (length, 180) }
  gate_y = rng.between(300, 4500)
  garden = Garden {
    boundary: rectangle(0, 0, length, 4800),
    rocks: [
      rectangle(rng.between(900, 1300), rock_y, length - rng.between(900, 1300), rock_y + 200),
    ],
    gate: vec2(F64(gate_x), F64(gate_y)),
    rake: Rake { width: 400, tines: rng.between(2, 6) },
  }

  whole = strokes_for(garden, 1, angle).size
  lanes_between = max((gate_y - (rock_y + 100)).abs() - 500, 0).ceil_div(400)
  expect schedule_for(garden, 1, angle, is_one_way: true).tasks.size <= whole + lanes_between + 2
}

// A slow model of the way out, which judges any order of strokes. She can stand on each one's
// track, and step off one of its ends to ground from which she can still walk to the gate.
fn can_rake_in_order(grid: Grid, rake: Rake, strokes: [Stroke], is_one_way: Bool) -> Bool {
  var raked = Set<Cell>()
  for stroke in strokes {
    before = copy raked
    raked.extend(grid.cells_raked_by(stroke.lines(), slack: max_stray))
    to_gate = grid.steps_from(grid.gate, cell => not raked.has(cell))
    track = grid.steps_along(stroke.walked_line(rake))
    var ends = track.last_items(1) + track.first_items(1)
    if is_one_way and stroke.ring is none { ends.truncate(1) }
    can_step_off = ends.any(end => {
      grid.steps_from(end, cell => not before.has(cell), 8).any((cell, _) => to_gate.has(cell))
    })

    if track.any(cell => before.has(cell)) or not can_step_off { return false }
  }

  true
}

// Tries each ripple just before the last line that it waits for, and before the first.
fn expect_no_needless_wait(garden: Garden, rings: u8, angle: Int, is_one_way: Bool) {
  grid = Grid(garden) catch _ { return }  // plan.tests says when a garden may be refused.
  strokes = schedule_for(garden, rings, angle, is_one_way).tasks.map(task => task.stroke)
  expect can_rake_in_order(grid, garden.rake, strokes, is_one_way)
  for index, stroke in strokes {
    if stroke.ring is none { continue }
    first_line = strokes[..index].find_where(earlier => earlier.ring is none) else continue
    last_line = strokes[..index].find_last_where(earlier => earlier.ring is none) else continue
    for place in [first_line, last_line] {
      sooner = strokes[..place] + [stroke] + strokes[place..index] + strokes[index + 1..]
      expect not can_rake_in_order(grid, garden.rake, sooner, is_one_way)
    }
  }
}

// The rocks' ripples may cover the gate, or shut ground into a corner or between them.
fn scattered_yard(seed: u32) -> Garden {
  var rng = random.new(seed)
  count = rng.between(2, 5)
  yard(List.filled_by(count, _ => {
    (x, y) = (rng.between(0, 5800), rng.between(0, 3600))
    rectangle(x, y, x + rng.between(100, 500), y + rng.between(100, 400))
  }))
}

test "no ripple waits for a line, if she could rake it sooner and still walk out" (
  seed: u32,
  angle: pattern.Angle,
) {
  set_time_limit(120s)
  expect_no_needless_wait(scattered_yard(seed), u8(1 + seed % 2), angle, each(false, true))
}

// The gate is in a porch, and the ring that covers it has to wait.
test "to and fro, she cuts a line rather than keep another ripple waiting" {
  porch = [(3800, 4000), (3800, 4700), (2600, 4700), (2600, 4000)]
  garden = Garden {
    ..yard([
      rectangle(3900, 3700, 5800, 3800),
      rectangle(600, 3700, 800, 3800),
      rectangle(3300, 4700, 4500, 4800),
    ]),
    boundary: outline([(0, 2000), (6000, 2000), (6000, 4000)] + porch + [(0, 4000)]),
    gate: vec2(3000.0, 4700.0),
  }

  expect schedule_for(garden, 2, 0).tasks.map(task => task.stroke.ring is not none)
    == List.filled(5, true) + List.filled(5, false) + [true]
}
