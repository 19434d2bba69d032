// These try the rules on whole plans, in millimeters, without relying on the grid's own records.
import random
import ./garden { Rake }
import ./geometry { Bounds, Outline, Segment }
import ./keeper
import ./pattern { Wishes }
import ./samples {
  extreme_rakes, outline, pinched_garden, plan_for, random_garden, rectangle, splintered_garden,
  straight_lines, tiny_garden, traced_rock, yard,
}
import ./stroke

fn segments(line: [Point]) -> List<Segment> {
  List.filled_by(line.size - 1, at => Segment { from: line[at], to: line[at + 1] })
}

fn distance(position: Vector, segment: Segment) -> F64 {
  plane.distance_to_segment(position, vector(segment.from), vector(segment.to))
}

// For segments that don't cross, this is the gap between them. For those that do, it's how far the
// one pokes through the other.
fn nearest_end(a: Segment, b: Segment) -> F64 {
  min(
    min(distance(vector(a.from), b), distance(vector(a.to), b)),
    min(distance(vector(b.from), a), distance(vector(b.to), a)),
  )
}

// Half a spacing is kept at points that are about half a spacing apart, so a sharp corner can come
// nearer to the chord between two of them.
fn expect_clear_grooves(garden: Garden, plan: Plan) {
  clearance = 0.41 * garden.rake.spacing() - stroke.max_stray
  edges = garden.boundary.edges() + garden.rocks.flat_map(rock => rock.edges())
  for pass in plan.passes {
    expect pass.grooves.size == garden.rake.tines
    for segment in pass.grooves.flat_map(groove => segments(groove)) {
      expect edges.all(edge => nearest_end(segment, edge) >= clearance)
    }
  }
}

// The claim only counts a pass's grooves, so it would allow a dot, or one groove drawn for two
// tines. Somewhere along each, the next has to be a spacing away, less what a wave's slope takes.
fn expect_tines_abreast(rake: Rake, plan: Plan) {
  spacing = rake.spacing()
  for pass in plan.passes {
    for tine, groove in pass.grooves {
      expect groove.any(point => point != groove[0])
      next = segments(pass.grooves.get(tine + 1) else continue)
      expect plane.subdivided(groove.map(vector), spacing / 4.0).any(spot => {
        next.all(segment => distance(spot, segment) >= 0.85 * spacing - 2.0 * stroke.max_stray)
          and next.any(segment => distance(spot, segment) <= spacing + 2.0 * stroke.max_stray)
      })
    }
  }
}

// No spot of a wall or a rock has a tine down on each side of it.
fn expect_nothing_between_tines(garden: Garden, design: Pattern, plan: Plan) {
  edges = garden.boundary.edges() + garden.rocks.flat_map(rock => rock.edges())
  spots = edges.flat_map(edge => {
    plane.subdivided([vector(edge.from), vector(edge.to)], garden.rake.spacing() / 2.0)
  })

  for pass in plan.passes {
    grooves = pass.grooves.map(groove => segments(groove))
    for spot in spots {
      if pass.ring is some(ring) {
        expect not garden.rocks.any(rock => is_within_ripple(spot, rock, pass, ring, garden.rake))
      } else {
        expect not is_within_line(spot, grooves, design.along())
      }
    }
  }
}

// Along a ground line, the rake's head is square to the lines' direction, even in a wave.
fn is_within_line(spot: Vector, grooves: [List<Segment>], along: Vector) -> Bool {
  var sides = Set<Bool>()
  for groove in grooves {
    for segment in groove {
      (from, to) = (vector(segment.from) - spot, vector(segment.to) - spot)
      if (from.dot(along) > 0.0) != (to.dot(along) > 0.0) { sides.add(from.cross(to) > 0.0) }
    }
  }

  sides.size == 2
}

// Along a ripple, it points straight away from a rock. A ring may start on one side of a wall and
// come round to end on the other, so its two halves are judged apart.
fn is_within_ripple(spot: Vector, rock: Outline, pass: Pass, ring: Int, rake: Rake) -> Bool {
  foot = plane.nearest_on_outline(spot, rock)
  (inner, away) = (F64((ring - 1) * rake.width), (spot - foot).length())
  if not inner < away < inner + F64(rake.width) { return false }

  var down = Set<(Bool, Bool)>()
  for tine, line in pass.lines() {
    out = inner + (F64(tine) + 0.5) * rake.spacing()
    place = foot.mix(spot, out / away)

    // Rounding can move a groove's end or its crease, so it has to go on to both sides.
    aside = (spot - foot).perpendicular() * (3.0 * stroke.max_stray / away)
    is_down = [place - aside, place + aside].all(point => {
      segments(pass.grooves[tine]).any(segment => distance(point, segment) <= stroke.max_stray)
    })

    if not is_down { continue }
    so_far = line_up_to(place, line)
    if [line[0], line[line.size - 1]].has(so_far[so_far.size - 1]) { continue }
    first_half = line_up_to(pass.spine[pass.spine.size / 2], line)
    down.add((plane.line_length(so_far) < plane.line_length(first_half), out < away))
  }

  down.any(((is_early, is_inner)) => down.has((is_early, not is_inner)))
}

// The line as far as its nearest point to the place.
fn line_up_to(place: Vector, line: [Vector]) -> List<Vector> {
  nearest =
    List.filled_by(line.size - 1, at => plane.nearest_on_segment(place, line[at], line[at + 1]))
  at = nearest.find_min_by(point => (point - place).length()) else panic("a groove has two points")
  line[..at + 1] + [nearest[at]]
}

// A groove is tried against itself too.
fn expect_no_crossings(plan: Plan) {
  grooves = plan.passes.flat_map(pass => pass.grooves)
  bounds = grooves.map(groove => Bounds.around(groove))
  for index, groove in grooves {
    for earlier in 0..=index {
      if not bounds[index].overlaps(bounds[earlier]) { continue }
      others = segments(grooves[earlier])
      for a in segments(groove) {
        for b in others {
          if a.touches(b) { expect nearest_end(a, b) <= 3.0 }
        }
      }
    }
  }
}

// Her foot fills a cell, and never lands on an earlier pass's groove, a rock or the wall.
fn expect_clean_steps(garden: Garden, plan: Plan) {
  foot = plan.grid.cell_size / 2.0
  var grooves = List<Segment>()
  for pass in plan.passes + [Pass { grooves: [], spine: [], approach: plan.way_out, track: [] }] {
    for cell in pass.approach + pass.track {
      center = plan.grid.center(cell)
      expect grooves.all(groove => distance(center, groove) > foot)
      expect garden.rocks.all(rock => plane.is_well_outside(center, rock, foot))
      expect plane.is_well_inside(center, garden.boundary, foot)
        or (center - garden.gate).length() <= garden.gateway_radius()
    }

    grooves.append(pass.grooves.flat_map(groove => segments(groove)))
  }
}

// No part of a groove is more than a long lead and a step off from where she walks.
fn expect_grooves_in_reach(garden: Garden, plan: Plan) {
  for pass in plan.passes {
    for point in pass.grooves.flat_map(groove => groove) {
      expect pass.track.any(
        cell => (plan.grid.center(cell) - vector(point)).length() <= 5.5 * F64(garden.rake.width)
      )
    }
  }
}

// Tries points that have nothing to do with the grid. One that's bare, and isn't at the very edge
// of the gravel, has to be marked. One that's on a groove mustn't be.
fn expect_bare_ground_marked(garden: Garden, plan: Plan) {
  grooves = plan.passes.flat_map(pass => pass.grooves).flat_map(groove => segments(groove))
  cell_size = plan.grid.cell_size
  Bounds { low, high } = garden.boundary.bounds
  var rng = random.new(1)
  for _ in 0..200 {
    spot = vector(Point { x: rng.between(low.x, high.x), y: rng.between(low.y, high.y) })
    is_bare = plane.is_well_inside(spot, garden.boundary, cell_size + 1.0)
      and garden.rocks.all(rock => plane.is_well_outside(spot, rock, cell_size + 1.0))
      and grooves.all(groove => distance(spot, groove) > keeper.max_bare(garden.rake) + cell_size)
    if is_bare { expect is_marked(plan, spot) }
  }

  for groove in grooves { expect not is_marked(plan, vector(groove.from)) }
}

// A groove of ring 2 is between one and two rake widths from the nearest rock, and so on. A ground
// line is outside all of that rock's rings.
fn expect_rings_counted(garden: Garden, design: Pattern, plan: Plan) {
  for pass in plan.passes {
    start = vector(pass.grooves[0][0])
    widths = garden.rocks.map(rock => {
      (plane.nearest_on_outline(start, rock) - start).length() / F64(garden.rake.width)
    })

    nearest = widths.find_min_by(away => away)
    if pass.ring is some(ring) {
      expect nearest is some(rock) and F64(ring - 1) < widths[rock] < F64(ring)
    } else if nearest is some(rock) {
      expect widths[rock] > F64(design.rings[rock])
    }
  }
}

fn is_marked(plan: Plan, spot: Vector) -> Bool {
  cell = plan.grid.cell_at(spot)
  plan.unfinished.any(patch => patch.first <= cell <= patch.last)
}

// For each stroke of the pattern, which cells of its track she could get to if there were no rocks.
fn reach_past_walls(garden: Garden, design: Pattern) -> List<List<Bool>> {
  grid = Grid(Garden { ..garden, rocks: [] }) catch _ { panic("the gate has room") }
  reached = grid.steps_from(grid.gate, _ => true)
  lay_out(garden, design).strokes.map(stroke => {
    grid.steps_along(stroke.walked_line(garden.rake)).map(cell => reached.has(cell))
  })
}

fn expect_rules(garden: Garden, wishes: Wishes) {
  design = pattern.choose(garden, wishes)
  plan = make(garden, design) catch e {
    if e.message.contains("too narrow") {
      tracks = reach_past_walls(garden, design)
      expect not tracks.is_empty() and tracks.all(track => track.has(false))
      return
    }

    // Otherwise the gate is refused only when something crowds it.
    is_crowded =
      garden.rocks.any(rock => not plane.is_well_outside(garden.gate, rock, F64(garden.rake.width)))
    expect e.message == "there's no room to stand outside the gate"
    expect is_crowded or garden.boundary.corners.has(plane.rounded(garden.gate))
    return
  }

  // She's left without a pass only if there's nothing to rake, or rocks are to blame.
  if plan.passes.is_empty() {
    tracks = reach_past_walls(garden, design)
    without_rocks = reach_past_walls(Garden { ..garden, rocks: [] }, design)
    expect tracks.is_empty()
      or (not garden.rocks.is_empty() and (tracks + without_rocks).any(track => track.has(true)))
  }

  expect_clear_grooves(garden, plan)
  expect_tines_abreast(garden.rake, plan)
  expect_nothing_between_tines(garden, design, plan)
  expect_no_crossings(plan)
  expect_clean_steps(garden, plan)
  expect_grooves_in_reach(garden, plan)
  expect_bare_ground_marked(garden, plan)
  expect_rings_counted(garden, design, plan)
}

test "the rules hold in any garden" (shape: u32, wishes: Wishes) {
  set_time_limit(120s)
  expect_rules(random_garden(shape), wishes)
}

test "the rules hold where a finely traced rock meets walls and other rocks" (
  shape: u32,
  seed: u32,
) {
  set_time_limit(120s)
  var rng = random.new(shape), garden = random_garden(shape)
  center = Point { x: rng.between(-1000, 1000), y: rng.between(-1000, 1000) }
  radius = rng.between(200, 400)
  garden.rocks.push(traced_rock(edit rng, center, radius))
  expect_rules(garden, Wishes { seed })
}

test "the rules hold among walls and rocks that are narrower than the rake" (
  shape: u32,
  seed: u32,
  is_one_way: Bool,
) {
  set_time_limit(120s)
  expect_rules(splintered_garden(shape), Wishes { seed, rings: u8(each(0, 1)), is_one_way })
}

// In the first, a crease puts the tines out of step just before the wall. In the second, a tine
// grazes its tip. In the last, a ring starts on one side and ends on the other, as a rake can.
test "the rules hold where a ripple meets the end of a wall that's narrower than the rake" {
  expect_rules(splintered_garden(u32(each(346, 7641, 2949128))), Wishes { seed: 0, rings: 2 })
}

test "a way in is called too narrow just if the walls are to blame" (shape: u32, wishes: Wishes) {
  set_time_limit(120s)
  for next in 0..5 { expect_rules(pinched_garden(shape +% u32(next)), wishes) }
}

test "the rules hold for the smallest rakes, and for one that's wider than the garden" {
  expect_rules(tiny_garden(each(extreme_rakes)), Wishes { seed: u32(each(0..4)) })
}

test "a groove that touches a rock or a wall fails the check" {
  garden = yard([rectangle(1000, 1000, 2000, 2000)])
  from = Point { x: 500, y: 1500 }
  expect is_in_gravel(garden, [from, Point { x: 999, y: 1500 }])
  expect not is_in_gravel(garden, [from, Point { x: each(0, 1000, 2500), y: 1500 }])
}

test "a groove fails the check if only a later piece touches, or it touches only the last rock" {
  garden = yard([rectangle(4000, 1000, 5000, 2000), rectangle(1000, 1000, 2000, 2000)])
  start: List<Point> = [Point { x: 500, y: 500 }, Point { x: 500, y: 1500 }]
  expect is_in_gravel(garden, start + [Point { x: 999, y: 1500 }, start[0]])
  expect not is_in_gravel(garden, start + [Point { x: each(0, 1000), y: 1500 }, start[0]])
}

test "a step onto any wall but the gateway fails the check" {
  notch = [(3250, 4000), (3250, 3000), (3150, 3000), (3150, 4000)]
  garden = Garden {
    ..yard([]),
    boundary: outline([(0, 0), (6000, 0), (6000, 4000)] + notch + [(0, 4000)]),
  }

  grid = Grid(garden)
  (x, y, is_allowed) = each(
    (3050, 3950, true),
    (2750, 4050, true),
    (2550, 4050, false),
    (3150, 3850, false),
    (3250, 4050, false),
    (50, 1000, false),
  )
  steps: List<Cell> = [grid.gate, grid.cell_at(vector(Point { x, y }))]
  legs = [Leg { steps: [grid.gate], raked: [] }, Leg { steps, raked: [] }]
  expect is_off_walls(garden, grid, legs) == is_allowed
}

fn plain_plan(tines: Int) -> Plan {
  garden = Garden { ..yard([]), rake: Rake { width: 400, tines } }
  plan_for(garden, straight_lines())
}

test "a pass rakes its whole strip, with the ridges between its grooves, and little more" {
  plan = plain_plan(each(1, 2, 4))
  raked = plan.legs()[0].raked
  for y in 50..=550 by 100 {
    for x in 250..=5750 by 100 {
      cell = plan.grid.cell_at(vector(Point { x, y }))
      if y < 400 { expect raked.has(cell) }
      if y > 500 { expect not raked.has(cell) }
    }
  }
}

test "a plan that rakes a strip too early fails the check" {
  var plan = plain_plan(4)
  expect route.passes_check(plan.grid, plan.legs())
  plan.passes[0].grooves = plan.passes[each(1..plan.passes.size)].grooves
  expect not route.passes_check(plan.grid, plan.legs())
}

// In the first two, a ring's track is obstructed at a crease. In the last, two strokes both cover
// the only way through.
test "one awkward spot doesn't cost her the ground beyond it" {
  (seed, most_unfinished) = each((2418, 1.8), (2307, 1.1), (799, 1.3))
  garden = random_garden(u32(seed))
  wishes = Wishes { seed: u32(seed) }
  plan = plan_for(garden, wishes)
  expect unfinished.square_meters(plan.grid, plan.unfinished) <= most_unfinished
  expect_rules(garden, wishes)
}

test "the rules hold at the far ends of the coordinates, and with the widest rake" {
  (low, high, width) = each(
    (-1_000_000, -997_000, 400),
    (997_000, 1_000_000, 400),
    (-1_000_000, 1_000_000, 1_000_000),
    (-1_000_000, 1_000_000, 300_000),
  )
  middle = (low + high) / 2
  garden = Garden {
    boundary: rectangle(low, low, high, high),
    rocks: [rectangle(middle, low, middle + 100, middle)],
    gate: vector(Point { x: each(low, high), y: middle }),
    rake: Rake { width, tines: 3 },
  }

  expect_rules(garden, Wishes { seed: u32(each(0..3)) })
}

test "a plan with no passes isn't called finished, even if nothing is marked" {
  garden = Garden {
    ..yard([]),
    boundary: rectangle(0, 0, each(3, 14), 2),
    gate: vector(Point { x: 1, y: 0 }),
  }

  summary = plan_for(garden, Wishes { seed: 1 }).summary()
  expect summary.starts_with("0 passes, ") and summary.ends_with(" unfinished")
}

test "the rules hold in a garden that's as long as the limits allow" {
  set_time_limit(120s)
  garden = Garden {
    boundary: rectangle(0, 0, 200_000, 4000),
    rocks: [],
    gate: vector(Point { x: 1000, y: 4000 }),
    rake: Rake { width: 400 },
  }

  expect_rules(garden, straight_lines())
}

// With this rake, each square is a ten-thousandth of a square meter.
test "the summary gives any unfinished area to the nearest hundredth, but never as nothing" {
  garden = Garden {
    boundary: rectangle(0, 0, 300, 200),
    rocks: [],
    gate: vector(Point { x: 50, y: 200 }),
    rake: Rake { width: 40, tines: 4 },
  }

  var plan = plan_for(garden, Wishes { seed: 1 })
  if each(false, true) { plan.passes = [] }
  for squares in 1..400 {
    plan.unfinished = [Patch { first: 1, last: squares, reason: :too_tight }]
    allowed = [squares + 49, squares + 50].map(rounded => {
      if rounded < 100 { "under 0.01" } else { "about 0.0{rounded / 100}" }
    })

    expect allowed.any(area => plan.summary().ends_with(" passes, {area} m² unfinished"))
  }
}

test "she can work back along a line with a rake that has one tine" {
  garden = Garden {
    boundary: rectangle(0, 0, 4004, 4146),
    rocks: [],
    gate: vector(Point { x: 0, y: 1388 }),
    rake: Rake { width: 429, tines: 1 },
  }

  wishes = Wishes { seed: 1228, angle: 0, is_one_way: true }
  expect plan_for(garden, wishes).unfinished.is_empty()
  expect_rules(garden, wishes)
}

test "a line that's pulled backward fails the check, even from one spot" {
  (right, rake) = (vector(Point { x: 1, y: 0 }), Rake { width: 400, tines: 4 })
  var pass = copy plain_plan(4).passes[each(0, 1)]
  goes_right = pass.spine[0].x < 3000.0
  if each(false, true) { pass.spine = [pass.spine[0]] }
  expect pass.travels(right, rake) == goes_right and pass.travels(-right, rake) != goes_right
}

// A porch of 1000 by `depth`, which a neck of 100 joins to the yard.
fn necked_yard(depth: Int, rocks: List<Outline>) -> Garden {
  right = [(3050, 4000), (3050, 4400), (3500, 4400), (3500, 4400 + depth)]
  left = right.reversed().map(((x, y)) => (6000 - x, y))
  Garden {
    ..yard(rocks),
    boundary: outline([(0, 0), (6000, 0), (6000, 4000)] + right + left + [(0, 4000)]),
    gate: vector(Point { x: 3000, y: 4400 + depth }),
  }
}

test "a narrow neck is refused, with rocks or without, unless she can rake before it" {
  wishes = straight_lines()
  shut = necked_yard(
    300,
    each([], [rectangle(900, 900, 1200, 1200)], [rectangle(2400, 4600, 3600, 4710)]),
  )
  expect plan_for(shut, wishes) fails InvalidGarden { .. }
  expect_rules(shut, wishes)

  roomy = necked_yard(800, [])
  expect plan_for(roomy, wishes).passes.size == 2
}

test "a way in isn't called too narrow if a rock fills a roomy porch, whatever lies beyond" {
  garden = necked_yard(800, [rectangle(2400, 4400, 3600, 5210)])
  wishes = straight_lines()
  expect plan_for(garden, wishes).passes.is_empty()
  expect_rules(garden, wishes)
}
