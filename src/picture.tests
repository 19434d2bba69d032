import ./drawing { Drawing, read_drawing }
import ./grid { Grid }
import ./keeper
import ./pattern { Angle, Wishes }
import ./samples {
  extreme_rakes, outline, plan_for, random_garden, rectangle, splintered_garden, straight_lines,
  tiny_garden, walled_garden, yard,
}
import ./stage { Range }

fn whole_picture(site: Garden, work: Plan) -> Drawing {
  read_drawing(draw(site, work, Stage.all_of(work), ""))
}

test "a rock that sticks out of the garden is shown whole, above the key" {
  frame = Frame.around(yard([rectangle(-2000, 3000, 500, 7000)]), key_rows: 3, rock_tags: [])
  expect frame.view.low.x < -2000.0 and frame.key_corner.y > 7000.0
}

test "the picture shows the garden as it was given, and the very grooves that were checked" (
  shape: u32,
  wishes: Wishes,
  is_bare: Bool,
) {
  set_time_limit(120s)
  site = random_garden(shape)
  work = plan_for(site, wishes) catch _ { return }
  whole = Stage.all_of(work)
  seen =
    read_drawing(if is_bare { draw_bare(site, whole, "") } else { draw(site, work, whole, "") })
  expect seen.wall == site.boundary.corners.map(vector)
  expect seen.rocks == site.rocks.map(rock => rock.corners.map(vector))
  expect (seen.gateway.center - site.gate).length() < 0.1
  expect seen.gateway.radius == F64(site.rake.width)
  expect seen.passes == work.passes.map(pass => pass.grooves.map(groove => groove.map(vector)))
  for point in seen.wall + seen.rocks.flat_map(rock => rock) + seen.way_out {
    expect point.max(seen.top_left).min(seen.bottom_right) == point
  }
}

fn expect_workable_picture(site: Garden, wishes: Wishes) {
  // plan.tests says when a garden may be refused.
  work = plan_for(site, wishes) catch _ { return }
  var seen = whole_picture(site, work)

  // The picture rounds the gate's place, which could move it to the other side of a hairline wall.
  expect (seen.gateway.center - site.gate).length() < 0.1
  seen.gateway.center = site.gate
  keeper.expect_workable(seen, site.rake)
}

test "the keeper can work from the picture of any garden" (shape: u32, wishes: Wishes) {
  set_time_limit(120s)
  expect_workable_picture(random_garden(shape), wishes)
}

test "she can work from the picture whatever walls are near the gate" (shape: u32, seed: u32) {
  set_time_limit(120s)
  expect_workable_picture(walled_garden(shape), Wishes { seed })
}

test "she can work from the picture where the rake keeps to one side" (shape: u32, seed: u32) {
  set_time_limit(120s)
  expect_workable_picture(splintered_garden(shape), Wishes { seed, rings: 0 })
}

test "she doesn't start before solid wall that's beside a bend in the gateway" {
  expect_workable_picture(walled_garden(u32(each(30, 2009))), Wishes { seed: 1 })
}

test "a gate may be in one side of a hairline wall" {
  expect_workable_picture(walled_garden(u32(each(3752, 5358))), Wishes { seed: 1 })
}

test "she can work from the picture if rocks are in her way, or cut the garden in two" {
  rocks = each(
    [rectangle(2000, 2200, 4000, 2600), rectangle(900, 700, 1300, 1100)],
    [rectangle(-100, 1500, 5680, 2500), rectangle(900, 700, 1300, 1100)],
    [rectangle(-100, 1900, 6100, 2000), rectangle(2000, 3400, 4000, 3500)],
  )
  expect_workable_picture(yard(rocks), Wishes { seed: u32(each(0..3)) })
}

test "an arrow points ahead even if its pass starts at a crease" {
  (seed, source) = each(
    (
      4104,
      """
        \{"boundary": [[1814, 885], [-765, 859], [-1494, -1237]],
         "rocks": [[[712, 41], [257, -951], [1191, -933]], [[1159, 1175], [1314, 917], [1664, 942]]],
         "gate": [-947, 335], "rake": \{"width": 252, "tines": 2}}
        """,
    ),
    (
      1539,
      """
        \{"boundary": [[2000, -1500], [2000, 924], [-923, 924]],
         "rocks": [[[1226, 182], [1403, 134], [1419, 240]], [[1632, -456], [1291, -340], [907, -500]]],
         "gate": [538, 924], "rake": \{"width": 532, "tines": 1}}
        """,
    ),
  )
  expect_workable_picture(garden.parse(source), Wishes { seed: u32(seed) })
}

test "a track may double back just after it starts" {
  expect_workable_picture(random_garden(1280), Wishes { seed: 0, rings: 3 })
}

test "both numbers show if two passes start side by side" {
  site = garden.parse("""
    \{"boundary": [[-914, -1500], [2000, 977], [-914, 977]],
     "rocks": [[[-103, 1004], [-541, 806], [-321, 555], [-44, 678]],
               [[-552, 756], [-582, 267], [-475, 415]]],
     "gate": [-914, -881], "rake": \{"width": 433, "tines": 5}}
    """)
  expect_workable_picture(site, Wishes { seed: 3294 })
}

// The strip above the first rock is too narrow to rake, and the second rock cuts off the next one.
fn divided_yard() -> Drawing {
  site = yard([rectangle(-100, 300, 6100, 400), rectangle(-100, 1600, 6100, 2000)])
  work = plan_for(site, straight_lines()) catch _ { panic("the gate has room") }
  whole_picture(site, work)
}

test "all of an unfinished area has the color that says why" {
  seen = divided_yard()
  for x in 1..6000 by 37 {
    for y in 1..4000 by 37 {
      meanings = seen.meanings_at(vec2(F64(x), F64(y)))
      if y < 300 { expect meanings == ["unfinished: too tight for the rake"] }
      if 400 < y < 1600 {
        expect meanings == ["unfinished: no way in or out without stepping on grooves"]
      }

      if y > 2000 { expect meanings.is_empty() }
    }
  }
}

test "a crevice between a rock and the wall is marked" {
  site = yard([rectangle(-100, 45, 6100, 400)])
  seen = whole_picture(site, plan_for(site, straight_lines()))
  for x in 1..6000 by 37 {
    expect seen.meanings_at(vec2(F64(x), 20.0)) == ["unfinished: too tight for the rake"]
  }
}

type Gap = Int where 3 <= it <= 300
type Depth = Int where 500 <= it <= 1000

test "a crevice of any width, place and slant is marked" (
  gap: Gap,
  left: Depth,
  right: Depth,
  seed: u32,
) {
  set_time_limit(120s)
  site = yard([
    outline([(-100, -100), (6100, -100), (6100, right), (-100, left)]),
    outline([(-100, left + gap), (6100, right + gap), (6100, 1700), (-100, 1700)]),
  ])
  work = plan_for(site, Wishes { seed })
  marks = whole_picture(site, work).marks
  middle =
    [vec2(-100.0, F64(left)), vec2(6100.0, F64(right))].map(end => end + vec2(0.0, F64(gap) / 2.0))
  for spot in plane.subdivided(middle, 37.0).filter(spot => 0.0 < spot.x < 6000.0) {
    // A mark is drawn by squares, so it may stop half a square short.
    expect marks.any(
      mark => plane.distance_to_segment(spot, mark.from, mark.to) <= mark.radius + 50.0
    )
  }
}

test "the marks lie over the gravel, and the directions lie over everything" {
  order: List<Text> = [
    "wall", "gate", "gravel", "unfinished", "grooves", "rocks", "rock-numbers", "route", "numbers",
  ]
  expect divided_yard().layers.filter(layer => order.has(layer)) == order
}

test "she can work from the picture with the smallest rakes, or one that's wider than the garden" {
  expect_workable_picture(tiny_garden(each(extreme_rakes)), Wishes { seed: u32(each(0..4)) })
}

// She can work from the stage's picture, and it's the whole plan's picture as far as that goes.
fn expect_stage_picture(site: Garden, work: Plan, range: Range) {
  part = stage.make(site, work, range) catch _ { panic("the range is in the plan") }
  whole = whole_picture(site, work)
  var seen = read_drawing(draw(site, work, part, ""))
  seen.gateway.center = site.gate
  keeper.expect_workable_stage(seen, site.rake)

  Range { first, last } = range
  expect seen.passes == whole.passes[..last] and seen.marks == whole.marks
  expect seen.badges.map(badge => (badge.number, badge.disk.center))
    == whole.badges[first - 1..last].map(badge => (badge.number, badge.disk.center))
  expect seen.tracks == whole.tracks[first - 1..last]
  expect seen.walks[1..] == whole.walks[first..last]
  expect seen.way_out.last() == whole.way_out.last()
  expect seen.rock_numbers == whole.rock_numbers

  for index, color in seen.groove_colors {
    is_earlier = index + 1 < first
    expect (color == whole.groove_colors[index]) == is_earlier
    expect seen.key.get(color)
      == if is_earlier {
        "finished grooves, from earlier passes"
      } else {
        "passes {first}-{last} of {work.passes.size}: the grooves to rake in this stage"
      }
  }
}

test "she can work from the picture of any stage" (
  shape: u32,
  is_walled: Bool,
  seed: u32,
  is_one_way: Bool,
  a: u8,
  b: u8,
) {
  set_time_limit(120s)
  site = if is_walled { walled_garden(shape) } else { random_garden(shape) }
  work = plan_for(site, Wishes { seed, is_one_way }) catch _ { return }
  if work.passes.is_empty() { return }
  ends = [a, b].map(end => Int(end) % work.passes.size + 1).sorted()
  expect_stage_picture(site, work, Range { first: ends[0], last: ends[1] })
}

test "a number doesn't shrink for a neighbor that the stage leaves out" {
  site = random_garden(265)
  work = plan_for(site, Wishes { seed: 265 })
  expect_stage_picture(site, work, Range { first: 13, last: 13 })
}

test "a bare picture of a stage is the garden as that stage leaves it" {
  site = yard([rectangle(-100, 300, 6100, 400), rectangle(2700, 1600, 3400, 2300)])
  work = plan_for(site, Wishes { seed: 1 })
  part = stage.make(site, work, Range { first: each(1, 3, 5), last: 5 })
  so_far = Plan { ..work, passes: work.passes[..5] }
  expect draw_bare(site, part, "") == draw_bare(site, Stage.all_of(so_far), "")
}

type Place = Int where -1_000_000 <= it <= 800_000
type Side = Int where 1 <= it <= 200_000

// Only the frame matters here, so the plan has no passes.
fn expect_rulers_for(boundary: Outline, rake_width: Int) {
  site = Garden {
    boundary,
    rocks: [],
    gate: vector(boundary.corners[0]),
    rake: Rake { width: rake_width, tines: 1 },
  }

  squares = Grid(yard([])) catch _ { panic("the gate has room") }
  work = Plan { grid: squares, passes: [], way_out: [squares.gate], unfinished: [] }
  keeper.expect_true_rulers(whole_picture(site, work))
}

test "the rulers suit a garden of any size, shape and place" (
  left: Place,
  top: Place,
  width: Side,
  height: Side,
  is_narrow: Bool,
) {
  set_time_limit(120s)
  depth = if is_narrow { height % 20 + 1 } else { height }
  rake_width = max(10, max(width, depth) / each(1, 30, 500))
  expect_rulers_for(rectangle(left, top, left + width, top + depth), rake_width)
}

test "the widest label fits, at either end of a tiny garden's ruler" {
  for left in [-151_909, -1_000_000, -999_985] {
    for width in 1..=30 {
      expect_rulers_for(rectangle(left, left, left + width, left + 16), 10)
    }
  }

  expect_rulers_for(rectangle(-151_909, 0, -151_905, 16), 10)
}

fn numbered_yard(rocks: List<Outline>) -> Drawing {
  site = yard(rocks)
  work = plan_for(site, Wishes { seed: 1 }) catch _ { panic("there's room") }
  seen = whole_picture(site, work)
  keeper.expect_workable(seen, site.rake)
  seen
}

test "a rock's number is on the part that shows, even if it's hollow or half covered" {
  horseshoe = outline([
    (500, 500),
    (2500, 500),
    (2500, 2500),
    (2100, 2500),
    (2100, 900),
    (900, 900),
    (900, 2500),
    (500, 2500),
  ])
  seen =
    numbered_yard([horseshoe, rectangle(3500, 1000, 5000, 2000), rectangle(3400, 900, 4500, 2100)])
  expect seen.pointers.is_empty() and seen.rock_numbers[1].low.x > 4500.0
}

test "a rock's number stands aside from the gateway, and from a pebble that it would hide" {
  rock = each(rectangle(3100, 3900, 3300, 4100), rectangle(2000, 2000, 2040, 2040))
  seen = numbered_yard([rock])
  label = seen.rock_numbers[0]
  expect seen.pointers.size == 1 and (label.anchor - seen.pointers[0][1]).length() < 500.0
  expect seen.rocks[0].all(corner => corner.max(label.low).min(label.high) != corner)
}

test "every rock of a heap gets its number, even outside the wall" {
  heap = List.filled(40, rectangle(-900, -900, each(-899, -500), -500))
  expect numbered_yard(heap).rock_numbers.size == 40
}

// Returns the picture, once it has followed each of its ground lines.
fn expect_one_way(site: Garden, seed: u32, angle: Angle) -> Drawing? {
  work = plan_for(site, Wishes { seed, angle, is_one_way: true }) catch _ { return none }
  seen = whole_picture(site, work)
  turn = F64(angle).to_radians()
  for index, pass in work.passes {
    if pass.ring is none {
      keeper.expect_pulled(seen, index, vec2(turn.cos(), turn.sin()))
    }
  }

  seen
}

test "every ground line of a one-way picture goes the way that the angle points" (
  shape: u32,
  is_walled: Bool,
  seed: u32,
  angle: Angle,
) {
  set_time_limit(120s)
  _ = expect_one_way(
    if is_walled { walled_garden(shape) } else { random_garden(shape) },
    seed,
    angle,
  )
}

test "a one-way line that she rakes from one spot goes the way that the angle points" {
  site = Garden { ..yard([]), boundary: rectangle(0, 3600, 6000, 4000) }
  seen = expect_one_way(site, 1, each(90, -90)) else panic("the gate has room")
  expect seen.tracks.size == 15 and seen.tracks.all(track => track.first() == track.last())
}
