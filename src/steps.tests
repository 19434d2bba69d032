import math { tau }
import vectors { vec2 }
import ./drawing { Drawing, Line, read_drawing, to_number }
import ./keeper { distance }
import ./pattern { Wishes }
import ./picture
import ./samples { outline, plan_for, random_garden, rocky_yard, yard }
import ./stage { Range }

// A line of the list, as she reads it. `string` runs from the start through the pegs to the end.
data Step { number: Int, name: Text, string: Line, heading: Int, meters: F64 }

fn read_step(line: Str) -> Step? {
  (number, rest) = line.cut_text(". ")
  places = line.split('(').list()[1..].map(piece => piece.cut(')').0.split_text(", ").list())
  Step {
    number: try number.to_int(),
    name: (try rest).cut_text(" from ").0,
    string: places.map(pair => vec2(to_number(pair[0]), to_number(pair[1]))),
    heading: try (try line.cut_text(" heading ").1).cut_text("°").0.to_int(),
    meters: to_number((try line.cut_text("), ").1).trim_suffix(" m")),
  }
}

// No part of either line is farther than this from the other.
fn expect_together(a: [Vector], b: [Vector], gap: F64) {
  expect plane.subdivided(a, gap).all(point => distance(point, b) <= gap)
  expect plane.subdivided(b, gap).all(point => distance(point, a) <= gap)
}

// The list gives whole millimeters, and the picture gives tenths.
const rounding = 0.8

fn expect_in_order(pegs: [Vector], track: [Vector]) {
  var ahead = track
  for peg in pegs {
    at = ahead.find_where(point => (point - peg).length() <= rounding) else panic("it's ahead")
    ahead = ahead[at..]
  }
}

// Returns the length of the pass's longest groove.
fn expect_step_as_drawn(step: Step, seen: Drawing, index: Size, width: F64) -> F64 {
  (badge, track) = (seen.badges[index], seen.tracks[index])
  expect step.number == badge.number
  expect (step.string[0] - badge.disk.center).length() <= rounding
  expect (step.string[step.string.size - 1] - track[track.size - 1]).length() <= rounding

  // The track is drawn with a line that's twice this wide.
  expect step.string.all(peg => distance(peg, track) <= width / 50.0 + rounding)

  angle = F64(step.heading).to_radians()
  off = (badge.arrow - vec2(angle.cos(), angle.sin()) * badge.arrow.length()).length()
  expect 0 <= step.heading <= 359 and off <= badge.arrow.length() * (0.5).to_radians() + 0.15

  grooves = seen.passes[step.number - 1]
  gaps = seen.rocks.map(rock => distance(step.string[0], rock + [rock[0]]))
  if step.name != "line" {
    rock = gaps.find_min_by(gap => gap) else panic("a ripple has a rock")
    away =
      seen.rocks.map(outline => distance(grooves[0][0], outline + [outline[0]])).min_by(gap => gap)
    expect step.name == "ring {((away else 0.0) / width).ceil()} of rock {rock + 1}"
  }

  var longest = 0.0
  for groove in grooves { longest = max(longest, plane.line_length(groove) / 1000.0) }
  expect step.meters.is_near(longest, 0.00501)
  longest
}

test "the list of any stage agrees with its picture" (
  shape: u32,
  seed: u32,
  is_one_way: Bool,
  a: u8,
  b: u8,
) {
  set_time_limit(120s)
  site = random_garden(shape)
  width = F64(site.rake.width)
  work = plan_for(site, Wishes { seed, is_one_way }) catch _ { return }
  if work.passes.is_empty() { return }
  first = Int(a) % work.passes.size + 1
  part = stage.make(site, work, Range { first, last: first + Int(b) })
  seen = read_drawing(picture.draw(site, work, part, ""))

  text = list(site, part, "the summary")
  lines = text.lines()
  expect lines.size == seen.badges.size + 2 and lines[0] == "the summary"
  var total = 0.0
  for index, pass in part.passes {
    step = read_step(lines[index + 1]) else panic("the line can be read")
    total += expect_step_as_drawn(step, seen, index, width)
    expect (step.name == "line") == (pass.ring is none)
    expect_in_order(step.string, pass.spine)
    expect_together(step.string, pass.spine, width / 10.0 + rounding)

    ends = [pass.spine[0], pass.spine[pass.spine.size - 1]]
    expect (step.string.size == 2) == pass.spine.all(point => distance(point, ends) <= width / 10.0)
  }

  figure = lines[lines.size - 1].trim_prefix("total ").trim_suffix(" m")
  expect to_number(figure).is_near(total, 0.00501)
}

test "stages that follow one another list the whole plan's passes, each once" (seed: u32, cut: u8) {
  set_time_limit(120s)
  site = rocky_yard()
  work = plan_for(site, Wishes { seed })
  last = Int(cut) % (work.passes.size - 1) + 1
  stages = [Range { first: 1, last }, Range { first: last + 1, last: 999 }].map(
    range => stage.make(site, work, range)
  )
  expect stages.flat_map(part => listed(site, part)) == listed(site, Stage.all_of(work))
}

fn listed(site: Garden, part: Stage) -> List<Text> {
  list(site, part, "").lines().filter(line => line.contains(" from ")).map(line => copy line)
}

fn pegs_for(track: [Vector]) -> List<Vector> { pegs(track, tolerance: 40.0) }

test "a gentle wave needs only the peg that brings the string to its middle" {
  wave = List.filled_by(200, at => vec2(40.0 * F64(at), -30.0 * (F64(at) * tau / 60.0).cos()))
  expect pegs_for(wave[..196]).size == 1
}

test "a circle gets at most one peg more than it has to have" {
  size = 200.0 + 97.0 * F64(each(0..100))
  circle = List.filled_by(2001, at => {
    vec2((tau * F64(at) / 2000.0).cos(), (tau * F64(at) / 2000.0).sin()) * size
  })

  fewest_strings = (tau / (2.0 * (1.0 - 40.0 / size).acos())).ceil()
  expect fewest_strings <= F64(pegs_for(circle).size + 1) <= fewest_strings + 1.0
}

test "a track gets a peg only once it strays too far, even by doubling back" {
  (start, end) = (vec2(0.0, 0.0), vec2(900.0, 0.0))
  expect pegs_for([start]).is_empty() and pegs_for([start, vec2(400.0, 40.0), end]).is_empty()

  far = each(vec2(400.0, 40.1), vec2(941.0, 0.0))
  expect pegs_for([start, far, end]) == [far]
}

test "the first rock wins a tie, whichever way its corners run" {
  slanted = outline([(1000, 1000), (2001, 1307), (1500, 2000)])
  twin = outline([(2001, 1307), (1000, 1000), (1500, 2000)])
  mirrored = outline([(1000, 0), (2001, -307), (1500, -1000)])
  for x in 900..2100 {
    spot = vec2(F64(x), 500.0)
    expect nearest_rock(yard([slanted, twin, mirrored]), spot) == 0
    expect nearest_rock(yard([mirrored, slanted]), spot) == 0
    expect nearest_rock(yard([mirrored, slanted]), spot + vec2(0.0, 1.0)) == 1
  }
}

test "a heading runs clockwise from 0 to 359" {
  expect [vec2(1.0, 0.0), vec2(0.0, 1.0), vec2(-1.0, -0.0), vec2(0.0, -1.0)].map(degrees)
    == [0, 90, 180, 270]
  expect degrees(vec2(1.0, -0.001)) == 0 and degrees(vec2(1.0, -0.01)) == 359
}
