// Follows a picture as the keeper would, with no help from the plan or its grid.
import random
import vectors { vec2 }
import ./drawing { Badge, Disk, Drawing, Label, Line }
import ./garden { Rake }
import ./geometry { Bounds, Outline, Point, Segment }
import ./plane { Vector }

// The picture gives the gate and the route to a tenth of a millimeter.
const rounding = 0.3

pub fn expect_workable(seen: Drawing, rake: Rake) {
  expect seen.earlier() == 0
  expect_workable_stage(seen, rake)
  expect_bare_ground_marked(seen, rake)
}

// A stage leaves the ground of later passes bare and unmarked.
pub fn expect_workable_stage(seen: Drawing, rake: Rake) {
  expect_one_route(seen)
  expect_clean_route(seen, rake)
  expect_start_outside_gateway(seen)
  expect_solid_walls_shown(seen)
  expect_tracks_on_their_passes(seen, rake)
  expect_arrows_ahead(seen, rake)
  expect_legible_numbers(seen, rake)
  expect_marks_on_bare_ground(seen, rake)
  expect_true_rulers(seen)
  expect_rocks_numbered(seen)
}

// How many passes were raked before she came. They have no numbers.
fn Drawing.earlier(self) -> Size { @passes.size - @badges.size }

// One unbroken line leads from outside the gate, through the numbers in order, and back.
fn expect_one_route(seen: Drawing) {
  count = seen.badges.size
  expect seen.walks.size == count and seen.tracks.size == count

  doorstep = seen.walk(0)[0]
  expect (doorstep - seen.gateway.center).length() < seen.gateway.radius
  expect not is_inside(doorstep, seen.wall)
    and not seen.rocks.any(rock => is_inside(doorstep, rock))

  var here = doorstep
  for done, track in seen.tracks {
    start = seen.badges.first_where(badge => badge.number == seen.earlier() + done + 1)?.disk.center
    expect seen.walks[done].first() == here and seen.walks[done].last() == start
    expect track.first() == start
    here = track[track.size - 1]
  }

  expect seen.way_out.first() == here and seen.way_out.last() == doorstep
}

// That line never crosses a rock, the wall, or a groove that's already there.
fn expect_clean_route(seen: Drawing, rake: Rake) {
  // She's still finishing a pass for up to eight steps after its track, and from anywhere in a
  // cell.
  step_off = 9.0 * F64(rake.width) / 4.0
  for done in 0..=seen.tracks.size {
    walk = seen.walk(done)
    track = seen.tracks.get(done) else walk.last_items(1)
    expect_no_climbing(seen, walk + track)
    raked = seen.passes[..seen.earlier() + done]
    for index, grooves in raked {
      is_finishing = done > 0 and index == raked.size - 1
      after_raking = if is_finishing { beyond(walk, step_off) } else { walk }
      expect not grooves.any(groove => meet(after_raking + track, groove))
    }
  }
}

fn expect_no_climbing(seen: Drawing, line: Line) {
  expect not seen.rocks.any(rock => meet(line, closed(rock)))
  for spot in crossings(line, closed(seen.wall)) {
    expect distance(spot, seen.opening()) <= rounding
  }
}

// The part of the wall that's open, from one post to the other.
fn Drawing.opening(self) -> Line {
  to_post(@wall.reversed(), @gateway).reversed() + to_post(@wall, @gateway)
}

// Follows the wall from the gate, a little at a time, until it's a rake's width from the gate or
// turns by more than 40 degrees.
fn to_post(wall: Line, gate: Disk) -> Line {
  walls = spans(closed(wall))
  first = walls.find_min_by(((from, to)) => plane.distance_to_segment(gate.center, from, to))
    else panic("a wall has sides")
  var line: Line = [gate.center]
  for at in first..first + walls.size {
    (from, corner) = walls[at % walls.size]
    for point in plane.subdivided([line[line.size - 1], corner], gate.radius / 400.0) {
      if (point - gate.center).length() > gate.radius { return line + [point] }
    }

    line.push(corner)
    onward = walls[(at + 1) % walls.size].1 - corner
    cosine = (corner - from).normalize_or_zero().dot(onward.normalize_or_zero())
    if cosine < (40.0).to_radians().cos() and corner != gate.center { break }
  }

  line
}

// Spots of solid wall, each with the direction that leads out of the garden.
fn Drawing.solid_spots(self) -> List<(Vector, Vector)> {
  opening = @opening()
  spans(closed(@wall)).flat_map(((from, to)) => {
    outward = -(to - from).perpendicular().normalize_or_zero()
    plane.subdivided([from, to], @gateway.radius / 20.0)
      .filter(spot => (spot - @gateway.center).length() < 2.0 * @gateway.radius)
      .filter(spot => distance(spot, opening) > rounding)
      .map(spot => (spot, outward))
  })
}

// She starts with the gateway straight ahead of her, or else it's the wall that's nearest to her.
fn expect_start_outside_gateway(seen: Drawing) {
  (doorstep, opening) = (seen.walk(0)[0], seen.opening())
  is_ahead = spans(opening).any(((from, to)) => {
    part = (doorstep - from).dot(to - from) / (to - from).length_squared()
    0.0 <= part <= 1.0
      and crossings([doorstep, from.mix(to, part)], closed(seen.wall))
        .all(spot => distance(spot, opening) <= rounding)
  })

  expect is_ahead or seen.solid_spots().all(((spot, _)) => {
    (spot - seen.gateway.center).length() > seen.gateway.radius
      or (spot - doorstep).length() >= distance(doorstep, opening) - rounding
  })
}

// The gateway's color hides no solid wall, and no wall is drawn along the gateway.
fn expect_solid_walls_shown(seen: Drawing) {
  (gate, opening) = (seen.gateway, seen.opening())
  for (spot, outward) in seen.solid_spots() {
    // A wall is rounded off beside a post, so this looks at a fifth of a rake's width only if the
    // wall doesn't lead to one.
    is_past_post = spans(closed(seen.wall)).any(((from, to)) => {
      plane.distance_to_segment(spot, from, to) <= rounding
        and [from, to].any(end => distance(end, opening) <= rounding)
    })

    stone = spot + outward * if is_past_post { 0.0 } else { gate.radius / 5.0 }
    if (stone - gate.center).length() < gate.radius - rounding {
      expect seen.over_gateway.any(wall => distance(stone, wall.line) <= wall.reach)
    }
  }

  for wall in seen.over_gateway {
    for (from, to) in spans(opening)
        .filter(((from, to)) => (to - from).length() > gate.radius / 10.0) {
      expect distance(from.mix(to, 0.5), wall.line) > 0.0001
    }
  }
}

// Each place where her route meets the boundary.
pub fn wall_crossings(seen: Drawing) -> List<Vector> {
  (seen.walks + seen.tracks + [seen.way_out]).flat_map(line => crossings(line, closed(seen.wall)))
}

// So each number stands for the pass that it's drawn on. A groove may be a lead of four rake widths
// beyond where the rake is level, and she keeps half a width back from there.
fn expect_tracks_on_their_passes(seen: Drawing, rake: Rake) {
  width = F64(rake.width)
  for index, grooves in seen.passes[seen.earlier()..] {
    expect grooves.size == rake.tines
    for point in plane.subdivided(seen.tracks[index], width) {
      expect grooves.any(groove => distance(point, groove) <= width / 2.0)
    }

    for point in grooves.flat_map(groove => groove) {
      expect distance(point, seen.tracks[index]) <= 5.5 * width
    }
  }
}

// Each arrow is within 30 degrees of the way that she sets off. If she rakes a short pass from one
// spot, it's the way that a groove beside her is drawn.
fn expect_arrows_ahead(seen: Drawing, rake: Rake) {
  width = F64(rake.width)
  for badge in seen.badges {
    start = badge.disk.center
    track = plane.subdivided(seen.tracks[badge.number - 1 - seen.earlier()], width / 50.0)
    ways = plane.leading_part(track, width / 2.0).map(point => point - start)
    if ways.max_by(way => way.length()) is some(longest) and longest.length() > width / 50.0 {
      // If the track turns sharply, either side of the turn will do, but not a mere stub.
      expect ways.any(way => way.length() >= longest.length() / 2.0 and badge.points_along(way))
    } else {
      expect seen.passes[badge.number - 1].flat_map(groove => spans(groove)).any(((from, to)) => {
        plane.distance_to_segment(start, from, to) <= width / 2.0 and badge.points_along(to - from)
      })
    }
  }
}

fn Badge.points_along(self, way: Vector) -> Bool {
  @arrow.normalize_or_zero().dot(way.normalize_or_zero()) > 0.866
}

// No badge reaches another's disk, apart from what's lost in rounding. One that has room is large.
fn expect_legible_numbers(seen: Drawing, rake: Rake) {
  width = F64(rake.width)
  for badge in seen.badges {
    expect badge.arrow.length() > badge.disk.radius > 0.0
    var has_room = true
    for other in seen.badges.filter(other => other.number != badge.number) {
      apart = (other.disk.center - badge.disk.center).length()
      expect badge.arrow.length() + other.disk.radius <= apart + 0.5
      if apart < width { has_room = false }
    }

    if has_room { expect badge.disk.radius >= width / 4.0 }
  }
}

// Each label is at the coordinate that it names. They're above and to the left of all that's drawn.
pub fn expect_true_rulers(seen: Drawing) {
  (across, down) = (seen.top_ruler, seen.left_ruler)
  expect across.all(label => label.text.to_float() == label.anchor.x)
  expect down.all(label => label.text.to_float() == label.anchor.y)
  expect 4 <= max(across.size, down.size) <= 15 and min(across.size, down.size) >= 2

  step = across[1].anchor.x - across[0].anchor.x
  expect ["1", "2", "5"].has("{step}".trim_chars("0"))
  for places in [across.map(label => label.anchor.x), down.map(label => label.anchor.y)] {
    expect (places[0] / step).round() * step == places[0]
    for index, place in places { expect place == places[0] + F64(index) * step }
  }

  for corner in seen.wall + seen.rocks.flat_map(rock => rock) {
    expect across[0].anchor.x - step < corner.x < across[across.size - 1].anchor.x + step
    expect down[0].anchor.y - step < corner.y < down[down.size - 1].anchor.y + step
    expect across.all(label => label.high.y < corner.y)
    expect down.all(label => label.high.x < corner.x)
  }

  expect_in_the_clear(seen, across + down + seen.rock_numbers)
}

// Each rock has its number on it, or at the end of a line from it.
fn expect_rocks_numbered(seen: Drawing) {
  expect seen.rock_numbers.size == seen.rocks.size
  for index, label in seen.rock_numbers {
    expect label.text == "R{index + 1}"
    middle = label.low.mix(label.high, 0.5)
    pointer = seen.pointers.first_where(line => (line[0] - middle).length() <= rounding)
    spot = if pointer is some(line) { line[1] } else { middle }
    expect is_inside(spot, seen.rocks[index])
      or distance(spot, closed(seen.rocks[index])) <= rounding
  }
}

// The labels are all in the picture, and none is over another, a pass's number or the gateway.
fn expect_in_the_clear(seen: Drawing, labels: [Label]) {
  disks = seen.badges.map(badge => Disk { ..badge.disk, radius: badge.arrow.length() })
  for index, label in labels {
    expect label.low.max(seen.top_left) == label.low
    expect label.high.min(seen.bottom_right) == label.high
    for disk in disks + [seen.gateway] {
      expect (disk.center.max(label.low).min(label.high) - disk.center).length()
        >= disk.radius - rounding
    }

    for other in labels[..index] {
      overlap = label.high.min(other.high) - label.low.max(other.low)
      expect overlap.x <= rounding or overlap.y <= rounding
    }
  }
}

// Gravel is unfinished if it's farther than this from every groove.
pub fn max_bare(rake: Rake) -> F64 {
  square = F64(rake.width) / 4.0
  if rake.tines < 4 { rake.spacing() / 2.0 + square } else { max(1.5 * rake.spacing(), square) }
}

// That's judged at the middle of each square, so this allows for half a square's diagonal.
fn expect_bare_ground_marked(seen: Drawing, rake: Rake) {
  slack = 0.71 * F64(rake.width) / 4.0 + 1.0
  grooves = seen.passes.flat_map(pass => pass)
  edges = (seen.rocks + [seen.wall]).map(closed)
  size = seen.bottom_right - seen.top_left
  var rng = random.new(1)
  for _ in 0..1000 {
    spot = seen.top_left + size.times(vec2(rng.float(), rng.float()))
    is_bare = seen.is_gravel(spot)
      and edges.all(edge => distance(spot, edge) > slack)
      and grooves.all(groove => distance(spot, groove) > max_bare(rake) + slack)
    if is_bare { expect not seen.meanings_at(spot).is_empty() }
  }
}

// The middle of a mark is on bare gravel or a crevice from end to end, and the key explains its
// color.
fn expect_marks_on_bare_ground(seen: Drawing, rake: Rake) {
  grooves = seen.passes.flat_map(pass => pass)
  for mark in seen.marks {
    expect seen.key.get(mark.color) is some(meaning) and meaning.starts_with("unfinished: ")
    expect mark.radius <= F64(rake.width) / 3.0
    for spot in [mark.from, mark.to] {
      expect seen.is_gravel(spot) or seen.has_crevice_near(spot, rake)
      expect grooves.all(groove => distance(spot, groove) > max_bare(rake) - 0.1)
    }

    expect not grooves.any(groove => meet([mark.from, mark.to], groove))
  }
}

fn Drawing.is_gravel(self, spot: Vector) -> Bool {
  is_inside(spot, @wall) and not @rocks.any(rock => is_inside(spot, rock))
}

// Whether there's gravel beside a wall or a rock, in the square around this spot.
fn Drawing.has_crevice_near(self, spot: Vector, rake: Rake) -> Bool {
  reach = 0.75 * F64(rake.width) / 4.0
  (@rocks + [@wall]).flat_map(outline => spans(closed(outline))).any(((from, to)) => {
    aside = (to - from).perpendicular().normalize_or_zero() / 2.0
    plane.subdivided([from, to], reach / 50.0).any(point => {
      (point - spot).length() <= reach + 1.5
        and (@is_gravel(point + aside) or @is_gravel(point - aside))
    })
  })
}

// Where she goes once `done` passes are over: to the next, or else to the gate.
fn Drawing.walk(self, done: Size) -> Line { @walks.get(done) else @way_out }

// What's left of a line after this length, which is nothing if it's shorter.
fn beyond(line: Line, length: F64) -> Line {
  var left = length
  for at in 1..line.size {
    piece = (line[at] - line[at - 1]).length()
    if piece > left {
      return [line[at - 1].mix(line[at], left / piece)] + line[at..]
    }

    left -= piece
  }

  []
}

fn closed(outline: Line) -> Line { outline + [outline[0]] }

pub fn distance(point: Vector, line: [Vector]) -> F64 {
  var nearest = (point - line[0]).length()
  for at in 1..line.size {
    nearest = min(nearest, plane.distance_to_segment(point, line[at - 1], line[at]))
  }

  nearest
}

// In tenths of a millimeter, which are the picture's finest unit, so that the proved tests apply.
fn exact(position: Vector) -> Point { plane.rounded(position * 10.0) }

fn is_inside(point: Vector, corners: Line) -> Bool {
  outline = Outline(corners.map(exact)) catch _ { panic("a drawn outline is simple") }
  outline.contains(exact(point))
}

fn meet(a: Line, b: Line) -> Bool {
  if not Bounds.around(a.map(exact)).overlaps(Bounds.around(b.map(exact))) { return false }
  others = pieces(b)
  pieces(a).any(piece => others.any(other => piece.touches(other)))
}

// The places where the lines meet. Where they run together, that's the ends of the first's piece.
fn crossings(a: Line, b: Line) -> List<Vector> {
  var spots = List<Vector>()
  for (from, to) in spans(a) {
    for (start, end) in spans(b).filter(((start, end)) => meet([from, to], [start, end])) {
      slant = (to - from).cross(end - start)
      if slant == 0.0 {
        spots.append([from, to])
      } else {
        spots.push(from.mix(to, (start - from).cross(end - start) / slant))
      }
    }
  }

  spots
}

fn pieces(line: Line) -> List<Segment> {
  spans(line).map(((from, to)) => Segment { from: exact(from), to: exact(to) })
}

fn spans(line: Line) -> List<(Vector, Vector)> {
  List.filled_by(line.size - 1, at => (line[at], line[at + 1]))
}

// A pass's arrow, its track and each of its grooves all go this way. A wave sways by 24 degrees.
pub fn expect_pulled(seen: Drawing, index: Size, way: Vector) {
  badge = seen.badges[index]
  expect badge.points_along(way)
  for line in seen.passes[badge.number - 1] + [seen.tracks[index]] {
    expect spans(line).all(((from, to)) => from == to or (to - from).dot(way) > 0.0)
  }
}
