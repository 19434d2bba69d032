// Writes the passes out as a list, to take onto the gravel with pegs and a string.
import ./garden { Garden }
import ./plan { Pass }
import ./plane { Vector, vector }
import ./stage { Stage }

// How far a string may stray from her track, in rake widths.
const string_tolerance = 0.1

// Distances that differ by less than this are a tie, and differ only by the floats' rounding.
const hair = 0.000001

pub fn list(garden: Garden, stage: Stage, caption: Str) -> Text {
  var text = "{caption}\n", total = 0.0
  for index, pass in stage.passes {
    length = longest_groove(pass)
    text.add(
      "{stage.number(index)}. {name(garden, pass)} {course(garden, pass)}, {meters(length)}\n"
    )
    total += length
  }

  text + "total {meters(total)}\n"
}

fn name(garden: Garden, pass: Pass) -> Text {
  ring = pass.ring else return "line"
  "ring {ring} of rock {nearest_rock(garden, vector(plane.rounded(pass.spine[0]))) + 1}"
}

// The first rock wins a tie.
fn nearest_rock(garden: Garden, position: Vector) -> Size {
  gaps = garden.rocks.map(rock => plane.distance_to_outline(position, rock))
  least = gaps.min_by(gap => gap) else panic("a ripple has a rock")
  gaps.find_where(gap => gap <= least + hair) else panic("one gap is the least")
}

fn course(garden: Garden, pass: Pass) -> Text {
  width = F64(garden.rake.width)
  places = pegs(pass.spine, string_tolerance * width).map(place)
  via = if places.is_empty() { "" } else { " via {places.join(" ")}" }
  (from, to) = (place(pass.spine[0]), place(pass.spine[pass.spine.size - 1]))
  "from {from} heading {degrees(pass.heading(width))}°{via} to {to}"
}

// Where a string from one end of the track to the other has to be pegged, to stay within the
// tolerance. Each stretch of it reaches as far as it can, so no peg could be left out.
fn pegs(track: [Vector], tolerance: F64) -> List<Vector> {
  var found = List<Vector>(), rest = track
  while not is_straight(rest, tolerance) {
    var end = rest.size - 2
    while not is_straight(rest[..end + 1], tolerance) { end -= 1 }
    found.push(rest[end])
    rest = rest[end..]
  }

  found
}

fn is_straight(line: [Vector], tolerance: F64) -> Bool {
  line.all(point => plane.distance_to_segment(point, line[0], line[line.size - 1]) <= tolerance)
}

fn longest_groove(pass: Pass) -> F64 {
  pass.lines().map(line => plane.line_length(line)).max_by(length => length)
    else panic("a rake has a tine")
}

fn place(position: Vector) -> Text {
  point = plane.rounded(position)
  "({point.x}, {point.y})"
}

// Clockwise from the x axis, from 0 to 359.
fn degrees(way: Vector) -> Int {
  angle = way.y.atan2(way.x).to_degrees().round().to_int() else panic("a heading is finite")
  angle.floor_mod(360)
}

fn meters(millimeters: F64) -> Text { "{(millimeters / 1000.0).to_fixed(2)} m" }
