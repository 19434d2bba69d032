// Approximate geometry, for laying patterns out. Lengths are in millimeters here too.
import math { pi }
import vectors { Vec2, vec2 }
import ./geometry { Bounds, Outline, Point }

pub type Vector = Vec2<F64>

pub fn vector(point: Point) -> Vector { vec2(F64(point.x), F64(point.y)) }

// An upright rectangle.
pub data Rect { low: Vector, high: Vector }

pub fn Rect.of(bounds: Bounds) -> Rect {
  Rect { low: vector(bounds.low), high: vector(bounds.high) }
}

pub fn Rect.around(points: [Vector]) -> Rect {
  var low = points[0], high = points[0]
  for point in points {
    low = low.min(point)
    high = high.max(point)
  }

  Rect { low, high }
}

pub fn Rect.widened(self, margin: F64) -> Rect {
  Rect { low: @low - vec2(margin, margin), high: @high + vec2(margin, margin) }
}

pub fn Rect.longer_side(self) -> F64 { max(@high.x - @low.x, @high.y - @low.y) }

fn Rect.is_apart_from(self, other: Rect) -> Bool {
  @high.x < other.low.x or other.high.x < @low.x or @high.y < other.low.y or other.high.y < @low.y
}

// How far the point is from the nearest point of the segment between `from` and `to`.
pub fn distance_to_segment(point: Vector, from: Vector, to: Vector) -> F64 {
  (point - nearest_on_segment(point, from, to)).length()
}

pub fn nearest_on_segment(point: Vector, from: Vector, to: Vector) -> Vector {
  span = to - from
  if span.length_squared() == 0.0 { return from }
  from + span * ((point - from).dot(span) / span.length_squared()).clamp(0.0, 1.0)
}

pub fn nearest_on_outline(point: Vector, outline: Outline) -> Vector {
  var nearest = vector(outline.corners[0])
  for index in 0..outline.corners.size {
    edge = outline.edge(index)
    candidate = nearest_on_segment(point, vector(edge.from), vector(edge.to))
    if (candidate - point).length_squared() < (nearest - point).length_squared() {
      nearest = candidate
    }
  }

  nearest
}

// How far the point is from the nearest edge, whether it's inside or outside.
pub fn distance_to_outline(point: Vector, outline: Outline) -> F64 {
  (nearest_on_outline(point, outline) - point).length()
}

// The radians by which a line turns at a corner. They're positive if it turns clockwise.
pub fn turn(from: Vector, corner: Vector, to: Vector) -> F64 {
  (corner - from).cross(to - corner).atan2((corner - from).dot(to - corner))
}

// Rounds a position, which has to be within the range of coordinates.
pub fn rounded(position: Vector) -> Point {
  Point {
    x: position.x.round().to_int() else panic("a position is finite"),
    y: position.y.round().to_int() else panic("a position is finite"),
  }
}

pub fn line_length(line: [Vector]) -> F64 {
  var total = 0.0
  for at in 1..line.size { total += (line[at] - line[at - 1]).length() }
  total
}

// The points of a line that are at most this far along it.
pub fn leading_part(line: [Vector], max_length: F64) -> List<Vector> {
  var length = 0.0
  for at in 1..line.size {
    length += (line[at] - line[at - 1]).length()
    if length > max_length { return copy line[..at] }
  }

  copy line
}

// The same line, with points added so that none is more than `max_gap` from the next.
pub fn subdivided(line: [Vector], max_gap: F64) -> List<Vector> {
  var points: List<Vector> = [line[0]]
  for at in 1..line.size {
    parts = parts_in((line[at] - line[at - 1]).length(), max_gap)
    for part in 1..parts {
      points.push(line[at - 1].mix(line[at], F64(part) / F64(parts)))
    }

    points.push(line[at])
  }

  points
}

// The fewest parts that a length can be cut into, if none may be longer than `max_part`.
pub fn parts_in(length: F64, max_part: F64) -> Int {
  (length / max_part).ceil().to_int() else panic("a length is finite")
}

// Drops the points that a line can do without and stay within the tolerance (Douglas-Peucker).
pub fn simplified(line: [Vector], tolerance: F64) -> List<Vector> {
  require line.size >= 1

  var kept: List<Vector> = [line[0]], from = 0, ends: List<Int> = [line.size - 1]
  while ends.last() is some(to) {
    var farthest: Int? = none, greatest = tolerance
    for at in from + 1..to {
      distance = distance_to_segment(line[at], line[from], line[to])
      if distance > greatest {
        farthest = at
        greatest = distance
      }
    }

    if farthest is some(at) {
      ends.push(at)
    } else {
      kept.push(line[to])
      from = to
      _ = ends.pop()
    }
  }

  kept
}

// Whether the position is inside the outline, and at least `clearance` from it. The clearance has
// to be more than the millimeter that's lost in rounding.
pub fn is_well_inside(position: Vector, outline: Outline, clearance: F64) -> Bool {
  distance_to_bounds(position, outline.bounds) == 0.0
    and outline.contains(rounded(position))
    and distance_to_outline(position, outline) >= clearance
}

// The same, for a position that's outside.
pub fn is_well_outside(position: Vector, outline: Outline, clearance: F64) -> Bool {
  to_bounds = distance_to_bounds(position, outline.bounds)
  if to_bounds >= clearance { return true }
  if to_bounds == 0.0 and outline.contains(rounded(position)) { return false }
  distance_to_outline(position, outline) >= clearance
}

fn distance_to_bounds(position: Vector, bounds: Bounds) -> F64 {
  (position.max(vector(bounds.low)).min(vector(bounds.high)) - position).length()
}

// Whether an edge of any outline passes among the points, which is to say through their convex
// hull, or would if it were moved by up to `margin` in x and in y.
pub fn is_any_edge_among(outlines: [Outline], points: [Vector], margin: F64) -> Bool {
  area = Rect.around(points).widened(margin)
  for outline in outlines {
    if area.is_apart_from(Rect.of(outline.bounds)) { continue }
    var previous = outline.corners[outline.corners.size - 1]
    for corner in outline.corners {
      (from, to) = (vector(previous), vector(corner))
      previous = corner
      if area.is_apart_from(Rect { low: from.min(to), high: from.max(to) }) { continue }
      if hulls_meet(square_around(from, margin) + square_around(to, margin), points) { return true }
    }
  }

  false
}

fn square_around(center: Vector, half_side: F64) -> List<Vector> {
  corners = [vec2(-1.0, -1.0), vec2(1.0, -1.0), vec2(1.0, 1.0), vec2(-1.0, 1.0)]
  corners.map(corner => center + corner * half_side)
}

// Two convex hulls are apart just if the ways from one to the other span less than a half turn.
fn hulls_meet(points: [Vector], others: [Vector]) -> Bool {
  ahead = others[0] - points[0]
  var least = 0.0, most = 0.0
  for point in points {
    for other in others {
      angle = ahead.cross(other - point).atan2(ahead.dot(other - point))
      least = min(least, angle)
      most = max(most, angle)
    }
  }

  most - least >= pi or ahead == Vector.zero()
}
