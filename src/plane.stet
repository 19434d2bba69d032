// Approximate geometry, for laying patterns out. Lengths are in millimeters here too.
import vectors { Vec2, vec2 }
import ./geometry { Outline, Point, Segment }

pub type Vector = Vec2<F64>

pub fn vector(point: Point) -> Vector { vec2(F64(point.x), F64(point.y)) }

// How far the point is from the nearest point of the segment between `from` and `to`.
pub fn distance_to_segment(point: Vector, from: Vector, to: Vector) -> F64 {
  (point - nearest_on_segment(point, from, to)).length()
}

fn nearest_on_segment(point: Vector, from: Vector, to: Vector) -> Vector {
  span = to - from
  if span.length_squared() == 0.0 { return from }
  from + span * ((point - from).dot(span) / span.length_squared()).clamp(0.0, 1.0)
}

pub fn nearest_on_outline(point: Vector, outline: Outline) -> Vector {
  var nearest = vector(outline.corners[0])
  for index in 0..outline.corners.size {
    edge = outline.edge(index)
    candidate = nearest_on_segment(point, vector(edge.from), vector(edge.to))
    if (candidate - point).length_squared() < (nearest - point).length_squared() {
      nearest = candidate
    }
  }

  nearest
}

test "the distance to a segment is to its middle or its nearer end" {
  expect distance_to_segment(vec2(2.0, 3.0), vec2(0.0, 0.0), vec2(9.0, 0.0)) == 3.0
  expect distance_to_segment(vec2(-4.0, 3.0), vec2(0.0, 0.0), vec2(9.0, 0.0)) == 5.0
  expect distance_to_segment(vec2(4.0, 3.0), vec2(0.0, 0.0), vec2(0.0, 0.0)) == 5.0
}
