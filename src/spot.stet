// The terms in which the claims speak of the ground. They're written apart from the code that they
// judge, and cover the places between whole millimeters too.
import ./geometry { Point }

// The place that's x / scale millimeters to the right, and y / scale down.
pub spec data Spot { x: Int, y: Int, scale: Int }

pub spec fn Spot.of(point: Point) -> Spot { Spot { x: point.x, y: point.y, scale: 1 } }

// It's 0 on the line through the two points, and has opposite signs on that line's two sides.
pub spec fn Spot.side_of(self, from: Point, to: Point) -> Int {
  (to.x - from.x) * (@y - from.y * @scale) - (to.y - from.y) * (@x - from.x * @scale)
}

// Whether it's one of the two points, or straight between them.
pub spec fn Spot.is_between(self, from: Point, to: Point) -> Bool {
  @scale > 0
    and @side_of(from, to) == 0
    and min(from.x, to.x) * @scale <= @x <= max(from.x, to.x) * @scale
    and min(from.y, to.y) * @scale <= @y <= max(from.y, to.y) * @scale
}

// Whether it's anywhere on the line that runs through these points.
pub spec fn Spot.is_on(self, line: [Point]) -> Bool {
  any at in 1..line.size { @is_between(line[at - 1], line[at]) }
}

pub spec fn corner_after(corners: [Point], index: Int) -> Int {
  if index + 1 < corners.size { index + 1 } else { 0 }
}

// Whether it's on any edge of the polygon with these corners.
pub spec fn Spot.is_on_edge(self, corners: [Point]) -> Bool {
  any index in 0..corners.size {
    @is_between(corners[index], corners[corner_after(corners, index)])
  }
}
