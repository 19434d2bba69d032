// The terms in which the claims speak of the ground. They're written apart from the code that they
// judge, and cover the places between whole millimeters too.
import ./geometry { Point }

// The place that's x / scale millimeters to the right, and y / scale down.
pub spec data Spot { x: Int, y: Int, scale: Int }

pub spec fn Spot.of(point: Point) -> Spot { Spot { x: point.x, y: point.y, scale: 1 } }

// It's 0 on the line through the two points, and has opposite signs on that line's two sides.
pub spec fn Spot.side_of(self, from: Point, to: Point) -> Int {
  (to.x - from.x) * (@y - from.y * @scale) - (to.y - from.y) * (@x - from.x * @scale)
}

// Whether it's one of the two points, or straight between them.
pub spec fn Spot.is_between(self, from: Point, to: Point) -> Bool {
  @scale > 0
    and @side_of(from, to) == 0
    and min(from.x, to.x) * @scale <= @x <= max(from.x, to.x) * @scale
    and min(from.y, to.y) * @scale <= @y <= max(from.y, to.y) * @scale
}

// Whether it's anywhere on the line that runs through these points.
pub spec fn Spot.is_on(self, line: [Point]) -> Bool {
  any at in 1..line.size { @is_between(line[at - 1], line[at]) }
}

pub spec fn corner_after(corners: [Point], index: Int) -> Int {
  if index + 1 < corners.size { index + 1 } else { 0 }
}

// Whether it's on any edge of the polygon with these corners.
pub spec fn Spot.is_on_edge(self, corners: [Point]) -> Bool {
  any index in 0..corners.size {
    @is_between(corners[index], corners[corner_after(corners, index)])
  }
}

// Whether a ray from here to the right crosses the edge. A corner that's level with the ray counts
// as above it.
pub spec fn Spot.is_left_of(self, from: Point, to: Point) -> Bool {
  (from.y * @scale <= @y < to.y * @scale and @side_of(from, to) > 0)
    or (to.y * @scale <= @y < from.y * @scale and @side_of(from, to) < 0)
}

// How many of the polygon's first `edges` edges that ray crosses.
pub spec fn Spot.crossings(self, corners: [Point], edges: Int) -> Int {
  claim result >= 0
  decreases edges

  if not 0 < edges <= corners.size { return 0 }
  last = edges - 1
  @crossings(corners, last)
    + if @is_left_of(corners[last], corners[corner_after(corners, last)]) { 1 } else { 0 }
}

// Each crossing leads in or out, and the ray ends up outside.
pub spec fn Spot.is_inside(self, corners: [Point]) -> Bool {
  not @is_on_edge(corners) and @crossings(corners, corners.size) % 2 == 1
}

pub spec fn Spot.is_outside(self, corners: [Point]) -> Bool {
  not @is_on_edge(corners) and @crossings(corners, corners.size) % 2 == 0
}

// This tries those definitions on a shape whose inside is obvious.
pub proof fn rectangle_has_the_usual_inside(low: Point, high: Point, spot: Spot) {
  require low.x < high.x, low.y < high.y, spot.scale > 0

  spec corners = [low, Point { x: high.x, y: low.y }, high, Point { x: low.x, y: high.y }]
  claim spot.is_inside(corners)
    == (low.x * spot.scale < spot.x < high.x * spot.scale
      and low.y * spot.scale < spot.y < high.y * spot.scale)
  claim spot.is_outside(corners)
    == not (low.x * spot.scale <= spot.x <= high.x * spot.scale
      and low.y * spot.scale <= spot.y <= high.y * spot.scale)

  prove spot.is_on_edge(corners)
    == (spot.is_between(corners[0], corners[1])
      or spot.is_between(corners[1], corners[2])
      or spot.is_between(corners[2], corners[3])
      or spot.is_between(corners[3], corners[0]))
}
