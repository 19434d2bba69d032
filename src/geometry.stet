// Exact geometry on whole millimeters. The garden comes in as these points and the grooves go out
// as them, so no rounding can affect whether a groove touches a rock.
part proofs/geometry

import ./spot { Spot }

// A kilometer either way keeps every product below far from overflow.
pub type Coordinate = Int where -1_000_000 <= it <= 1_000_000

// x runs to the right and y runs down, as in the picture.
pub data Point { x: Coordinate, y: Coordinate }

pub data Segment { from: Point, to: Point }

// Returns 0 if the point is on the segment's line, and opposite signs for its two sides.
fn Segment.side(self, point: Point) -> Int {
  (@to.x - @from.x) * (point.y - @from.y) - (@to.y - @from.y) * (point.x - @from.x)
}

fn Segment.has_on_one_side(self, other: Segment) -> Bool {
  first = @side(other.from)
  second = @side(other.to)
  (first > 0 and second > 0) or (first < 0 and second < 0)
}

fn Segment.bounds(self) -> Bounds {
  Bounds {
    low: Point { x: min(@from.x, @to.x), y: min(@from.y, @to.y) },
    high: Point { x: max(@from.x, @to.x), y: max(@from.y, @to.y) },
  }
}

// Whether the two have any point in common, even an end.
pub fn Segment.touches(self, other: Segment) -> Bool {
  @bounds().overlaps(other.bounds())
    and not @has_on_one_side(other)
    and not other.has_on_one_side(self)
}

// An upright rectangle, which includes its edges.
pub data Bounds { low: Point, high: Point }

spec fn Bounds.has(self, point: Point) -> Bool {
  @low.x <= point.x <= @high.x and @low.y <= point.y <= @high.y
}

pub fn Bounds.around(points: [Point]) -> Bounds {
  require points.size > 0
  claim every point in points { result.has(point) }

  var low = points[0], high = points[0]
  for point in points {
    low = Point { x: min(low.x, point.x), y: min(low.y, point.y) }
    high = Point { x: max(high.x, point.x), y: max(high.y, point.y) }
  }

  Bounds { low, high }
}

pub fn Bounds.overlaps(self, other: Bounds) -> Bool {
  @low.x <= other.high.x
    and other.low.x <= @high.x
    and @low.y <= other.high.y
    and other.low.y <= @high.y
}

// How far apart they are along x or along y, whichever is more. It's negative if they overlap.
pub fn Bounds.gap_to(self, other: Bounds) -> Int {
  max(
    max(other.low.x - @high.x, @low.x - other.high.x),
    max(other.low.y - @high.y, @low.y - other.high.y),
  )
}

pub table OutlineFault | message: Str {
  too_few_corners      | "needs at least three different corners"
  crosses_itself       | "crosses or touches itself"
}

// A polygon that doesn't touch itself. Its corners run clockwise, as the picture shows them.
pub type Outline { pub readonly corners: List<Point>, pub readonly bounds: Bounds }
  claim @corners.size >= 3
  claim every corner in @corners { @bounds.has(corner) }

// The corners may run either way round, and a corner that repeats the one before it is dropped.
pub fn Outline.new(points: [Point]) -> Outline {
  var corners = copy points
  corners.dedup()
  if corners.size > 1 and corners[0] == corners[corners.size - 1] { _ = corners.pop() }
  if corners.size < 3 { fail OutlineFault.too_few_corners }

  var outline = Outline { bounds: Bounds.around(corners), corners }
  if outline.touches_itself() { fail OutlineFault.crosses_itself }
  if outline.twice_signed_area() < 0 { outline.corners.reverse() }
  outline
}

// The edge that starts at this corner. The index may go past the last corner, and round again.
pub fn Outline.edge(self, index: Size) -> Segment {
  Segment { from: @corners[index % @corners.size], to: @corners[(index + 1) % @corners.size] }
}

pub fn Outline.edges(self) -> List<Segment> { List.filled_by(@corners.size, index => @edge(index)) }

fn Outline.twice_signed_area(self) -> Int {
  @edges().sum(edge => edge.from.x * edge.to.y - edge.to.x * edge.from.y)
}

fn Outline.touches_itself(self) -> Bool {
  edges = @edges()
  for index, edge in edges {
    // Neighbors share a corner, which is fine unless one doubles back along the other.
    next = @edge(index + 1)
    if edge.touches(Segment { from: next.to, to: next.to }) { return true }
    if next.touches(Segment { from: edge.from, to: edge.from }) { return true }

    end = if index == 0 { edges.size - 1 } else { edges.size }
    for other in index + 2..end {
      if edge.touches(edges[other]) { return true }
    }
  }

  false
}

// Whether the point is inside. A point on an edge may count either way.
pub fn Outline.contains(self, point: Point) -> Bool {
  claim if Spot.of(point).is_inside(@corners) { result }
  claim if Spot.of(point).is_outside(@corners) { not result }

  var is_inside = false
  for index in 0..@corners.size {
    invariant if not Spot.of(point).is_on_edge(@corners) {
      is_inside == (Spot.of(point).crossings(@corners, index) % 2 == 1)
    }

    edge = @edge(index)
    proof beyond_both_ends(edge, Spot.of(point))
    is_level = (edge.from.y > point.y) != (edge.to.y > point.y)
    if is_level and (edge.side(point) > 0) == (edge.to.y > edge.from.y) {
      is_inside = not is_inside
    }
  }

  is_inside
}

// Whether the line through these points touches any of the outline's edges.
pub fn Outline.is_touched_by(self, line: [Point]) -> Bool {
  claim result == any at in 1..line.size {
    any index in 0..@corners.size {
      Segment { from: line[at - 1], to: line[at] }.touches(@edge(index))
    }
  }

  for at in 1..line.size {
    segment = Segment { from: line[at - 1], to: line[at] }
    if not segment.bounds().overlaps(@bounds) { continue }
    for index in 0..@corners.size {
      if segment.touches(@edge(index)) { return true }
    }
  }

  false
}

// Whether all of the line is strictly inside the outline.
pub fn Outline.encloses(self, line: [Point]) -> Bool {
  require line.size >= 2
  claim if result {
    every spot: Spot {
      if spot.is_on(line) { spot.is_inside(@corners) }
    }
  } by {
    if result { clear_line_keeps_its_side(self, line) }
  }

  @contains(line[0]) and not @is_touched_by(line)
}

// Whether all of the line is strictly outside the outline.
pub fn Outline.excludes(self, line: [Point]) -> Bool {
  require line.size >= 2
  claim if result {
    every spot: Spot {
      if spot.is_on(line) { spot.is_outside(@corners) }
    }
  } by {
    if result { clear_line_keeps_its_side(self, line) }
  }

  not @contains(line[0]) and not @is_touched_by(line)
}
