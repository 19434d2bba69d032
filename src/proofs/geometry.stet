// Why the tests for touching and for being inside miss nothing.
part of geometry

// `whole` times the number that's `part` parts in `whole` of the way from one number to another.
spec fn blend(from: Int, to: Int, part: Int, whole: Int) -> Int {
  from * (whole - part) + to * part
}

proof fn blend_is_between(from: Int, to: Int, part: Int, whole: Int) {
  require whole > 0, 0 <= part <= whole
  claim min(from, to) * whole <= blend(from, to, part, whole) <= max(from, to) * whole
  claim if blend(from, to, part, whole) == 0 { min(from, to) <= 0 <= max(from, to) }
}

proof fn ranges_overlap(a: Int, b: Int, c: Int, d: Int, along_ab: Int, along_cd: Int, whole: Int) {
  require whole > 0, 0 <= along_ab <= whole, 0 <= along_cd <= whole
  require blend(a, b, along_ab, whole) == blend(c, d, along_cd, whole)
  claim min(a, b) <= max(c, d) and min(c, d) <= max(a, b)
}

// No contact between a groove and an edge is missed: if some fraction of the way along one segment
// is the same spot as some fraction of the way along another, they touch.
pub proof fn touches_misses_nothing(
  a: Segment,
  b: Segment,
  along_a: Int,
  along_b: Int,
  whole: Int,
) {
  require whole > 0, 0 <= along_a <= whole, 0 <= along_b <= whole
  require blend(a.from.x, a.to.x, along_a, whole) == blend(b.from.x, b.to.x, along_b, whole)
  require blend(a.from.y, a.to.y, along_a, whole) == blend(b.from.y, b.to.y, along_b, whole)
  claim a.touches(b)

  ranges_overlap(a.from.x, a.to.x, b.from.x, b.to.x, along_a, along_b, whole)
  ranges_overlap(a.from.y, a.to.y, b.from.y, b.to.y, along_a, along_b, whole)
  prove blend(a.side(b.from), a.side(b.to), along_b, whole) == 0
  prove blend(b.side(a.from), b.side(a.to), along_a, whole) == 0
  blend_is_between(a.side(b.from), a.side(b.to), along_b, whole)
  blend_is_between(b.side(a.from), b.side(a.to), along_a, whole)
}

// The same, for any spot that's on both.
proof fn shared_spot_touches(a: Segment, b: Segment, spot: Spot) {
  require spot.is_between(a.from, a.to), spot.is_between(b.from, b.to)
  claim a.touches(b)

  stays_on_side(a, b, spot)
  stays_on_side(b, a, spot)
}

// If both ends of a segment are on one side of a line, so is every spot between them.
proof fn stays_on_side(line: Segment, segment: Segment, spot: Spot) {
  require spot.is_between(segment.from, segment.to)
  claim if line.side(segment.from) > 0 and line.side(segment.to) > 0 {
    spot.side_of(line.from, line.to) > 0
  }

  claim if line.side(segment.from) < 0 and line.side(segment.to) < 0 {
    spot.side_of(line.from, line.to) < 0
  }

  (from, to) = (segment.from, segment.to)
  (first, last, here) = (line.side(from), line.side(to), spot.side_of(line.from, line.to))
  if from.x != to.x {
    mean_keeps_sign(
      here,
      first,
      last,
      to.x * spot.scale - spot.x,
      spot.x - from.x * spot.scale,
      to.x - from.x,
    )
  } else if from.y != to.y {
    mean_keeps_sign(
      here,
      first,
      last,
      to.y * spot.scale - spot.y,
      spot.y - from.y * spot.scale,
      to.y - from.y,
    )
  } else {
    prove here == first * spot.scale
  }
}

proof fn mean_keeps_sign(
  mean: Int,
  first: Int,
  last: Int,
  first_weight: Int,
  last_weight: Int,
  span: Int,
) {
  require mean * span == first * first_weight + last * last_weight
  require (span > 0 and first_weight >= 0 and last_weight >= 0)
    or (span < 0 and first_weight <= 0 and last_weight <= 0)
  require first_weight + last_weight != 0
  claim if first > 0 and last > 0 { mean > 0 }
  claim if first < 0 and last < 0 { mean < 0 }
}

spec fn Outline.is_clear_of(self, line: [Point]) -> Bool {
  every at in 1..line.size {
    every index in 0..@corners.size {
      not Segment { from: line[at - 1], to: line[at] }.touches(@edge(index))
    }
  }
}

proof fn clear_line_misses_edges(outline: Outline, line: [Point]) {
  require outline.is_clear_of(line)
  claim every spot: Spot {
    if spot.is_on(line) { not spot.is_on_edge(outline.corners) }
  }

  prove every spot: Spot {
    every at in 1..line.size {
      every index in 0..outline.corners.size {
        not (spot.is_between(line[at - 1], line[at])
          and spot.is_between(outline.edge(index).from, outline.edge(index).to))
      }
    }
  } by {
    if spot.is_between(line[at - 1], line[at])
        and spot.is_between(outline.edge(index).from, outline.edge(index).to) {
      shared_spot_touches(Segment { from: line[at - 1], to: line[at] }, outline.edge(index), spot)
    }
  }
}

// Whether the spot is as far down as some part of a segment that isn't level.
spec fn Segment.is_beside(self, spot: Spot) -> Bool {
  spot.scale > 0
    and @from.y != @to.y
    and min(@from.y, @to.y) * spot.scale <= spot.y <= max(@from.y, @to.y) * spot.scale
}

// It's positive for a spot to the left of the segment's line, and negative for one to the right.
spec fn Segment.leftness(self, spot: Spot) -> Int {
  if @to.y > @from.y { spot.side_of(@from, @to) } else { -spot.side_of(@from, @to) }
}

proof fn beyond_both_ends(segment: Segment, spot: Spot) {
  claim if segment.is_beside(spot) and spot.x < min(segment.from.x, segment.to.x) * spot.scale {
    segment.leftness(spot) > 0
  }

  claim if segment.is_beside(spot) and spot.x > max(segment.from.x, segment.to.x) * spot.scale {
    segment.leftness(spot) < 0
  }

  Segment { from, to } = segment
  if segment.is_beside(spot) {
    mean_keeps_sign(
      segment.leftness(spot),
      from.x * spot.scale - spot.x,
      to.x * spot.scale - spot.x,
      (to.y * spot.scale - spot.y).abs(),
      (spot.y - from.y * spot.scale).abs(),
      spot.scale,
    )
  }
}

// If a segment is wholly to the left of a line, the spots of that line are to its right.
proof fn sides_are_opposite(line: Segment, segment: Segment, spot: Spot) {
  require line.has_on_one_side(segment), spot.side_of(line.from, line.to) == 0
  claim if segment.is_beside(spot) {
    line.from.y != line.to.y
      and segment.leftness(spot) != 0
      and (segment.leftness(spot) > 0) == (line.leftness(Spot.of(segment.from)) < 0)
  }

  Segment { from, to } = segment
  if segment.is_beside(spot) {
    product = spot.side_of(from, to) * (line.from.y - line.to.y)
    (first, last) = (line.side(from), line.side(to))
    (first_weight, last_weight) = (to.y * spot.scale - spot.y, spot.y - from.y * spot.scale)
    if to.y > from.y {
      mean_keeps_sign(product, first, last, first_weight, last_weight, 1)
    } else {
      mean_keeps_sign(-product, first, last, first_weight, last_weight, -1)
    }
  }
}

// Whether the ray passes over the corner as it's carried along the piece, from its start to the
// spot.
spec fn is_swept(piece: Segment, spot: Spot, corner: Point) -> Bool {
  (corner.y > piece.from.y) != (corner.y * spot.scale > spot.y)
    and piece.leftness(Spot.of(corner)) < 0
}

// The ray only starts or stops crossing an edge when it passes over one of that edge's corners.
proof fn crossing_changes_at_corners(piece: Segment, spot: Spot, edge: Segment) {
  require spot.is_between(piece.from, piece.to), not piece.touches(edge)
  claim (Spot.of(piece.from).is_left_of(edge.from, edge.to) != spot.is_left_of(edge.from, edge.to))
    == (is_swept(piece, spot, edge.from) != is_swept(piece, spot, edge.to))

  start = Spot.of(piece.from)
  swept_is_beside(piece, spot, edge.from)
  swept_is_beside(piece, spot, edge.to)
  if piece.has_on_one_side(edge) {
    sides_are_opposite(piece, edge, start)
    sides_are_opposite(piece, edge, spot)
  } else if edge.has_on_one_side(piece) {
    stays_on_side(edge, piece, spot)
    sides_are_opposite(edge, piece, Spot.of(edge.from))
    sides_are_opposite(edge, piece, Spot.of(edge.to))
  } else {
    beyond_both_ends(edge, start)
    beyond_both_ends(edge, spot)
    beyond_both_ends(piece, Spot.of(edge.from))
    beyond_both_ends(piece, Spot.of(edge.to))
  }
}

proof fn swept_is_beside(piece: Segment, spot: Spot, corner: Point) {
  require spot.is_between(piece.from, piece.to)
  claim if (corner.y > piece.from.y) != (corner.y * spot.scale > spot.y) {
    piece.is_beside(Spot.of(corner))
  }
}

// Each corner belongs to two edges, so those changes cancel out all the way round.
proof fn crossings_change_in_pairs(outline: Outline, piece: Segment, spot: Spot, edges: Size) {
  require edges <= outline.corners.size, spot.is_between(piece.from, piece.to)
  require every index in 0..outline.corners.size { not piece.touches(outline.edge(index)) }
  claim (Spot.of(piece.from).crossings(outline.corners, edges) % 2
      == spot.crossings(outline.corners, edges) % 2)
    == (is_swept(piece, spot, outline.corners[0])
      == is_swept(piece, spot, outline.edge(edges).from))
  decreases edges

  if edges > 0 {
    crossings_change_in_pairs(outline, piece, spot, edges - 1)
    crossing_changes_at_corners(piece, spot, outline.edge(edges - 1))
  }
}

spec fn Outline.parity(self, spot: Spot) -> Int { spot.crossings(@corners, @corners.size) % 2 }

proof fn clear_line_keeps_parity(outline: Outline, line: [Point], at: Int, spot: Spot) {
  require outline.is_clear_of(line), 1 <= at < line.size, spot.is_between(line[at - 1], line[at])
  claim outline.parity(spot) == outline.parity(Spot.of(line[0]))
  decreases at

  crossings_change_in_pairs(
    outline,
    Segment { from: line[at - 1], to: line[at] },
    spot,
    outline.corners.size,
  )
  if at > 1 {
    clear_line_keeps_parity(outline, line, at - 1, Spot.of(line[at - 1]))
  }
}

// A line that touches no edge is all inside or all outside, as its first point is.
proof fn clear_line_keeps_its_side(outline: Outline, line: [Point]) {
  require outline.is_clear_of(line), line.size >= 2
  claim not Spot.of(line[0]).is_on_edge(outline.corners)
  claim every spot: Spot {
    if spot.is_on(line) {
      not spot.is_on_edge(outline.corners)
        and outline.parity(spot) == outline.parity(Spot.of(line[0]))
    }
  }

  clear_line_misses_edges(outline, line)
  prove every spot: Spot {
    every at in 1..line.size {
      if spot.is_between(line[at - 1], line[at]) {
        outline.parity(spot) == outline.parity(Spot.of(line[0]))
      }
    }
  } by {
    clear_line_keeps_parity(outline, line, at, spot)
  }
}
