// Why the tests for touching and for being inside miss nothing.
part of geometry

// `whole` times the number that's `part` parts in `whole` of the way from one number to another.
spec fn blend(from: Int, to: Int, part: Int, whole: Int) -> Int {
  from * (whole - part) + to * part
}

proof fn blend_is_between(from: Int, to: Int, part: Int, whole: Int) {
  require whole > 0, 0 <= part <= whole
  claim min(from, to) * whole <= blend(from, to, part, whole) <= max(from, to) * whole
  claim if blend(from, to, part, whole) == 0 { min(from, to) <= 0 <= max(from, to) }
}

proof fn ranges_overlap(a: Int, b: Int, c: Int, d: Int, along_ab: Int, along_cd: Int, whole: Int) {
  require whole > 0, 0 <= along_ab <= whole, 0 <= along_cd <= whole
  require blend(a, b, along_ab, whole) == blend(c, d, along_cd, whole)
  claim min(a, b) <= max(c, d) and min(c, d) <= max(a, b)
}

// No contact between a groove and an edge is missed: if some fraction of the way along one segment
// is the same spot as some fraction of the way along another, they touch.
pub proof fn touches_misses_nothing(
  a: Segment,
  b: Segment,
  along_a: Int,
  along_b: Int,
  whole: Int,
) {
  require whole > 0, 0 <= along_a <= whole, 0 <= along_b <= whole
  require blend(a.from.x, a.to.x, along_a, whole) == blend(b.from.x, b.to.x, along_b, whole)
  require blend(a.from.y, a.to.y, along_a, whole) == blend(b.from.y, b.to.y, along_b, whole)
  claim a.touches(b)

  ranges_overlap(a.from.x, a.to.x, b.from.x, b.to.x, along_a, along_b, whole)
  ranges_overlap(a.from.y, a.to.y, b.from.y, b.to.y, along_a, along_b, whole)
  prove blend(a.side(b.from), a.side(b.to), along_b, whole) == 0
  prove blend(b.side(a.from), b.side(a.to), along_a, whole) == 0
  blend_is_between(a.side(b.from), a.side(b.to), along_b, whole)
  blend_is_between(b.side(a.from), b.side(a.to), along_a, whole)
}

// The same, for any spot that's on both.
proof fn shared_spot_touches(a: Segment, b: Segment, spot: Spot) {
  require spot.is_between(a.from, a.to), spot.is_between(b.from, b.to)
  claim a.touches(b)

  stays_on_side(a, b, spot)
  stays_on_side(b, a, spot)
}

// If both ends of a segment are on one side of a line, so is every spot between them.
proof fn stays_on_side(line: Segment, segment: Segment, spot: Spot) {
  require spot.is_between(segment.from, segment.to)
  claim if line.side(segment.from) > 0 and line.side(segment.to) > 0 {
    spot.side_of(line.from, line.to) > 0
  }

  claim if line.side(segment.from) < 0 and line.side(segment.to) < 0 {
    spot.side_of(line.from, line.to) < 0
  }

  (from, to) = (segment.from, segment.to)
  (first, last, here) = (line.side(from), line.side(to), spot.side_of(line.from, line.to))
  if from.x != to.x {
    mean_keeps_sign(
      here,
      first,
      last,
      to.x * spot.scale - spot.x,
      spot.x - from.x * spot.scale,
      to.x - from.x,
    )
  } else if from.y != to.y {
    mean_keeps_sign(
      here,
      first,
      last,
      to.y * spot.scale - spot.y,
      spot.y - from.y * spot.scale,
      to.y - from.y,
    )
  } else {
    prove here == first * spot.scale
  }
}

proof fn mean_keeps_sign(
  mean: Int,
  first: Int,
  last: Int,
  first_weight: Int,
  last_weight: Int,
  span: Int,
) {
  require mean * span == first * first_weight + last * last_weight
  require (span > 0 and first_weight >= 0 and last_weight >= 0)
    or (span < 0 and first_weight <= 0 and last_weight <= 0)
  require first_weight + last_weight != 0
  claim if first > 0 and last > 0 { mean > 0 }
  claim if first < 0 and last < 0 { mean < 0 }
}

spec fn Outline.is_clear_of(self, line: [Point]) -> Bool {
  every at in 1..line.size {
    every index in 0..@corners.size {
      not Segment { from: line[at - 1], to: line[at] }.touches(@edge(index))
    }
  }
}

proof fn clear_line_misses_edges(outline: Outline, line: [Point]) {
  require outline.is_clear_of(line)
  claim every spot: Spot {
    if spot.is_on(line) { not spot.is_on_edge(outline.corners) }
  }

  prove every spot: Spot {
    every at in 1..line.size {
      every index in 0..outline.corners.size {
        not (spot.is_between(line[at - 1], line[at])
          and spot.is_between(outline.edge(index).from, outline.edge(index).to))
      }
    }
  } by {
    if spot.is_between(line[at - 1], line[at])
        and spot.is_between(outline.edge(index).from, outline.edge(index).to) {
      shared_spot_touches(Segment { from: line[at - 1], to: line[at] }, outline.edge(index), spot)
    }
  }
}
