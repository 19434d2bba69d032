type Small = Int where 0 <= it <= 4
data SmallPoint { x: Small, y: Small }

fn SmallPoint.point(self) -> Point { Point { x: @x, y: @y } }

fn points(pairs: [(Int, Int)]) -> List<Point> { pairs.map(((x, y)) => Point { x, y }) }

// Solves for the crossing, and for parallel segments looks for an end of one that's on the other.
fn share_a_point(a: Point, b: Point, c: Point, d: Point) -> Bool {
  whole = (b.x - a.x) * (d.y - c.y) - (b.y - a.y) * (d.x - c.x)
  if whole == 0 {
    return lies_on(a, c, d) or lies_on(b, c, d) or lies_on(c, a, b) or lies_on(d, a, b)
  }

  along_first = ((c.x - a.x) * (d.y - c.y) - (c.y - a.y) * (d.x - c.x)) * whole.sign()
  along_second = ((c.x - a.x) * (b.y - a.y) - (c.y - a.y) * (b.x - a.x)) * whole.sign()
  0 <= along_first <= whole.abs() and 0 <= along_second <= whole.abs()
}

fn lies_on(p: Point, a: Point, b: Point) -> Bool {
  (a.x - p.x) * (b.y - p.y) == (a.y - p.y) * (b.x - p.x)
    and (a.x - p.x) * (b.x - p.x) + (a.y - p.y) * (b.y - p.y) <= 0
}

test "segments touch just when they share a point" (
  a: SmallPoint,
  b: SmallPoint,
  c: SmallPoint,
  d: SmallPoint,
) {
  first = Segment { from: a.point(), to: b.point() }
  second = Segment { from: c.point(), to: d.point() }
  expect first.touches(second) == share_a_point(first.from, first.to, second.from, second.to)
}

test "an outline runs clockwise, with no repeated corner" {
  clockwise = points([(0, 0), (9, 0), (0, 9)])
  expect Outline(clockwise).corners == clockwise
  expect Outline(points([(0, 9), (9, 0), (9, 0), (0, 0), (0, 9)])).corners == clockwise
}

test "an outline has to be a simple polygon" {
  expect Outline([]) fails :too_few_corners
  expect Outline(points([(0, 0), (5, 5), (0, 0)])) fails :too_few_corners
  expect Outline(points([(0, 0), (5, 0), (9, 0)])) fails :crosses_itself
  expect Outline(points([(0, 0), (9, 9), (9, 0), (0, 9)])) fails :crosses_itself
  expect Outline(points([(0, 0), (8, 0), (8, 8), (4, 0), (0, 8)])) fails :crosses_itself
}

test "a line is inside, outside or neither" {
  cup = Outline(points([(0, 0), (3, 0), (3, 6), (6, 6), (6, 0), (9, 0), (9, 9), (0, 9)]))
  inside = points([(1, 1), (1, 6), (1, 8), (8, 8)])
  expect cup.encloses(inside) and not cup.excludes(inside)

  outside = each(points([(4, 5), (5, -3)]), points([(-1, 6), (-1, 0)]))
  expect cup.excludes(outside) and not cup.encloses(outside)

  neither = each(points([(1, 1), (8, 1)]), points([(-1, 1), (1, -1)]), points([(4, 0), (4, 6)]))
  expect not cup.encloses(neither) and not cup.excludes(neither)
}
