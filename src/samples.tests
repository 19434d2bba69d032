// Gardens and plans for the tests to share.
import math { tau }
import random
import vectors { vec2 }
import ./garden { Garden, Rake }
import ./geometry { Outline, Point }
import ./pattern { Angle, Wishes }
import ./plan { Plan }
import ./plane { Vector }

// It fails if the garden is refused, and plan.tests says when that may be.
pub fn plan_for(garden: Garden, wishes: Wishes) -> Plan {
  plan.make(garden, pattern.choose(garden, wishes))
}

// Wishes that leave nothing to the seed.
pub fn straight_lines(rings: u8 = 0, angle: Angle = 0) -> Wishes {
  Wishes { seed: 1, rings, lines: :straight, angle }
}

pub fn outline(pairs: [(Int, Int)]) -> Outline {
  Outline(pairs.map(((x, y)) => Point { x, y })) catch _ { panic("a sample's outline is simple") }
}

pub fn rectangle(left: Int, top: Int, right: Int, bottom: Int) -> Outline {
  outline([(left, top), (right, top), (right, bottom), (left, bottom)])
}

pub fn round_rock(center: Point, radius: Int, corners: Size) -> Outline {
  traced(center, corners, (_, angle) => vec2(angle.cos(), angle.sin()) * F64(radius))
}

// A rock that's traced with up to 800 corners, and is within `radius` of its center. It's an oval
// or a slab at any angle, or has shallow bays, and the hand that traced it may have shaken.
pub fn traced_rock(edit rng: random.Rng, center: Point, radius: Int) -> Outline {
  (is_slab, lobes) = (rng.chance(0.3), F64(rng.between(2, 5)))
  (bay, squash) = (if rng.chance(0.5) { 0.0 } else { 0.2 * rng.float() }, 0.6 + 0.4 * rng.float())
  (heading, shake) = (tau * rng.float(), F64(rng.below(3)))
  corners = rng.between(24, min(800, radius))
  wobbles = List.filled_by(corners, _ => shake * rng.float())
  traced(center, corners, (corner, angle) => {
    shape = if is_slab {
      0.7 / max(angle.cos().abs(), angle.sin().abs())
    } else {
      1.0 - bay * (1.0 + (lobes * angle).cos())
    }

    way = vec2(angle.cos(), squash * angle.sin()).rotate(vec2(heading.cos(), heading.sin()))
    way * (F64(radius) * shape - wobbles[corner])
  })
}

// A curve's outline, with this many corners. `offset` leads from the center to a corner, given its
// index and angle.
fn traced(center: Point, corners: Size, offset: fn(Int, F64) -> Vector) -> Outline {
  outline(List.filled_by(corners, corner => {
    point = plane.rounded(plane.vector(center) + offset(corner, tau * F64(corner) / F64(corners)))
    (point.x, point.y)
  }))
}

// A garden of 6 by 4 meters, with its gate in the bottom wall and a rake whose tines are 100 apart.
pub fn yard(rocks: List<Outline>) -> Garden {
  Garden {
    boundary: rectangle(0, 0, 6000, 4000),
    rocks,
    gate: plane.vector(Point { x: 3000, y: 4000 }),
    rake: Rake { width: 400, tines: 4 },
  }
}

// The yard, with one rock in the open.
pub fn rocky_yard() -> Garden { yard([rectangle(2700, 1600, 3400, 2300)]) }

// A garden of 300 by 200 mm, with a sliver of rock.
pub fn tiny_garden(rake: Rake) -> Garden {
  Garden {
    boundary: rectangle(0, 0, 300, 200),
    rocks: [rectangle(100, 80, 130, 81)],
    gate: vec2(0.0, 100.0),
    rake,
  }
}

// The smallest rakes, and one that's wider than the tiny garden.
pub const extreme_rakes = [
  Rake { width: 10, tines: 1 },
  Rake { width: 70, tines: 7 },
  Rake { width: 1000, tines: 2 },
]

// A small garden with an uneven wall, and jagged rocks that may overlap it or each other.
pub fn random_garden(seed: u32) -> Garden {
  var rng = random.new(seed)
  boundary = if rng.chance(0.3) {
    rectangle(-rng.between(200, 2200), -1500, 2000, rng.between(-1200, 1500))
  } else {
    star(edit rng, Point { x: 0, y: 0 }, 2400)
  }

  var rocks = List<Outline>()
  for _ in 0..rng.below(5) {
    center = Point { x: rng.between(-1800, 1800), y: rng.between(-1800, 1800) }
    size = rng.between(100, 900)
    rocks.push(star(edit rng, center, size))
  }

  wall = boundary.edge(rng.below(boundary.corners.size))
  gate = plane.vector(wall.from).mix(plane.vector(wall.to), F64(rng.below(4)) / 4.0)
  Garden {
    boundary,
    rocks,
    gate,
    rake: Rake { width: rng.between(250, 600), tines: rng.between(1, 7) },
  }
}

// A garden at any angle, with other walls near its gate. A dividing wall, a notch or a wing stands
// on one side, and the gate is on or beside that, sometimes right at a corner or behind a rock.
pub fn walled_garden(seed: u32) -> Garden {
  var rng = random.new(seed)
  base = F64(rng.between(4, if rng.chance(0.5) { 120 } else { 700 }))
  depth = F64(rng.between(30, if rng.chance(0.5) { 300 } else { 1200 }))
  tip = vec2(F64(rng.between(-400, 400)), if rng.chance(0.7) { -depth } else { depth })
  feature: List<Vector> = if rng.chance(0.5) {
    [vec2(base, 0.0), tip + vec2(base, 0.0), tip, vec2(0.0, 0.0)]
  } else {
    [vec2(base, 0.0), tip, vec2(0.0, 0.0)]
  }

  sides = [vec2(-1400.0, 0.0), vec2(-1400.0, -2000.0), vec2(1600.0, -2000.0), vec2(1600.0, 0.0)]
  heading = if rng.chance(0.3) { 0.0 } else { tau * rng.float() }
  corners = (feature + sides).map(
    corner => plane.rounded(corner.rotate(vec2(heading.cos(), heading.sin())))
  )

  // Rounding can make a hairline wall touch itself, and the program refuses such a boundary.
  boundary = Outline(corners) catch _ { return walled_garden(seed +% 1) }

  at = rng.below(feature.size)
  from = plane.vector(corners[at])
  way = plane.vector(
    corners[(at + if rng.chance(0.5) { 1 } else { corners.size - 1 }) % corners.size]
  ) - from
  along = if rng.chance(0.2) { 0.0 } else { rng.float() * min(way.length(), 500.0) }
  gate = from + way.normalize_or_zero() * along

  var rocks = List<Outline>()
  for _ in 0..rng.below(3) {
    center = plane.rounded(gate + vec2(rng.float() - 0.5, rng.float() - 0.5) * 1600.0)
    size = rng.between(100, 500)
    rocks.push(star(edit rng, center, size))
  }

  Garden {
    boundary,
    rocks,
    gate,
    rake: Rake { width: rng.between(250, 600), tines: rng.between(1, 7) },
  }
}

// A garden with things that are narrower than the rake: a dividing wall that may taper to a point,
// slivers of rock at any angle, and pebbles down to a millimeter across.
pub fn splintered_garden(seed: u32) -> Garden {
  var rng = random.new(seed)
  (left, thickness, top) = (rng.between(900, 2000), rng.between(1, 250), rng.between(500, 2000))
  tip = if rng.chance(0.3) { left } else { left + thickness }
  divider = [(left + thickness, 2400), (tip, top), (left, top), (left, 2400)]

  var rocks = List<Outline>()
  for _ in 0..rng.below(4) {
    (x, y) = (rng.between(0, 3000), rng.between(0, 2400))
    (end_x, end_y) = (x + rng.between(-500, 500), y + rng.between(50, 900))
    breadth = rng.between(1, 200)
    rocks.push(outline([(x, y), (x + breadth, y), (end_x + breadth, end_y), (end_x, end_y)]))
  }

  for _ in 0..rng.below(6) {
    (x, y) = (rng.between(0, 3000), rng.between(0, 2400))
    size = rng.between(1, if rng.chance(0.5) { 3 } else { 60 })
    rocks.push(rectangle(x, y, x + size, y + size))
  }

  Garden {
    boundary: outline([(0, 0), (3000, 0), (3000, 2400)] + divider + [(0, 2400)]),
    rocks,
    gate: vec2(450.0, 2400.0),
    rake: Rake { width: rng.between(250, 600), tines: rng.between(2, 9) },
  }
}

// A garden whose way in may be too narrow. Its gate is between two kinks, at the end of a passage
// or on a point, and a rock may lie there or in the open.
pub fn pinched_garden(seed: u32) -> Garden {
  var rng = random.new(seed)
  half = rng.between(20, 300)
  gate_y = 1600 + rng.between(1, if rng.chance(0.4) { 5 } else { 1200 })
  end: List<(Int, Int)> = if rng.chance(0.3) {
    [(1000, gate_y)]
  } else {
    [(1000 + half, gate_y), (1000 - half, gate_y)]
  }

  porch = [(1000 + half, 1600)] + end + [(1000 - half, 1600)]
  rock_y = if rng.chance(0.5) { 500 } else { gate_y - 200 }
  Garden {
    boundary: outline([(0, 0), (2400, 0), (2400, 1600)] + porch + [(0, 1600)]),
    rocks: if rng.chance(0.5) { [] } else { [rectangle(600, rock_y, 1400, rock_y + 190)] },
    gate: vec2(1000.0, F64(gate_y)),
    rake: Rake { width: rng.between(250, 600), tines: rng.between(1, 7) },
  }
}

// Its corners go once round the center, so it can't cross itself.
fn star(edit rng: random.Rng, center: Point, radius: Int) -> Outline {
  count = rng.between(4, 10)
  var corners = List<(Int, Int)>()
  for corner in 0..count {
    angle = tau * (F64(corner) + 0.6 * rng.float()) / F64(count)
    offset =
      plane.rounded(vec2(angle.cos(), angle.sin()) * (F64(radius) * (0.4 + 0.6 * rng.float())))
    corners.push((center.x + offset.x, center.y + offset.y))
  }

  outline(corners)
}
