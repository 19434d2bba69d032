// Gardens for the tests to share.
import math { tau }
import random
import vectors { vec2 }
import ./garden { Garden, Rake }
import ./geometry { Outline, Point }
import ./plane

pub fn outline(pairs: [(Int, Int)]) -> Outline {
  Outline(pairs.map(((x, y)) => Point { x, y })) catch _ { panic("a sample's outline is simple") }
}

pub fn rectangle(left: Int, top: Int, right: Int, bottom: Int) -> Outline {
  outline([(left, top), (right, top), (right, bottom), (left, bottom)])
}

// A garden of 6 by 4 meters, with its gate in the bottom wall and a rake whose tines are 100 apart.
pub fn yard(rocks: List<Outline>) -> Garden {
  Garden {
    boundary: rectangle(0, 0, 6000, 4000),
    rocks,
    gate: plane.vector(Point { x: 3000, y: 4000 }),
    rake: Rake { width: 400, tines: 4 },
  }
}

// A small garden with an uneven wall, and jagged rocks that may overlap it or each other.
pub fn random_garden(seed: u32) -> Garden {
  var rng = random.new(seed)
  boundary = if rng.chance(0.3) {
    rectangle(-rng.between(200, 2200), -1500, 2000, rng.between(-1200, 1500))
  } else {
    star(edit rng, Point { x: 0, y: 0 }, 2400)
  }

  var rocks = List<Outline>()
  for _ in 0..rng.below(5) {
    center = Point { x: rng.between(-1800, 1800), y: rng.between(-1800, 1800) }
    size = rng.between(100, 900)
    rocks.push(star(edit rng, center, size))
  }

  wall = boundary.edge(rng.below(boundary.corners.size))
  gate = plane.vector(wall.from).mix(plane.vector(wall.to), F64(rng.below(4)) / 4.0)
  Garden {
    boundary,
    rocks,
    gate,
    rake: Rake { width: rng.between(250, 600), tines: rng.between(1, 7) },
  }
}

// Its corners go once round the center, so it can't cross itself.
fn star(edit rng: random.Rng, center: Point, radius: Int) -> Outline {
  count = rng.between(4, 10)
  var corners = List<(Int, Int)>()
  for corner in 0..count {
    angle = tau * (F64(corner) + 0.6 * rng.float()) / F64(count)
    offset =
      plane.rounded(vec2(angle.cos(), angle.sin()) * (F64(radius) * (0.4 + 0.6 * rng.float())))
    corners.push((center.x + offset.x, center.y + offset.y))
  }

  outline(corners)
}
