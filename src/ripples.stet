// Surrounds the rocks with rings, each as wide as the rake.
//
// Every groove stays at one distance from its rock, and stops where another rock is nearer than
// that. So two ripples that meet end at the same crease, where the sweep joins them into one.
import vectors { vec2 }
import ./garden { Garden }
import ./geometry { Outline }
import ./pattern { Pattern }
import ./plane { Vector, vector }
import ./stroke { Stroke }
import ./sweep { Guide, Station }

// More than a distance's rounding error, and far too little to see.
const hair = 0.001

pub fn strokes(garden: Garden, pattern: Pattern) -> List<Stroke> {
  width = F64(garden.rake.width)
  farthest = garden.rocks.map(rock => farthest_gravel(garden, rock))
  var strokes = List<Stroke>()
  for ring in 0..(pattern.rings.max() else 0) {
    // A rock that has run out of rings or of garden keeps its index, with an empty guide.
    guides = List.filled_by(garden.rocks.size, rock => {
      if ring >= pattern.rings[rock] or F64(ring) * width > farthest[rock] { return Guide() }
      guide_around(garden.rocks[rock], F64(ring + 1) * width, sweep.step(garden.rake))
    })

    strokes.append(
      sweep.strokes(guides, garden.rake, F64(ring) * width, (rock, position, distance) => {
        is_clear(garden, rock, position, distance)
      })
    )
  }

  strokes
}

// No gravel is farther than this from the rock.
fn farthest_gravel(garden: Garden, rock: Outline) -> F64 {
  var farthest = 0.0
  for corner in garden.boundary.corners {
    farthest = max(farthest, (vector(corner) - vector(rock.corners[0])).length())
  }

  farthest
}

// How far from a rock the ground lines have to stay.
pub fn extent(garden: Garden, pattern: Pattern, rock: Size) -> F64 {
  F64(pattern.rings[rock] * garden.rake.width) + garden.rake.clearance()
}

// Whether a groove that's this far from its own rock may pass through this position. Where two
// rocks are exactly as near, the one that's listed first gets the groove.
fn is_clear(garden: Garden, own_rock: Int, position: Vector, distance: F64) -> Bool {
  for rock, outline in garden.rocks {
    crease = if rock < own_rock { distance + hair } else { distance - hair }
    if not plane.is_well_outside(position, outline, crease) { return false }
  }

  plane.is_well_inside(position, garden.boundary, garden.rake.clearance())
}

// Stations that face outward along each edge, and fan round each corner that juts out. They're at
// most a step apart, even as far out as `radius`.
fn guide_around(rock: Outline, radius: F64, step: F64) -> Guide {
  var guide = Guide()
  for index, edge in rock.edges() {
    (from, to) = (vector(edge.from), vector(edge.to))
    outward = -(to - from).perpendicular().normalize_or_zero()
    edge_steps = plane.parts_in((to - from).length(), step)
    for at in 0..=edge_steps {
      guide.push(Station { origin: from.mix(to, F64(at) / F64(edge_steps)), across: outward })
    }

    turn = plane.turn(from, to, vector(rock.edge(index + 1).to))
    if turn <= 0.0 { continue }
    fan_steps = plane.parts_in(turn * radius, step)
    for at in 1..=fan_steps {
      angle = turn * F64(at) / F64(fan_steps)
      guide.push(Station { origin: to, across: outward.rotate(vec2(angle.cos(), angle.sin())) })
    }
  }

  guide
}
