// What varies from one raking of a garden to the next.
import graph
import math { tau }
import random
import vectors { vec2 }
import ./garden { Garden }
import ./plane { Vector, vector }

pub type Lines = straight | wavy

// Degrees clockwise from the x axis.
pub type Angle = Int where -360 <= it <= 360

// The seed decides whatever isn't given.
pub data Wishes {
  seed: u32,
  rings: u8? = none,
  lines: Lines? = none,
  angle: Angle? = none,
  is_one_way: Bool = false,
}

pub data Pattern {
  rings: List<Size>,  // For each rock. Ripples that meet have as many, so that they can merge.
  lines: Lines,
  heading: F64,     // The direction of the ground lines, in radians.
  wavelength: F64,  // In rake widths.
  phase: F64,
  is_one_way: Bool,  // Whether every ground line has to be pulled toward the heading.
}

// The heading as a unit vector.
pub fn Pattern.along(self) -> Vector { vec2(@heading.cos(), @heading.sin()) }

// Lines look best along the longest wall, so that's the likeliest of these turns away from it.
const turns = [0, 0, 0, 0, 90, 90, 30, -30, 45, -45]

// More rings than this tend to crowd out the ground lines.
const max_rings = 3

// Every number is drawn whether or not it's used, so that a wish changes nothing else.
pub fn choose(garden: Garden, wishes: Wishes) -> Pattern {
  var rng = random.new(wishes.seed)
  lines = if rng.chance(0.5) { Lines.straight } else { Lines.wavy }
  heading = longest_wall_heading(garden) + F64(turns[rng.below(turns.size)]).to_radians()
  drawn_rings = garden.rocks.map(_ => 1 + rng.below(max_rings))
  Pattern {
    rings: groups(garden)
      .map(group => wishes.rings.map(rings => Int(rings)) else drawn_rings[group]),
    lines: wishes.lines else lines,
    heading: wishes.angle.map(degrees => F64(degrees).to_radians()) else heading,
    wavelength: 4.0 + 3.0 * rng.float(),
    phase: tau * rng.float(),
    is_one_way: wishes.is_one_way,
  }
}

// Rocks whose ripples might meet form a group. Returns the index of one member for each rock.
fn groups(garden: Garden) -> List<Int> {
  var sets = graph.UnionFind.new()
  for index, rock in garden.rocks {
    for earlier, other in garden.rocks[..index] {
      if rock.bounds.gap_to(other.bounds) <= 2 * max_rings * garden.rake.width {
        _ = sets.union(index, earlier)
      }
    }
  }

  List.filled_by(garden.rocks.size, index => sets.find(index))
}

fn longest_wall_heading(garden: Garden) -> F64 {
  walls = garden.boundary.edges().map(edge => vector(edge.to) - vector(edge.from))
  longest = walls.max_by(wall => wall.length()) else panic("an outline has edges")
  longest.y.atan2(longest.x)
}
