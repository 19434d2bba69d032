// Numbers the rocks. A tag is a dark plate that says "R1", so it can't be taken for a pass's badge.
import markup
import math { tau }
import vectors { vec2 }
import ./directions
import ./garden { Garden }
import ./geometry { Outline }
import ./plan { Plan }
import ./plane { Rect, Vector, vector }
import ./svg { number, path }

const color = "#2b2d2b"

// A tag's radius, in rake widths. In a large garden it may be larger, up to a part of its size.
const min_radius = 0.25
const max_radius = 0.5
const max_part_of_garden = 0.01

// A rock is tried at this many spots across, and as many down.
const samples = 15

pub data Disk { center: Vector, radius: F64 }

// The plate fits in `disk`. If that's beside the rock, a line leads from it to `points_to`.
pub data Tag { disk: Disk, points_to: Vector? = none }

// A tag for each rock. They keep clear of the whole plan's badges, so they're alike in every stage.
pub fn place(garden: Garden, plan: Plan) -> List<Tag> {
  width = F64(garden.rake.width)
  least = min_radius * width
  most = max(max_radius * width, max_part_of_garden * 2.0 * around(garden.boundary).radius)

  // A tag would hide a rock that's smaller than it is, so it keeps clear of those too.
  var taken = garden.rocks.map(around).filter(rock => rock.radius < least)
  taken.push(Disk { center: garden.gate, radius: garden.gateway_radius() })
  for pass in plan.passes {
    taken.push(Disk { center: pass.spine[0], radius: directions.badge_reach(garden.rake) })
  }

  var tags = List<Tag>()
  for index, rock in garden.rocks {
    disks = spots_on(rock, garden.rocks[index + 1..])
      .map(spot => Disk { ..spot, radius: (0.8 * spot.radius).clamp(least, most) })
    tag = if disks.first_where(disk => disk.is_clear_of(taken)) is some(disk) {
      Tag { disk }
    } else {
      Tag { disk: nearest_clear(disks[0].center, least, taken), points_to: disks[0].center }
    }

    taken.push(tag.disk)
    tags.push(tag)
  }

  tags
}

// A disk that holds the outline.
fn around(outline: Outline) -> Disk {
  Rect { low, high } = Rect.of(outline.bounds)
  Disk { center: low.mix(high, 0.5), radius: (high - low).length() / 2.0 }
}

// Spots on the rock, each with the room that it has there, best first. There's at least one. The
// later rocks are drawn over this one, and spots under those are left out unless that's all of
// them.
fn spots_on(rock: Outline, later: [Outline]) -> List<Disk> {
  Rect { low, high } = Rect.of(rock.bounds)
  var spots = List.filled_by(samples * samples, at => {
    low + (high - low).times(vec2(F64(at % samples) + 0.5, F64(at / samples) + 0.5)) / F64(samples)
  })

  // A sliver may lie between all of those.
  spots.retain(spot => plane.is_well_inside(spot, rock, 1.0))
  if spots.is_empty() {
    spots = rock.edges().map(edge => vector(edge.from).mix(vector(edge.to), 0.5))
  }

  above = later.filter(other => other.bounds.overlaps(rock.bounds))
  var rooms = spots.map(spot => {
    var room = plane.distance_to_outline(spot, rock)
    for other in above {
      is_covered = other.contains(plane.rounded(spot))
      room = min(room, if is_covered { -1.0 } else { plane.distance_to_outline(spot, other) })
    }

    Disk { center: spot, radius: room }
  })

  if rooms.any(spot => spot.radius >= 0.0) { rooms.retain(spot => spot.radius >= 0.0) }
  rooms.sorted_by(spot => (-spot.radius.round(), (spot.center - around(rock).center).length()))
}

// Looks in ever wider circles, so it gets past all that's taken in the end.
fn nearest_clear(center: Vector, radius: F64, taken: [Disk]) -> Disk {
  var circle = 1
  loop {
    away = F64(circle) * radius / 2.0
    in_reach = taken.filter(
      other => ((other.center - center).length() - away).abs() <= other.radius + radius
    )
    for at in 0..8 * circle {
      angle = tau * F64(at) / F64(8 * circle)
      disk = Disk { center: center + vec2(angle.cos(), angle.sin()) * away, radius }
      if disk.is_clear_of(in_reach) { return disk }
    }

    circle += 1
  }
}

fn Disk.is_clear_of(self, others: [Disk]) -> Bool {
  others.all(other => (other.center - @center).length() >= other.radius + @radius)
}

// The lines lie under all of the plates.
pub fn draw(tags: [Tag]) -> Html {
  var lines = List<Html>(), plates = List<Html>()
  for index, tag in tags {
    plates.push(draw_plate(tag.disk, "R{index + 1}"))
    if tag.points_to is some(rock) {
      lines.push(
        "<path d='{path([tag.disk.center, rock])}' stroke='{color}' stroke-width='{number(tag.disk.radius / 8.0)}'/>\n"
      )
    }
  }

  """
    <g id="rock-numbers" text-anchor="middle" font-family="serif" font-style="italic" font-weight="bold" fill="{color}">
    {lines}{plates}</g>
    """
}

fn draw_plate(disk: Disk, name: Str) -> Html {
  shape = vec2(0.7 * F64(name.size) + 0.1, 1.1)  // In font sizes.
  font_size = 2.0 * disk.radius / shape.length()
  size = shape * font_size
  corner = disk.center - size / 2.0
  """
    <rect x="{number(corner.x)}" y="{number(corner.y)}" width="{number(size.x)}" height="{number(size.y)}"/><text x="{number(disk.center.x)}" y="{number(disk.center.y + font_size * 0.34)}" font-size="{number(font_size)}" fill="#ffe9a8">{name}</text>

    """
}
