import random
import ./geometry { Point }
import ./pattern { Wishes }
import ./samples { outline, rectangle, round_rock, traced_rock, yard }

fn ripples(rocks: List<Outline>, rings: Int) -> Layout {
  garden = yard(rocks)
  lay_out(garden, pattern.choose(garden, Wishes { seed: 1, rings: u8(rings) }))
}

// Checks that the stroke is a closed ring, whose grooves keep their distances from the nearest
// rock.
fn expect_ring(ring: Stroke, rocks: [Outline], first_distance: Int) {
  expect ring.is_loop
  for tine, groove in ring.grooves(yard([]).rake) {
    expect groove.first() == groove.last()
    for point in groove {
      var nearest = F64.infinity()
      for rock in rocks {
        nearest =
          min(nearest, (plane.nearest_on_outline(vector(point), rock) - vector(point)).length())
      }

      expect nearest.is_near(F64(first_distance + tine * 100), 1.0)
    }
  }
}

test "a rock gets evenly spaced rings, even if it's concave" {
  rock = each(
    rectangle(2500, 1500, 3500, 2500),
    outline([(2500, 1500), (3500, 1500), (3500, 2500), (3000, 2300), (2500, 2500)]),
  )
  rings = ripples([rock], 3).strokes
  expect rings.size == 3
  for index, ring in rings { expect_ring(ring, [rock], 50 + index * 400) }
}

test "ripples that meet merge into one ring" {
  rocks = [rectangle(1900, 1800, 2500, 2200), rectangle(3250, 1800, 3900, 2200)]
  rings = ripples(rocks, 2).strokes
  expect rings.size == 3
  expect_ring(rings[0], rocks[..1], 50)
  expect_ring(rings[1], rocks[1..], 50)
  expect_ring(rings[2], rocks, 450)
}

test "a rock that's repeated, or hidden in another, adds nothing" {
  rock = rectangle(2500, 1500, 3500, 2500)
  expect ripples([rock, each(rock, rectangle(2700, 1700, 2900, 1900))], 2) == ripples([rock], 2)
}

test "a wall cuts a ring open" {
  [arc] = ripples([rectangle(2500, -100, 3500, 500)], 1).strokes else panic("there's one arc")
  expect not arc.is_loop
  for groove in arc.grooves(yard([]).rake) {
    expect groove[0].y == 50 and groove[groove.size - 1].y == 50
  }
}

test "rings go on to the garden's far corner, and no further" {
  rocks = [rectangle(-100, -100, 100, 100)]
  expect ripples(rocks, 255).strokes.size == 17 and ripples(rocks, 255) == ripples(rocks, 17)
}

// Each of the rock's two rings is one stroke at the right distance, which runs up to any wall.
fn expect_whole_rings(shape: u32) {
  var rng = random.new(shape)
  radius = rng.between(200, 800)
  rake = Rake { width: rng.between(200, 400), tines: rng.between(1, 5) }
  is_at_wall = rng.chance(0.3)
  rock = traced_rock(edit rng, Point { x: 3000, y: if is_at_wall { 0 } else { 2000 } }, radius)
  garden = Garden { ..yard([rock]), rake }
  rings = lay_out(garden, pattern.choose(garden, Wishes { seed: 1, rings: 2 })).strokes
  expect rings.size == 2
  for index, ring in rings {
    expect ring.is_loop != is_at_wall
    for tine, line in ring.lines() {
      distance = F64(index * rake.width) + (F64(tine) + 0.5) * rake.spacing()
      for point in plane.simplified(line, 0.1) {
        expect distance - 0.01
          <= (plane.nearest_on_outline(point, rock) - point).length()
          <= distance + 1.5
      }
    }

    // A ring is left as it is unless mending gains more than a step for each tine.
    if is_at_wall {
      var shortfall = 0.0
      for line in ring.lines() {
        shortfall += line[0].y + line[line.size - 1].y - rake.spacing()
      }

      expect shortfall <= F64(rake.tines) * (sweep.step(rake) + 3.0)
    }
  }
}

test "a rock's rings are whole, however finely it's traced" (shape: u32) {
  set_time_limit(120s)
  expect_whole_rings(shape)
}

test "a finely traced rock's ring has no break just short of the wall" {
  expect_whole_rings(u32(each(311, 2084)))
}

test "a finely traced rock's ring has no break across a bay, where long edges leave short arcs" {
  expect_whole_rings(2118)
}

test "a fine rock's ring is left as it is if it's whole, so that a seed keeps its pattern" {
  garden = yard([round_rock(Point { x: 3000, y: each(0, 2000) }, 500, 200)])
  expect tracing.is_fine(garden.rocks[0], garden.rake)
  as_given = swept(garden, [true], 0.0, _ => sweep.step(garden.rake))
  numbered = as_given.strokes.map(stroke => Stroke { ..stroke, ring: 1 })
  expect ripples(garden.rocks, 1) == Layout { ..as_given, strokes: numbered }
}
