import ./geometry { Point }
import ./pattern { Lines, Wishes }
import ./samples { outline, rectangle, yard }
import ./stroke { Groove }

fn grooves(garden: Garden, lines: Lines, angle: Int) -> List<Groove> {
  chosen = pattern.choose(garden, Wishes { seed: 1, rings: 1, lines, angle })
  lay_out(garden, chosen).strokes.flat_map(stroke => stroke.grooves(garden.rake))
}

test "straight lines fill an empty yard evenly, from wall to wall" {
  lines = grooves(yard([]), :straight, 0)
  expect lines.size == 40
  for row, line in lines {
    expect line == [Point { x: 50, y: 50 + row * 100 }, Point { x: 5950, y: 50 + row * 100 }]
  }
}

test "lanes are spread out to reach both walls" {
  spread = grooves(Garden { ..yard([]), boundary: rectangle(0, 0, 6000, 4270) }, :straight, 0)
  expect spread.size == 40 and spread[0][0].y == 50 and spread[39][0].y == 4220
}

test "a wall that's 5 mm out of true still gets its lane" {
  boundary = outline([(0, 0), (6000, 0), (6000, 4270), (0, 4265)])
  lines = grooves(Garden { ..yard([]), boundary }, :straight, 0)
  expect lines.size == 40
  expect lines[39] == [Point { x: 50, y: 4215 }, Point { x: 5950, y: 4215 }]
}

test "waves swell in the middle and lie flat along the walls" {
  waves = grooves(yard([]), :wavy, 0)
  expect waves.size == 40 and waves[0].size == 2 and waves[39].size == 2
  heights = waves[20].map(point => point.y).sorted()
  expect heights[heights.size - 1] - heights[0] > 200
}

test "lines stop at ripples and walls" {
  garden = yard([rectangle(2000, 1500, 3000, 2500)])
  first_ring = rectangle(1600, 1400, 3400, 2600)
  for groove in grooves(garden, each(Lines.all), each(0, 30, 90, -135)) {
    expect garden.boundary.encloses(groove) and first_ring.excludes(groove)
  }
}

test "a line that's cut off ends half a spacing from the outer ring's strip" {
  level = grooves(yard([rectangle(2000, 1500, 3000, 2500)]), :straight, 0)
    .filter(groove => groove[0].y == 1950)
  expect level.map(groove => groove.map(point => point.x)) == [[50, 1550], [3450, 5950]]
}
