import random
import vectors { vec2 }
import ./garden { Rake }
import ./geometry { Outline }
import ./ground_lines
import ./pattern { Lines, Wishes }
import ./samples { outline, plan_for, rectangle, straight_lines, yard }

// The square meters that are too tight to rake, and those that she couldn't walk out from.
fn areas(rocks: List<Outline>, tines: Int = 4) -> List<Text> {
  garden = Garden { ..yard(rocks), rake: Rake { width: 400, tines } }
  work = plan_for(garden, straight_lines())

  Reason.all.map(reason => {
    square_meters(work.grid, work.unfinished.filter(patch => patch.reason == reason)).to_fixed(2)
  })
}

test "an empty yard is finished" { expect areas([]) == ["0.00", "0.00"] }

test "ground that a rock cuts off has no way out" {
  expect areas([rectangle(-100, 1600, 6100, 2000)]) == ["0.00", "9.60"]
}

test "a strip that's narrower than the rake is too tight" {
  expect areas([rectangle(-100, 300, 6100, 800)]) == ["1.80", "0.00"]
}

test "a strip that's narrower than the rake is marked even if the rake has one tine" {
  expect areas([rectangle(-100, 390, 6100, 400)], tines: 1) == ["1.80", "0.00"]
}

type HandWidth = Int where 250 <= it <= 600

test "a pass that's left out is marked, whatever the rake" (
  width: HandWidth,
  angle: pattern.Angle,
  seed: u32,
) {
  set_time_limit(120s)
  garden = Garden { ..yard([]), rake: Rake { width, tines: each(1, 2, 3, 5, 12) } }
  grid = Grid(garden)
  layout =
    ground_lines.lay_out(garden, pattern.choose(garden, Wishes { seed, lines: :straight, angle }))
  var lanes = copy layout.strokes
  left_out = lanes.remove(1 + Int(seed) % (layout.strokes.size - 2))
  bare = patches(garden, grid, layout, lanes.flat_map(lane => lane.lines()))
  for spot in left_out.walked_line(garden.rake) {
    cell = grid.cell_at(spot)
    expect bare.any(patch => patch.first <= cell <= patch.last and patch.reason is :no_way_out)
  }
}

// An empty rectangle at any angle, as someone would measure it: at each corner and the middle of
// each wall, and up to 10 mm out.
fn measured_yard(shape: u32, degrees: Int) -> Garden {
  var rng = random.new(shape)
  size = vec2(F64(rng.between(3000, 6000)), F64(rng.between(3000, 6000)))
  turn = vec2(F64(degrees).to_radians().cos(), F64(degrees).to_radians().sin())
  boundary = outline(
    [(0, 0), (1, 0), (2, 0), (2, 1), (2, 2), (1, 2), (0, 2), (0, 1)].map(((x, y)) => {
      error = vec2(F64(rng.between(-10, 10)), F64(rng.between(-10, 10)))
      corner = plane.rounded((size.times(vec2(F64(x), F64(y))) / 2.0 + error).rotate(turn))
      (corner.x, corner.y)
    })
  )

  Garden { ..yard([]), boundary, gate: plane.vector(boundary.corners[1]) }
}

test "an empty yard is finished, even if its walls are a little out of true" (
  shape: u32,
  seed: u32,
  lines: Lines,
  angle: pattern.Angle,
) {
  set_time_limit(120s)
  garden = measured_yard(shape, angle)
  expect plan_for(garden, Wishes { seed, lines, angle }).unfinished == []
}
