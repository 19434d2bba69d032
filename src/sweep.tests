import vectors { vec2 }
import ./samples { rectangle }

const rake = Rake { width: 300, tines: 3 }

// A guide along the x axis, so that the tines are at y = 50, 150 and 250.
fn straight(from: Int, to: Int) -> Guide {
  List.filled_by((to - from) / 25 + 1, index => {
    Station { origin: vec2(F64(from + index * 25), 0.0), across: vec2(0.0, 1.0) }
  })
}

// For each stroke, the x at which each of its grooves starts and ends.
fn spans(
  guides: [Guide],
  is_clear: fn(Vector) -> Bool,
  rocks: [Outline] = [],
) -> List<List<(Int, Int)>> {
  lay_out(guides, rake, rocks, 0.0, (_, position, _) => is_clear(position)).strokes.map(stroke => {
    grooves = stroke.grooves(rake)
    grooves.map(groove => (groove[0].x, groove[groove.size - 1].x))
  })
}

test "each groove runs right up to a slanting edge" {
  expect spans([straight(0, 3000)], p => p.x <= 2010.0 + p.y) == [[(0, 2060), (0, 2160), (0, 2260)]]
}

test "a stroke ends where one tine is blocked, and the other grooves meet halfway" {
  expect spans([straight(0, 3000)], p => p.y > 100.0 or (p.x - 1500.0).abs() >= 210.0)
    == [[(0, 1290), (0, 1500), (0, 1500)], [(1710, 3000), (1500, 3000), (1500, 3000)]]
}

test "a tine goes on alone for only four rake widths" {
  expect spans([straight(0, 5000)], p => p.y > 200.0 or p.x <= 1000.0)
    == [[(0, 1000), (0, 1000), (0, 2200)]]
}

test "there's no stroke where the whole rake never fits" {
  expect spans([straight(0, 3000)], p => p.y > 100.0).is_empty()
}

test "guides that meet make one stroke" {
  expect spans([straight(1000, 2000), straight(0, 1000)], _ => true)
    == [[(0, 2000), (0, 2000), (0, 2000)]]
}

fn spans_past(rock: Outline) -> List<List<(Int, Int)>> {
  spans([straight(0, 3000)], p => plane.is_well_outside(p, rock, rake.clearance()), [rock])
}

test "both outer tines go on past a ripple, but only one goes on past a rock" {
  patch = rectangle(1010, 140, 1990, 160)
  expect spans([straight(0, 3000)], p => plane.is_well_outside(p, patch, rake.clearance()))
    == [[(0, 1500), (0, 960), (0, 1500)], [(1500, 3000), (2040, 3000), (1500, 3000)]]
  expect spans_past(patch)
    == [[(0, 1500), (0, 960), (0, 1000)], [(1500, 3000), (2040, 3000), (2000, 3000)]]
}

test "where a rock divides the tines, the side with more to rake goes on" {
  hook = samples.outline([(1010, 140), (1300, 140), (1300, 0), (3500, 0), (3500, 160), (1010, 160)])
  expect spans_past(hook) == [[(0, 1000), (0, 960), (0, 2150)]]
}

test "a pebble can't slip between two tines that both clear it" {
  expect spans([straight(0, 3000)], _ => true, [rectangle(1510, 99, 1512, 101)])
    == [[(0, 1500), (0, 1500), (0, 1500)], [(1525, 3000), (1500, 3000), (1500, 3000)]]
}
