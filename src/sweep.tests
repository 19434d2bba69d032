import vectors { vec2 }

const rake = Rake { width: 300, tines: 3 }

// A guide along the x axis, so that the tines are at y = 50, 150 and 250.
fn straight(from: Int, to: Int) -> Guide {
  List.filled_by((to - from) / 25 + 1, index => {
    Station { origin: vec2(F64(from + index * 25), 0.0), across: vec2(0.0, 1.0) }
  })
}

// For each stroke, the x at which each of its grooves starts and ends.
fn spans(guides: [Guide], is_clear: fn(Vector) -> Bool) -> List<List<(Int, Int)>> {
  strokes(guides, rake, 0.0, (_, position, _) => is_clear(position)).map(stroke => {
    grooves = stroke.grooves(rake)
    grooves.map(groove => (groove[0].x, groove[groove.size - 1].x))
  })
}

test "each groove runs right up to a slanting edge" {
  expect spans([straight(0, 3000)], p => p.x <= 2010.0 + p.y) == [[(0, 2060), (0, 2160), (0, 2260)]]
}

test "a stroke ends where one tine is blocked, and the other grooves meet halfway" {
  expect spans([straight(0, 3000)], p => p.y > 100.0 or (p.x - 1500.0).abs() >= 210.0)
    == [[(0, 1290), (0, 1500), (0, 1500)], [(1710, 3000), (1500, 3000), (1500, 3000)]]
}

test "a tine goes on alone for only four rake widths" {
  expect spans([straight(0, 5000)], p => p.y > 200.0 or p.x <= 1000.0)
    == [[(0, 1000), (0, 1000), (0, 2200)]]
}

test "there's no stroke where the whole rake never fits" {
  expect spans([straight(0, 3000)], p => p.y > 100.0).is_empty()
}

test "guides that meet make one stroke" {
  expect spans([straight(1000, 2000), straight(0, 1000)], _ => true)
    == [[(0, 2000), (0, 2000), (0, 2000)]]
}
