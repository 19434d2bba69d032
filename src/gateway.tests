import vectors { vec2 }
import ./samples { outline, yard }

// The corners of the gate's own wall, in a yard whose bottom wall has these corners.
fn own_corners(bottom: List<(Int, Int)>, gate_x: Int) -> List<(Int, Int)> {
  boundary = outline([(0, 0), (6000, 0)] + bottom)
  walls = Gateway(Garden { ..yard([]), boundary, gate: vec2(F64(gate_x), 4000.0) }).own_walls
  corners = [walls[0].from] + walls.map(wall => wall.to)
  corners.map(corner => (corner.x, corner.y))
}

test "the gateway goes round a turn of up to 40 degrees, inward or outward" {
  side = each(1, -1)
  gentle = [(4000, 4000 + side * 839), (3000, 4000), (2000, 4000), (1000, 4000 + side * 839)]
  expect own_corners(gentle, 2900) == gentle[..3]
  expect own_corners(gentle, 2100) == gentle[1..]

  sharp = [(4000, 4000 + side * 840), (3000, 4000), (2000, 4000), (1000, 4000 + side * 840)]
  expect own_corners(sharp, each(2100, 2900)) == sharp[1..3]
}

test "the gateway stops at a corner that's a rake's width away, however gentle" {
  bottom = [(6000, 4000), (3000, 4000), (0, 4000)]
  expect own_corners(bottom, 2600) == bottom[1..]
  expect own_corners(bottom, 2601) == bottom
}

test "a gate that's exactly on a corner opens both walls, as far as the next corners" {
  bottom = [(6000, 4000), (3100, 4000), (3100, 3800), (3000, 3800), (3000, 4000), (0, 4000)]
  expect own_corners(bottom, 3000) == bottom[3..]
  expect own_corners(bottom, 2999) == bottom[4..]
  expect own_corners(bottom, 3100) == bottom[..3]
}
