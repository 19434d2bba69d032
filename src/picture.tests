import ./samples { rectangle, yard }

test "a rock that sticks out of the garden is shown whole, above the key" {
  frame = Frame.around(yard([rectangle(-2000, 3000, 500, 7000)]), key_rows: 3)
  expect frame.low.x < -2000.0 and frame.key_corner.y > 7000.0
}
