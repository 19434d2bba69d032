import ./samples { rectangle, yard }

const rocks = [
  rectangle(0, 0, 100, 100),
  rectangle(5900, 0, 6000, 100),
  rectangle(2000, 0, 2100, 100),
]

test "rocks that are near each other have as many rings, and others needn't" {
  counts = List.filled_by(20, seed => choose(yard(rocks), Wishes { seed: u32(seed) }).rings)
  expect counts.all(rings => rings[0] == rings[2] and 1 <= rings[0] <= 3)
  expect counts.any(rings => rings[0] != rings[1])
}

test "a wish changes only what it names" (seed: u32) {
  free = choose(yard(rocks), Wishes { seed })
  expect choose(yard(rocks), Wishes { seed, rings: 7 }) == Pattern { ..free, rings: [7, 7, 7] }
  expect choose(yard(rocks), Wishes { seed, lines: :wavy }) == Pattern { ..free, lines: :wavy }
  expect choose(yard(rocks), Wishes { seed, angle: 0 }) == Pattern { ..free, heading: 0.0 }
  expect choose(yard(rocks), Wishes { seed, is_one_way: true })
    == Pattern { ..free, is_one_way: true }
}

test "the lines most often follow the longest wall" {
  slopes =
    List.filled_by(200, seed => choose(yard([]), Wishes { seed: u32(seed) }).heading.sin().abs())
  along = slopes.count(slope => slope < 0.01)
  expect along > slopes.count(slope => slope > 0.99) and along > 60
}
