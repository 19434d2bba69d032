test "the distance to a segment is to its middle or its nearer end" {
  expect distance_to_segment(vec2(2.0, 3.0), vec2(0.0, 0.0), vec2(9.0, 0.0)) == 3.0
  expect distance_to_segment(vec2(-4.0, 3.0), vec2(0.0, 0.0), vec2(9.0, 0.0)) == 5.0
  expect distance_to_segment(vec2(4.0, 3.0), vec2(0.0, 0.0), vec2(0.0, 0.0)) == 5.0
}

test "a simplified line keeps its ends, and stays near every point" (steps: List<(i8, i8)>) {
  var line: List<Vector> = [vec2(0.0, 0.0)]
  for (x, y) in steps { line.push(line[line.size - 1] + vec2(F64(x), F64(y))) }

  kept = simplified(line, 9.0)
  expect kept.first() == line.first() and kept.last() == line.last()
  for point in line {
    var nearest = F64.infinity()
    for at in 1..kept.size {
      nearest = min(nearest, distance_to_segment(point, kept[at - 1], kept[at]))
    }

    expect nearest <= 9.0
  }
}

expect simplified([vec2(0.0, 0.0), vec2(5.0, 0.5), vec2(9.0, 0.0)], 1.0).size == 2
