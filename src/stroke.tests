import vectors { vec2 }

// The poses of a rake with one tine, at these places along the x axis.
fn poses(places: [Int]) -> List<Pose> { places.map(x => List.filled(1, vec2(F64(x), 0.0))) }

test "cutting a stroke leaves each half its own lead" {
  whole = Stroke { lead_in: poses([0]), body: poses([1, 2, 3]), lead_out: poses([4]) }
  expect whole.cut(1) == [
    Stroke { lead_in: poses([0]), body: poses([1, 2]) },
    Stroke { body: poses([2, 3]), lead_out: poses([4]) },
  ]
  expect whole.reversed().lines()[0] == whole.lines()[0].reversed()
}

test "cutting a loop moves its seam" {
  ring = Stroke { body: poses([0, 1, 2, 0]), is_loop: true }
  expect ring.cut(1) == [Stroke { body: poses([1, 2, 0, 1]) }]
  expect ring.cut(each(0, 3)) == [Stroke { body: ring.body }]
}

test "a dent isn't worth raking" {
  rake = Rake { width: 50, tines: 1 }
  expect Stroke { body: poses([0, 50]) }.is_long_enough(rake)
  expect not Stroke { body: poses([0, 49]) }.is_long_enough(rake)
}

test "she starts and stops half a rake's width inside the ends, or else stands in the middle" {
  rake = Rake { width: 400, tines: 1 }
  long = Stroke { body: poses(List.filled_by(11, at => at * 100)) }
  expect long.walked_line(rake).map(point => point.x)
    == [200.0, 300.0, 400.0, 500.0, 600.0, 700.0, 800.0]
  expect Stroke { body: poses([0, 150, 300]) }.walked_line(rake) == [vec2(150.0, 0.0)]
}

test "a cut with room to stop loses none of the line, though she reaches out with a lone tine" {
  whole = Stroke { lead_in: poses([0]), body: poses([1, 2, 3, 4]), lead_out: poses([5]) }
  expect whole.cut_with_room_to_stop(2, Rake { width: 400, tines: 1 })
    == (
      Stroke { lead_in: poses([0]), body: poses([1, 2]), lead_out: poses([3]) },
      Stroke { body: poses([3, 4]), lead_out: poses([5]) },
    )
}

test "a stretch has a lead only where the whole stroke ends" {
  whole = Stroke { lead_in: poses([0]), body: poses([1, 2, 3, 4]), lead_out: poses([5]) }
  expect whole.stretch(0, 3) == whole
  expect whole.stretch(1, 2) == Stroke { body: poses([2, 3]) }
}
