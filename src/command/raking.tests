// How the passes and the route meet walls and rocks.
import vectors { vec2 }
import server/scenarios { run_command }
import ./gardens {
  divided_yard, rectangular, shut_yard, yard, yard_with_thin_rock, yard_with_thin_wall,
}
import ../drawing { Line, read_drawing }
import ../geometry { Point }
import ../keeper
import ../main { saved_plan, straight, with_tool }
import ../samples

fn grooves(options: Str) -> List<Line> {
  read_drawing(run_command("yard {options}").stdout).passes.flat_map(pass => pass)
}

// The x of each straight groove that runs up or down past this y.
fn columns_at(grooves: [Line], y: F64) -> List<F64> {
  grooves.filter(groove => (groove[0].y - y) * (groove[1].y - y) <= 0.0).map(groove => groove[0].x)
}

test "the lines have the shape and direction that she asks for, whatever the seed" with scenarios {
  with_tool(() => {
    seed = each(0..4)
    diagonals = grooves("--seed {seed} --rings 0 --lines straight --angle 45")
    expect diagonals.size > 20
    for groove in diagonals {
      span = groove[groove.size - 1] - groove[0]
      expect groove.size == 2 and span.x.is_near(span.y, 2.0)
    }

    expect grooves("--seed {seed} --rings 0 --lines wavy --angle 0").any(groove => groove.size > 9)
  })
}

test "a round rock gets one pass for each ring, with 200 corners or with 720" with scenarios {
  set_time_limit(120s)
  rock = samples.round_rock(Point { x: 3000, y: 2000 }, 500, each(200, 720))
  source = yard(["{rock.corners.map(corner => [corner.x, corner.y])}"])
  with_tool(() => {
    (summary, _) = saved_plan(source, "--seed 1 --lines straight --angle 0 --rings 3")
    expect summary == "seed 1: 23 passes, all finished\n"
  })
}

test "a rock in the open has its rings first, though another's cover the gate" with scenarios {
  source = rectangular(12_000, 6000, gate: (1000, 6000), rocks: [
    "[[1500, 5300], [2000, 5200], [2100, 5700], [1600, 5800]]",
    "[[7700, 2700], [8400, 2600], [8500, 3200], [7900, 3400]]",
  ])
  with_tool(() => {
    (summary, _) = saved_plan(source, "{straight} --rings 3")
    expect summary == "seed 1: 35 passes, all finished\n"
    lines =
      run_command("garden.json {straight} --rings 3 --steps").stdout.lines().map(line => copy line)
    for ring in 1..=3 {
      expect lines[ring].starts_with("{ring}. ring {ring} of rock 2 ")
    }
  })
}

test "the route keeps out of a dividing wall that ends beside the gate" with scenarios {
  with_tool(() => {
    (summary, seen) = saved_plan(divided_yard(gate_x: 2600), "--seed 4")
    expect summary.starts_with("seed 4: ")
    expect seen.tracks.any(track => track[0].x > 3050.0)
    for spot in keeper.wall_crossings(seen) {
      expect spot.y.is_near(4000.0, 0.01) and 1850.0 <= spot.x <= 2950.0
    }
  })
}

test "if a rock shuts the whole gateway, she doesn't go in by the next wall" with scenarios {
  with_tool(() => {
    (summary, seen) = saved_plan(shut_yard(), "--seed 1 --lines straight --angle 0")
    expect summary.starts_with("seed 1: 0 passes")
    expect keeper.wall_crossings(seen).is_empty()
    expect seen.way_out.all(spot => spot.y > 4020.0 and 2050.0 < spot.x < 2950.0)
  })
}

test "a pass goes on along only one side of a dividing wall or a narrow rock" with scenarios {
  with_tool(() => {
    (source, top, bottom) =
      each((yard_with_thin_wall(), 2400, 3900), (yard_with_thin_rock(), 1400, 2600))
    (_, seen) = saved_plan(source, "--seed 1 --angle 90 --lines straight --rings 0")
    for y in top..=bottom by 70 {
      beside = seen.passes.flat_map(pass => columns_at(pass, F64(y)))
      expect beside.has(2840.0) != beside.has(3160.0)
    }
  })
}

test "the strip that's given up beside a thin wall or rock is marked" with scenarios {
  with_tool(() => {
    (source, top, bottom) =
      each((yard_with_thin_wall(), 2550, 3900), (yard_with_thin_rock(), 1550, 2450))
    (summary, seen) = saved_plan(source, "--seed 1 --angle 90 --lines straight --rings 0")
    expect summary.ends_with(" m² unfinished\n")
    for y in top..=bottom by 70 {
      is_left_raked = seen.passes.any(pass => columns_at(pass, F64(y)).has(2840.0))
      (raked, bare) = if is_left_raked { (2890.0, 3110.0) } else { (3110.0, 2890.0) }
      expect seen.meanings_at(vec2(bare, F64(y))) == ["unfinished: too tight for the rake"]
      expect seen.meanings_at(vec2(raked, F64(y))).is_empty()
    }
  })
}
