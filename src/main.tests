// These tests run the real main on a simulated machine.
import vectors { vec2 }
import server/scenarios { CommandResult, read_file, run_command, write_file }
import ./command/gardens {
  divided_yard, garden_file, middle_rock, notched_boundary, rectangular, row_of_rocks, shut_yard,
  small_yard, strip, tall_garden, yard, yard_with_thin_rock, yard_with_thin_wall,
}
import ./drawing { Drawing, Line, read_drawing }
import ./garden { Rake }
import ./geometry { Point }
import ./keeper
import ./samples

const courtyard: Str = embed "../gardens/courtyard.json"

fn with_tool(scene: fn()) {
  scenarios.run(main, autostart: false, files: [("yard", small_yard())], scene)
}

test "the picture is printed or saved, from a file or standard input" with scenarios {
  with_tool(() => {
    printed = run_command("yard --seed 1")
    expect printed.exit_code == 0 and printed.stdout.starts_with("<svg ")
    expect run_command("- --seed 1", input: small_yard()) == printed
    expect run_command("yard --seed 1 -o yard.svg") == CommandResult { stderr: printed.stderr }
    expect read_file("yard.svg") == printed.stdout
  })
}

test "each kind of failure has its exit code" with scenarios {
  with_tool(() => {
    expect run_command("-", input: small_yard("[[1700, 1200], [2300, 1200]]")) == CommandResult {
      exit_code: 1,
      stderr: "rake: rock 1 needs at least three different corners\n",
    }

    expect run_command("x")
      == CommandResult { exit_code: 2, stderr: "rake: \"x\": no such file or folder\n" }
    expect run_command("yard -o missing/yard.svg").exit_code == 3
  })
}

test "the picture never replaces the garden's file" with scenarios {
  with_tool(() => {
    expect run_command("yard -o ./yard").exit_code == 2
    expect read_file("yard") == small_yard()
  })
}

test "another seed gives another picture" with scenarios {
  with_tool(() => {
    expect run_command("yard --seed 1 --lines wavy").stdout
      != run_command("yard --seed 2 --lines wavy").stdout
  })
}

test "the picture has a number, and a groove for each tine, for every pass" with scenarios {
  with_tool(() => {
    run = run_command("yard --seed 1 --rings 1 --lines straight --angle 90")
    expect run.stderr == "seed 1: 15 passes, all finished\n"
    groups = run.stdout.lines().filter(line => line.starts_with("<g id='pass-"))
    expect groups.size == 15 and groups.all(group => group.count("<path ") == 4)
    for pass in 1..=15 { expect run.stdout.count(">{pass}</text>") == 1 }
    expect run.stdout.contains(`id="way-out"`)
  })
}

test "unfinished ground is marked, unless the picture is bare" with scenarios {
  divided = small_yard("[[-500, 1200], [4500, 1200], [2000, 1700]]")
  with_tool(() => {
    full = run_command("- --seed 1", input: divided)
    expect full.stdout.contains("no_way_out") and full.stderr.ends_with(" m² unfinished\n")

    bare = run_command("- --seed 1 --bare", input: divided)
    expect bare.stderr == full.stderr and bare.stdout.contains("pass-1")
    expect not bare.stdout.contains(each("no_way_out", "<text", "route"))
  })
}

test "a fresh pattern can be made again from the seed that's reported" with scenarios {
  with_tool(() => {
    fresh = run_command("yard")
    expect run_command("yard --{fresh.stderr.cut(':').0}") == fresh
  })
}

test "she gets a picture of the garden in her file, which she can work from" with scenarios {
  set_time_limit(120s)
  with_tool(() => {
    seen = read_drawing(run_command("- --seed {each(1, 4)}", input: courtyard).stdout)
    expect seen.wall.size == 6 and seen.wall[2] == vec2(9600.0, 3800.0)
    expect seen.rocks.map(rock => rock.size) == [8, 5, 5, 7]
    expect seen.rocks[3].has(vec2(7900.0, -200.0))
    expect seen.gateway.center == vec2(0.0, 6000.0)
    keeper.expect_workable(seen, Rake { width: 300, tines: 4 })
  })
}

fn grooves(options: Str) -> List<Line> {
  read_drawing(run_command("yard {options}").stdout).passes.flat_map(pass => pass)
}

test "the lines have the shape and direction that she asks for, whatever the seed" with scenarios {
  with_tool(() => {
    seed = each(0..4)
    diagonals = grooves("--seed {seed} --rings 0 --lines straight --angle 45")
    expect diagonals.size > 20
    for groove in diagonals {
      span = groove[groove.size - 1] - groove[0]
      expect groove.size == 2 and span.x.is_near(span.y, 2.0)
    }

    expect grooves("--seed {seed} --rings 0 --lines wavy --angle 0").any(groove => groove.size > 9)
  })
}

test "each run without a seed gets a fresh one" with scenarios {
  with_tool(() => {
    expect Set.of(List.filled_by(3, _ => run_command("yard --bare").stderr)).size == 3
  })
}

test "the summary gives all of the unfinished area" with scenarios {
  // The rock cuts off 4 by 1.2 meters.
  divided = small_yard("[[-9, 1200], [4009, 1200], [4009, 1400], [-9, 1400]]")
  with_tool(() => {
    run = run_command("- --seed 1 --rings 0 --lines straight --angle 90", input: divided)
    expect run.stderr == "seed 1: 10 passes, about 4.80 m² unfinished\n"
  })
}

// Plans the garden as the keeper would, and returns what she's told and the picture that she gets.
fn saved_plan(source: Str, options: Str) -> (Text, Drawing) {
  write_file("garden.json", source)
  run = run_command("garden.json {options} -o plan.svg")
  expect run.exit_code == 0 and run.stdout == ""
  seen = read_drawing(read_file("plan.svg") else panic("the picture was saved"))
  keeper.expect_workable(seen, garden.parse(source).rake)
  (run.stderr, seen)
}

test "the route keeps out of a dividing wall that ends beside the gate" with scenarios {
  with_tool(() => {
    (summary, seen) = saved_plan(divided_yard(gate_x: 2600), "--seed 4")
    expect summary.starts_with("seed 4: ")
    expect seen.tracks.any(track => track[0].x > 3050.0)
    for spot in keeper.wall_crossings(seen) {
      expect spot.y.is_near(4000.0, 0.01) and 1850.0 <= spot.x <= 2950.0
    }
  })
}

test "if a rock shuts the whole gateway, she doesn't go in by the next wall" with scenarios {
  with_tool(() => {
    (summary, seen) = saved_plan(shut_yard(), "--seed 1 --lines straight --angle 0")
    expect summary.starts_with("seed 1: 0 passes")
    expect keeper.wall_crossings(seen).is_empty()
    expect seen.way_out.all(spot => spot.y > 4020.0 and 2050.0 < spot.x < 2950.0)
  })
}

// The message for a run that's refused with this code. Nothing is printed or saved.
fn refusal(source: Str, options: Str, exit_code: Int) -> Text {
  write_file("plan.svg", "yesterday's plan")
  run = run_command("- {options} -o plan.svg", input: source)
  expect run.exit_code == exit_code and run.stdout == ""
  expect read_file("plan.svg") == "yesterday's plan"
  expect run_command("- {options}", input: source) == run
  run.stderr
}

// A garden gets the same message whether or not she chooses the lines.
fn garden_refusal(source: Str) -> Text {
  message = refusal(source, straight, exit_code: 1)
  expect refusal(source, "--seed 1", exit_code: 1) == message
  message
}

fn option_refusal(options: Str) -> Text { refusal(strip(), options, exit_code: 2) }

test "a garden that's given in meters by mistake is refused" with scenarios {
  with_tool(() => {
    (width, height) = each((6, 4), (14, 8), (3, 2))
    expect garden_refusal(rectangular(width, height, gate: (width / 6, height)))
      .contains("millimeters")
  })
}

test "a garden that's over either limit is refused" with scenarios {
  with_tool(() => {
    (source, limit) = each(
      (
        rectangular(4000, 200_001, (666, 200_001), rake: `{"width": 400, "tines": 4}`),
        "500 rake widths",
      ),
      (
        rectangular(50_001, 4000, (1000, 4000), rake: `{"width": 400, "tines": 20}`),
        "2,500 tine spacings",
      ),
    )
    message = garden_refusal(source)
    expect message.contains("too large") and message.contains(limit)
  })
}

test "one that's exactly at both limits is planned" with scenarios {
  set_time_limit(120s)
  with_tool(() => {
    source = rectangular(200_000, 4000, gate: (1000, 4000))
    run = run_command("- --seed 1 --lines straight --angle 0 -o plan.svg", input: source)
    expect run == CommandResult { stderr: "seed 1: 10 passes, all finished\n" }
  })
}

test "a tray with a little marked ground isn't said to have 0.00 m² unfinished" with scenarios {
  rock = "[[130, 80], [170, 75], [175, 110], [140, 120]]"
  tray = rectangular(300, 200, gate: (50, 200), rocks: [rock], rake: `{"width": 40, "tines": 4}`)
  with_tool(() => {
    (summary, seen) = saved_plan(tray, "--seed 1 --angle 30")
    expect summary == "seed 1: 10 passes, under 0.01 m² unfinished\n" and not seen.marks.is_empty()

    // It's in the picture's title and its key.
    expect read_file("plan.svg")?.count(summary.trim()) == 2
  })
}

test "a round rock gets one pass for each ring, with 200 corners or with 720" with scenarios {
  set_time_limit(120s)
  rock = samples.round_rock(Point { x: 3000, y: 2000 }, 500, each(200, 720))
  source = yard(["{rock.corners.map(corner => [corner.x, corner.y])}"])
  with_tool(() => {
    (summary, _) = saved_plan(source, "--seed 1 --lines straight --angle 0 --rings 3")
    expect summary == "seed 1: 23 passes, all finished\n"
  })
}

const straight = "--seed 1 --lines straight --angle 0"
const wavy = "--seed 1 --lines wavy --angle 0 --rings 2"

test "a stage's picture has the grooves so far, and its own numbers and route" with scenarios {
  with_tool(() => {
    run = run_command("- {wavy} --passes 3-10 -o plan.svg", input: yard([middle_rock]))
    expect run == CommandResult { stderr: "seed 1: 19 passes, all finished\n" }
    seen = read_drawing(read_file("plan.svg") else panic("the picture was saved"))
    expect seen.passes.size == 10
    expect seen.badges.map(badge => badge.number) == [3, 4, 5, 6, 7, 8, 9, 10]
    expect seen.key.values().any(meaning => meaning.starts_with("passes 3-10 of 19"))
    keeper.expect_workable_stage(seen, Rake { width: 400 })
  })
}

test "a stage may be one pass, or run past the last" with scenarios {
  with_tool(() => {
    (short, full) = each(("2", "2-2"), ("2-99", "2-3"))
    run = run_command("- {straight} --passes {short}", input: strip())
    expect run.stdout.contains("passes {full} of 3")
    expect run == run_command("- {straight} --passes {full}", input: strip())
  })
}

test "the last stage leaves the bare garden as the whole plan does" with scenarios {
  with_tool(() => {
    expect run_command("yard --seed 1 --bare --passes 4-999") == run_command("yard --seed 1 --bare")
  })
}

test "a stage needs a seed" with scenarios {
  with_tool(() => {
    expect option_refusal("--lines straight --angle 0 --passes 1-2").contains("needs --seed")
  })
}

test "a range that's malformed, has a 0 or runs backward is refused" with scenarios {
  with_tool(() => {
    for range in [
      "", "x", "1-", "-2", "1-2-3", "1--2", "+1", "1.5", "1,2", "0", "0-2", "1-0", "3-2",
    ] {
      expect option_refusal("{straight} --passes={range}").contains("A or A-B")
    }
  })
}

test "a stage that starts past the last pass is refused, with the count" with scenarios {
  with_tool(() => {
    expect option_refusal("{straight} --passes {each("4-6", "4", "9".repeat(30))}")
      == "rake: --passes starts past the end of the plan, which has 3 passes\n"
    expect refusal(shut_yard(), "{straight} --passes 1", exit_code: 2).ends_with(" 0 passes\n")
  })
}

test "the list has a line for each pass, between the summary and the total" with scenarios {
  with_tool(() => {
    expect run_command("- {straight} --steps", input: strip()) == CommandResult {
      stdout: """
        seed 1: 3 passes, all finished
        1. line from (5760, 200) heading 180° to (240, 200), 5.92 m
        2. line from (240, 600) heading 0° to (5760, 600), 5.92 m
        3. line from (5760, 1000) heading 180° to (240, 1000), 5.92 m
        total 17.76 m

        """,
      stderr: "seed 1: 3 passes, all finished\n",
    }
  })
}

test "a stage's list has only its own passes, in the file's coordinates" with scenarios {
  source = tall_garden(1500)
  with_tool(() => {
    run = run_command("- --seed 2 --lines straight --angle 90 --passes 5-99 --steps", input: source)
    expect run.exit_code == 0
      and run.stdout.lines() == [
        "seed 2: 6 passes, all finished",
        "5. line from (-200, 1720) heading 270° to (-200, -720), 2.90 m",
        "6. line from (200, -720) heading 90° to (200, 1720), 2.90 m",
        "total 5.80 m",
      ]

    expect run_command("- {wavy} --passes 19 --steps", input: yard([middle_rock])).stdout.lines()
      == [
        "seed 1: 19 passes, all finished",
        "19. line from (5760, 3800) heading 180° to (240, 3800), 5.92 m",
        "total 5.92 m",
      ]
  })
}

test "a saved list names each ring, and has pegs for the curved passes" with scenarios {
  with_tool(() => {
    run = run_command("- {wavy} --steps -o steps.txt", input: yard([middle_rock]))
    expect run == CommandResult { stderr: "seed 1: 19 passes, all finished\n" }
    text = read_file("steps.txt") else panic("the list was saved")
    lines = text.lines()
    expect lines.size == 21
    expect lines[1].starts_with("1. ring 1 of rock 1 from (2866, 1474) ")
    expect lines[2].starts_with("2. ring 2 of rock 1 from ")
    expect [1, 2, 18].all(pass => lines[pass].contains("° via ("))
    expect [3, 19].all(pass => lines[pass].contains("° to ("))
  })
}

test "a plan with no passes lists only its summary and the total" with scenarios {
  with_tool(() => {
    run = run_command("- {straight} --steps", input: shut_yard())
    expect run.exit_code == 0
    expect run.stdout == "seed 1: 0 passes, about 22.78 m² unfinished\ntotal 0.00 m\n"
  })
}

test "a list can't be bare" with scenarios {
  with_tool(() => {
    expect option_refusal("{straight} --steps --bare").contains("--bare")
  })
}

// The lines of a one-way list, whose summary goes to standard error too.
fn one_way_list(source: Str, options: Str) -> List<Text> {
  run = run_command("- {options} --one-way --steps", input: source)
  expect run.exit_code == 0 and run.stderr == "{run.stdout.lines()[0]}\n"
  run.stdout.lines().map(line => copy line)
}

test "with --one-way, she pulls every line the way that the angle points" with scenarios {
  with_tool(() => {
    expect one_way_list(strip(gate: (5600, 1200)), straight) == [
      "seed 1: 3 passes, all finished",
      "1. line from (240, 200) heading 0° to (5760, 200), 5.92 m",
      "2. line from (240, 600) heading 0° to (5760, 600), 5.92 m",
      "3. line from (240, 1000) heading 0° to (5760, 1000), 5.92 m",
      "total 17.76 m",
    ]

    source = strip(gate: (400, 0))
    expect one_way_list(source, "--seed 1 --lines straight --angle 180") == [
      "seed 1: 3 passes, all finished",
      "1. line from (5760, 1000) heading 180° to (240, 1000), 5.92 m",
      "2. line from (5760, 600) heading 180° to (240, 600), 5.92 m",
      "3. line from (5760, 200) heading 180° to (240, 200), 5.92 m",
      "total 17.76 m",
    ]
  })
}

test "at -90 or 270, she pulls up the picture" with scenarios {
  with_tool(() => {
    options = "--seed 2 --lines straight --angle {each(-90, 270)}"
    expect one_way_list(tall_garden(-600), options) == [
      "seed 2: 6 passes, all finished",
      "1. line from (-1800, 1720) heading 270° to (-1800, -720), 2.90 m",
      "2. line from (-1400, 1720) heading 270° to (-1400, -720), 2.90 m",
      "3. line from (-1000, 1720) heading 270° to (-1000, -720), 2.90 m",
      "4. line from (-600, 1720) heading 270° to (-600, -720), 2.90 m",
      "5. line from (-200, 1720) heading 270° to (-200, -720), 2.90 m",
      "6. line from (200, 1720) heading 270° to (200, -720), 2.90 m",
      "total 17.40 m",
    ]
  })
}

test "a stage is a stage of the one-way plan, with straight lines or wavy" with scenarios {
  with_tool(() => {
    options = "--seed 2 --lines straight --angle 90 --passes 5-99"
    expect one_way_list(tall_garden(1500), options) == [
      "seed 2: 6 passes, all finished",
      "5. line from (-200, -720) heading 90° to (-200, 1720), 2.90 m",
      "6. line from (200, -720) heading 90° to (200, 1720), 2.90 m",
      "total 5.80 m",
    ]

    source = strip(gate: (400, 0))
    expect one_way_list(source, "--seed 1 --lines wavy --angle 180 --passes 2") == [
      "seed 1: 3 passes, all finished",
      "2. line from (5800, 596) heading 175° via (1080, 608) to (200, 614), 5.93 m",
      "total 5.93 m",
    ]
  })
}

test "a one-way picture's lines all point one way, and a bare one has the same" with scenarios {
  source = yard([middle_rock], gate: (6000, 2000))
  options = "{straight} --rings 2 --one-way"
  with_tool(() => {
    (summary, seen) = saved_plan(source, options)
    expect summary == "seed 1: 18 passes, all finished\n"
    expect one_way_list(source, "{straight} --rings 2")[1..3].all(line => line.contains(" ring "))
    expect seen.badges[2..].all(badge => badge.arrow.x > 0.0 and badge.arrow.y == 0.0)
    expect read_drawing(run_command("garden.json {options} --bare").stdout).passes == seen.passes
  })
}

test "--one-way needs an angle, and the help says what it's for" with scenarios {
  with_tool(() => {
    expect option_refusal("--seed 1 --lines straight --one-way").contains("needs --angle")
    expect run_command("--help").stdout.lines().any(line => {
      line.contains("--one-way") and line.contains("pull every ground line")
    })
  })
}

// The x of each straight groove that runs up or down past this y.
fn columns_at(grooves: [Line], y: F64) -> List<F64> {
  grooves.filter(groove => (groove[0].y - y) * (groove[1].y - y) <= 0.0).map(groove => groove[0].x)
}

test "a pass goes on along only one side of a dividing wall or a narrow rock" with scenarios {
  with_tool(() => {
    (source, top, bottom) =
      each((yard_with_thin_wall(), 2400, 3900), (yard_with_thin_rock(), 1400, 2600))
    (_, seen) = saved_plan(source, "--seed 1 --angle 90 --lines straight --rings 0")
    for y in top..=bottom by 70 {
      beside = seen.passes.flat_map(pass => columns_at(pass, F64(y)))
      expect beside.has(2840.0) != beside.has(3160.0)
    }
  })
}

test "the strip on the other side is marked" with scenarios {
  with_tool(() => {
    (source, top, bottom) =
      each((yard_with_thin_wall(), 2550, 3900), (yard_with_thin_rock(), 1550, 2450))
    (summary, seen) = saved_plan(source, "--seed 1 --angle 90 --lines straight --rings 0")
    expect summary.ends_with(" m² unfinished\n")
    for y in top..=bottom by 70 {
      is_left_raked = seen.passes.any(pass => columns_at(pass, F64(y)).has(2840.0))
      (raked, bare) = if is_left_raked { (2890.0, 3110.0) } else { (3110.0, 2890.0) }
      expect seen.meanings_at(vec2(bare, F64(y))) == ["unfinished: too tight for the rake"]
      expect seen.meanings_at(vec2(raked, F64(y))).is_empty()
    }
  })
}

test "pulled one way, a row of rocks takes at most two more passes than to and fro" with scenarios {
  set_time_limit(120s)
  source = row_of_rocks(each(1..=7), each(false, true))
  with_tool(() => {
    to_and_fro = run_command("- {straight} --rings 2 --steps", input: source).stdout
    one_way = one_way_list(source, "{straight} --rings 2")
    expect one_way[0].ends_with(" passes, all finished")
    expect one_way.size <= to_and_fro.lines().size + 2
  })
}

test "so five of them take 47" with scenarios {
  with_tool(() => {
    (summary, _) = saved_plan(row_of_rocks(5, false), "{straight} --rings 2 --one-way")
    expect summary == "seed 1: 47 passes, all finished\n"
  })
}

test "a rock in the open has its rings first, though another's cover the gate" with scenarios {
  source = rectangular(12_000, 6000, gate: (1000, 6000), rocks: [
    "[[1500, 5300], [2000, 5200], [2100, 5700], [1600, 5800]]",
    "[[7700, 2700], [8400, 2600], [8500, 3200], [7900, 3400]]",
  ])
  with_tool(() => {
    (summary, _) = saved_plan(source, "{straight} --rings 3")
    expect summary == "seed 1: 35 passes, all finished\n"
    lines =
      run_command("garden.json {straight} --rings 3 --steps").stdout.lines().map(line => copy line)
    for ring in 1..=3 {
      expect lines[ring].starts_with("{ring}. ring {ring} of rock 2 ")
    }
  })
}

test "a yard is refused if its walls alone keep her out" with scenarios {
  source = each(
    garden_file(notched_boundary(900, 1100, y: 4001), gate: (1000, 4001)),
    garden_file("[[0, 0], [6000, 0], [6000, 3400]]", gate: (0, 0)),
  )
  with_tool(() => {
    message = garden_refusal(source)
    expect ["too narrow", "moving the gate", "straightening the wall"].all(
      part => message.contains(part)
    )
    expect run_command("- {straight} {each("--steps", "--one-way", "--passes 1")}", input: source)
      == CommandResult { exit_code: 1, stderr: message }
  })
}

test "the first rock that's over the garden's size outside it is refused" with scenarios {
  with_tool(() => {
    at_limit = "[[11500, -6000], [12000, -6000], [12000, -5500]]"
    allowed = yard([at_limit, "[[-6000, 9500], [-5500, 10000], [-6000, 10000]]"])
    expect saved_plan(allowed, straight).0 == "seed 1: 10 passes, all finished\n"

    mistyped = yard([
      at_limit,
      "[[2700, 9500], [3200, 9500], [3000, 10001]]",
      "[[900000, 900000], [900500, 900000], [900500, 900500]]",
    ])
    expect garden_refusal(mistyped).starts_with("rake: rock 2 is too far outside")
  })
}

test "a pass that she rakes from one spot is listed from there to there" with scenarios {
  source = rectangular(1600, 400, gate: (1600, 200))
  with_tool(() => {
    run = run_command("- --seed 1 --lines straight --angle 90 --steps", input: source)
    expect run.exit_code == 0 and run.stderr == "seed 1: 4 passes, all finished\n"
    expect run.stdout.lines() == [
      "seed 1: 4 passes, all finished",
      "1. line from (200, 200) heading 90° to (200, 200), 0.32 m",
      "2. line from (600, 200) heading 90° to (600, 200), 0.32 m",
      "3. line from (1000, 200) heading 90° to (1000, 200), 0.32 m",
      "4. line from (1400, 200) heading 90° to (1400, 200), 0.32 m",
      "total 1.28 m",
    ]
  })
}

test "a gate may be given a rake's width from the boundary, and no farther" with scenarios {
  with_tool(() => {
    run = run_command("- {straight} --steps", input: rectangular(6000, 1300, gate: (1000, 1700)))
    expect run.exit_code == 0 and run.stderr == "seed 1: 3 passes, all finished\n"
    expect run.stdout.lines() == [
      "seed 1: 3 passes, all finished",
      "1. line from (5760, 200) heading 180° to (240, 200), 5.92 m",
      "2. line from (240, 650) heading 0° to (5760, 650), 5.92 m",
      "3. line from (5760, 1100) heading 180° to (240, 1100), 5.92 m",
      "total 17.76 m",
    ]

    expect garden_refusal(rectangular(6000, 1300, gate: (1000, 1701)))
      .contains("within a rake's width of the boundary")
  })
}

test "the list leaves out ground that a rock cuts off, and its summary counts it" with scenarios {
  rock = "[[-100, 2400], [6100, 2400], [6100, 2800], [-100, 2800]]"
  source = rectangular(6000, 4000, gate: (400, 4000), rocks: [rock])
  with_tool(() => {
    run = run_command("- {straight} --rings 0 --steps", input: source)
    expect run.exit_code == 0 and run.stderr == "seed 1: 3 passes, about 14.40 m² unfinished\n"
    expect run.stdout.lines() == [
      "seed 1: 3 passes, about 14.40 m² unfinished",
      "1. line from (5760, 3000) heading 180° to (240, 3000), 5.92 m",
      "2. line from (240, 3400) heading 0° to (5760, 3400), 5.92 m",
      "3. line from (5760, 3800) heading 180° to (240, 3800), 5.92 m",
      "total 17.76 m",
    ]
  })
}

test "pulled away from the gate, a lone line is raked in pieces from its far end" with scenarios {
  with_tool(() => {
    expect one_way_list(rectangular(4000, 400, gate: (0, 200)), straight) == [
      "seed 1: 5 passes, all finished",
      "1. line from (3760, 200) heading 0° to (3760, 200), 0.40 m",
      "2. line from (2960, 200) heading 0° to (3360, 200), 0.80 m",
      "3. line from (2080, 200) heading 0° to (2560, 200), 0.88 m",
      "4. line from (1160, 200) heading 0° to (1680, 200), 0.92 m",
      "5. line from (240, 200) heading 0° to (760, 200), 0.92 m",
      "total 3.92 m",
    ]
  })
}

test "a gate with a rock right outside it is refused" with scenarios {
  rock = "[[2500, 3900], [3500, 3900], [3500, 4500], [2500, 4500]]"
  with_tool(() => {
    expect garden_refusal(rectangular(6000, 4000, gate: (3000, 4000), rocks: [rock]))
      .contains("no room to stand outside the gate")
  })
}

test "a rock that crosses itself is named before an earlier one that strays" with scenarios {
  source = rectangular(6000, 4000, gate: (1000, 4000), rocks: [
    "[[900000, 900000], [900500, 900000], [900500, 900500]]",
    "[[2000, 1000], [3000, 2000], [3000, 1000], [2000, 2000]]",
  ])
  with_tool(() => {
    expect garden_refusal(source).contains("rock 2 crosses or touches itself")
  })
}

test "--out is refused if it's another name for the garden's file" with scenarios {
  with_tool(() => {
    write_file("garden.json", strip())
    expect run_command("garden.json --seed 1 -o ./garden.json") == CommandResult {
      exit_code: 2,
      stderr: "rake: --out would overwrite the garden's own file\n",
    }

    expect read_file("garden.json") == strip()
  })
}
