// Pulling every ground line the same way, with --one-way.
import server/scenarios { run_command }
import ./gardens { middle_rock, rectangular, row_of_rocks, strip, tall_garden, yard }
import ../drawing { read_drawing }
import ../main { option_refusal, saved_plan, straight, with_tool }

// The lines of a one-way list, whose summary goes to standard error too.
fn one_way_list(source: Str, options: Str) -> List<Text> {
  run = run_command("- {options} --one-way --steps", input: source)
  expect run.exit_code == 0 and run.stderr == "{run.stdout.lines()[0]}\n"
  run.stdout.lines().map(line => copy line)
}

test "with --one-way, she pulls every line the way that the angle points" with scenarios {
  with_tool(() => {
    expect one_way_list(strip(gate: (5600, 1200)), straight) == [
      "seed 1: 3 passes, all finished",
      "1. line from (240, 200) heading 0° to (5760, 200), 5.92 m",
      "2. line from (240, 600) heading 0° to (5760, 600), 5.92 m",
      "3. line from (240, 1000) heading 0° to (5760, 1000), 5.92 m",
      "total 17.76 m",
    ]

    source = strip(gate: (400, 0))
    expect one_way_list(source, "--seed 1 --lines straight --angle 180") == [
      "seed 1: 3 passes, all finished",
      "1. line from (5760, 1000) heading 180° to (240, 1000), 5.92 m",
      "2. line from (5760, 600) heading 180° to (240, 600), 5.92 m",
      "3. line from (5760, 200) heading 180° to (240, 200), 5.92 m",
      "total 17.76 m",
    ]
  })
}

test "with --one-way at -90 or 270, she pulls up the picture" with scenarios {
  with_tool(() => {
    options = "--seed 2 --lines straight --angle {each(-90, 270)}"
    expect one_way_list(tall_garden(-600), options) == [
      "seed 2: 6 passes, all finished",
      "1. line from (-1800, 1720) heading 270° to (-1800, -720), 2.90 m",
      "2. line from (-1400, 1720) heading 270° to (-1400, -720), 2.90 m",
      "3. line from (-1000, 1720) heading 270° to (-1000, -720), 2.90 m",
      "4. line from (-600, 1720) heading 270° to (-600, -720), 2.90 m",
      "5. line from (-200, 1720) heading 270° to (-200, -720), 2.90 m",
      "6. line from (200, 1720) heading 270° to (200, -720), 2.90 m",
      "total 17.40 m",
    ]
  })
}

test "a stage is a stage of the one-way plan, with straight lines or wavy" with scenarios {
  with_tool(() => {
    options = "--seed 2 --lines straight --angle 90 --passes 5-99"
    expect one_way_list(tall_garden(1500), options) == [
      "seed 2: 6 passes, all finished",
      "5. line from (-200, -720) heading 90° to (-200, 1720), 2.90 m",
      "6. line from (200, -720) heading 90° to (200, 1720), 2.90 m",
      "total 5.80 m",
    ]

    source = strip(gate: (400, 0))
    expect one_way_list(source, "--seed 1 --lines wavy --angle 180 --passes 2") == [
      "seed 1: 3 passes, all finished",
      "2. line from (5800, 596) heading 175° via (1080, 608) to (200, 614), 5.93 m",
      "total 5.93 m",
    ]
  })
}

test "a one-way picture's lines all point one way, and a bare one has the same" with scenarios {
  source = yard([middle_rock], gate: (6000, 2000))
  options = "{straight} --rings 2 --one-way"
  with_tool(() => {
    (summary, seen) = saved_plan(source, options)
    expect summary == "seed 1: 18 passes, all finished\n"
    expect one_way_list(source, "{straight} --rings 2")[1..3].all(line => line.contains(" ring "))
    expect seen.badges[2..].all(badge => badge.arrow.x > 0.0 and badge.arrow.y == 0.0)
    expect read_drawing(run_command("garden.json {options} --bare").stdout).passes == seen.passes
  })
}

test "pulled away from the gate, a lone line is raked in pieces from its far end" with scenarios {
  with_tool(() => {
    expect one_way_list(rectangular(4000, 400, gate: (0, 200)), straight) == [
      "seed 1: 5 passes, all finished",
      "1. line from (3760, 200) heading 0° to (3760, 200), 0.40 m",
      "2. line from (2960, 200) heading 0° to (3360, 200), 0.80 m",
      "3. line from (2080, 200) heading 0° to (2560, 200), 0.88 m",
      "4. line from (1160, 200) heading 0° to (1680, 200), 0.92 m",
      "5. line from (240, 200) heading 0° to (760, 200), 0.92 m",
      "total 3.92 m",
    ]
  })
}

test "pulled one way, a row of rocks takes at most two more passes than to and fro" with scenarios {
  set_time_limit(120s)
  source = row_of_rocks(each(1..=7), each(false, true))
  with_tool(() => {
    to_and_fro = run_command("- {straight} --rings 2 --steps", input: source).stdout
    one_way = one_way_list(source, "{straight} --rings 2")
    expect one_way[0].ends_with(" passes, all finished")
    expect one_way.size <= to_and_fro.lines().size + 2
  })
}

test "pulled one way, a row of five rocks is finished in 47 passes" with scenarios {
  with_tool(() => {
    (summary, _) = saved_plan(row_of_rocks(5, false), "{straight} --rings 2 --one-way")
    expect summary == "seed 1: 47 passes, all finished\n"
  })
}

test "--one-way needs an angle, and the help says what it's for" with scenarios {
  with_tool(() => {
    expect option_refusal("--seed 1 --lines straight --one-way").contains("needs --angle")
    expect run_command("--help").stdout.lines().any(line => {
      line.contains("--one-way") and line.contains("pull every ground line")
    })
  })
}
