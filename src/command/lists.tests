// The written list, with --steps.
import server/scenarios { CommandResult, read_file, run_command }
import ./gardens { middle_rock, rectangular, shut_yard, strip, tall_garden, yard }
import ../main { option_refusal, straight, wavy, with_tool }

test "the list has a line for each pass, between the summary and the total" with scenarios {
  with_tool(() => {
    expect run_command("- {straight} --steps", input: strip()) == CommandResult {
      stdout: """
        seed 1: 3 passes, all finished
        1. line from (5760, 200) heading 180° to (240, 200), 5.92 m
        2. line from (240, 600) heading 0° to (5760, 600), 5.92 m
        3. line from (5760, 1000) heading 180° to (240, 1000), 5.92 m
        total 17.76 m

        """,
      stderr: "seed 1: 3 passes, all finished\n",
    }
  })
}

test "a pass that she rakes from one spot is listed from there to there" with scenarios {
  source = rectangular(1600, 400, gate: (1600, 200))
  with_tool(() => {
    run = run_command("- --seed 1 --lines straight --angle 90 --steps", input: source)
    expect run.exit_code == 0 and run.stderr == "seed 1: 4 passes, all finished\n"
    expect run.stdout.lines() == [
      "seed 1: 4 passes, all finished",
      "1. line from (200, 200) heading 90° to (200, 200), 0.32 m",
      "2. line from (600, 200) heading 90° to (600, 200), 0.32 m",
      "3. line from (1000, 200) heading 90° to (1000, 200), 0.32 m",
      "4. line from (1400, 200) heading 90° to (1400, 200), 0.32 m",
      "total 1.28 m",
    ]
  })
}

test "a saved list names each ring, and has pegs for the curved passes" with scenarios {
  with_tool(() => {
    run = run_command("- {wavy} --steps -o steps.txt", input: yard([middle_rock]))
    expect run == CommandResult { stderr: "seed 1: 19 passes, all finished\n" }
    text = read_file("steps.txt") else panic("the list was saved")
    lines = text.lines()
    expect lines.size == 21
    expect lines[1].starts_with("1. ring 1 of rock 1 from (2866, 1474) ")
    expect lines[2].starts_with("2. ring 2 of rock 1 from ")
    expect [1, 2, 18].all(pass => lines[pass].contains("° via ("))
    expect [3, 19].all(pass => lines[pass].contains("° to ("))
  })
}

test "a stage's list has only its own passes, in the file's coordinates" with scenarios {
  source = tall_garden(1500)
  with_tool(() => {
    run = run_command("- --seed 2 --lines straight --angle 90 --passes 5-99 --steps", input: source)
    expect run.exit_code == 0
      and run.stdout.lines() == [
        "seed 2: 6 passes, all finished",
        "5. line from (-200, 1720) heading 270° to (-200, -720), 2.90 m",
        "6. line from (200, -720) heading 90° to (200, 1720), 2.90 m",
        "total 5.80 m",
      ]

    expect run_command("- {wavy} --passes 19 --steps", input: yard([middle_rock])).stdout.lines()
      == [
        "seed 1: 19 passes, all finished",
        "19. line from (5760, 3800) heading 180° to (240, 3800), 5.92 m",
        "total 5.92 m",
      ]
  })
}

test "the list leaves out ground that a rock cuts off, and its summary counts it" with scenarios {
  rock = "[[-100, 2400], [6100, 2400], [6100, 2800], [-100, 2800]]"
  source = yard([rock], gate: (400, 4000))
  with_tool(() => {
    run = run_command("- {straight} --rings 0 --steps", input: source)
    expect run.exit_code == 0 and run.stderr == "seed 1: 3 passes, about 14.40 m² unfinished\n"
    expect run.stdout.lines() == [
      "seed 1: 3 passes, about 14.40 m² unfinished",
      "1. line from (5760, 3000) heading 180° to (240, 3000), 5.92 m",
      "2. line from (240, 3400) heading 0° to (5760, 3400), 5.92 m",
      "3. line from (5760, 3800) heading 180° to (240, 3800), 5.92 m",
      "total 17.76 m",
    ]
  })
}

test "a plan with no passes lists only its summary and the total" with scenarios {
  with_tool(() => {
    run = run_command("- {straight} --steps", input: shut_yard())
    expect run.exit_code == 0
    expect run.stdout == "seed 1: 0 passes, about 22.78 m² unfinished\ntotal 0.00 m\n"
  })
}

test "a list can't be bare" with scenarios {
  with_tool(() => {
    expect option_refusal("{straight} --steps --bare").contains("--bare")
  })
}
