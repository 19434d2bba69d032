// Which gardens the command accepts, and what it says of the others.
import server/scenarios { CommandResult, run_command }
import ./gardens { garden_file, notched_boundary, rectangular, yard }
import ../main { garden_refusal, saved_plan, straight, with_tool }

test "a garden that's given in meters by mistake is refused" with scenarios {
  with_tool(() => {
    (width, height) = each((6, 4), (14, 8), (3, 2))
    expect garden_refusal(rectangular(width, height, gate: (width / 6, height)))
      .contains("millimeters")
  })
}

test "a garden that's over either limit on size is refused" with scenarios {
  with_tool(() => {
    (width, height, gate_x, tines, limit) = each(
      (4000, 200_001, 666, 4, "500 rake widths"),
      (50_001, 4000, 1000, 20, "2,500 tine spacings"),
    )
    rake = "\{\"width\": 400, \"tines\": {tines}}"
    message = garden_refusal(rectangular(width, height, gate: (gate_x, height), rake: rake))
    expect message.contains("too large") and message.contains(limit)
  })
}

test "a garden that's exactly at both limits on size is planned" with scenarios {
  set_time_limit(120s)
  with_tool(() => {
    source = rectangular(200_000, 4000, gate: (1000, 4000))
    run = run_command("- {straight} -o plan.svg", input: source)
    expect run == CommandResult { stderr: "seed 1: 10 passes, all finished\n" }
  })
}

test "the first rock that's over the garden's size outside it is refused" with scenarios {
  with_tool(() => {
    at_limit = "[[11500, -6000], [12000, -6000], [12000, -5500]]"
    allowed = yard([at_limit, "[[-6000, 9500], [-5500, 10000], [-6000, 10000]]"])
    expect saved_plan(allowed, straight).0 == "seed 1: 10 passes, all finished\n"

    mistyped = yard([
      at_limit,
      "[[2700, 9500], [3200, 9500], [3000, 10001]]",
      "[[900000, 900000], [900500, 900000], [900500, 900500]]",
    ])
    expect garden_refusal(mistyped).starts_with("rake: rock 2 is too far outside")
  })
}

test "a rock that crosses itself is named before an earlier one that strays" with scenarios {
  source = yard([
    "[[900000, 900000], [900500, 900000], [900500, 900500]]",
    "[[2000, 1000], [3000, 2000], [3000, 1000], [2000, 2000]]",
  ])
  with_tool(() => {
    expect garden_refusal(source).contains("rock 2 crosses or touches itself")
  })
}

test "a gate may be given a rake's width from the boundary, and no farther" with scenarios {
  with_tool(() => {
    run = run_command("- {straight} --steps", input: rectangular(6000, 1300, gate: (1000, 1700)))
    expect run.exit_code == 0 and run.stderr == "seed 1: 3 passes, all finished\n"
    expect run.stdout.lines() == [
      "seed 1: 3 passes, all finished",
      "1. line from (5760, 200) heading 180° to (240, 200), 5.92 m",
      "2. line from (240, 650) heading 0° to (5760, 650), 5.92 m",
      "3. line from (5760, 1100) heading 180° to (240, 1100), 5.92 m",
      "total 17.76 m",
    ]

    expect garden_refusal(rectangular(6000, 1300, gate: (1000, 1701)))
      .contains("within a rake's width of the boundary")
  })
}

test "a gate with a rock right outside it is refused" with scenarios {
  rock = "[[2500, 3900], [3500, 3900], [3500, 4500], [2500, 4500]]"
  with_tool(() => {
    expect garden_refusal(yard([rock], gate: (3000, 4000)))
      .contains("no room to stand outside the gate")
  })
}

test "a yard is refused if its walls alone keep her out" with scenarios {
  source = each(
    garden_file(notched_boundary(900, 1100, y: 4001), gate: (1000, 4001)),
    garden_file("[[0, 0], [6000, 0], [6000, 3400]]", gate: (0, 0)),
  )
  with_tool(() => {
    message = garden_refusal(source)
    expect ["too narrow", "moving the gate", "straightening the wall"].all(
      part => message.contains(part)
    )
    expect run_command("- {straight} {each("--steps", "--one-way", "--passes 1")}", input: source)
      == CommandResult { exit_code: 1, stderr: message }
  })
}
