// Working in stages, with --passes.
import server/scenarios { CommandResult, read_file, run_command }
import ./gardens { middle_rock, shut_yard, strip, yard }
import ../drawing { read_drawing }
import ../garden { Rake }
import ../keeper
import ../main { option_refusal, refusal, straight, wavy, with_tool }

test "a stage's picture has the grooves so far, and its own numbers and route" with scenarios {
  with_tool(() => {
    run = run_command("- {wavy} --passes 3-10 -o plan.svg", input: yard([middle_rock]))
    expect run == CommandResult { stderr: "seed 1: 19 passes, all finished\n" }
    seen = read_drawing(read_file("plan.svg") else panic("the picture was saved"))
    expect seen.passes.size == 10
    expect seen.badges.map(badge => badge.number) == [3, 4, 5, 6, 7, 8, 9, 10]
    expect seen.key.values().any(meaning => meaning.starts_with("passes 3-10 of 19"))
    keeper.expect_workable_stage(seen, Rake { width: 400 })
  })
}

test "a stage may be one pass, or run past the last" with scenarios {
  with_tool(() => {
    (short, full) = each(("2", "2-2"), ("2-99", "2-3"))
    run = run_command("- {straight} --passes {short}", input: strip())
    expect run.stdout.contains("passes {full} of 3")
    expect run == run_command("- {straight} --passes {full}", input: strip())
  })
}

test "a stage of every pass is still drawn as a stage, and the whole plan isn't" with scenarios {
  with_tool(() => {
    expect run_command("- {straight} --passes 1-3", input: strip()).stdout.contains("in this stage")
    expect not run_command("- {straight}", input: strip()).stdout.contains("in this stage")
  })
}

test "the last stage leaves the bare garden as the whole plan does" with scenarios {
  with_tool(() => {
    expect run_command("yard --seed 1 --bare --passes 4-999") == run_command("yard --seed 1 --bare")
  })
}

test "a stage needs a seed" with scenarios {
  with_tool(() => {
    expect option_refusal("--lines straight --angle 0 --passes 1-2").contains("needs --seed")
  })
}

test "a range that's malformed, has a 0 or runs backward is refused" with scenarios {
  with_tool(() => {
    for range in [
      "", "x", "1-", "-2", "1-2-3", "1--2", "+1", "1.5", "1,2", "0", "0-2", "1-0", "3-2",
    ] {
      expect option_refusal("{straight} --passes={range}").contains("A or A-B")
    }
  })
}

test "a stage that starts past the last pass is refused, with the count" with scenarios {
  with_tool(() => {
    expect option_refusal("{straight} --passes {each("4-6", "4", "9".repeat(30))}")
      == "rake: --passes starts past the end of the plan, which has 3 passes\n"
    expect refusal(shut_yard(), "{straight} --passes 1", exit_code: 2).ends_with(" 0 passes\n")
  })
}
