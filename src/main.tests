// These tests run the real main on a simulated machine.
import server/scenarios { CommandResult, read_file, run_command }

const yard = """
  \{"boundary": [[0, 0], [4000, 0], [4000, 3000], [0, 3000]],
   "rocks": [[[1700, 1200], [2300, 1200], [2000, 1700]]],
   "gate": [2000, 3000], "rake": \{"width": 400, "tines": 4}}
  """

fn with_tool(scene: fn()) {
  scenarios.run(main, autostart: false, files: [("yard", yard)], scene)
}

test "the picture is printed or saved, from a file or standard input" with scenarios {
  with_tool(() => {
    printed = run_command("yard --seed 1")
    expect printed.exit_code == 0 and printed.stdout.starts_with("<svg ")
    expect run_command("- --seed 1", input: yard) == printed
    expect run_command("yard --seed 1 -o yard.svg") == CommandResult { stderr: printed.stderr }
    expect read_file("yard.svg") == printed.stdout
  })
}

test "each kind of failure has its exit code" with scenarios {
  with_tool(() => {
    expect run_command("-", input: yard.replace(", [2000, 1700]", "")) == CommandResult {
      exit_code: 1,
      stderr: "rake: rock 1 needs at least three different corners\n",
    }

    expect run_command("x")
      == CommandResult { exit_code: 2, stderr: "rake: \"x\": no such file or folder\n" }
    expect run_command("yard -o missing/yard.svg").exit_code == 3
  })
}

test "the picture never replaces the garden's file" with scenarios {
  with_tool(() => {
    expect run_command("yard -o ./yard").exit_code == 2
    expect read_file("yard") == yard
  })
}

test "another seed gives another picture" with scenarios {
  with_tool(() => {
    expect run_command("yard --seed 1 --lines wavy").stdout
      != run_command("yard --seed 2 --lines wavy").stdout
  })
}
