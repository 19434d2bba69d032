// Runs the real main on a simulated machine. These are the tests of its files, exit codes and
// seeds. Those in command/ have the other subjects, and share the helpers here.
import server/scenarios { CommandResult, read_file, run_command, write_file }
import ./command/gardens { small_yard, strip }
import ./drawing { Drawing, read_drawing }
import ./keeper

pub const straight = "--seed 1 --lines straight --angle 0"
pub const wavy = "--seed 1 --lines wavy --angle 0 --rings 2"

pub fn with_tool(scene: fn()) {
  scenarios.run(main, autostart: false, files: [("yard", small_yard())], scene)
}

// Plans the garden as the keeper would, and returns what she's told and the picture that she gets.
pub fn saved_plan(source: Str, options: Str) -> (Text, Drawing) {
  write_file("garden.json", source)
  run = run_command("garden.json {options} -o plan.svg")
  expect run.exit_code == 0 and run.stdout == ""
  seen = read_drawing(read_file("plan.svg") else panic("the picture was saved"))
  keeper.expect_workable(seen, garden.parse(source).rake)
  (run.stderr, seen)
}

// The message for a run that's refused with this code. Nothing is printed or saved.
pub fn refusal(source: Str, options: Str, exit_code: Int) -> Text {
  write_file("plan.svg", "yesterday's plan")
  run = run_command("- {options} -o plan.svg", input: source)
  expect run.exit_code == exit_code and run.stdout == ""
  expect read_file("plan.svg") == "yesterday's plan"
  expect run_command("- {options}", input: source) == run
  run.stderr
}

// A garden gets the same message whether or not she chooses the lines.
pub fn garden_refusal(source: Str) -> Text {
  message = refusal(source, straight, exit_code: 1)
  expect refusal(source, "--seed 1", exit_code: 1) == message
  message
}

pub fn option_refusal(options: Str) -> Text { refusal(strip(), options, exit_code: 2) }

test "the picture is printed or saved, from a file or standard input" with scenarios {
  with_tool(() => {
    printed = run_command("yard --seed 1")
    expect printed.exit_code == 0 and printed.stdout.starts_with("<svg ")
    expect run_command("- --seed 1", input: small_yard()) == printed
    expect run_command("yard --seed 1 -o yard.svg") == CommandResult { stderr: printed.stderr }
    expect read_file("yard.svg") == printed.stdout
  })
}

test "each kind of failure has its exit code" with scenarios {
  with_tool(() => {
    expect run_command("-", input: small_yard("[[1700, 1200], [2300, 1200]]")) == CommandResult {
      exit_code: 1,
      stderr: "rake: rock 1 needs at least three different corners\n",
    }

    expect run_command("x")
      == CommandResult { exit_code: 2, stderr: "rake: \"x\": no such file or folder\n" }
    expect run_command("yard -o missing/yard.svg").exit_code == 3
  })
}

test "the picture never replaces the garden's file" with scenarios {
  with_tool(() => {
    expect run_command("yard -o ./yard").exit_code == 2
    expect read_file("yard") == small_yard()
  })
}

test "--out is refused if it's another name for the garden's file" with scenarios {
  with_tool(() => {
    write_file("garden.json", strip())
    expect run_command("garden.json --seed 1 -o ./garden.json") == CommandResult {
      exit_code: 2,
      stderr: "rake: --out would overwrite the garden's own file\n",
    }

    expect read_file("garden.json") == strip()
  })
}

test "another seed gives another picture" with scenarios {
  with_tool(() => {
    expect run_command("yard --seed 1 --lines wavy").stdout
      != run_command("yard --seed 2 --lines wavy").stdout
  })
}

test "a fresh pattern can be made again from the seed that's reported" with scenarios {
  with_tool(() => {
    fresh = run_command("yard")
    expect run_command("yard --{fresh.stderr.cut(':').0}") == fresh
  })
}

test "each run without a seed gets a fresh one" with scenarios {
  with_tool(() => {
    expect Set.of(List.filled_by(3, _ => run_command("yard --bare").stderr)).size == 3
  })
}
