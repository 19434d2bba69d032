// rake GARDEN [OPTIONS]
import cli
import io
import system
import ./garden
import ./pattern
import ./picture
import ./plan
import ./stage { Stage }
import ./steps

// Plans a raked pattern for a gravel garden, and draws it as SVG.
data Options {
  garden: cli.FileOrDash,  // the garden as JSON, or - for standard input
  out: cli.File?,          // where to save the picture or the list, in place of printing it
  seed: u32?,              // which pattern to make, in place of a fresh one
  rings: u8?,              // how many rings each rock gets
  lines: pattern.Lines?,   // the shape of the ground lines
  angle: pattern.Angle?,   // their direction, in degrees clockwise from the x axis
  one_way: Bool,           // pull every ground line the way that --angle points, not to and fro
  bare: Bool,              // draw only the raked garden, with no numbers, route or marks
  passes: stage.Range?,    // show only this stage of the plan, such as 11-20 or 7
  steps: Bool,             // list the passes in words, in place of the picture
}
  where passes is none or seed is not none,
    "--passes needs --seed, or each stage would be of another plan",
    not one_way or angle is not none, "--one-way needs --angle, to say which way to pull",
    not (steps and bare), "--steps gives no picture, so it can't go with --bare"

Options is cli.Cli {
  garden as "GARDEN", out as "-o --out", lines as "--lines", passes as "--passes A-B"
}

// The ways that a run can fail. Each one holds the message for the user.
type Failure = invalid_garden(Text) | cannot_start(Text) | write_failed(Text)

fn read_source(options: Options) -> List<u8> {
  if options.garden.path() is some(input) {
    refuse_overwrite(io.stat(input), options.out)
    return io.read(input)
  }

  redirected = io.open_stdin() else return io.read_stdin()
  refuse_overwrite(redirected.stat(), options.out)
  redirected.read_all()
}

fn refuse_overwrite(input: io.Stat?, out: cli.File?) {
  if input is some(source)
      and out is some(file)
      and io.stat(file.path()) is some(target)
      and source.is_same_file(target) {
    fail Failure.cannot_start("--out would overwrite the garden's own file")
  }
}

fn stage_to_show(site: garden.Garden, work: plan.Plan, passes: stage.Range?) -> Stage {
  range = passes else return Stage.all_of(work)
  stage.make(site, work, range) catch stage.PastTheEnd {} {
    count = work.passes.size.with_noun("pass", "passes")
    fail Failure.cannot_start("--passes starts past the end of the plan, which has {count}")
  }
}

fn run(options: Options) {
  source = read_source(options) catch io.Error(e) { fail Failure.cannot_start("{e}") }
  site = garden.parse(source) catch e { fail Failure.invalid_garden(e.message) }
  seed = options.seed else u32(Random.below(1_000_000))
  design = pattern.choose(site, pattern.Wishes {
    seed,
    rings: options.rings,
    lines: options.lines,
    angle: options.angle,
    is_one_way: options.one_way,
  })

  work = plan.make(site, design) catch e { fail Failure.invalid_garden(e.message) }
  summary = "seed {seed}: {work.summary()}"
  shown = stage_to_show(site, work, options.passes)
  sheet = if options.steps {
    steps.list(site, shown, summary)
  } else if options.bare {
    picture.draw_bare(site, shown, summary)
  } else {
    picture.draw(site, work, shown, summary)
  }

  io.save_or_print(options.out?.path(), add => add(sheet)) catch e {
    fail Failure.write_failed("{e}")
  }

  io.print_error(summary)
}

// Prints the message on standard error, with any control characters escaped, and returns the code.
fn report_error(exit_code: u8, message: Str) -> u8 {
  io.report(exit_code, "rake: {system.unquoted_line(message)}")
}

fn main() -> u8 {
  options = cli.read<Options>("rake") catch e { return cli.report(e) }
  run(options) catch failure {
    return match failure {
      :invalid_garden(message) => report_error(1, message)
      :cannot_start(message) => report_error(2, message)
      :write_failed(message) => report_error(3, message)
    }
  }

  0
}
