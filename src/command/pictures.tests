// What the whole plan's picture and its summary show.
import vectors { vec2 }
import server/scenarios { read_file, run_command }
import ./gardens { rectangular, small_yard }
import ../drawing { read_drawing }
import ../garden { Rake }
import ../keeper
import ../main { saved_plan, with_tool }

const courtyard: Str = embed "../../gardens/courtyard.json"

test "she gets a picture of the garden in her file, which she can work from" with scenarios {
  set_time_limit(120s)
  with_tool(() => {
    seen = read_drawing(run_command("- --seed {each(1, 4)}", input: courtyard).stdout)
    expect seen.wall.size == 6 and seen.wall[2] == vec2(9600.0, 3800.0)
    expect seen.rocks.map(rock => rock.size) == [8, 5, 5, 7]
    expect seen.rocks[3].has(vec2(7900.0, -200.0))
    expect seen.gateway.center == vec2(0.0, 6000.0)
    keeper.expect_workable(seen, Rake { width: 300, tines: 4 })
  })
}

test "the picture has a number, and a groove for each tine, for every pass" with scenarios {
  with_tool(() => {
    run = run_command("yard --seed 1 --rings 1 --lines straight --angle 90")
    expect run.stderr == "seed 1: 15 passes, all finished\n"
    groups = run.stdout.lines().filter(line => line.starts_with("<g id='pass-"))
    expect groups.size == 15 and groups.all(group => group.count("<path ") == 4)
    for pass in 1..=15 { expect run.stdout.count(">{pass}</text>") == 1 }
    expect run.stdout.contains(`id="way-out"`)
  })
}

test "unfinished ground is marked, unless the picture is bare" with scenarios {
  divided = small_yard("[[-500, 1200], [4500, 1200], [2000, 1700]]")
  with_tool(() => {
    full = run_command("- --seed 1", input: divided)
    expect full.stdout.contains("no_way_out") and full.stderr.ends_with(" m² unfinished\n")

    bare = run_command("- --seed 1 --bare", input: divided)
    expect bare.stderr == full.stderr and bare.stdout.contains("pass-1")
    expect not bare.stdout.contains(each("no_way_out", "<text", "route"))
  })
}

test "the summary gives all of the unfinished area" with scenarios {
  // The rock cuts off 4 by 1.2 meters.
  divided = small_yard("[[-9, 1200], [4009, 1200], [4009, 1400], [-9, 1400]]")
  with_tool(() => {
    run = run_command("- --seed 1 --rings 0 --lines straight --angle 90", input: divided)
    expect run.stderr == "seed 1: 10 passes, about 4.80 m² unfinished\n"
  })
}

test "a tray with a little marked ground isn't said to have 0.00 m² unfinished" with scenarios {
  rock = "[[130, 80], [170, 75], [175, 110], [140, 120]]"
  tray = rectangular(300, 200, gate: (50, 200), rocks: [rock], rake: `{"width": 40, "tines": 4}`)
  with_tool(() => {
    (summary, seen) = saved_plan(tray, "--seed 1 --angle 30")
    expect summary == "seed 1: 10 passes, under 0.01 m² unfinished\n" and not seen.marks.is_empty()

    // It's in the picture's title and its key.
    expect read_file("plan.svg")?.count(summary.trim()) == 2
  })
}
