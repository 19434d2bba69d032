import ./geometry { Outline }
import ./pattern { Wishes }
import ./plan
import ./samples { rectangle, yard }

// The square meters that are too tight to rake, and those that she couldn't walk out from.
fn areas(rocks: List<Outline>) -> List<Text> {
  garden = yard(rocks)
  work = plan.make(garden, pattern.choose(garden, Wishes {
    seed: 1,
    rings: 0,
    lines: :straight,
    angle: 0,
  }))

  Reason.all.map(reason => {
    square_meters(work.grid, work.unfinished.filter(patch => patch.reason == reason)).to_fixed(2)
  })
}

test "an empty yard is finished" { expect areas([]) == ["0.00", "0.00"] }

test "ground that a rock cuts off has no way out" {
  expect areas([rectangle(-100, 1600, 6100, 2000)]) == ["0.00", "9.60"]
}

test "a strip that's narrower than the rake is too tight" {
  expect areas([rectangle(-100, 300, 6100, 800)]) == ["1.80", "0.00"]
}
