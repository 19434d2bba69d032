// Garden files, for the tests that run the whole command. An outline is given as its JSON.

const plain_rake = `{"width": 400}`
const four_tines = `{"width": 400, "tines": 4}`

pub fn garden_file(
  boundary: Str,
  gate: (Int, Int),
  rocks: [Str] = [],
  rake: Str = plain_rake,
) -> Text {
  rocks_field = if rocks.is_empty() { "" } else { ", \"rocks\": [{rocks.join(", ")}]" }
  """
    \{"boundary": {boundary}, "gate": [{gate.0}, {gate.1}], "rake": {rake}{rocks_field}}
    """
}

// Its top left is at (0, 0).
pub fn rectangular(
  width: Int,
  height: Int,
  gate: (Int, Int),
  rocks: [Str] = [],
  rake: Str = plain_rake,
) -> Text {
  garden_file("[[0, 0], [{width}, 0], [{width}, {height}], [0, {height}]]", gate, rocks, rake)
}

pub fn yard(rocks: [Str], gate: (Int, Int) = (1000, 4000)) -> Text {
  rectangular(6000, 4000, gate, rocks)
}

// It stands in the open, in the middle of the yard.
pub const middle_rock = "[[2700, 1700], [3400, 1600], [3500, 2200], [2900, 2400]]"

pub fn small_yard(rock: Str = "[[1700, 1200], [2300, 1200], [2000, 1700]]") -> Text {
  rectangular(4000, 3000, gate: (2000, 3000), rocks: [rock], rake: four_tines)
}

// It has room for three lanes.
pub fn strip(gate: (Int, Int) = (1000, 1200)) -> Text { rectangular(6000, 1200, gate) }

// Its top left isn't at (0, 0), and the gate is in its right wall.
pub fn tall_garden(gate_y: Int) -> Text {
  boundary = "[[-2000, -1000], [400, -1000], [400, 2000], [-2000, 2000]]"
  garden_file(boundary, gate: (400, gate_y), rake: four_tines)
}

// The yard's boundary, with a stretch of its bottom wall moved up or down to `y`.
pub fn notched_boundary(left: Int, right: Int, y: Int) -> Text {
  notch = "[{right}, 4000], [{right}, {y}], [{left}, {y}], [{left}, 4000]"
  "[[0, 0], [6000, 0], [6000, 4000], {notch}, [0, 4000]]"
}

// A dividing wall runs up from the bottom wall, just to the right of the gate.
pub fn divided_yard(gate_x: Int, rocks: [Str] = []) -> Text {
  garden_file(notched_boundary(2950, 3050, y: 1200), (gate_x, 4000), rocks, `{"width": 750}`)
}

// A rock shuts the whole gateway.
pub fn shut_yard() -> Text {
  divided_yard(gate_x: 2800, rocks: ["[[1500, 3400], [3000, 3400], [3000, 4020], [1500, 4020]]"])
}

// A dividing wall that's narrower than the rake runs from y = 2400 to the bottom.
pub fn yard_with_thin_wall() -> Text {
  garden_file(notched_boundary(2940, 3060, y: 2400), gate: (1000, 4000))
}

// A rock that's narrower than the rake runs from y = 1400 to 2600.
pub fn yard_with_thin_rock() -> Text {
  yard(["[[2900, 1400], [3100, 1400], [3100, 2600], [2900, 2600]]"])
}

// The rocks stand in a row, whose ripples lead most of the way from the gate to the far wall.
pub fn row_of_rocks(count: Size, is_mirrored: Bool) -> Text {
  (top, down) = if is_mirrored { (4800, -1) } else { (0, 1) }
  rocks = List.filled_by(count, rock => {
    corners = [(1500, 3600), (2200, 3700), (2300, 3100), (1700, 2900)]
    "{corners.map(((x, y)) => [x + 2400 * rock, top + down * y])}"
  })

  rectangular(2400 * (count + 1), 4800, gate: (0, top + down * 1600), rocks)
}
