const valid = """
  \{"boundary": [[0, 0], [4000, 0], [4000, 3000], [0, 3000]],
   "rocks": [[[900, 900], [1500, 900], [1200, 1400]]],
   "gate": [2000, 3100], "rake": \{"width": 400}}
  """

// The message for the valid garden with one part changed.
fn complaint(part: Str, replacement: Str) -> Text {
  _ = parse(valid.replace(part, replacement)) catch e { return e.message }
  "none"
}

test "a rake has five tines by default, and the gate moves onto the boundary" {
  garden = parse(valid)
  expect garden.rake == Rake { width: 400, tines: 5 }
  expect garden.rocks.size == 1
  expect garden.gate == vector(Point { x: 2000, y: 3000 })
}

test "a mistake is named" {
  expect complaint("[4000, 0]", "[-900, 2000]") == "the boundary crosses or touches itself"
  expect complaint(", [1200, 1400]", "") == "rock 1 needs at least three different corners"
  expect complaint("3100", "2599") == "the gate has to be within a rake's width of the boundary"
  expect complaint("400}", `400, "tines": 41}`).starts_with("the rake needs 10 mm for each tine")
  expect complaint("400}", `400, "tines": 40}`) == "none"
  expect complaint("400}", `400, "tines": 0}`).contains("rake.tines")
  expect complaint("[4000, 0]", "[1000001, 0]").contains("boundary[1]")
  expect complaint("rocks", "stones") == "line 2: the name at column 2 isn't allowed here"
}

test "a damaged file is read or refused, and never crashes" (position: u16, new_byte: u8?) {
  var source = copy valid.bytes
  index = Int(position) % source.size
  if new_byte is some(byte) { source[index] = byte } else { source.truncate(index) }
  _ = parse(source) catch e {
    expect not e.message.is_empty()
    return
  }
}

// The message for a rectangle whose top left has `corner` for both its x and its y.
fn size_complaint(corner: Int, across: Int, down: Int, rake: Rake, rocks: Str) -> Text {
  (right, bottom) = (corner + across, corner + down)
  source = """
    \{"boundary": [[{corner}, {corner}], [{right}, {corner}], [{right}, {bottom}], [{corner}, {bottom}]],
     "gate": [{corner}, {corner}], "rake": {json.encode(rake)}, "rocks": [{rocks}]}
    """
  _ = parse(source) catch e { return e.message }
  "none"
}

type TineCount = Int where 1 <= it <= 40
type Extra = Int where 0 <= it <= 999

test "a garden is accepted just if its longer side is within the limits, whatever the rake" (
  tines: TineCount,
  extra: Extra,
  corner: i16,
  share: Extra,
) {
  rake = Rake { width: 10 * tines + extra, tines }
  largest = min(500 * rake.width, 2500 * rake.width / tines)
  (longer, expected) = each(
    (1 + share % (rake.width - 1), "millimeters"),
    (rake.width - 1, "millimeters"),
    (rake.width, "none"),
    (largest, "none"),
    (largest + 1, "too large"),
    (largest * (2 + share), "too large"),
  )
  shorter = max(1, longer * share / 999)
  (across, down) = each((longer, shorter), (shorter, longer))
  expect size_complaint(Int(corner), across, down, rake, "").contains(expected)

  // The size is the first thing to mend, so it's named before a rock that has shrunk to a point.
  if expected != "none" {
    expect size_complaint(Int(corner), across, down, rake, "[[1, 1]]").contains(expected)
  }
}

test "a garden in meters is told so, even if its lengths have fractions" {
  source = `{"boundary": [[0, 0], [6.5, 0], [6.5, 4]], "gate": [1, 0], "rake": {"width": 400}}`
  expect complaint(valid, source).contains("millimeters")
}

type Length = Int where 400 <= it <= 200_000

test "a rock is accepted just if it's within the garden's size of it, on every side" (
  corner: i16,
  across: Length,
  down: Length,
  extra: Extra,
) {
  start = Int(corner)
  excess = each(-1, 0, 1, 1 + 500 * extra)
  away = max(across, down) + excess
  tip = each(
    [start - away, start],
    [start + across + away, start],
    [start, start - away],
    [start, start + down + away],
  )

  // Only one corner strays, and the rest of the rock is in the garden.
  base = "[{start + 100}, {start + 100}], [{start + 200}, {start + 200}]"
  rocks = "[{base}, [{start + 200}, {start}]], [{base}, {tip}], [{tip}, {base}]"
  expect size_complaint(start, across, down, Rake { width: 400 }, rocks)
    .starts_with(if excess > 0 { "rock 2 is too far outside" } else { "none" })
}
