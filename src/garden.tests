const valid = """
  \{"boundary": [[0, 0], [4000, 0], [4000, 3000], [0, 3000]],
   "rocks": [[[900, 900], [1500, 900], [1200, 1400]]],
   "gate": [2000, 3100], "rake": \{"width": 400}}
  """

// The message for the valid garden with one part changed.
fn complaint(part: Str, replacement: Str) -> Text {
  _ = parse(valid.replace(part, replacement)) catch e { return e.message }
  "none"
}

test "a rake has five tines by default, and the gate moves onto the boundary" {
  garden = parse(valid)
  expect garden.rake == Rake { width: 400, tines: 5 }
  expect garden.rocks.size == 1
  expect garden.gate == vector(Point { x: 2000, y: 3000 })
}

test "a mistake is named" {
  expect complaint("[4000, 0]", "[-900, 2000]") == "the boundary crosses or touches itself"
  expect complaint(", [1200, 1400]", "") == "rock 1 needs at least three different corners"
  expect complaint("3100", "2599") == "the gate has to be within a rake's width of the boundary"
  expect complaint("400}", `400, "tines": 41}`).starts_with("the rake needs 10 mm for each tine")
  expect complaint("400}", `400, "tines": 40}`) == "none"
  expect complaint("400}", `400, "tines": 0}`).contains("rake.tines")
  expect complaint("[4000, 0]", "[1000001, 0]").contains("boundary[1]")
  expect complaint("rocks", "stones") == "line 2: the name at column 2 isn't allowed here"
}

test "a damaged file is read or refused, and never crashes" (position: u16, new_byte: u8?) {
  var source = copy valid.bytes
  index = Int(position) % source.size
  if new_byte is some(byte) { source[index] = byte } else { source.truncate(index) }
  _ = parse(source) catch e {
    expect not e.message.is_empty()
    return
  }
}
