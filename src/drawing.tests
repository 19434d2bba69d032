// Reads a picture back, so that tests can judge what the keeper sees. It knows nothing of the plan.
import vectors { vec2 }
import ./plane { Vector }

pub type Line = List<Vector>

pub data Disk { center: Vector, radius: F64 }

// `arrow` leads from the disk's center to its point.
pub data Badge { number: Int, disk: Disk, arrow: Vector }

// A wall's color, which reaches this far to each side of a line.
pub data Masonry { line: Line, reach: F64 }

// A stripe of color over unfinished ground, with round ends.
pub data Mark { from: Vector, to: Vector, radius: F64, color: Text }

// Some text, the point that it's anchored to, and the corners of a box that surely holds it.
pub data Label { text: Text, anchor: Vector, low: Vector, high: Vector }

pub data Drawing {
  top_left: Vector,
  bottom_right: Vector,
  wall: Line,
  gateway: Disk,
  over_gateway: List<Masonry>,  // The gateway hides the rest of the wall.
  rocks: List<Line>,
  passes: List<List<Line>>,
  groove_colors: List<Text>,  // For each pass.
  badges: List<Badge>,
  walks: List<Line>,   // The dotted lines.
  tracks: List<Line>,  // The pale lines along the passes.
  way_out: Line,       // It's empty in a bare picture.
  marks: List<Mark>,
  rock_numbers: List<Label>,  // Each one's box is the plate that it's on.
  pointers: List<Line>,       // From a rock's number to the rock, if it isn't on it.
  top_ruler: List<Label>,
  left_ruler: List<Label>,
  key: Map<Text, Text>,  // What each color means.
  layers: List<Text>,    // The elements' ids, from the back to the front.
}

pub fn read_drawing(svg: Str) -> Drawing {
  all = elements(svg)
  view = all[0].get("viewBox").replace(",", " ").split(' ').map(to_number)
  route = all.filter(element => element.name == "path" and element.ids.has("route"))
  Drawing {
    top_left: vec2(view[0], view[1]),
    bottom_right: vec2(view[0] + view[2], view[1] + view[3]),
    wall: with_id(all, "wall").line(),
    gateway: with_id(all, "gate").disk(),
    over_gateway: over_gateway(all),
    rocks: all.filter(element => element.is_rock()).map(element => element.line()),
    passes: passes(all),
    groove_colors: all.filter(element => element.is_pass()).map(group => group.get("stroke")),
    badges: badges(inside(all, "numbers")),
    walks: route.filter(path => path.is_dotted()).map(path => path.line()),
    tracks: route.filter(path => path.attributes.has("opacity")).map(path => path.line()),
    way_out: route.filter(path => path.ids.has("way-out")).flat_map(path => path.line()),
    marks: inside(all, "unfinished").flat_map(path => path.marks()),
    rock_numbers: plates(inside(all, "rock-numbers").filter(part => part.name != "path")),
    pointers: inside(all, "rock-numbers")
      .filter(part => part.name == "path")
      .map(path => path.line()),
    top_ruler: inside(all, "top-ruler").map(text => text.label()),
    left_ruler: inside(all, "left-ruler").map(text => text.label()),
    key: key(inside(all, "key")),
    layers: Set.of(all.flat_map(element => element.ids)).keys(),
  }
}

// What the key says of the marks that cover this spot.
pub fn Drawing.meanings_at(self, spot: Vector) -> List<Text> {
  covering =
    @marks.filter(mark => plane.distance_to_segment(spot, mark.from, mark.to) <= mark.radius)
  Set.of(covering.filter_map(mark => @key.get(mark.color).map(meaning => copy meaning))).keys()
}

fn over_gateway(all: [Element]) -> List<Masonry> {
  color = with_id(all, "wall").get("stroke")
  gate = all.find_where(element => element.ids.has("gate")) else panic("there's a gate")
  all[gate..]
    .filter(element => element.attributes.get("stroke") == color)
    .map(wall => Masonry { line: wall.line(), reach: wall.number("stroke-width") / 2.0 })
}

fn passes(all: [Element]) -> List<List<Line>> {
  var passes = List<List<Line>>()
  for element in all {
    if element.name == "g" and element.ids.last() == "pass-{passes.size + 1}" { passes.push([]) }
    if element.name == "path" and element.ids.has("grooves") {
      passes[passes.size - 1].push(element.line())
    }
  }

  passes
}

fn badges(parts: [Element]) -> List<Badge> {
  parts.chunks(3).map(badge => {
    [arrow, circle, label] = badge else panic("a badge has an arrow, a disk and a number")
    disk = circle.disk()
    tip = arrow.line().max_by(corner => (corner - disk.center).length())
      else panic("it has corners")
    if (vec2(label.number("x"), label.number("y")) - disk.center).length() > disk.radius {
      panic("a number is on its disk")
    }

    Badge {
      number: label.text.to_int() else panic("a badge has a number"),
      disk,
      arrow: tip - disk.center,
    }
  })
}

fn plates(parts: [Element]) -> List<Label> {
  parts.chunks(2).map(pair => {
    [plate, text] = pair else panic("a rock's number has a plate")
    low = vec2(plate.number("x"), plate.number("y"))
    high = low + vec2(plate.number("width"), plate.number("height"))
    label = text.label()
    if label.anchor.max(low).min(high) != label.anchor { panic("a number is on its plate") }
    Label { ..label, low, high }
  })
}

fn key(parts: [Element]) -> Map<Text, Text> {
  var key = Map<Text, Text>()
  for at, part in parts {
    if part.name == "circle" { key[part.get("fill")] = parts[at + 1].text }
  }

  key
}

// `attributes` includes those of the elements that it's in, and `ids` has theirs and then its own.
data Element { name: Text, attributes: Map<Text, Text>, ids: List<Text>, text: Text = "" }

// Panics unless the tags nest.
fn elements(svg: Str) -> List<Element> {
  var all = List<Element>()
  var open: List<Element> = [Element { name: "", attributes: Map(), ids: [] }]
  for piece in svg.replace("'", `"`).split('<').list()[1..] {
    (tag, some(text)) = piece.cut('>') else panic("a tag ends")
    if tag.strip_prefix("/") is some(name) {
      if open.pop()?.name != name { panic("a tag closes the one that's open") }
      continue
    }

    (name, rest) = tag.cut(' ')
    var element = Element { ..open[open.size - 1], name, text }
    for pair in (rest else "").split('"').list().chunks(2) {
      [label, value] = pair else continue
      element.attributes[label.trim().trim_suffix("=")] = value
      if label.trim() == "id=" { element.ids.push(value) }
    }

    if not tag.ends_with("/") { open.push(element) }
    all.push(element)
  }

  if open.size != 1 { panic("every tag is closed") }
  all
}

fn with_id(all: [Element], id: Str) -> Element {
  all.first_where(element => element.ids.last() == id) else panic("there's an element with that id")
}

fn inside(all: [Element], id: Str) -> List<Element> {
  all.filter(element => element.ids.has(id) and element.name != "g")
}

pub fn to_number(text: Str) -> F64 { text.to_float() else panic("it's a number") }

fn Element.get(self, name: Str) -> Text { @attributes.get(name) else panic("it has the attribute") }

fn Element.number(self, name: Str) -> F64 { to_number(@get(name)) }

fn Element.is_dotted(self) -> Bool { @attributes.has("stroke-dasharray") }

fn Element.is_pass(self) -> Bool {
  @name == "g" and @ids.last() is some(id) and id.starts_with("pass-")
}

// A rock's facets let its body show through.
fn Element.is_rock(self) -> Bool {
  @ids.has("rocks") and @attributes.has("fill") and not @attributes.has("opacity")
}

fn Element.disk(self) -> Disk {
  Disk { center: vec2(@number("cx"), @number("cy")), radius: @number("r") }
}

// No character here is wider than 0.7 of the font's size, or taller than 0.8.
fn Element.label(self) -> Label {
  (anchor, font_size) = (vec2(@number("x"), @number("y")), @number("font-size"))
  size = vec2(0.7 * F64(@text.size), 0.8) * font_size
  before = if @get("text-anchor") == "end" { size.x } else { size.x / 2.0 }
  drop = @attributes.get("dy").map(ems => to_number(ems.trim_suffix("em"))) else 0.0
  low = anchor + vec2(-before, drop * font_size - size.y)
  Label { text: @text, anchor, low, high: low + size }
}

fn Element.lines(self) -> List<Line> {
  @get("d").trim_suffix("Z").split('M').list()[1..].map(line => line.split(' ').map(pair => {
    (x, some(y)) = pair.cut(',') else panic("a point has two numbers")
    vec2(to_number(x), to_number(y))
  }))
}

fn Element.line(self) -> Line {
  [line] = @lines() else panic("the path is unbroken")
  line
}

fn Element.marks(self) -> List<Mark> {
  if @number("opacity") < 0.5 { panic("a mark can be seen") }
  @lines().map(line => {
    [from, to] = line else panic("a mark is straight")
    Mark { from, to, radius: @number("stroke-width") / 2.0, color: @get("stroke") }
  })
}
