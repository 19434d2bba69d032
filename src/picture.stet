// Draws a garden as SVG. One unit is a millimeter.
import markup
import vectors { vec2 }
import ./directions
import ./garden { Garden, Rake }
import ./gateway { Gateway }
import ./geometry { Bounds, Outline }
import ./plan { Pass, Plan }
import ./plane { Vector, vector }
import ./rulers { Rulers }
import ./stage { Stage }
import ./svg { number, pair, path }
import ./tags { Tag }
import ./unfinished { Reason }

const paper = "#f6f2e8"
const gravel = "#ddd6c4"
const wall = "#5b4636"
const finished_groove = "#a59b84"
const stage_groove = "#c07fb0"

// In rake widths.
const wall_thickness = 0.35

// The picture's longer side is about this many pixels.
const pixels = 1400.0

// The size of the rulers' labels, in row heights.
const label_size = 0.55

// The key's longest line, in row heights.
const key_width = 22.0

// With a stage, it shows the garden as that leaves it. A bare picture has no route, numbers, marks,
// rulers or key, and its grooves are all alike.
pub fn draw(garden: Garden, plan: Plan, caption: Str, is_bare: Bool, stage: Stage? = none) -> Text {
  shown = stage else Stage.all_of(plan)
  legend = key(plan, stage)
  rock_tags = if is_bare { List<Tag>() } else { tags.place(garden, plan) }
  frame = Frame.around(garden, key_rows: if is_bare { 0 } else { legend.size + 1 }, rock_tags)
  size = frame.high - frame.low
  scale = pixels / max(size.x, size.y)
  rocks = List.filled_by(garden.rocks.size, index => draw_rock(garden.rocks[index], index + 1))
  var notes = List<Html>()
  if frame.rulers is some(rulers) {
    notes = [
      rulers.draw(),
      tags.draw(rock_tags),
      directions.draw(plan.grid, shown, garden.rake),
      draw_key(legend, caption, frame),
    ]
  }

  marks: Html = if is_bare { "" } else { draw_unfinished(plan) }

  picture: Html = """
    <svg xmlns="http://www.w3.org/2000/svg" width="{number((size.x * scale).ceil())}" height="{number((size.y * scale).ceil())}" viewBox="{pair(frame.low)} {pair(size)}" stroke-linecap="round" stroke-linejoin="round" font-family="sans-serif">
    <title>Raked gravel garden, {caption}</title>
    <rect x="{number(frame.low.x)}" y="{number(frame.low.y)}" width="{number(size.x)}" height="{number(size.y)}" fill="{paper}"/>
    {draw_ground(garden)}
    {marks}
    {draw_grooves(shown, garden.rake, stands_out: stage is not none and not is_bare)}
    <g id="rocks">{rocks}</g>
    {notes}
    </svg>

    """
  picture.xml()
}

// The part of the plane that the picture shows. The key is below the garden, and `key_corner` is
// its top left. The rulers are beyond the garden's margin, so they hide nothing. A bare picture has
// no key rows, and gets no rulers.
data Frame {
  low: Vector,
  high: Vector,
  key_corner: Vector,
  row_height: F64,
  rulers: Rulers? = none,
}

fn Frame.around(garden: Garden, key_rows: Size, rock_tags: [Tag] = []) -> Frame {
  margin = 1.5 * F64(garden.rake.width)
  bounds = Bounds.around(garden.boundary.corners + garden.rocks.flat_map(rock => rock.corners))
  var low = vector(bounds.low) - vec2(margin, margin)
  var high = vector(bounds.high) + vec2(margin, margin)
  for tag in rock_tags {
    reach = vec2(tag.disk.radius, tag.disk.radius)
    low = low.min(tag.disk.center - reach)
    high = high.max(tag.disk.center + reach)
  }

  row_height = max(high.x - low.x, high.y - low.y) / 56.0
  if key_rows == 0 { return Frame { low, high, key_corner: high, row_height } }

  rulers = Rulers(low, high, text_size: label_size * row_height)
  (top_left, bottom_right) = rulers.extent()
  key_corner = vec2(low.x + margin, bottom_right.y)
  key_size = vec2(key_width, F64(key_rows) + 1.0) * row_height
  Frame {
    low: top_left,
    high: bottom_right.max(key_corner + key_size),
    key_corner,
    row_height,
    rulers,
  }
}

// A color and its meaning, for each thing that this plan's picture shows.
fn key(plan: Plan, stage: Stage?) -> List<(Text, Text)> {
  var rows = List<(Text, Text)>()
  if stage is some(part) {
    name = "passes {part.number(0)}-{part.number(part.passes.size - 1)} of {plan.passes.size}"
    rows.push((stage_groove, "{name}: the grooves to rake in this stage"))
    rows.push((finished_groove, "finished grooves, from earlier passes"))
  }

  rows.push((directions.walk_color, "rake from each number, and walk the dots to the next"))
  rows.push((directions.way_out_color, "the way back to the gate"))
  for reason in Reason.all {
    if plan.unfinished.any(patch => patch.reason == reason) {
      rows.push((tint(reason), "unfinished: {reason.label}"))
    }
  }

  rows
}

fn draw_key(legend: [(Text, Text)], caption: Str, frame: Frame) -> Html {
  var rows = List<Html>()
  for index, (color, meaning) in legend {
    y = 45 + 25 * index
    rows.push(
      "<circle cx='7' cy='{y - 5}' r='7' fill='{color}'/><text x='22' y='{y}'>{meaning}</text>\n"
    )
  }

  """
    <g id="key" transform="translate({pair(frame.key_corner)}) scale({(frame.row_height / 25.0).to_fixed(4)})" font-size="15" fill="{wall}">
    <text y="18" font-weight="bold">{caption}</text>
    {rows}</g>
    """
}

// The gravel hides the inner half of the wall's stroke, so the wall takes up none of the garden.
fn draw_ground(garden: Garden) -> Html {
  width = F64(garden.rake.width)
  outline = outline_path(garden.boundary)
  """
    <path id="wall" d="{outline}" fill="none" stroke="{wall}" stroke-width="{number(2.0 * wall_thickness * width)}" stroke-linejoin="miter"/>
    <circle id="gate" cx="{number(garden.gate.x)}" cy="{number(garden.gate.y)}" r="{number(garden.gateway_radius())}" fill="#c9c0aa"/>{draw_solid_wall(garden)}
    <path id="gravel" d="{outline}" fill="{gravel}"/>
    <clipPath id="inside"><use href="#gravel"/></clipPath>
    """
}

// The gate's disk hides any wall that it covers, so the solid wall is drawn again on top. Its
// corners are cut off, or they could jut across the gateway.
fn draw_solid_wall(garden: Garden) -> Html {
  gateway = Gateway(garden)
  thickness = wall_thickness * F64(garden.rake.width)
  if gateway.solid_walls_within(gateway.radius + thickness).is_empty() { return "" }

  """
    <path id="solid-wall" d="{path(gateway.solid_line())}" fill="none" stroke="{wall}" stroke-width="{number(2.0 * thickness)}" stroke-linecap="butt" stroke-linejoin="bevel"/>
    """
}

table tint(reason: Reason) -> Str {
  :too_tight  => "#e8b04f"
  :no_way_out => "#d9705f"
}

// Each patch is a thick line with round ends, so that they run together into smooth areas.
fn draw_unfinished(plan: Plan) -> Html {
  var areas = List<Html>()
  for reason in Reason.all {
    lines = plan.unfinished.filter(patch => patch.reason == reason).map(patch => {
      path([plan.grid.center(patch.first), plan.grid.center(patch.last)])
    })

    if lines.is_empty() { continue }
    areas.push("<path class='{reason.name}' d='{lines.join("")}' stroke='{tint(reason)}'/>\n")
  }

  """
    <g id="unfinished" clip-path="url(#inside)" fill="none" stroke-width="{number(plan.grid.cell_size * 2.2)}" opacity="0.8">{areas}</g>
    """
}

// The grooves are all drawn twice, as a shadow and as the lit side. Those that stand out have their
// own color for both, which makes them bolder too.
fn draw_grooves(stage: Stage, rake: Rake, stands_out: Bool) -> Html {
  earlier = draw_passes(stage.earlier, first_number: 1)
  var own = draw_passes(stage.passes, first_number: stage.number(0))
  if stands_out { own = "<g stroke='{stage_groove}'>\n{own}</g>" }

  shift = number(rake.spacing() * 0.18)
  """
    <g fill="none" stroke-width="{number(rake.spacing() * 0.3)}">
    <use href="#grooves" x="{shift}" y="{shift}" stroke="#f8f4e9"/>
    <g stroke="{finished_groove}"><g id="grooves">
    {earlier}{own}</g></g></g>
    """
}

// Each pass is a group with a path for each tine.
fn draw_passes(passes: [Pass], first_number: Int) -> Html {
  var groups = List<Html>()
  for index, pass in passes {
    var paths = List<Html>()
    for groove in pass.grooves { paths.push("<path d='{path(groove.map(vector))}'/>") }
    groups.push("<g id='pass-{first_number + index}'>{paths}</g>\n")
  }

  "{groups}"
}

// A rock has a facet for each edge, which rises to a flat top and is lit from the upper left. The
// facets of a concave rock may reach outside it, so they're clipped.
fn draw_rock(rock: Outline, id: Int) -> Html {
  var center = vec2(0.0, 0.0)
  for corner in rock.corners { center += vector(corner) / F64(rock.corners.size) }

  var facets = List<Html>()
  for edge in rock.edges() {
    (from, to) = (vector(edge.from), vector(edge.to))
    light = (to - from).perpendicular().normalize_or_zero().dot(vec2(0.6, 0.8))
    color = if light > 0.0 { "#fff" } else { "#000" }
    facet = path([from, to, to.mix(center, 0.5), from.mix(center, 0.5)])
    facets.push("<path d='{facet}Z' fill='{color}' opacity='{(light.abs() * 0.35).to_fixed(2)}'/>")
  }

  outline = outline_path(rock)
  """
    <clipPath id="rock-{id}"><path d="{outline}"/></clipPath>
    <g clip-path="url(#rock-{id})"><path d="{outline}" fill="#6d706b"/>{facets}</g>

    """
}

fn outline_path(outline: Outline) -> Text { path(outline.corners.map(vector)) + "Z" }
