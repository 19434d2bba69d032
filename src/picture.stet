// Draws a garden as SVG. One unit is a millimeter.
import markup
import vectors { vec2 }
import ./directions
import ./garden { Garden, Rake }
import ./gateway { Gateway }
import ./geometry { Outline }
import ./plan { Pass, Plan }
import ./plane { Rect, Vector, vector }
import ./rulers { Rulers }
import ./stage { Stage }
import ./svg { number, pair, path }
import ./tags { Tag }
import ./unfinished { Reason }

const paper = "#f6f2e8"
const gravel = "#ddd6c4"
const wall = "#5b4636"
const finished_groove = "#a59b84"
const stage_groove = "#c07fb0"

// In rake widths.
const wall_thickness = 0.35
const margin = 1.5

// The picture's longer side is about this many pixels.
const pixels = 1400.0

// The size of the rulers' labels, in row heights.
const label_size = 0.55

// The key's longest line, in row heights.
const key_width = 22.0

// The garden as the stage leaves it, with its route, numbers, marks, rulers and key.
pub fn draw(garden: Garden, plan: Plan, stage: Stage, caption: Str) -> Text {
  legend = key(plan, stage)
  rock_tags = tags.place(garden, plan)
  frame = Frame.around(garden, key_rows: legend.size + 1, rock_tags)
  notes: List<Html> = [
    frame.rulers.draw(),
    tags.draw(rock_tags),
    directions.draw(plan.grid, stage, garden.rake),
    draw_key(legend, caption, frame),
  ]

  document(garden, frame.view, caption, Layers {
    marks: draw_unfinished(plan),
    grooves: draw_grooves(stage, garden.rake, stands_out: not stage.is_whole_plan),
    notes,
  })
}

// Only the garden, as the stage leaves it. Its grooves are all alike.
pub fn draw_bare(garden: Garden, stage: Stage, caption: Str) -> Text {
  grooves = draw_grooves(stage, garden.rake, stands_out: false)
  document(garden, surroundings(garden), caption, Layers { marks: "", grooves, notes: [] })
}

// What's drawn besides the garden itself. The notes lie over the rocks, and the others under them.
data Layers { marks: Html, grooves: Html, notes: List<Html> }

// `view` is the part of the plane that the picture shows.
fn document(garden: Garden, view: Rect, caption: Str, layers: Layers) -> Text {
  size = view.high - view.low
  scale = pixels / view.longer_side()
  rocks = List.filled_by(garden.rocks.size, index => draw_rock(garden.rocks[index], index + 1))
  picture: Html = """
    <svg xmlns="http://www.w3.org/2000/svg" width="{number((size.x * scale).ceil())}" height="{number((size.y * scale).ceil())}" viewBox="{pair(view.low)} {pair(size)}" stroke-linecap="round" stroke-linejoin="round" font-family="sans-serif">
    <title>Raked gravel garden, {caption}</title>
    <rect x="{number(view.low.x)}" y="{number(view.low.y)}" width="{number(size.x)}" height="{number(size.y)}" fill="{paper}"/>
    {draw_ground(garden)}
    {layers.marks}
    {layers.grooves}
    <g id="rocks">{rocks}</g>
    {layers.notes}
    </svg>

    """
  picture.xml()
}

// The garden and all of its rocks, with a margin.
fn surroundings(garden: Garden) -> Rect {
  corners = garden.boundary.corners + garden.rocks.flat_map(rock => rock.corners)
  Rect.around(corners.map(vector)).widened(margin * F64(garden.rake.width))
}

// Where the rulers and the key go. The rulers are beyond the garden's margin, so they hide nothing.
// The key is below the garden, and `key_corner` is its top left. `view` takes in all of them.
data Frame { view: Rect, rulers: Rulers, key_corner: Vector, row_height: F64 }

fn Frame.around(garden: Garden, key_rows: Size, rock_tags: [Tag]) -> Frame {
  var ruled = surroundings(garden)
  for tag in rock_tags {
    reach = vec2(tag.disk.radius, tag.disk.radius)
    ruled = Rect.around([ruled.low, ruled.high, tag.disk.center - reach, tag.disk.center + reach])
  }

  row_height = ruled.longer_side() / 56.0
  rulers = Rulers(ruled.low, ruled.high, text_size: label_size * row_height)
  (top_left, bottom_right) = rulers.extent()
  key_corner = vec2(ruled.low.x + margin * F64(garden.rake.width), bottom_right.y)
  key_size = vec2(key_width, F64(key_rows) + 1.0) * row_height
  view = Rect { low: top_left, high: bottom_right.max(key_corner + key_size) }
  Frame { view, rulers, key_corner, row_height }
}

// A color and its meaning, for each thing that this plan's picture shows.
fn key(plan: Plan, stage: Stage) -> List<(Text, Text)> {
  var rows = List<(Text, Text)>()
  if not stage.is_whole_plan {
    name = "passes {stage.number(0)}-{stage.number(stage.passes.size - 1)} of {plan.passes.size}"
    rows.push((stage_groove, "{name}: the grooves to rake in this stage"))
    rows.push((finished_groove, "finished grooves, from earlier passes"))
  }

  rows.push((directions.walk_color, "rake from each number, and walk the dots to the next"))
  rows.push((directions.way_out_color, "the way back to the gate"))
  for reason in Reason.all {
    if plan.unfinished.any(patch => patch.reason == reason) {
      rows.push((tint(reason), "unfinished: {reason.label}"))
    }
  }

  rows
}

fn draw_key(legend: [(Text, Text)], caption: Str, frame: Frame) -> Html {
  var rows = List<Html>()
  for index, (color, meaning) in legend {
    y = 45 + 25 * index
    rows.push(
      "<circle cx='7' cy='{y - 5}' r='7' fill='{color}'/><text x='22' y='{y}'>{meaning}</text>\n"
    )
  }

  """
    <g id="key" transform="translate({pair(frame.key_corner)}) scale({(frame.row_height / 25.0).to_fixed(4)})" font-size="15" fill="{wall}">
    <text y="18" font-weight="bold">{caption}</text>
    {rows}</g>
    """
}

// The gravel hides the inner half of the wall's stroke, so the wall takes up none of the garden.
fn draw_ground(garden: Garden) -> Html {
  width = F64(garden.rake.width)
  outline = outline_path(garden.boundary)
  """
    <path id="wall" d="{outline}" fill="none" stroke="{wall}" stroke-width="{number(2.0 * wall_thickness * width)}" stroke-linejoin="miter"/>
    <circle id="gate" cx="{number(garden.gate.x)}" cy="{number(garden.gate.y)}" r="{number(garden.gateway_radius())}" fill="#c9c0aa"/>{draw_solid_wall(garden)}
    <path id="gravel" d="{outline}" fill="{gravel}"/>
    <clipPath id="inside"><use href="#gravel"/></clipPath>
    """
}

// The gate's disk hides any wall that it covers, so the solid wall is drawn again on top. Its
// corners are cut off, or they could jut across the gateway.
fn draw_solid_wall(garden: Garden) -> Html {
  gateway = Gateway(garden)
  thickness = wall_thickness * F64(garden.rake.width)
  if gateway.solid_walls_within(gateway.radius + thickness).is_empty() { return "" }

  """
    <path id="solid-wall" d="{path(gateway.solid_line())}" fill="none" stroke="{wall}" stroke-width="{number(2.0 * thickness)}" stroke-linecap="butt" stroke-linejoin="bevel"/>
    """
}

table tint(reason: Reason) -> Str {
  :too_tight  => "#e8b04f"
  :no_way_out => "#d9705f"
}

// Each patch is a thick line with round ends, so that they run together into smooth areas.
fn draw_unfinished(plan: Plan) -> Html {
  var areas = List<Html>()
  for reason in Reason.all {
    lines = plan.unfinished.filter(patch => patch.reason == reason).map(patch => {
      path([plan.grid.center(patch.first), plan.grid.center(patch.last)])
    })

    if lines.is_empty() { continue }
    areas.push("<path class='{reason.name}' d='{lines.join("")}' stroke='{tint(reason)}'/>\n")
  }

  """
    <g id="unfinished" clip-path="url(#inside)" fill="none" stroke-width="{number(plan.grid.cell_size * 2.2)}" opacity="0.8">{areas}</g>
    """
}

// The grooves are all drawn twice, as a shadow and as the lit side. Those that stand out have their
// own color for both, which makes them bolder too.
fn draw_grooves(stage: Stage, rake: Rake, stands_out: Bool) -> Html {
  earlier = draw_passes(stage.earlier, first_number: 1)
  var own = draw_passes(stage.passes, first_number: stage.number(0))
  if stands_out { own = "<g stroke='{stage_groove}'>\n{own}</g>" }

  shift = number(rake.spacing() * 0.18)
  """
    <g fill="none" stroke-width="{number(rake.spacing() * 0.3)}">
    <use href="#grooves" x="{shift}" y="{shift}" stroke="#f8f4e9"/>
    <g stroke="{finished_groove}"><g id="grooves">
    {earlier}{own}</g></g></g>
    """
}

// Each pass is a group with a path for each tine.
fn draw_passes(passes: [Pass], first_number: Int) -> Html {
  var groups = List<Html>()
  for index, pass in passes {
    var paths = List<Html>()
    for groove in pass.grooves { paths.push("<path d='{path(groove.map(vector))}'/>") }
    groups.push("<g id='pass-{first_number + index}'>{paths}</g>\n")
  }

  "{groups}"
}

// A rock has a facet for each edge, which rises to a flat top and is lit from the upper left. The
// facets of a concave rock may reach outside it, so they're clipped.
fn draw_rock(rock: Outline, id: Int) -> Html {
  var center = vec2(0.0, 0.0)
  for corner in rock.corners { center += vector(corner) / F64(rock.corners.size) }

  var facets = List<Html>()
  for edge in rock.edges() {
    (from, to) = (vector(edge.from), vector(edge.to))
    light = (to - from).perpendicular().normalize_or_zero().dot(vec2(0.6, 0.8))
    color = if light > 0.0 { "#fff" } else { "#000" }
    facet = path([from, to, to.mix(center, 0.5), from.mix(center, 0.5)])
    facets.push("<path d='{facet}Z' fill='{color}' opacity='{(light.abs() * 0.35).to_fixed(2)}'/>")
  }

  outline = outline_path(rock)
  """
    <clipPath id="rock-{id}"><path d="{outline}"/></clipPath>
    <g clip-path="url(#rock-{id})"><path d="{outline}" fill="#6d706b"/>{facets}</g>

    """
}

fn outline_path(outline: Outline) -> Text { path(outline.corners.map(vector)) + "Z" }
