// Draws a garden as SVG. One unit is a millimeter.
import markup
import vectors { vec2 }
import ./garden { Garden, Rake }
import ./geometry { Bounds, Outline, Point }
import ./plan { Pass, Plan }
import ./plane { Vector, vector }
import ./unfinished { Reason }

const paper = "#f6f2e8"
const gravel = "#ddd6c4"
const wall = "#5b4636"

// The picture's longer side is about this many pixels.
const pixels = 1400.0

pub fn draw(garden: Garden, plan: Plan) -> Text {
  frame = Frame.around(garden)
  size = frame.high - frame.low
  scale = pixels / max(size.x, size.y)
  rocks = List.filled_by(garden.rocks.size, index => draw_rock(garden.rocks[index], index + 1))
  svg: Html = """
    <svg xmlns="http://www.w3.org/2000/svg" width="{whole(size.x * scale)}" height="{whole(size.y * scale)}" viewBox="{pair(frame.low)} {pair(size)}" stroke-linecap="round" stroke-linejoin="round">
    <title>Raked gravel garden</title>
    <rect x="{whole(frame.low.x)}" y="{whole(frame.low.y)}" width="{whole(size.x)}" height="{whole(size.y)}" fill="{paper}"/>
    {draw_ground(garden)}
    {draw_unfinished(plan)}
    {draw_grooves(plan.passes, garden.rake)}
    <g id="rocks">{rocks}</g>
    </svg>

    """
  svg.xml()
}

// The part of the plane that the picture shows.
data Frame { low: Vector, high: Vector }

fn Frame.around(garden: Garden) -> Frame {
  margin = vec2(1.5, 1.5) * F64(garden.rake.width)
  Frame {
    low: vector(garden.boundary.bounds.low) - margin,
    high: vector(garden.boundary.bounds.high) + margin,
  }
}

// The gravel hides the inner half of the wall's stroke, so the wall takes up none of the garden.
fn draw_ground(garden: Garden) -> Html {
  width = F64(garden.rake.width)
  outline = outline_path(garden.boundary)
  """
    <path id="wall" d="{outline}" fill="none" stroke="{wall}" stroke-width="{whole(width * 0.7)}" stroke-linejoin="miter"/>
    <circle id="gate" cx="{whole(garden.gate.x)}" cy="{whole(garden.gate.y)}" r="{whole(garden.gateway_radius())}" fill="#c9c0aa"/>
    <path id="gravel" d="{outline}" fill="{gravel}"/>
    <clipPath id="inside"><use href="#gravel"/></clipPath>
    """
}

table tint(reason: Reason) -> Str {
  :too_tight  => "#e8b04f"
  :no_way_out => "#d9705f"
}

// Each patch is a thick line with round ends, so that they run together into smooth areas.
fn draw_unfinished(plan: Plan) -> Html {
  var areas = List<Html>()
  for reason in Reason.all {
    lines = plan.unfinished.filter(patch => patch.reason == reason).map(patch => {
      path([plan.grid.center(patch.first), plan.grid.center(patch.last)])
    })

    if lines.is_empty() { continue }
    areas.push("<path class='{reason.name}' d='{lines.join("")}' stroke='{tint(reason)}'/>\n")
  }

  """
    <g id="unfinished" clip-path="url(#inside)" fill="none" stroke-width="{whole(plan.grid.cell_size * 2.2)}" opacity="0.8">{areas}</g>
    """
}

// Each pass is a group with a path for each tine. They're all drawn twice, as a shadow and as the
// lit side of the groove.
fn draw_grooves(passes: [Pass], rake: Rake) -> Html {
  var groups = List<Html>()
  for index, pass in passes {
    var paths = List<Html>()
    for groove in pass.grooves { paths.push("<path d='{path(groove.map(vector))}'/>") }
    groups.push("<g id='pass-{index + 1}'>{paths}</g>\n")
  }

  shift = (rake.spacing() * 0.18).to_fixed(1)
  """
    <g fill="none" stroke-width="{(rake.spacing() * 0.3).to_fixed(1)}">
    <use href="#grooves" x="{shift}" y="{shift}" stroke="#f8f4e9"/>
    <g stroke="#a59b84"><g id="grooves">
    {groups}</g></g></g>
    """
}

// A rock has a facet for each edge, which rises to a flat top and is lit from the upper left. The
// facets of a concave rock may reach outside it, so they're clipped.
fn draw_rock(rock: Outline, number: Int) -> Html {
  var center = vec2(0.0, 0.0)
  for corner in rock.corners { center += vector(corner) / F64(rock.corners.size) }

  var facets = List<Html>()
  for edge in rock.edges() {
    (from, to) = (vector(edge.from), vector(edge.to))
    light = (to - from).perpendicular().normalize_or_zero().dot(vec2(0.6, 0.8))
    color = if light > 0.0 { "#fff" } else { "#000" }
    facet = path([from, to, to.mix(center, 0.5), from.mix(center, 0.5)])
    facets.push("<path d='{facet}Z' fill='{color}' opacity='{(light.abs() * 0.35).to_fixed(2)}'/>")
  }

  outline = outline_path(rock)
  """
    <clipPath id="rock-{number}"><path d="{outline}"/></clipPath>
    <g clip-path="url(#rock-{number})"><path d="{outline}" fill="#6d706b"/>{facets}</g>

    """
}

fn outline_path(outline: Outline) -> Text { path(outline.corners.map(vector)) + "Z" }

fn path(points: [Vector]) -> Text { "M" + points.map(pair).join(" ") }

fn pair(point: Vector) -> Text { "{whole(point.x)},{whole(point.y)}" }

fn whole(length: F64) -> Int { length.round().to_int() else panic("a length is finite") }
