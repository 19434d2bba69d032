// Draws what the gardener has to do: her route, and a number and an arrow for each pass.
import markup
import ./garden { Rake }
import ./grid { Cell, Grid }
import ./plan { Pass }
import ./plane { Vector }
import ./stage { Stage }
import ./svg { number, path }

pub const walk_color = "#22618f"
pub const way_out_color = "#1d8a45"

// In rake widths.
const max_badge_radius = 0.3

// From a badge's center to its point, in radii.
const arrow_length = 1.8

pub fn draw(grid: Grid, stage: Stage, rake: Rake) -> Html {
  width = F64(rake.width)
  starts = stage.passes.map(pass => pass.spine[0])
  var tracks = List<Html>(), walks = List<Html>(), badges = List<Html>()
  for index, pass in stage.passes {
    tracks.push("<path d='{path(plane.simplified(pass.spine, width / 50.0))}'/>\n")
    badges.push(draw_badge(pass, stage.number(index), badge_radius(starts, index, width), width))
    walks.push(
      "<path d='{walk_path(grid, stage.passes[..index], pass.approach, pass.spine[0])}'/>\n"
    )
  }

  way_out = walk_path(grid, stage.passes, stage.way_out, grid.center(grid.gate))

  // The dots lie over the green line, since she may well leave by the way that she came.
  """
    <g id="route" fill="none" stroke="{walk_color}">
    <g stroke-width="{number(width * 0.04)}" opacity="0.4">{tracks}</g>
    <path id="way-out" d="{way_out}" stroke="{way_out_color}" stroke-width="{number(width * 0.14)}"/>
    <g stroke-width="{number(width * 0.08)}" stroke-dasharray="0 {number(width * 0.15)}">{walks}</g>
    <path d="{path([grid.center(grid.gate); 2])}" stroke="{way_out_color}" stroke-width="{number(width * 0.35)}"/>
    </g>
    <g id="numbers" text-anchor="middle" font-weight="bold" fill="{walk_color}">
    {badges}</g>
    """
}

// Her way from the end of the spine that she raked last, through these steps, to `end`.
fn walk_path(grid: Grid, done: [Pass], steps: [Cell], end: Vector) -> Text {
  last = done.last() else return path(smoothed(grid, grid.center(steps[0]), steps, end))
  start = last.spine[last.spine.size - 1]
  path(smoothed(grid, start, last.track[last.stop(grid)..] + steps[1..], end))
}

// Joins the middles of the steps, which turns a staircase into a slope without leaving its cells.
fn smoothed(grid: Grid, start: Vector, steps: [Cell], end: Vector) -> List<Vector> {
  var line: List<Vector> = [start]
  for at in 1..steps.size {
    line.push(grid.center(steps[at - 1]).mix(grid.center(steps[at]), 0.5))
  }

  line.push(end)
  plane.simplified(line, grid.cell_size * 0.4)
}

// No part of a badge is farther than this from the start of its pass.
pub fn badge_reach(rake: Rake) -> F64 { arrow_length * max_badge_radius * F64(rake.width) }

// Where passes start close together, their badges shrink, so that neither hides the other's number.
fn badge_radius(starts: [Vector], own: Size, rake_width: F64) -> F64 {
  var nearest_squared = F64.infinity()
  for index, start in starts {
    if index != own {
      nearest_squared = min(nearest_squared, (start - starts[own]).length_squared())
    }
  }

  min(rake_width * max_badge_radius, nearest_squared.sqrt() / (arrow_length + 1.0))
}

// A numbered disk where the pass starts, with a point that shows which way to pull.
fn draw_badge(pass: Pass, pass_number: Int, radius: F64, rake_width: F64) -> Html {
  center = pass.spine[0]
  ahead = pass.heading(rake_width) * radius
  side = ahead.perpendicular() * 0.8
  arrow =
    path([center + ahead * 0.6 + side, center + ahead * arrow_length, center + ahead * 0.6 - side])
  font_size = radius * min(1.2, 2.6 / F64("{pass_number}".size))
  """
    <path d="{arrow}Z"/><circle cx="{number(center.x)}" cy="{number(center.y)}" r="{number(radius)}"/><text x="{number(center.x)}" y="{number(center.y + font_size * 0.36)}" font-size="{number(font_size)}" fill="#fff">{pass_number}</text>

    """
}
