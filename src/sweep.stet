// Carries the rake along guide lines, and cuts its path into strokes wherever something is in the
// way. Ripples and ground lines differ only in their guides and in what they have to keep off.
part sweep/trace, sweep/one_side

import ./garden { Rake }
import ./geometry { Outline }
import ./layout { Layout }
import ./plane { Vector }
import ./stroke { Pose, Stroke, max_stray }

// How far a tine may go on after another has been lifted, in rake widths.
const max_lead = 4.0

// How far a tine may go to get round a corner while another waits, in rake widths. At a sharper
// corner, the stroke ends and another begins.
const max_corner = 2.0

// A place along a guide. The tines lie in a row from `origin`, along the unit vector `across`.
pub data Station { origin: Vector, across: Vector }

pub type Guide = List<Station>

// Stations should be about this far apart. It's less than a groove's clearance, so that no corner
// of a rock can poke through between two of them.
pub fn step(rake: Rake) -> F64 { min(rake.spacing() / 2.0, F64(rake.width) / 10.0) }

// The rake's near edge is `offset` from each origin. `is_clear` is given a guide's index, a tine's
// position and its distance from the origin, and says whether a groove may go there. `solids` are
// the wall and the rocks, which can't come between two tines that are down.
pub fn lay_out(
  guides: [Guide],
  rake: Rake,
  solids: [Outline],
  offset: F64,
  is_clear: fn(Int, Vector, F64) -> Bool,
) -> Layout {
  var traces = List<Trace>()
  for tine in 0..rake.tines {
    var trace = Trace {}
    distance = offset + (F64(tine) + 0.5) * rake.spacing()
    for index, guide in guides {
      trace.follow(guide, distance, position => is_clear(index, position, distance))
    }

    trace.join_pieces(step(rake))
    traces.push(trace)
  }

  is_level = List.filled_by(traces[0].node_at.size, station => {
    traces.all(trace => trace.node_at[station] is not none)
  })

  Sweep { traces, is_level, rake, solids }.layout()
}

// A trace for each tine. The rake is level at the stations where every tine is clear.
data Sweep { traces: List<Trace>, is_level: List<Bool>, rake: Rake, solids: [Outline] }

// A tine's way from one level station to the next, or to the end of its groove if `arrival` is
// none. It's lifted after `steps_down` steps from node to node, which may be before that.
data Run { nodes: List<Node>, arrival: Int?, steps_down: Size }

// The line that the tine draws.
fn Run.line(self) -> List<Vector> { @nodes[..@steps_down + 1].map(node => node.position) }

// Each tine's run from a level station, with the tine down all the way.
fn Sweep.runs(self, station: Int, direction: Direction) -> List<Run> {
  @traces.map(trace => {
    var node = trace.nodes[trace.node_at[station] else panic("the station is level")]
    var nodes: List<Node> = [node], arrival: Int? = none
    while arrival is none and node.neighbor(direction) is some(index) {
      node = trace.nodes[index]
      nodes.push(node)
      if node.station is some(reached) and @is_level[reached] { arrival = reached }
    }

    Run { steps_down: nodes.size - 1, nodes, arrival }
  })
}

// The level station that all the tines can go on to together, if there is one.
fn Sweep.successor(self, station: Int) -> Int? {
  runs = @runs(station, :forward)
  longest = max_corner * F64(@rake.width)
  are_together =
    runs.all(run => run.arrival == runs[0].arrival and plane.line_length(run.line()) <= longest)
  if are_together and @keeps_to_one_side(runs, :forward) { runs[0].arrival } else { none }
}

fn Sweep.layout(self) -> Layout {
  successors = List.filled_by(@is_level.size, station => {
    if @is_level[station] { @successor(station) } else { none }
  })

  var is_start = copy @is_level, is_used = List.filled(@is_level.size, false)
  for successor in successors {
    if successor is some(station) { is_start[station] = false }
  }

  var layout = Layout {}
  for station, starts in is_start {
    if starts {
      layout.append(@stroke_from(station, successors, edit is_used))
    }
  }

  // The level stations that are left lie on loops.
  for station, is_level in @is_level {
    if is_level and not is_used[station] {
      layout.append(@stroke_from(station, successors, edit is_used))
    }
  }

  layout
}

// The stroke whose body starts at this station, with what its tines give up.
fn Sweep.stroke_from(self, first: Int, successors: [Int?], edit is_used: List<Bool>) -> Layout {
  var body: List<Pose> = [@runs(first, :forward).map(run => run.nodes[0].position)], last = first
  is_used[first] = true
  while successors[last] is some(next) {
    body.append(poses_along(@runs(last, :forward)))
    if next == first {
      return @if_worth_raking(Stroke { body, is_loop: true }, given_up: [])
    }

    is_used[next] = true
    last = next
  }

  (before, after) = (@lead(first, :backward), @lead(last, :forward))
  stroke = Stroke { lead_in: before.poses.reversed(), body, lead_out: after.poses }
  @if_worth_raking(stroke, before.given_up + after.given_up)
}

// A stroke that's too short is left out, along with what it gave up.
fn Sweep.if_worth_raking(self, take stroke: Stroke, take given_up: List<List<Vector>>) -> Layout {
  if stroke.is_long_enough(@rake) { Layout { strokes: [stroke], given_up } } else { Layout {} }
}

data Lead { poses: List<Pose>, given_up: List<List<Vector>> }

// The poses beyond one end of a body.
fn Sweep.lead(self, station: Int, direction: Direction) -> Lead {
  var runs = @runs(station, direction)
  for edit run in runs {
    share = run.line()[..run.own_steps(direction) + 1]
    run.steps_down = plane.leading_part(share, max_lead * F64(@rake.width)).size - 1
  }

  given_up = @tip_to_one_side(edit runs, direction)
  Lead { poses: poses_along(runs), given_up }
}

// A run that leads to another body is shared with it, and the two grooves meet halfway.
fn Run.own_steps(self, direction: Direction) -> Size {
  steps = @nodes.size - 1
  if @arrival is none { return steps }
  if direction is :forward { steps / 2 } else { steps - steps / 2 }
}

// Moves each tine along its run, a step at a time, and leaves it where it's lifted.
fn poses_along(runs: [Run]) -> List<Pose> {
  var poses = List<Pose>()
  while runs.any(run => run.steps_down > poses.size) {
    poses.push(runs.map(run => run.nodes[min(poses.size + 1, run.steps_down)].position))
  }

  poses
}
