// Carries the rake along guide lines, and cuts its path into strokes wherever something is in the
// way. Ripples and ground lines differ only in their guides and in what they have to keep off.
part sweep/trace

import ./garden { Rake }
import ./geometry { Outline }
import ./layout { Layout }
import ./plane { Vector }
import ./stroke { Pose, Stroke, max_stray }

// How far a tine may go on after another has been lifted, in rake widths.
const max_lead = 4.0

// How far a tine may go to get round a corner while another waits, in rake widths. At a sharper
// corner, the stroke ends and another begins.
const max_corner = 2.0

// A place along a guide. The tines lie in a row from `origin`, along the unit vector `across`.
pub data Station { origin: Vector, across: Vector }

pub type Guide = List<Station>

// Stations should be about this far apart. It's less than a groove's clearance, so that no corner
// of a rock can poke through between two of them.
pub fn step(rake: Rake) -> F64 { min(rake.spacing() / 2.0, F64(rake.width) / 10.0) }

// The rake's near edge is `offset` from each origin. `is_clear` is given a guide's index, a tine's
// position and its distance from the origin, and says whether a groove may go there. `solids` are
// the wall and the rocks, which can't come between two tines that are down.
pub fn lay_out(
  guides: [Guide],
  rake: Rake,
  solids: [Outline],
  offset: F64,
  is_clear: fn(Int, Vector, F64) -> Bool,
) -> Layout {
  var traces = List<Trace>()
  for tine in 0..rake.tines {
    var trace = Trace {}
    distance = offset + (F64(tine) + 0.5) * rake.spacing()
    for index, guide in guides {
      trace.follow(guide, distance, position => is_clear(index, position, distance))
    }

    trace.join_pieces(step(rake))
    traces.push(trace)
  }

  is_level = List.filled_by(traces[0].node_at.size, station => {
    traces.all(trace => trace.node_at[station] is not none)
  })

  Sweep { traces, is_level, rake, solids }.layout()
}

// A trace for each tine. The rake is level at the stations where every tine is clear.
data Sweep { traces: List<Trace>, is_level: List<Bool>, rake: Rake, solids: [Outline] }

type Direction = forward | backward

// A tine's way from one level station to the next, or to the end of its groove if `arrival` is
// none. `beside` pairs each point of the line with the stations that the step to it leads toward.
data Run { line: List<Vector>, beside: List<(Size, Int)>, arrival: Int? }

fn Sweep.runs(self, station: Int, direction: Direction) -> List<Run> {
  onward = if direction is :forward { 1 } else { -1 }
  @traces.map(trace => {
    var node = trace.nodes[trace.node_at[station] else panic("the station is level")]
    var line: List<Vector> = [node.position], beside = List<(Size, Int)>(), ahead = station + onward
    while (if direction is :forward { node.next } else { node.previous }) is some(index) {
      is_bridge = node.is_bridged_to(trace.nodes[index])
      node = trace.nodes[index]
      beside.push((line.size, node.station else ahead))
      while is_bridge and trace.is_blocked_at(ahead + onward) {
        ahead += onward
        beside.push((line.size, ahead))
      }

      line.push(node.position)
      arrival = node.station else continue
      if @is_level[arrival] { return Run { line, beside, arrival } }
      ahead = arrival + onward
    }

    Run { line, beside, arrival: none }
  })
}

// Whether these are the ends of two pieces, with a gap between. That's how a tine that grazes a
// corner gets past the stations where it's blocked.
fn Node.is_bridged_to(self, other: Node) -> Bool {
  @station is none and other.station is none and (other.position - @position).length() > max_stray
}

fn Trace.is_blocked_at(self, station: Int) -> Bool {
  0 <= station < @node_at.size and @node_at[station] is none
}

// The level station that all the tines can go on to together, if there is one.
fn Sweep.successor(self, station: Int) -> Int? {
  runs = @runs(station, :forward)
  longest = max_corner * F64(@rake.width)
  are_together =
    runs.all(run => run.arrival == runs[0].arrival and plane.line_length(run.line) <= longest)
  can_go_on = are_together and not moments(runs).any(steps => @straddles(runs, steps))
  if can_go_on { runs[0].arrival } else { none }
}

// One tine's step to this point of its line.
data Step { tine: Size, to: Size }

// The sets of steps that may be taken at once, each in the order of the tines. A crease puts the
// tines out of step, so they're matched by their stations as well as by how far they've come.
fn moments(runs: [Run]) -> List<List<Step>> {
  var steps = List<Step>()
  for tine, run in runs {
    for to in 1..run.line.size { steps.push(Step { tine, to }) }
  }

  if steps.all(step => step.to == 1) { return [steps] }

  var by_station = Map<Int, List<Step>>()
  for tine, run in runs {
    for (to, station) in run.beside {
      by_station.get_or_insert(station, []).push(Step { tine, to })
    }
  }

  steps.group_by(step => step.to).values() + by_station.values()
}

// Whether something solid comes between the tines. This looks at all the ground that they sweep,
// since a pebble may be shorter than a step.
fn Sweep.straddles(self, runs: [Run], steps: [Step]) -> Bool {
  var places = List<Vector>()
  for step in steps {
    places.extend(runs[step.tine].line[step.to - 1..step.to + 1])
  }

  steps.size > 1 and plane.is_any_edge_among(@solids, places, max_stray)
}

fn Sweep.layout(self) -> Layout {
  successors = List.filled_by(@is_level.size, station => {
    if @is_level[station] { @successor(station) } else { none }
  })

  var is_start = copy @is_level, is_used = List.filled(@is_level.size, false)
  for successor in successors {
    if successor is some(station) { is_start[station] = false }
  }

  var layout = Layout {}
  for station, starts in is_start {
    if starts {
      layout.append(@stroke_from(station, successors, edit is_used))
    }
  }

  // The level stations that are left lie on loops.
  for station, is_level in @is_level {
    if is_level and not is_used[station] {
      layout.append(@stroke_from(station, successors, edit is_used))
    }
  }

  layout
}

// The stroke whose body starts at this station, with what its tines give up.
fn Sweep.stroke_from(self, first: Int, successors: [Int?], edit is_used: List<Bool>) -> Layout {
  var body: List<Pose> = [@runs(first, :forward).map(run => run.line[0])], last = first
  is_used[first] = true
  while successors[last] is some(next) {
    body.append(poses_along(@runs(last, :forward).map(run => run.line)))
    if next == first {
      return @if_worth_raking(Stroke { body, is_loop: true }, given_up: [])
    }

    is_used[next] = true
    last = next
  }

  (before, after) = (@lead(first, :backward), @lead(last, :forward))
  stroke = Stroke { lead_in: before.poses.reversed(), body, lead_out: after.poses }
  @if_worth_raking(stroke, before.given_up + after.given_up)
}

// A stroke that's too short is left out, along with what it gave up.
fn Sweep.if_worth_raking(self, take stroke: Stroke, take given_up: List<List<Vector>>) -> Layout {
  if stroke.is_long_enough(@rake) { Layout { strokes: [stroke], given_up } } else { Layout {} }
}

data Lead { poses: List<Pose>, given_up: List<List<Vector>> }

// The poses beyond one end of a body. A run that leads to another body is shared with it, and the
// two grooves meet halfway.
fn Sweep.lead(self, station: Int, direction: Direction) -> Lead {
  shares = @runs(station, direction).map(run => {
    steps = run.line.size - 1
    share = if run.arrival is none {
      steps
    } else if direction is :forward {
      steps / 2
    } else {
      steps - steps / 2
    }

    Run { ..run, line: plane.leading_part(run.line[..share + 1], max_lead * F64(@rake.width)) }
  })

  @kept_to_one_side(shares)
}

// Where something solid would come between the tines, the rake is tipped to the side that has the
// most left to rake. The other tines' lines end there.
fn Sweep.kept_to_one_side(self, take runs: List<Run>) -> Lead {
  var given_up = List<List<Vector>>()
  for moment in moments(runs) {
    steps = moment.filter(step => step.to < runs[step.tine].line.size)
    if not @straddles(runs, steps) { continue }
    sides = @sides(runs, steps)
    kept = sides.max_by(side => side.sum(step => runs[step.tine].line.size - step.to))
      else panic("there's a side")

    // A tine may take two steps toward one station, so the later one is given up first.
    for step in reverse steps.filter(step => not kept.has(step)) {
      edit line = runs[step.tine].line
      given_up.push(line[step.to - 1..])
      line.truncate(step.to)
    }
  }

  Lead { poses: poses_along(runs.map(run => run.line)), given_up }
}

// Divides the steps wherever something solid comes between them.
fn Sweep.sides(self, runs: [Run], steps: [Step]) -> List<List<Step>> {
  var sides = List<List<Step>>(), start = 0
  for end in 1..=steps.size {
    if end == steps.size or @straddles(runs, steps[start..end + 1]) {
      sides.push(steps[start..end])
      start = end
    }
  }

  sides
}

// Moves each tine along its line, a point at a time after the first, and leaves it at the end.
fn poses_along(lines: [List<Vector>]) -> List<Pose> {
  var poses = List<Pose>()
  while lines.any(line => line.size > poses.size + 1) {
    poses.push(lines.map(line => line[min(poses.size + 1, line.size - 1)]))
  }

  poses
}
