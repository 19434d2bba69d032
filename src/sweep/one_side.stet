// Keeps the rake to one side of each wall and rock, so that none comes between two tines that are
// down.
part of sweep

// Whether the tines can all take these runs, with nothing solid between them.
fn Sweep.keeps_to_one_side(self, runs: [Run], direction: Direction) -> Bool {
  not @moments(runs, direction).any(steps => @straddles(runs, steps))
}

// Where something solid would come between the tines, the rake is tipped to the side that has the
// most left to rake. The other tines are lifted there, and this returns the lines that they give
// up.
fn Sweep.tip_to_one_side(self, edit runs: List<Run>, direction: Direction) -> List<List<Vector>> {
  var given_up = List<List<Vector>>()
  moments = @moments(runs, direction)
  for moment in moments {
    steps = moment.filter(step => step.to <= runs[step.tine].steps_down)
    if not @straddles(runs, steps) { continue }
    sides = @sides(runs, steps)
    kept = sides.max_by(side => side.sum(step => runs[step.tine].steps_down - step.to + 1))
      else panic("there's a side")

    // A tine may take two steps toward one station, so the later one is given up first.
    for step in reverse steps.filter(step => not kept.has(step)) {
      edit run = runs[step.tine]
      given_up.push(run.line()[step.to - 1..])
      run.steps_down = step.to - 1
    }
  }

  given_up
}

// One tine's step to this node of its run.
data Step { tine: Size, to: Size }

// The sets of steps that may be taken at once, each in the order of the tines. A crease puts the
// tines out of step, so they're matched by their stations as well as by how far they've come.
fn Sweep.moments(self, runs: [Run], direction: Direction) -> List<List<Step>> {
  var steps = List<Step>()
  for tine, run in runs {
    for to in 1..=run.steps_down { steps.push(Step { tine, to }) }
  }

  if steps.all(step => step.to == 1) { return [steps] }
  steps.group_by(step => step.to).values() + @steps_by_station(runs, direction).values()
}

// For each station, the steps that lead to it or toward it, whether or not their tines are down.
fn Sweep.steps_by_station(self, runs: [Run], direction: Direction) -> Map<Int, List<Step>> {
  var by_station = Map<Int, List<Step>>()
  onward = if direction is :forward { 1 } else { -1 }
  for tine, run in runs {
    var next_station = (run.nodes[0].station else panic("a run starts at a station")) + onward
    for to in 1..run.nodes.size {
      node = run.nodes[to]
      by_station.get_or_insert(node.station else next_station, []).push(Step { tine, to })
      if node.station is some(reached) {
        next_station = reached + onward
      } else if run.nodes[to - 1].is_bridged_to(node) {
        while @traces[tine].is_blocked_at(next_station + onward) {
          next_station += onward
          by_station.get_or_insert(next_station, []).push(Step { tine, to })
        }
      }
    }
  }

  by_station
}

// Whether these are the ends of two pieces, with a gap between. That's how a tine that grazes a
// corner gets past the stations where it's blocked.
fn Node.is_bridged_to(self, other: Node) -> Bool {
  @station is none and other.station is none and (other.position - @position).length() > max_stray
}

fn Trace.is_blocked_at(self, station: Int) -> Bool {
  0 <= station < @node_at.size and @node_at[station] is none
}

// Whether something solid comes between the tines. This looks at all the ground that they sweep,
// since a pebble may be shorter than a step.
fn Sweep.straddles(self, runs: [Run], steps: [Step]) -> Bool {
  var places = List<Vector>()
  for step in steps {
    for node in runs[step.tine].nodes[step.to - 1..step.to + 1] { places.push(node.position) }
  }

  steps.size > 1 and plane.is_any_edge_among(@solids, places, max_stray)
}

// Divides the steps wherever something solid comes between them.
fn Sweep.sides(self, runs: [Run], steps: [Step]) -> List<List<Step>> {
  var sides = List<List<Step>>(), start = 0
  for end in 1..=steps.size {
    if end == steps.size or @straddles(runs, steps[start..end + 1]) {
      sides.push(steps[start..end])
      start = end
    }
  }

  sides
}
