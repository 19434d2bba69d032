// Surrounds the rocks with rings, each as wide as the rake.
//
// Every groove stays at one distance from its rock, and stops where another rock is nearer than
// that. So two ripples that meet end at the same crease, where the sweep joins them into one.
import vectors { vec2 }
import ./garden { Garden, Rake }
import ./geometry { Outline }
import ./layout { Layout }
import ./pattern { Pattern }
import ./plane { Vector, vector }
import ./stroke { Stroke }
import ./sweep { Guide, Station }
import ./tracing

// More than a distance's rounding error, and far too little to see.
const hair = 0.001

// A smoothed rock gets this many times as many stations, since it may still have short edges.
const fine_stations = 4.0

pub fn lay_out(garden: Garden, pattern: Pattern) -> Layout {
  width = F64(garden.rake.width)
  farthest = garden.rocks.map(rock => farthest_gravel(garden, rock))
  var layout = Layout {}
  for ring in 0..(pattern.rings.max() else 0) {
    offset = F64(ring) * width
    has_ring = List.filled_by(
      garden.rocks.size,
      rock => ring < pattern.rings[rock] and offset <= farthest[rock],
    )
    var round = one_ring(garden, has_ring, offset)
    for edit stroke in round.strokes { stroke.ring = ring + 1 }
    layout.append(round)
  }

  layout
}

// One ring round each rock that has it, starting `offset` from the rock.
//
// A finely traced outline is full of tiny dents. They cut each groove into arcs that may be too
// short to hold a station, and the sweep can't join the ring where those are missing. So it's tried
// with such rocks smoothed too, and that's used if it mends anything. A ring that's whole stays as
// it is, so that a seed keeps its pattern.
fn one_ring(garden: Garden, has_ring: [Bool], offset: F64) -> Layout {
  step = sweep.step(garden.rake)
  as_given = swept(garden, has_ring, offset, _ => step)
  is_fine = List.filled_by(
    garden.rocks.size,
    rock => has_ring[rock] and tracing.is_fine(garden.rocks[rock], garden.rake),
  )
  if not is_fine.has(true) or as_given.strokes.all(stroke => stroke.is_loop) { return as_given }

  rocks = List.filled_by(garden.rocks.size, index => {
    rock = garden.rocks[index]
    if is_fine[index] { tracing.smoothed(rock, offset + garden.rake.spacing() / 2.0) } else { rock }
  })

  smoothed = swept(Garden { ..garden, rocks }, has_ring, offset, rock => if is_fine[rock] {
    step / fine_stations
  } else {
    step
  })

  if mends(smoothed.strokes, as_given.strokes, garden.rake) { smoothed } else { as_given }
}

// Whether these strokes have fewer loose ends than the others, or fill a gap that those leave.
fn mends(strokes: [Stroke], others: [Stroke], rake: Rake) -> Bool {
  length = strokes.flat_map(stroke => stroke.groove_lengths()).sum()
  other_length = others.flat_map(stroke => stroke.groove_lengths()).sum()
  strokes.count(stroke => not stroke.is_loop) < others.count(stroke => not stroke.is_loop)
    or length > other_length + F64(rake.tines) * sweep.step(rake)
}

// `step` gives the distance between a rock's stations.
fn swept(garden: Garden, has_ring: [Bool], offset: F64, step: fn(Int) -> F64) -> Layout {
  // A rock without this ring keeps its index, with an empty guide.
  guides = List.filled_by(garden.rocks.size, rock => {
    if not has_ring[rock] { return Guide() }
    guide_around(garden.rocks[rock], offset + F64(garden.rake.width), step(rock))
  })

  solids = [garden.boundary] + garden.rocks
  sweep.lay_out(guides, garden.rake, solids, offset, (rock, position, distance) => {
    is_clear(garden, rock, position, distance)
  })
}

// No gravel is farther than this from the rock.
fn farthest_gravel(garden: Garden, rock: Outline) -> F64 {
  var farthest = 0.0
  for corner in garden.boundary.corners {
    farthest = max(farthest, (vector(corner) - vector(rock.corners[0])).length())
  }

  farthest
}

// How far from a rock the ground lines have to stay.
pub fn extent(garden: Garden, pattern: Pattern, rock: Size) -> F64 {
  F64(pattern.rings[rock] * garden.rake.width) + garden.rake.clearance()
}

// Whether a groove that's this far from its own rock may pass through this position. Where two
// rocks are exactly as near, the one that's listed first gets the groove.
fn is_clear(garden: Garden, own_rock: Int, position: Vector, distance: F64) -> Bool {
  for rock, outline in garden.rocks {
    crease = if rock < own_rock { distance + hair } else { distance - hair }
    if not plane.is_well_outside(position, outline, crease) { return false }
  }

  plane.is_well_inside(position, garden.boundary, garden.rake.clearance())
}

// Stations that face outward along each edge, and fan round each corner that juts out. They're at
// most a step apart, even as far out as `radius`.
fn guide_around(rock: Outline, radius: F64, step: F64) -> Guide {
  var guide = Guide()
  for index, edge in rock.edges() {
    (from, to) = (vector(edge.from), vector(edge.to))
    outward = -(to - from).perpendicular().normalize_or_zero()
    edge_steps = plane.parts_in((to - from).length(), step)
    for at in 0..=edge_steps {
      guide.push(Station { origin: from.mix(to, F64(at) / F64(edge_steps)), across: outward })
    }

    turn = plane.turn(from, to, vector(rock.edge(index + 1).to))
    if turn <= 0.0 { continue }
    fan_steps = plane.parts_in(turn * radius, step)
    for at in 1..=fan_steps {
      angle = turn * F64(at) / F64(fan_steps)
      guide.push(Station { origin: to, across: outward.rotate(vec2(angle.cos(), angle.sin())) })
    }
  }

  guide
}
