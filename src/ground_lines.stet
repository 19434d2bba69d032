// Fills the open ground with lanes, each as wide as the rake.
import math { tau }
import ./garden { Garden }
import ./geometry { Outline }
import ./layout { Layout }
import ./pattern { Pattern }
import ./plane { Vector, vector }
import ./ripples
import ./sweep { Guide, Station }

// A wave's amplitude as a part of its length. Any steeper, and its grooves would crowd together.
const steepness = 0.07

// How much one lane's amplitude may differ from the next one's, in tine spacings.
const swell = 0.4

// Each stroke runs toward the pattern's heading.
pub fn lay_out(garden: Garden, pattern: Pattern) -> Layout {
  lanes = Lanes(garden, pattern)
  var layout = Layout {}
  for lane in 0..lanes.count {
    rocks = lanes.rocks_beside(lane)
    solids = [copy garden.boundary] + rocks.map(rock => garden.rocks[rock])
    layout.append(sweep.lay_out([lanes.guide(lane)], garden.rake, solids, 0.0, (_, position, _) => {
      is_open_ground(garden, pattern, rocks, position)
    }))
  }

  layout
}

// `rocks` has the index of each rock that may be in the way.
fn is_open_ground(garden: Garden, pattern: Pattern, rocks: [Int], position: Vector) -> Bool {
  for rock in rocks {
    extent = ripples.extent(garden, pattern, rock)
    if not plane.is_well_outside(position, garden.rocks[rock], extent) { return false }
  }

  plane.is_well_inside(position, garden.boundary, garden.rake.clearance())
}

// The stretch that an outline takes up in one direction.
data Extent { start: F64, length: F64 }

fn Extent.new(outline: Outline, direction: Vector) -> Extent {
  var low = F64.infinity(), high = -F64.infinity()
  for corner in outline.corners {
    low = min(low, vector(corner).dot(direction))
    high = max(high, vector(corner).dot(direction))
  }

  Extent { start: low, length: high - low }
}

// How many of these fit, allowing for rounding where they fit exactly.
fn Extent.room_for(self, size: F64) -> Size {
  ((@length + 0.001) / size).floor().to_int(0, 1 << 40) else panic("a garden's size is bounded")
}

// The stretch that the lanes fill. It's set in at each side, unless that leaves no room for one.
fn breadth_for_lanes(garden: Garden, across: Vector) -> Extent {
  whole = Extent(garden.boundary, across)
  near = setback(garden, across)
  length = whole.length - near - setback(garden, -across)
  if length >= F64(garden.rake.width) {
    Extent { start: whole.start + near, length }
  } else {
    whole
  }
}

// How far the outer lane keeps in from the garden's outermost corner. If the wall there is uneven
// or aslant, a lane that was flush with that corner would fit nowhere else. So it's flush with the
// corner that lets it rake the most of the strip along that side.
fn setback(garden: Garden, inward: Vector) -> F64 {
  width = F64(garden.rake.width)
  side = Extent(garden.boundary, inward).start
  walls = garden.boundary.edges().map(edge => {
    (from, to) = (vector(edge.from), vector(edge.to))
    Wall {
      depth: max(from.dot(inward), to.dot(inward)) - side,
      span: (to - from).cross(inward).abs(),
    }
  })

  var best = 0.0, most_raked = 0.0, cleared = 0.0
  for wall in walls.sorted_by(wall => wall.depth) {
    cleared += wall.span
    raked = cleared * (width - wall.depth)
    if raked > most_raked {
      best = wall.depth
      most_raked = raked
    }
  }

  best
}

// How far a wall reaches in from one side of the garden, and how far it runs along that side.
data Wall { depth: F64, span: F64 }

data Lanes {
  garden: read Garden,
  pattern: read Pattern,
  along: Vector,
  length: Extent,
  breadth: Extent,
  count: Size,
}

fn Lanes.new(garden: Garden, pattern: Pattern) -> Lanes {
  along = pattern.along()
  breadth = breadth_for_lanes(garden, along.perpendicular())
  count = breadth.room_for(F64(garden.rake.width))
  Lanes { garden, pattern, along, length: Extent(garden.boundary, along), breadth, count }
}

// The first and last lanes are flush with the garden's sides, and the slack is shared among the
// seams, so that no bare strip is left along a wall.
fn Lanes.near_edge(self, lane: Size) -> F64 {
  room = @breadth.length - F64(@garden.rake.width)
  @breadth.start + if @count == 1 { room / 2.0 } else { room * F64(lane) / F64(@count - 1) }
}

// Waves die down toward the sides, so that the outer lanes can follow a straight wall.
fn Lanes.amplitude(self, lane: Size) -> F64 {
  match @pattern.lines {
    :straight => 0.0
    :wavy => min(
      steepness * @wavelength(),
      swell * @garden.rake.spacing() * F64(min(lane, @count - 1 - lane)),
    )
  }
}

fn Lanes.wavelength(self) -> F64 { @pattern.wavelength * F64(@garden.rake.width) }

// The indexes of the rocks that may reach the lane, or whose ripples may.
fn Lanes.rocks_beside(self, lane: Size) -> List<Int> {
  half_width = F64(@garden.rake.width) / 2.0
  middle = @near_edge(lane) + half_width
  List.filled_by(@garden.rocks.size, rock => rock).filter(rock => {
    Extent { start, length } = Extent(@garden.rocks[rock], @along.perpendicular())
    reach = half_width + @amplitude(lane) + ripples.extent(@garden, @pattern, rock)
    start - reach <= middle <= start + length + reach
  })
}

fn Lanes.guide(self, lane: Size) -> Guide {
  step = sweep.step(@garden.rake)
  across = @along.perpendicular()
  List.filled_by(@length.room_for(step) + 2, index => {
    distance = F64(index) * step
    sway = @amplitude(lane) * (tau * distance / @wavelength() + @pattern.phase).sin()
    Station {
      origin: @along * (@length.start + distance) + across * (@near_edge(lane) + sway),
      across,
    }
  })
}
