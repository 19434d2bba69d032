// Which of the wall is open.
import ./garden { Garden }
import ./geometry { Segment }
import ./plane { Vector, vector }

// At a corner that turns by more degrees than this, the gate's own wall ends.
const max_turn = 40.0

// The gateway is the part of `own_walls` that's within `radius` of the gate. The two lists have all
// of the boundary between them, and each is one unbroken run.
pub data Gateway { gate: Vector, radius: F64, own_walls: List<Segment>, solid_walls: List<Segment> }

pub fn Gateway.new(garden: Garden) -> Gateway {
  edges = garden.boundary.edges()
  own = edges.find_min_by(edge => distance(garden.gate, edge)) else panic("an outline has edges")
  walls = edges[own..] + edges[..own]

  var start = 1, end = walls.size
  while start < end and goes_round(garden, walls[start - 1], walls[start]) { start += 1 }
  while start < end and goes_round(garden, walls[end - 1], walls[end % walls.size]) { end -= 1 }

  Gateway {
    gate: garden.gate,
    radius: garden.gateway_radius(),
    own_walls: walls[end..] + walls[..start],
    solid_walls: walls[start..end],
  }
}

// Whether a gateway that reaches the corner between these walls goes on round it.
fn goes_round(garden: Garden, before: Segment, after: Segment) -> Bool {
  corner = vector(before.to)
  turn = plane.turn(vector(before.from), corner, vector(after.to))
  corner == garden.gate
    or ((corner - garden.gate).length() < garden.gateway_radius()
      and turn.abs() <= max_turn.to_radians())
}

// Whether the only wall within `clearance` of the position is the gateway's, and all of that ground
// is within a rake's width of the gate.
pub fn Gateway.has_room_at(self, position: Vector, clearance: F64) -> Bool {
  (position - @gate).length() + clearance <= @radius
    and @solid_walls.all(wall => distance(position, wall) >= clearance)
}

pub fn Gateway.solid_walls_within(self, reach: F64) -> List<Segment> {
  @solid_walls.filter(wall => distance(@gate, wall) < reach)
}

// The solid wall as one line, which is empty if there's none.
pub fn Gateway.solid_line(self) -> List<Vector> {
  last = @solid_walls.last() else return []
  @solid_walls.map(wall => vector(wall.from)) + [vector(last.to)]
}

// Whether the gateway is straight ahead of the position, with no solid wall in the way. If there's
// no such wall by the gate, it counts as ahead from anywhere.
pub fn Gateway.is_ahead_of(self, position: Vector) -> Bool {
  beside = @solid_walls_within(@radius)
  if beside.is_empty() { return true }

  threshold = @nearest_to(position)
  is_past_end = @own_walls.any(wall => [vector(wall.from), vector(wall.to)].has(threshold))
  not is_past_end and not beside.any(wall => {
    (from, to) = (vector(wall.from), vector(wall.to))
    divides(from, to, position, threshold) and divides(position, threshold, from, to)
  })
}

// Whether the line through `from` and `to` has the other two points on opposite sides.
fn divides(from: Vector, to: Vector, first: Vector, second: Vector) -> Bool {
  ((to - from).cross(first - from) > 0.0) != ((to - from).cross(second - from) > 0.0)
}

// Whether it's at least as near to the position as any solid wall by the gate is.
pub fn Gateway.is_nearest_to(self, position: Vector) -> Bool {
  gap = (@nearest_to(position) - position).length()
  @solid_walls_within(@radius).all(wall => distance(position, wall) >= gap)
}

fn Gateway.nearest_to(self, position: Vector) -> Vector {
  wall = @own_walls.min_by(wall => distance(position, wall)) else panic("the gate is in a wall")
  plane.nearest_on_segment(position, vector(wall.from), vector(wall.to))
}

fn distance(position: Vector, wall: Segment) -> F64 {
  plane.distance_to_segment(position, vector(wall.from), vector(wall.to))
}
