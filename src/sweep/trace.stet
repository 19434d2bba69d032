// Finds everywhere that one tine can go along the guides, as if it were alone.
part of sweep

// How often a step is halved to find where a groove ends. That leaves a 4,096th of a step, which is
// at most 0.01 mm with a 400 mm rake, and so is lost in rounding to whole millimeters.
const halvings = 12

// The fewest links in a piece that may close on itself. A scrap between two creases has a few, and
// a ring has over sixty, since stations are at most a tenth of a radian apart round a corner. Any
// number well between those would serve, but another could change the pattern that a seed gives.
const min_ring_links = 8

fn Station.position(self, distance: F64) -> Vector { @origin + @across * distance }

fn Station.mix(self, other: Station, part: F64) -> Station {
  Station {
    origin: @origin.mix(other.origin, part),
    across: @across.mix(other.across, part).normalize_or_zero(),
  }
}

// Finds the last clear position on the way from a clear station to a blocked one.
fn last_clear(
  clear: Station,
  blocked: Station,
  distance: F64,
  is_clear: fn(Vector) -> Bool,
) -> Vector {
  var low = 0.0, high = 1.0
  for _ in 0..halvings {
    middle = (low + high) / 2.0
    if is_clear(clear.mix(blocked, middle).position(distance)) {
      low = middle
    } else {
      high = middle
    }
  }

  clear.mix(blocked, low).position(distance)
}

// A point of a groove. Stations are numbered on from one guide to the next.
data Node { position: Vector, station: Int?, previous: Int? = none, next: Int? = none }

type Direction = forward | backward

fn Node.neighbor(self, direction: Direction) -> Int? {
  if direction is :forward { @next } else { @previous }
}

// The first and last nodes of an unbroken groove along one guide.
data Piece { first: Int, last: Int }

// Everywhere that one tine can go.
data Trace { nodes: List<Node> = [], node_at: List<Int?> = [], pieces: List<Piece> = [] }

fn Trace.follow(edit self, guide: Guide, distance: F64, is_clear: fn(Vector) -> Bool) {
  var was_clear = false
  for index, station in guide {
    position = station.position(distance)
    if not is_clear(position) {
      if was_clear {
        @extend_piece(last_clear(guide[index - 1], station, distance, is_clear), none)
      }

      @node_at.push(none)
      was_clear = false
      continue
    }

    if not was_clear {
      start = if index == 0 {
        position
      } else {
        last_clear(station, guide[index - 1], distance, is_clear)
      }

      @pieces.push(Piece { first: @nodes.size, last: @nodes.size })
      @nodes.push(Node { position: start, station: none })
    }

    @extend_piece(position, @node_at.size)
    @node_at.push(@nodes.size - 1)
    was_clear = true
  }
}

fn Trace.extend_piece(edit self, position: Vector, station: Int?) {
  added = @nodes.size
  @nodes.push(Node { position, station })
  @link(added - 1, added)
  @pieces[@pieces.size - 1].last = added
}

fn Trace.link(edit self, from: Int, to: Int) {
  @nodes[from].next = to
  @nodes[to].previous = from
}

// Links each piece to one that starts where it ends, closest pairs first. This is what closes a
// ring, and what merges two ripples that meet.
fn Trace.join_pieces(edit self, max_gap: F64) {
  var joints = List<(F64, Int, Int)>()
  for before in @pieces {
    for after in @pieces {
      // A scrap's end is near its own start too, but it isn't a ring.
      if before == after and before.last - before.first < min_ring_links { continue }
      gap = (@nodes[before.last].position - @nodes[after.first].position).length()
      if gap <= max_gap { joints.push((gap, before.last, after.first)) }
    }
  }

  joints.sort_by(joint => joint.0)
  for (_, from, to) in joints {
    if @nodes[from].next is none and @nodes[to].previous is none { @link(from, to) }
  }
}
