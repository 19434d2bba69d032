// Smooths the outline of a rock that's traced with many corners.
import ./garden { Rake }
import ./geometry { Outline, Point }
import ./plane { vector }

// How far smoothing may move a ring. It's a little more than rounding can dent an outline.
const tolerance = 1.5

// A rock is finely traced if it has two dozen corners, or half as many with two very close
// together.
pub fn is_fine(rock: Outline, rake: Rake) -> Bool {
  has_tiny_edge = rock.edges()
    .any(edge => (vector(edge.to) - vector(edge.from)).length() < F64(rake.width) / 20.0)
  rock.corners.size >= if has_tiny_edge { 12 } else { 24 }
}

// Fills the dents that hardly show in a ring that's at least `distance` away. Nothing is cut off,
// so a groove that's clear of the result is clear of the rock.
pub fn smoothed(rock: Outline, distance: F64) -> Outline {
  // It goes once round from the leftmost corner, which can't be in a dent.
  start = rock.corners.find_min_by(corner => (corner.x, corner.y)) else panic("it has corners")
  corners = rock.corners[start..] + rock.corners[..start + 1]
  var kept = List<Int>()
  for next in 0..corners.size {
    while kept is [.., before, last]
        and is_slight_dent(corners[before..next + 1], corners[last], distance) {
      _ = kept.pop()
    }

    kept.push(next)
  }

  // If that would close a narrow cleft, the rock stays as it is.
  Outline(kept.map(at => corners[at])) catch _ { rock }
}

// Whether a run of corners dips into the rock at `corner`, and is too shallow or too narrow for a
// ring at this distance to dip by more than the tolerance.
fn is_slight_dent(run: [Point], corner: Point, distance: F64) -> Bool {
  (from, to) = (vector(run[0]), vector(run[run.size - 1]))
  half_span = (to - from).length() / 2.0
  plane.turn(from, vector(corner), to) <= 0.0
    and (half_span.hypot(distance) <= distance + tolerance
      or run.all(point => plane.distance_to_segment(vector(point), from, to) <= tolerance))
}
