// One pull of the rake, before it has a place in the order of work.
import ./garden { Rake }
import ./geometry { Point }
import ./plane { Vector }

// How many millimeters a groove strays from its tine's exact line when it's simplified, and then
// when it's rounded.
const tolerance = 0.75
pub const max_stray = tolerance + 0.75

pub type Groove = List<Point> where it.size >= 2

// Where each tine is at one moment.
pub type Pose = List<Vector>

// All the tines are down through the body, which is the part that the gardener walks. In the leads,
// she reaches out and tips the rake, and a tine that's lifted waits at the end of its groove.
pub data Stroke {
  lead_in: List<Pose> = [],
  body: List<Pose>,
  lead_out: List<Pose> = [],
  is_loop: Bool = false,  // The body's last pose is its first, and there are no leads.
  ring: Int? = none,      // Which ring of a ripple it is, counting outward from 1.
}

// Any other stroke is a ground line.
pub fn Stroke.is_ripple(self) -> Bool { @ring is not none }

// The exact line that each tine draws.
pub fn Stroke.lines(self) -> List<List<Vector>> {
  poses = @lead_in + @body + @lead_out
  List.filled_by(poses[0].size, tine => poses.map(pose => pose[tine]))
}

pub fn Stroke.groove_lengths(self) -> List<F64> { @lines().map(line => plane.line_length(line)) }

// A stroke isn't worth raking if some tine would leave only a dent.
pub fn Stroke.is_long_enough(self, rake: Rake) -> Bool {
  @groove_lengths().all(length => length >= rake.spacing())
}

pub fn Stroke.grooves(self, rake: Rake) -> List<Groove> {
  claim result.size == rake.tines

  lines = @lines()
  List.filled_by(rake.tines, tine => plane.simplified(lines[tine], tolerance).map(plane.rounded))
}

// The middle of the rake, at each pose of the body.
pub fn Stroke.spine(self) -> List<Vector> {
  @body.map(pose => pose[0].mix(pose[pose.size - 1], 0.5))
}

// The part of the spine that the gardener walks. She keeps half a rake's width from each end, where
// other grooves may come close, and if that leaves nothing she stands in the middle.
pub fn Stroke.walked_line(self, rake: Rake) -> List<Vector> {
  spine = @spine()
  setback = F64(rake.width) / 2.0
  first = plane.leading_part(spine, setback).size - 1
  last = spine.size - plane.leading_part(spine.reversed(), setback).size
  if first <= last { copy spine[first..last + 1] } else { [spine[spine.size / 2]] }
}

pub fn Stroke.reversed(self) -> Stroke {
  Stroke {
    lead_in: @lead_out.reversed(),
    body: @body.reversed(),
    lead_out: @lead_in.reversed(),
    is_loop: @is_loop,
    ring: @ring,
  }
}

// Cuts the stroke at a pose of its body. A loop becomes one stroke that starts and ends there, and
// any other becomes two.
pub fn Stroke.cut(self, at: Size) -> List<Stroke> {
  require at < @body.size

  if @is_loop {
    return [Stroke { body: @body[at..] + @body[1..at + 1], ring: @ring }]
  }

  [
    Stroke { lead_in: @lead_in, body: @body[..at + 1], ring: @ring },
    Stroke { body: @body[at..], lead_out: @lead_out, ring: @ring },
  ]
}

// Cuts a ground line in two, and leaves her room to stop at the end of the first part once the
// second is raked.
pub fn Stroke.cut_with_room_to_stop(self, at: Size, rake: Rake) -> (Stroke, Stroke) {
  [piece, rest] = @cut(at) else panic("a ground line isn't a loop")
  if rake.tines > 1 or at == 0 { return (piece, rest) }

  // A lone tine's ridge spreads half a rake's width, which is just where she'd stop. So she stops a
  // pose sooner, and reaches out.
  (Stroke { ..piece, body: @body[..at], lead_out: [@body[at]] }, rest)
}

// The part between two poses of the body, including both. It keeps the lead at an end that it
// shares.
pub fn Stroke.stretch(self, first: Size, last: Size) -> Stroke {
  Stroke {
    lead_in: if first == 0 { @lead_in } else { [] },
    body: @body[first..last + 1],
    lead_out: if last == @body.size - 1 { @lead_out } else { [] },
    ring: @ring,
  }
}
