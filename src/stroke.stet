// One pull of the rake, before it has a place in the order of work.
import ./garden { Rake }
import ./geometry { Point }
import ./plane { Vector }

// A groove strays this far from its exact curve, and a little more when it's rounded.
const tolerance = 0.75

pub type Groove = List<Point> where it.size >= 2

// Where each tine is at one moment.
pub type Pose = List<Vector>

// All the tines are down through the body, which is the part that the gardener walks. In the leads,
// she reaches out and tips the rake, and a tine that's lifted waits at the end of its groove.
pub data Stroke {
  lead_in: List<Pose> = [],
  body: List<Pose>,
  lead_out: List<Pose> = [],
  is_loop: Bool = false,  // The body's last pose is its first, and there are no leads.
}

// Returns none if the stroke is so short that some tine would leave only a dent.
pub fn Stroke.grooves(self, rake: Rake) -> List<Groove>? {
  claim if result is some(grooves) { grooves.size == rake.tines }

  poses = @lead_in + @body + @lead_out
  var grooves = List<Groove>()
  for tine in 0..rake.tines {
    line = plane.simplified(poses.map(pose => pose[tine]), tolerance)
    if plane.line_length(line) < rake.spacing() { return none }
    grooves.push(line.map(plane.rounded))
  }

  grooves
}
