// Gardens for the tests to share.
import ./garden { Garden, Rake }
import ./geometry { Outline, Point }
import ./plane

pub fn outline(pairs: [(Int, Int)]) -> Outline {
  Outline(pairs.map(((x, y)) => Point { x, y })) catch _ { panic("a sample's outline is simple") }
}

pub fn rectangle(left: Int, top: Int, right: Int, bottom: Int) -> Outline {
  outline([(left, top), (right, top), (right, bottom), (left, bottom)])
}

// A garden of 6 by 4 meters, with its gate in the bottom wall and a rake whose tines are 100 apart.
pub fn yard(rocks: List<Outline>) -> Garden {
  Garden {
    boundary: rectangle(0, 0, 6000, 4000),
    rocks,
    gate: plane.vector(Point { x: 3000, y: 4000 }),
    rake: Rake { width: 400, tines: 4 },
  }
}
