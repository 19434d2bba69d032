// The garden as its keeper describes it.
import json { Json }
import ./geometry { Coordinate, Outline, Point }
import ./plane { Vector, vector }

// Grooves are rounded to whole millimeters, so they need this much room to stay apart.
const min_tine_spacing = 10

pub type Tines = Int where 1 <= it <= 100_000
pub type Width = Int where 1 <= it <= 1_000_000

// The width is that of the strip which one pass covers, with each tine in the middle of its share.
pub data Rake { width: Width, tines: Tines = 5 }

Rake is Json

// The distance from one groove to the next.
pub fn Rake.spacing(self) -> F64 { F64(@width) / F64(@tines) }

// How far a groove keeps from a wall, a rock or a ripple's edge. It's a hair under half a spacing,
// so that rounding can't block a rake that's flush against a wall.
pub fn Rake.clearance(self) -> F64 { @spacing() / 2.0 - 0.01 }

// The gate is a point on the boundary.
pub data Garden { boundary: Outline, rocks: List<Outline>, gate: Vector, rake: Rake }

// The gateway reaches at most this far from the gate.
pub fn Garden.gateway_radius(self) -> F64 { F64(@rake.width) }

pub data InvalidGarden { message: Text }

type Pair = [Coordinate; 2]

data GardenFile { boundary: List<Pair>, rocks: List<List<Pair>> = [], gate: Pair, rake: Rake }

GardenFile is Json

pub fn parse(source: [u8]) -> Garden {
  file = json.decode_strict<GardenFile>(source) catch e { fail InvalidGarden { message: "{e}" } }
  if file.rake.width < file.rake.tines * min_tine_spacing {
    fail InvalidGarden {
      message: "the rake needs {min_tine_spacing} mm for each tine (all lengths are in millimeters)",
    }
  }

  boundary = parse_outline(file.boundary, "the boundary")
  var rocks = List<Outline>()
  for index, pairs in file.rocks { rocks.push(parse_outline(pairs, "rock {index + 1}")) }

  given_gate = vector(point(file.gate))
  gate = plane.nearest_on_outline(given_gate, boundary)
  if (gate - given_gate).length() > F64(file.rake.width) {
    fail InvalidGarden { message: "the gate has to be within a rake's width of the boundary" }
  }

  Garden { boundary, rocks, gate, rake: file.rake }
}

fn point(pair: Pair) -> Point { Point { x: pair[0], y: pair[1] } }

fn parse_outline(pairs: [Pair], name: Str) -> Outline {
  Outline(pairs.map(point)) catch fault { fail InvalidGarden { message: "{name} {fault.message}" } }
}
