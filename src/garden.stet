// The garden as its keeper describes it.
import json { Json }
import vectors { vec2 }
import ./geometry { Bounds, Coordinate, Outline, Point }
import ./plane { Rect, Vector, vector }

// Grooves are rounded to whole millimeters, so they need this much room to stay apart.
const min_tine_spacing = 10

// The most that a garden may measure in x or in y.
const max_rake_widths = 500
const max_tine_spacings = 2500

pub type Tines = Int where 1 <= it <= 100_000
pub type Width = Int where 1 <= it <= 1_000_000

// The width is that of the strip which one pass covers, with each tine in the middle of its share.
pub data Rake { width: Width, tines: Tines = 5 }

Rake is Json

// The distance from one groove to the next.
pub fn Rake.spacing(self) -> F64 { F64(@width) / F64(@tines) }

// How far a groove keeps from a wall, a rock or a ripple's edge. It's a hair under half a spacing,
// so that rounding can't block a rake that's flush against a wall.
pub fn Rake.clearance(self) -> F64 { @spacing() / 2.0 - 0.01 }

// The gate is a point on the boundary.
pub data Garden { boundary: Outline, rocks: List<Outline>, gate: Vector, rake: Rake }

// The gateway reaches at most this far from the gate.
pub fn Garden.gateway_radius(self) -> F64 { F64(@rake.width) }

pub data InvalidGarden { message: Text }

type Pair = [Coordinate; 2]

data GardenFile { boundary: List<Pair>, rocks: List<List<Pair>> = [], gate: Pair, rake: Rake }

GardenFile is Json

pub fn parse(source: [u8]) -> Garden {
  file = json.decode_strict<GardenFile>(source) catch e { fail unreadable(source, "{e}") }
  if file.rake.width < file.rake.tines * min_tine_spacing {
    fail InvalidGarden {
      message: "the rake needs {min_tine_spacing} mm for each tine (all lengths are in millimeters)",
    }
  }

  corners = file.boundary.map(pair => vector(point(pair)))
  if size_fault(corners, file.rake) is some(message) { fail InvalidGarden { message } }

  boundary = parse_outline(file.boundary, "the boundary")
  var rocks = List<Outline>()
  for index, pairs in file.rocks { rocks.push(parse_outline(pairs, "rock {index + 1}")) }

  given_gate = vector(point(file.gate))
  gate = plane.nearest_on_outline(given_gate, boundary)
  if (gate - given_gate).length() > F64(file.rake.width) {
    fail InvalidGarden { message: "the gate has to be within a rake's width of the boundary" }
  }

  refuse_stray_rocks(boundary, rocks)
  Garden { boundary, rocks, gate, rake: file.rake }
}

// The boundary's width or its height, whichever is larger. It takes floats, since a file whose
// coordinates can't be read is measured too.
fn garden_size(corners: [Vector]) -> F64 { Rect.around(corners).longer_side() }

// The picture shows every rock, so one that's mistyped would shrink the garden to a dot.
fn refuse_stray_rocks(boundary: Outline, rocks: [Outline]) {
  size = garden_size(boundary.corners.map(vector)).to_int() else panic("coordinates are in range")
  for index, rock in rocks {
    if rock.corners.any(corner => boundary.bounds.gap_to(Bounds.around([corner])) > size) {
      fail InvalidGarden {
        message: "rock {index + 1} is too far outside: no corner may be farther beyond the garden "
          + "than its size, which is {size.with_commas()} mm",
      }
    }
  }
}

// What's wrong with the size of a garden that has these corners. With fewer than three, it has no
// size.
fn size_fault(corners: [Vector], rake: Rake) -> Text? {
  if corners.size < 3 { return none }
  size = garden_size(corners)
  if size < F64(rake.width) {
    return "the garden is less than a rake's width across (all lengths are in millimeters)"
  }

  limit = min(max_rake_widths * rake.width, max_tine_spacings * rake.width / rake.tines)
  if size <= F64(limit) { return none }
  "the garden is too large: it may be at most {max_rake_widths} rake widths and "
    + "{max_tine_spacings.with_commas()} tine spacings across, "
    + "which is {limit.with_commas()} mm with this rake"
}

// Just enough of the file to tell the garden's size, whatever its coordinates are.
data Measures { boundary: List<[F64; 2]>, rake: Rake }

Measures is Json

// A garden in meters may have fractions, and a huge one may have coordinates that are out of range.
// Mending just those wouldn't help, so she's told of its size too.
fn unreadable(source: [u8], complaint: Str) -> InvalidGarden {
  measures = json.decode<Measures>(source) catch _ { return InvalidGarden { message: complaint } }
  fault = size_fault(measures.boundary.map(pair => vec2(pair[0], pair[1])), measures.rake)
  InvalidGarden { message: if fault is some(size) { "{complaint}, and {size}" } else { complaint } }
}

fn point(pair: Pair) -> Point { Point { x: pair[0], y: pair[1] } }

fn parse_outline(pairs: [Pair], name: Str) -> Outline {
  Outline(pairs.map(point)) catch fault { fail InvalidGarden { message: "{name} {fault.message}" } }
}
