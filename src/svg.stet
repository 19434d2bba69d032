// Numbers as SVG's attributes take them.
import ./plane { Vector }

pub fn path(points: [Vector]) -> Text { "M" + points.map(pair).join(" ") }

pub fn pair(point: Vector) -> Text { "{number(point.x)},{number(point.y)}" }

pub fn number(length: F64) -> Text { "{length.round_to(1)}" }

expect number(12.0) == "12" and number(-0.26) == "-0.3"
