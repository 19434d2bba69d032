// The rulers along the top and left of a picture.
import markup
import vectors { vec2 }
import ./plane { Vector }
import ./svg { number, path }

const color = "#4a4f55"

const max_labels = 15
const ticks_per_label = 10

// The rulers run right and down from `low`, and their ticks and labels point away from the garden.
// `step` is the millimeters from one label to the next.
pub data Rulers { low: Vector, high: Vector, step: Int, text_size: F64 }

// Rulers that span at least this box.
pub fn Rulers.new(low: Vector, high: Vector, text_size: F64) -> Rulers {
  step = label_step(low, high)
  (left, right) = with_two_labels(low.x, high.x, step)
  (top, bottom) = with_two_labels(low.y, high.y, step)
  Rulers { low: vec2(left, top), high: vec2(right, bottom), step, text_size }
}

// The least round number that doesn't give too many labels. The one before it gave 16 and was at
// least two fifths as large, so this gives six or more.
fn label_step(low: Vector, high: Vector) -> Int {
  var power = 1
  loop {
    for step in [power, 2 * power, 5 * power] {
      across = multiples(low.x, high.x, F64(step))
      down = multiples(low.y, high.y, F64(step))
      if max(across.size, down.size) <= max_labels { return step }
    }

    power *= 10
  }
}

// The short side of a narrow garden might have no label at all, so its ruler is lengthened.
fn with_two_labels(low: F64, high: F64, step: Int) -> (F64, F64) {
  if multiples(low, high, F64(step)).size >= 2 { return (low, high) }
  before = ((low + high) / 2.0 / F64(step)).floor() * F64(step)
  (min(low, before), max(high, before + F64(step)))
}

// Each number that gives a place from `low` to `high` when it's multiplied by `step`.
fn multiples(low: F64, high: F64, step: F64) -> List<Int> {
  first = (low / step).ceil().to_int() else panic("a position is finite")
  last = (high / step).floor().to_int() else panic("a position is finite")
  List.filled_by(last - first + 1, index => first + index)
}

// The corners of a box that holds the rulers and their labels, even one such as -1000000.
pub fn Rulers.extent(self) -> (Vector, Vector) {
  (@low - vec2(7.5, 3.0) * @text_size, @high + vec2(3.5, 0.5) * @text_size)
}

pub fn Rulers.draw(self) -> Html {
  gap = 1.2 * @text_size
  size = @text_size.to_fixed(2)
  var across = List<Html>(), down = List<Html>()
  for x in multiples(@low.x, @high.x, F64(@step)).map(count => count * @step) {
    across.push("<text x='{x}' y='{number(@low.y - gap)}'>{x}</text>")
  }

  for y in multiples(@low.y, @high.y, F64(@step)).map(count => count * @step) {
    down.push("<text x='{number(@low.x - gap)}' y='{y}' dy='0.35em'>{y}</text>")
  }

  lines = path([vec2(@high.x, @low.y), @low, vec2(@low.x, @high.y)])
    + @ticks(@low.x, @high.x, (x, length) => path([vec2(x, @low.y), vec2(x, @low.y - length)]))
    + @ticks(@low.y, @high.y, (y, length) => path([vec2(@low.x, y), vec2(@low.x - length, y)]))
  unit = @low - vec2(6.0, 1.2) * @text_size
  """
    <g id="rulers" font-size="{size}" fill="{color}">
    <path d="{lines}" fill="none" stroke="{color}" stroke-width="{(@text_size / 14.0).to_fixed(3)}"/>
    <text x="{number(unit.x)}" y="{number(unit.y)}" font-style="italic">mm</text>
    <g id="top-ruler" text-anchor="middle">{across}</g>
    <g id="left-ruler" text-anchor="end">{down}</g></g>
    """
}

// `tick` gives the path of a tick, from its place and its length.
fn Rulers.ticks(self, low: F64, high: F64, tick: fn(F64, F64) -> Text) -> Text {
  apart = F64(@step) / F64(ticks_per_label)
  multiples(low, high, apart)
    .map(count => {
      tick(F64(count) * apart, tick_length(count.floor_mod(ticks_per_label)) * @text_size)
    })
    .join("")
}

// In text sizes. The ticks are counted from a label.
table tick_length(tick: Int) -> F64 {
  0    => 0.9
  5    => 0.6
  else => 0.3
}
