// A pattern, or a part of one, as it lies in the garden before the work is put in order.
import ./plane { Vector }
import ./stroke { Stroke }

pub data Layout {
  strokes: List<Stroke> = [],

  // The lines that tines gave up, so that the rake keeps to one side of a wall or a rock.
  given_up: List<List<Vector>> = [],
}

pub fn Layout.append(edit self, take more: Layout) {
  Layout { strokes, given_up } = take more
  @strokes.append(strokes)
  @given_up.append(given_up)
}
