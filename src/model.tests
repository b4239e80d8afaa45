// A slow and obvious wall, written from the spec and README.md. It has no turns, clipping or
// skipping, and calls nothing of the program's.
pub const width = 6
pub const height = 4

pub type Who = Int where 0 <= it <= 2
type X = Int where -2 <= it <= width + 1
type Y = Int where -2 <= it <= height + 1
type Extent = Int where 1 <= it <= 9
type Right = Int where -width <= it <= width
type Down = Int where -height <= it <= height

pub table Paint | letter: Str {
  red           | "r"
  green         | "g"
  blue          | "b"
  black         | "."
  erase         | ""
}

pub type Stroke =
  | dot(X, Y, Paint)
  | line(X, Y, X, Y, Paint)
  | rect(X, Y, Extent, Extent, Paint)
  | slide(Right, Down)
  | clear
  | show

pub fn Stroke.typed(self) -> Text {
  match self {
    :dot(x, y, paint) => "dot {x} {y} {paint}"
    :line(x1, y1, x2, y2, paint) => "line {x1} {y1} {x2} {y2} {paint}"
    :rect(x, y, across, down, paint) => "rect {x} {y} {across} {down} {paint}"
    :slide(right, down) => "slide {right} {down}"
    :clear => "clear"
    :show => "show"
  }
}

fn Stroke.paint_at(self, x: Int, y: Int) -> Paint? {
  match self {
    :dot(left, top, paint) if x == left and y == top => paint
    :rect(left, top, across, down, paint) if left <= x < left + across and top <= y < top + down =>
      paint
    :line(x1, y1, x2, y2, paint) if is_on_line(x, y, x1, y1, x2, y2) => paint
    :clear => :erase
    else => none
  }
}

// Steps from one end to the other, and takes the nearest light each time.
fn is_on_line(x: Int, y: Int, x1: Int, y1: Int, x2: Int, y2: Int) -> Bool {
  steps = max(max((x2 - x1).abs(), (y2 - y1).abs()), 1)
  List.filled_by(steps + 1, step => step).any(step => {
    (F64(x1) + F64((x2 - x1) * step) / F64(steps) + 0.5).floor() == F64(x)
      and (F64(y1) + F64((y2 - y1) * step) / F64(steps) + 0.5).floor() == F64(y)
  })
}

// The wall as a sketch, after each child has drawn these strokes.
pub fn expected(strokes_by_child: [List<Stroke>]) -> Text {
  List
    .filled_by(height, y => {
      List.filled_by(width, x => letter_at(strokes_by_child, x, y)).join("")
    })
    .join(" ")
}

fn letter_at(strokes_by_child: [List<Stroke>], x: Int, y: Int) -> Text {
  var letter = "."
  for strokes in strokes_by_child {
    paint = finished_paint(strokes, x, y)
    if paint != :erase { letter = paint.letter }
  }

  letter
}

// Follows the light back through each slide, to the last stroke that painted it.
pub fn finished_paint(strokes: [Stroke], x: Int, y: Int) -> Paint {
  finished = strokes[..strokes.find_last_where(stroke => stroke is :show) else 0]
  var column = x, row = y
  for stroke in reverse finished {
    if stroke.paint_at(column, row) is some(paint) { return paint }
    if stroke is :slide(right, down) {
      column -= right
      row -= down
      if not (0 <= column < width and 0 <= row < height) { break }
    }
  }

  :erase
}
