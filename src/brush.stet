// The two commands that a panel can draw with, and their bytes.
import cursor { Cursor }
import ./area { Area }
import ./color { Color }
import ./grid { Grid }

pub const max_side = 255  // A position on a panel is one byte.
pub const max_run = 64

const fill_code: u8 = 0  // Any other first byte is the length of a run.

pub type Colors = List<Color> where 1 <= it.size <= max_run

pub type Brush =
  | fill(x: u8, y: u8, width: u8, height: u8, color: Color)
  | run(x: u8, y: u8, colors: Colors)  // from left to right

pub fn Brush.area(self) -> Area {
  match self {
    :fill(x, y, width, height, _) => Area {
      left: x,
      top: y,
      right: Int(x) + width,
      bottom: Int(y) + height,
    }
    :run(x, y, colors) => Area { left: x, top: y, right: x + colors.size, bottom: Int(y) + 1 }
  }
}

// The color of a light after this brush, if it was `before`.
pub spec fn Brush.over(self, before: Color, x: Int, y: Int) -> Color {
  match self {
    :fill(left, top, width, height, color)
      if left <= x < Int(left) + width and top <= y < Int(top) + height => color
    :run(left, top, colors) if y == top and left <= x < left + colors.size => colors[x - left]
    else => before
  }
}

pub fn Brush.paint(self, edit canvas: Grid<Color>) {
  require canvas.area().contains(@area())
  claim canvas.area() == old canvas.area()
  claim every y in 0..canvas.rows.size, x in 0..canvas.width {
    canvas.at(x, y) == @over((old canvas).at(x, y), x, y)
  }

  match self {
    :fill(_, _, _, _, color) => canvas.fill(@area(), color)
    :run(x, y, colors) => for offset, color in colors { canvas.set(x + offset, y, color) }
  }
}

pub fn Brush.byte_count(self) -> Size {
  match self {
    :fill(_, _, _, _, _) => 8
    :run(_, _, colors) => 3 + 3 * colors.size
  }
}

// A brush's bytes, as README.md gives them.
pub spec fn Brush.bytes(self) -> [u8] {
  match self {
    :fill(x, y, width, height, color) => [0, x, y, width, height] + color_bytes(color)
    :run(x, y, colors) => [u8(colors.size), x, y] + colors.flat_map(color_bytes)
  }
}

spec fn color_bytes(color: Color) -> [u8] { [color.red, color.green, color.blue] }

pub fn Brush.write(self, edit out: List<u8>) {
  claim out.size == old out.size + @byte_count()
  claim out == old out + @bytes()

  match self {
    :fill(x, y, width, height, color) =>
      out.extend([fill_code, x, y, width, height, color.red, color.green, color.blue])
    :run(x, y, colors) => {
      out.extend([u8(colors.size), x, y])
      for color in colors { out.extend([color.red, color.green, color.blue]) }
    }
  }
}

// Returns none for a run that's too long.
pub fn read(edit input: Cursor) -> Brush? fails cursor.Error {
  claim every brush: Brush {
    if (old input.rest).starts_with(brush.bytes()) {
      succeeds and result == brush and old input.rest == brush.bytes() + input.rest
    }
  }

  (code, x, y) = (input.u8(), input.u8(), input.u8())
  if code == fill_code {
    return :fill(x, y, input.u8(), input.u8(), read_color(edit input))
  }

  var colors = List<Color>()
  for at in 0..code {
    invariant every all: Colors {
      if (old input.rest).starts_with(Brush.run(x, y, all).bytes()) {
        colors == all[..at]
          and old input.rest == [code, x, y] + all[..at].flat_map(color_bytes) + input.rest
      }
    }

    colors.push(read_color(edit input))
  }

  :run(x, y, try Colors.of(colors))
}

fn read_color(edit input: Cursor) -> Color fails cursor.Error {
  claim succeeds == (old input.rest.size >= 3)
  claim if succeeds { old input.rest == color_bytes(result) + input.rest }

  Color { red: input.u8(), green: input.u8(), blue: input.u8() }
}

test "a brush reads back as it was written" (brush: Brush) {
  var bytes = List<u8>()
  brush.write(edit bytes)
  var input = cursor.new(bytes)
  expect read(edit input) == brush and input.is_at_end()
}
