// The shapes that children draw, and which lights each one touches.
import ./area { Area }

// A shape may hang far off the wall. This bound keeps a line's arithmetic exact.
pub const max_coordinate = 1_000_000

pub type Coordinate = Int where -max_coordinate <= it <= max_coordinate
pub type Length = Int where 1 <= it <= max_coordinate
pub data Point { x: Coordinate, y: Coordinate }

// A rectangle is filled, and a dot is a rectangle of one light.
pub type Shape = rectangle(corner: Point, width: Length, height: Length) | line(Point, Point)

// Whether a light is one of the shape's. A line has one light at each step along its longer side.
pub spec fn Shape.touches(self, x: Int, y: Int) -> Bool {
  match self {
    :rectangle(corner, width, height) =>
      corner.x <= x < corner.x + width and corner.y <= y < corner.y + height
    :line(a, b) => if (b.y - a.y).abs() > (b.x - a.x).abs() {
      is_nearest(x - a.x, step: y - a.y, rise: b.x - a.x, run: b.y - a.y)
    } else {
      is_nearest(y - a.y, step: x - a.x, rise: b.y - a.y, run: b.x - a.x)
    }
  }
}

// Whether `step` is from 0 to `run`, and `value` is step * rise / run with a half rounded up.
spec fn is_nearest(value: Int, step: Int, rise: Int, run: Int) -> Bool {
  if run == 0 { return step == 0 and value == 0 }
  error = 2 * (value * run - step * rise)
  if run > 0 {
    0 <= step <= run and -run < error <= run
  } else {
    run <= step <= 0 and run <= error < -run
  }
}

// A line has both of its ends, and can be erased from either.
pub proof fn a_line_joins_its_ends(a: Point, b: Point, x: Int, y: Int) {
  claim Shape.line(a, b).touches(a.x, a.y) and Shape.line(a, b).touches(b.x, b.y)
  claim Shape.line(a, b).touches(x, y) == Shape.line(b, a).touches(x, y)
}

proof fn nearest_is_between(value: Int, step: Int, rise: Int, run: Int) {
  about is_nearest(value, step, rise, run)
  claim if is_nearest(value, step, rise, run) { min(0, rise) <= value <= max(0, rise) }
}

// The part of the wall that the shape stays inside.
pub fn Shape.bounds(self, wall: Area) -> Area {
  claim wall.contains(result)
  claim every y in wall.top..wall.bottom, x in wall.left..wall.right {
    if @touches(x, y) { result.has(x, y) }
  }

  // A rectangle fills its bounds.
  claim if self is :rectangle(_, _, _) {
    every y in result.top..result.bottom, x in result.left..result.right { @touches(x, y) }
  }

  match self {
    :rectangle(corner, width, height) =>
      wall.clip(corner.x, corner.y, corner.x + width, corner.y + height)
    :line(a, b) => wall.clip(min(a.x, b.x), min(a.y, b.y), max(a.x, b.x) + 1, max(a.y, b.y) + 1)
  }
}

// How many lights it takes to draw. What's beyond the wall's edges is never visited.
pub fn Shape.pixels(self, wall: Area) -> Size {
  bounds = @bounds(wall)
  match self {
    :rectangle(_, _, _) => bounds.pixels()
    :line(_, _) if bounds.is_empty() => 0
    :line(a, b) => if is_steep(a, b) { bounds.height() } else { bounds.width() }
  }
}

// The lights that the shape touches: one area for a rectangle, and one for each light of a line.
pub fn Shape.pieces(self, wall: Area) -> List<Area> {
  claim every piece in result { wall.contains(piece) }
  claim every y in wall.top..wall.bottom, x in wall.left..wall.right {
    result.any(piece => piece.has(x, y)) == @touches(x, y)
  }

  // No shape takes more drawing than it's charged for.
  claim lights_in(result) <= @pixels(wall)

  bounds = @bounds(wall)
  if bounds.is_empty() { return [] }
  :line(a, b) = self else return [bounds]

  var lights = List<Area>()
  if is_steep(a, b) {
    for y in bounds.top..bounds.bottom {
      invariant lights_in(lights) <= y - bounds.top
      invariant every row in wall.top..wall.bottom, column in wall.left..wall.right {
        lights.any(light => light.has(column, row)) == (row < y and @touches(column, row))
      }

      x = interpolate(y, a.y, a.x, b.y, b.x)
      if wall.has(x, y) { lights.push(wall.clip(x, y, x + 1, y + 1)) }
    }
  } else {
    for x in bounds.left..bounds.right {
      invariant lights_in(lights) <= x - bounds.left
      invariant every row in wall.top..wall.bottom, column in wall.left..wall.right {
        lights.any(light => light.has(column, row)) == (column < x and @touches(column, row))
      }

      y = interpolate(x, a.x, a.y, b.x, b.y)
      if wall.has(x, y) { lights.push(wall.clip(x, y, x + 1, y + 1)) }
    }
  }

  lights
}

// A slanted line can pass a corner of the wall although its bounds reach inside.
pub fn Shape.misses(self, wall: Area) -> Bool {
  claim result
    == every y in wall.top..wall.bottom, x in wall.left..wall.right { not @touches(x, y) }

  lit = @pieces(wall).first_where(piece => not piece.is_empty()) else return true
  prove lit.has(lit.left, lit.top) and @touches(lit.left, lit.top)
  false
}

spec fn lights_in(areas: [Area]) -> Int {
  areas.sum(area => (area.right - area.left) * (area.bottom - area.top))
}

fn is_steep(a: Point, b: Point) -> Bool { (b.y - a.y).abs() > (b.x - a.x).abs() }

// The nearest whole value at `at` on the straight line between two known values. A half always
// rounds up, so a line has the same lights from either end, and can be erased from either end.
fn interpolate(
  at: Coordinate,
  start: Coordinate,
  start_value: Coordinate,
  end: Coordinate,
  end_value: Coordinate,
) -> Int {
  claim if min(start, end) <= at <= max(start, end) and (start != end or start_value == end_value) {
    every value: Int {
      is_nearest(value - start_value, at - start, end_value - start_value, end - start)
        == (value == result)
    }
  }

  run = end - start
  if run == 0 { return start_value }
  start_value + (2 * (at - start) * (end_value - start_value) + run).floor_div(2 * run)
}
