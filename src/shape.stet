// The shapes that children draw, and which lights each one touches.
import ./area { Area }

// A shape may hang far off the wall. This bound keeps a line's arithmetic exact.
pub const max_coordinate = 1_000_000

pub type Coordinate = Int where -max_coordinate <= it <= max_coordinate
pub type Length = Int where 1 <= it <= max_coordinate
pub data Point { x: Coordinate, y: Coordinate }

// A rectangle is filled, and a dot is a rectangle of one light.
pub type Shape = rectangle(corner: Point, width: Length, height: Length) | line(Point, Point)

// The part of the wall that the shape stays inside.
pub fn Shape.bounds(self, wall: Area) -> Area {
  claim wall.contains(result)

  match self {
    :rectangle(corner, width, height) =>
      wall.clip(corner.x, corner.y, corner.x + width, corner.y + height)
    :line(a, b) => wall.clip(min(a.x, b.x), min(a.y, b.y), max(a.x, b.x) + 1, max(a.y, b.y) + 1)
  }
}

// How many lights it takes to draw. What's beyond the wall's edges is never visited.
pub fn Shape.pixels(self, wall: Area) -> Size {
  bounds = @bounds(wall)
  match self {
    :rectangle(_, _, _) => bounds.pixels()
    :line(_, _) if bounds.is_empty() => 0
    :line(a, b) => if is_steep(a, b) { bounds.height() } else { bounds.width() }
  }
}

// The lights that the shape touches: one area for a rectangle, and one for each light of a line.
pub fn Shape.pieces(self, wall: Area) -> List<Area> {
  claim every piece in result { wall.contains(piece) }

  bounds = @bounds(wall)
  if bounds.is_empty() { return [] }
  :line(a, b) = self else return [bounds]

  var lights = List<Area>()
  if is_steep(a, b) {
    for y in bounds.top..bounds.bottom {
      x = interpolate(y, a.y, a.x, b.y, b.x)
      if wall.has(x, y) { lights.push(wall.clip(x, y, x + 1, y + 1)) }
    }
  } else {
    for x in bounds.left..bounds.right {
      y = interpolate(x, a.x, a.y, b.x, b.y)
      if wall.has(x, y) { lights.push(wall.clip(x, y, x + 1, y + 1)) }
    }
  }

  lights
}

fn is_steep(a: Point, b: Point) -> Bool { (b.y - a.y).abs() > (b.x - a.x).abs() }

// The nearest whole value at `at` on the straight line between two known values. A half always
// rounds up, so a line has the same lights from either end, and can be erased from either end.
fn interpolate(
  at: Coordinate,
  start: Coordinate,
  start_value: Coordinate,
  end: Coordinate,
  end_value: Coordinate,
) -> Int {
  run = end - start
  if run == 0 { return start_value }
  start_value + (2 * (at - start) * (end_value - start_value) + run).floor_div(2 * run)
}
