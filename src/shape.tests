const wall: Area = Area.of_size(6, 4)

fn at(x: Coordinate, y: Coordinate) -> Point { Point { x, y } }

// The wall's rows, with a # for each light that the shape touches.
fn sketch(shape: Shape) -> Text {
  pieces = shape.pieces(wall)
  List
    .filled_by(4, y => {
      List.filled_by(6, x => if pieces.any(piece => piece.has(x, y)) { "#" } else { "." }).join("")
    })
    .join(" ")
}

test sketch {
  :rectangle(at(1, 1), 1, 1)  => "...... .#.... ...... ......"
  :rectangle(at(4, -1), 9, 3) => "....## ....## ...... ......"
  :rectangle(at(6, 0), 2, 2)  => "...... ...... ...... ......"
  :line(at(2, 2), at(2, 2))   => "...... ...... ..#... ......"
  :line(at(0, 0), at(5, 2))   => "##.... ..##.. ....## ......"
  :line(at(1, 3), at(2, 0))   => "..#... ..#... .#.... .#...."
  :line(at(-3, 1), at(1, -3)) => "...... ...... ...... ......"
}

test "a huge shape costs only the lights that are on the wall" {
  far = max_coordinate
  diagonal = Shape.line(at(-far, -far), at(far, far))
  expect sketch(diagonal) == "#..... .#.... ..#... ...#.." and diagonal.pixels(wall) == 6
  expect Shape.rectangle(at(-9, -9), far, far).pixels(wall) == 24
}

type Near = Int where -4 <= it <= 9

test "a line is the same from either end" (x1: Near, y1: Near, x2: Near, y2: Near) {
  expect sketch(:line(at(x1, y1), at(x2, y2))) == sketch(:line(at(x2, y2), at(x1, y1)))
}

test "a shape stays inside its bounds, and touches no more than it pays for" (shape: Shape) {
  pieces = shape.pieces(wall)
  expect pieces.all(piece => shape.bounds(wall).contains(piece))
  expect pieces.sum(piece => piece.pixels()) <= shape.pixels(wall)
}
