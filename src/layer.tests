import ./color { Color, black }
import ./shape { Point }

const red: Ink = Color { red: 255, green: 0, blue: 0 }

fn dot(x: u8) -> Shape { :rectangle(Point { x, y: 0 }, 1, 1) }

test "a frame appears only when it's finished, and the next one starts from it" {
  var layer = Layer.new(3, 1)
  layer.draw(dot(0), red)
  expect layer.finished.rows[0] == [none, none, none]
  layer.show()
  layer.draw(dot(2), red)
  expect layer.finished.rows[0] == [red, none, none]
  layer.show()
  expect layer.finished.rows[0] == [red, none, red]
}

test "a draft that's forgotten doesn't turn up in the next frame" {
  var layer = Layer.new(3, 1)
  layer.draw(dot(0), red)
  layer.show()
  layer.draw(dot(0), none)
  layer.draw(dot(1), red)
  layer.forget_draft()
  layer.draw(dot(2), red)
  layer.show()
  expect layer.finished.rows[0] == [red, none, red]
}

test "a slide moves the whole draft, with its black and erased lights, and is seen at the next show" {
  var layer = Layer.new(4, 1)
  layer.draw(dot(0), red)
  layer.show()
  layer.draw(dot(2), black)
  layer.slide(1, 0)
  expect layer.finished.rows[0] == [red, none, none, none]
  layer.show()
  expect layer.finished.rows[0] == [none, red, none, black]
}

test "a slide that's forgotten doesn't move the next frame" {
  var layer = Layer.new(3, 1)
  layer.draw(dot(0), red)
  layer.show()
  layer.slide(1, 0)
  layer.forget_draft()
  layer.draw(dot(2), black)
  layer.show()
  expect layer.finished.rows[0] == [red, none, black]
}

// A layer of 3 by 2 whose lights are numbered from 1, after these slides. A dot is an erased light.
fn after_sliding(slides: [(Coordinate, Coordinate)]) -> Text {
  var layer = Layer.new(3, 2)
  for at in 0..6 {
    layer.draw(:rectangle(Point { x: at % 3, y: at / 3 }, 1, 1), Color { ..black, red: u8(at + 1) })
  }

  for (right, down) in slides { layer.slide(right, down) }
  layer.show()
  layer.finished.rows
    .map(row => row.map(ink => "{ink?.red else 0}").join(""))
    .join(" ")
    .replace("0", ".")
}

test after_sliding {
  [(0, 0)]                  => "123 456"
  [(1, 0)]                  => ".12 .45"
  [(-2, 0)]                 => "3.. 6.."
  [(0, 1)]                  => "... 123"
  [(1, -1)]                 => ".45 ..."
  [(-1, 1)]                 => "... 23."
  [(3, 0)]                  => "... ..."
  [(0, -2)]                 => "... ..."
  [(-1_000_000, 1_000_000)] => "... ..."
  [(1, 1), (-1, -1)]        => "12. ..."
}
