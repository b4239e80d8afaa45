import ./color { Color }
import ./shape { Point }

const red: Ink = Color { red: 255, green: 0, blue: 0 }

fn dot(x: u8) -> Shape { :rectangle(Point { x, y: 0 }, 1, 1) }

test "a frame appears only when it's finished, and the next one starts from it" {
  var layer = Layer.new(3, 1)
  layer.draw(dot(0), red)
  expect layer.finished.rows[0] == [none, none, none]
  layer.show()
  layer.draw(dot(2), red)
  expect layer.finished.rows[0] == [red, none, none]
  layer.show()
  expect layer.finished.rows[0] == [red, none, red]
}

test "a draft that's forgotten doesn't turn up in the next frame" {
  var layer = Layer.new(3, 1)
  layer.draw(dot(0), red)
  layer.show()
  layer.draw(dot(0), none)
  layer.draw(dot(1), red)
  layer.forget_draft()
  layer.draw(dot(2), red)
  layer.show()
  expect layer.finished.rows[0] == [red, none, red]
}
