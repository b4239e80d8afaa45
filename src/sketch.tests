// Helpers for writing pictures in tests.
import ./color { Color }
import ./grid { Grid }

const letters = [('.', "black"), ('r', "red"), ('g', "green"), ('b', "blue"), ('w', "white")]

// The picture's rows with spaces between them, and a letter for each light.
pub fn sketch(picture: Grid<Color>) -> Text {
  picture.rows.map(row => row.map(light => letter(light)).join("")).join(" ")
}

fn letter(light: Color) -> Text {
  (initial, _) = letters.first_where(((_, name)) => color.parse(name) == light) else return "?"
  "{initial}"
}

pub fn picture_of(text: Str) -> Grid<Color> {
  rows = text.words().list()
  var picture = Grid.filled(rows[0].size, rows.size, color.black)
  for y, row in rows {
    for x, initial in row.bytes {
      (_, name) =
        letters.first_where(((each, _)) => each == Char(initial)) else panic("no such letter")
      picture.set(x, y, color.parse(name) else panic("no such color"))
    }
  }

  picture
}
