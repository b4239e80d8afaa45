import ./command { Command }

type Line { spaces_before: u8, words: Words, size: LineSize, has_carriage_return: Bool }

table Words      | text: Str {
  blank          | ""
  show           | "sHoW"
  more_than_show | "show me"
  dot            | "DOT 1\t2 kōwhai"
  clear          | "clear"
  slide          | "slide 1 0"
  typo           | "rect 1 1 red"
  junk           | "oops"
}

table LineSize | bytes: Int {
  short        | 0
  longest      | 1024
  too_long     | 1025
}

fn Line.text(self) -> Text {
  text = " ".repeat(@spaces_before) + @words.text
  text + " ".repeat(max(@size.bytes - text.size, 0))
}

fn command_in(line: [u8]) -> Command? {
  if Entry.of(line) is :command(command) { command } else { none }
}

test "the lines that are kept give the same commands, unless none is a show" (
  lines: List<Line>,
  half_line: Line,
) {
  sent = lines.map(line => line.text() + if line.has_carriage_return { "\r\n" } else { "\n" })
  kept = lines_to_keep(sent.join("") + half_line.text())
  commands = lines.map(line => command_in(line.text()))
  if commands.has(:show) {
    expect kept.split('\n').map(line => command_in(line)) == commands + [none]
  } else {
    expect kept.is_empty()
  }
}

test "just enough of a longer program is kept to show that it's longer" {
  expect lines_to_keep("show\n".repeat(5000)) == "show\n".repeat(1000).bytes
  expect lines_to_keep("\n".repeat(1000) + "show\n").is_empty()
}
