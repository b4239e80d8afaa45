// The lines that children's programs send.
import ./color { Ink }
import ./shape { Coordinate, Length, Point, Shape, max_coordinate }

pub const max_line_bytes = 1024

pub type Command = draw(Shape, Ink) | slide(right: Coordinate, down: Coordinate) | show

pub table Verb | example: Str {
  dot          | "dot 3 4 red"
  line         | "line 0 0 9 5 blue"
  rect         | "rect 2 2 6 4 green"
  clear        | "clear"
  show         | "show"
  slide        | "slide 1 0"
}

pub type Mistake =
  | not_text
  | too_long
  | unknown_command(Text)
  | wrong_parts(Verb)
  | not_whole_number(Text)
  | too_far(Text)
  | too_small(Text)
  | unknown_color(Text)

const everywhere: Shape = :rectangle(Point { x: 0, y: 0 }, max_coordinate, max_coordinate)

pub const clear: Command = :draw(everywhere, none)

// The command line refuses a wall that's any bigger than this.
pub proof fn clear_erases_every_light(x: Size, y: Size) {
  require x < max_coordinate and y < max_coordinate
  claim clear is :draw(shape, none) and shape.touches(x, y)
}

pub type Entry =
  | command(Command)
  | blank
  | mistake(Mistake)
  | rest_of_line  // more of a line that was too long

pub fn Entry.of(line: [u8]) -> Entry {
  if line.size > max_line_bytes { return :mistake(:too_long) }
  parsed = parse(line) catch mistake { return :mistake(mistake) }
  :command(parsed else return :blank)
}

// Reads a program's first line, such as "name Te Aroha".
pub fn parse_name(line: [u8]) -> Text? {
  words = (try line.utf8()).words().list()
  if words.size < 2 or not words[0].equals_no_case_ascii("name") { return none }
  words[1..].join(" ")
}

// Returns none for a blank line.
pub fn parse(line: [u8]) -> Command? fails Mistake {
  words = (line.utf8() else fail :not_text).words().list()
  first = try words.first()
  verb = Verb.from_name(first.lower_ascii()) else fail :unknown_command(first)
  match (verb, words[1..]) {
    (:dot, [x, y, paint]) => :draw(:rectangle(point(x, y), 1, 1), ink(paint))
    (:line, [x1, y1, x2, y2, paint]) => :draw(:line(point(x1, y1), point(x2, y2)), ink(paint))
    (:rect, [x, y, width, height, paint]) =>
      :draw(:rectangle(point(x, y), length(width), length(height)), ink(paint))
    (:clear, []) => clear
    (:show, []) => :show
    (:slide, [right, down]) => :slide(number(right), number(down))
    else => fail :wrong_parts(verb)
  }
}

fn point(x: Str, y: Str) -> Point fails Mistake { Point { x: number(x), y: number(y) } }

fn length(word: Str) -> Length fails Mistake { Length.of(number(word)) else fail :too_small(word) }

pub fn number(word: Str) -> Coordinate fails Mistake {
  digits = word.strip_prefix("-") else word
  if digits.is_empty() or not digits.bytes.all(byte => byte.is_digit()) {
    fail :not_whole_number(word)
  }

  Coordinate.of(word.to_int() else fail :too_far(word)) else fail :too_far(word)
}

fn ink(word: Str) -> Ink fails Mistake {
  if word.equals_no_case_ascii("erase") { return none }
  color.parse(word) else fail :unknown_color(word)
}
