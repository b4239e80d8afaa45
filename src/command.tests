import ./color { Color }

const red: Ink = Color { red: 255, green: 0, blue: 0 }

fn at(x: Coordinate, y: Coordinate) -> Point { Point { x, y } }

test "each command is read, whatever its capitals and spaces" {
  expect parse("dot 3 4 red") == :draw(:rectangle(at(3, 4), 1, 1), red)
  expect parse("  LINE -1 2\t3 -4  Whero ") == :draw(:line(at(-1, 2), at(3, -4)), red)
  expect parse("rect 1 2 3 4 Erase") == :draw(:rectangle(at(1, 2), 3, 4), none)
  expect parse("dot -1000000 1000000 #ff0000")
    == :draw(:rectangle(at(-1_000_000, 1_000_000), 1, 1), red)
  expect parse("clear") == clear and parse("show") == :show
  expect parse(" SLIDE -1000000\t2 ") == :slide(-1_000_000, 2)
  expect parse(" ") is none
}

test "the examples that children are given are right" {
  expect parse(each(Verb.all).example) is not none
}

test "a mistake says which word was wrong" {
  expect parse([0xff]) fails :not_text
  expect parse("circle 1 2") fails :unknown_command("circle")
  expect parse("dot 1 red") fails :wrong_parts(:dot)
  expect parse("show now") fails :wrong_parts(:show)
  expect parse("dot 1.5 2 red") fails :not_whole_number("1.5")
  expect parse("dot - 2 red") fails :not_whole_number("-")
  expect parse("dot 1 1000001 red") fails :too_far("1000001")
  expect parse("dot 1 99999999999999999999 red") fails :too_far("99999999999999999999")
  expect parse("rect 1 1 0 5 red") fails :too_small("0")
  expect parse(each("slide", "slide 1", "slide 1 0 red")) fails :wrong_parts(:slide)
  expect parse("slide 1.5 0") fails :not_whole_number("1.5")
  expect parse("slide 0 -1000001") fails :too_far("-1000001")
  expect parse("dot 1 1 bleu") fails :unknown_color("bleu")
}

test parse_name {
  "name Mere"         => "Mere"
  " NAME  Te  Aroha " => "Te Aroha"
  "name"              => none
  "dot 1 1 red"       => none
}
