test "each command is read, whatever its capitals and spaces" {
  expect parse(" LIST ") == :list
  expect parse("Who  3\t-4") == :who(3, -4)
  expect parse("back  Te   Aroha ") == :back("Te Aroha")
  expect parse(" ") is none
}

test "the examples that the leader is given are right" {
  expect parse(each(Verb.all).example) is not none
}

test "a refusal says what was wrong" {
  expect parse([0xff]) fails :not_text
  expect parse("list".pad_start(1025)) fails :too_long
  expect parse("dance now") fails :unknown_command("dance")
  expect parse("list all") fails :wrong_parts(:list)
  expect parse(each("who", "who 1", "who 1 2 3")) fails :wrong_parts(:who)
  expect parse("front ") fails :wrong_parts(:front)
  expect parse(each("add", "add \u{a0}")) fails :wrong_parts(:add)
  expect parse("together Mere") fails :wrong_parts(:together)
  expect parse("who 1.5 0") fails :bad_number("1.5")
  expect parse("who 0 +1") fails :bad_number("+1")
  expect parse("who 0 99999999999999999999") fails :bad_number("99999999999999999999")
}

test "every refusal gets one short line of plain text" (refusal: Refusal) {
  explanation = explain(refusal)
  expect explanation.size < 250 and not explanation.bytes.any(byte => byte < ' ')
}
