import ./club { Club }
import ./instruction { Verb }

with Shared = Club.new(["Sam"], width: 1, height: 1, turn_pixels: 8)

fn is_plain(answer: Str) -> Bool {
  answer.chars.all(char => Int(char) >= 0x20 and not (0x7f <= Int(char) <= 0x9f))
}

type Keys = List<u8> where it.size <= 4

test "no answer has a control character, whatever the leader types" (lines: List<(Verb, Keys)>) {
  for (verb, keys) in lines + [(:list, [])] {
    typed = keys.map(key => "{Char(key)}").join("")
    for line in [typed, "{verb.name} {typed}", "list"] { expect is_plain(answer_to(line) else "") }
  }
}

test "a name can be added just when it has no control character but spaces" {
  key = "{Char(u8(each(0..256)))}"
  name = each("{key}Ana", "A{key}na", "Ana{key}")
  is_usable = is_plain(key) or "\t\n\u{c}\r".contains(key)
  expect (answer_to("add {name}") == "ok") == is_usable
  expect is_plain(answer_to("list") else panic("it isn't blank"))
}
