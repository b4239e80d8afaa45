// Colors, and the words that children use for them.
import unicode

pub data Color { red: u8, green: u8, blue: u8 }

// What a layer has at one light: a color, or none where it's see-through. Black is a color, and
// hides what's beneath it.
pub type Ink = Color?

pub const black: Color = Color { red: 0, green: 0, blue: 0 }

// Each color's words are in English, in te reo Māori, and in any other usual spelling.
table Named | rgb: u32 | words: Str {
  red       | 0xff0000 | "red whero"
  orange    | 0xff8000 | "orange karaka"
  yellow    | 0xffff00 | "yellow kōwhai kowhai"
  green     | 0x00ff00 | "green kākāriki kakariki"
  blue      | 0x0000ff | "blue kikorangi kahurangi"
  purple    | 0x8000ff | "purple waiporoporo"
  pink      | 0xff69b4 | "pink māwhero mawhero"
  brown     | 0x8b4513 | "brown parauri"
  grey      | 0x808080 | "grey kiwikiwi gray"
  white     | 0xffffff | "white mā ma"
  black     | 0x000000 | "black pango mangu"
}

pub fn english_names() -> Text { Named.all.map(named => named.name).join(", ") }

// Reads a color's name or a code such as #ff8000, in capitals or not.
pub fn parse(word: Str) -> Color? {
  if word.strip_prefix("#") is some(digits) {
    if digits.size != 6 { return none }
    return from_rgb(try u32.of(try digits.parse_digits(16)))
  }

  key = unicode.name_key(word)
  from_rgb((try Named.all.first_where(named => named.words.words().has(key))).rgb)
}

fn from_rgb(rgb: u32) -> Color {
  [_, red, green, blue] = rgb.be_bytes()
  Color { red, green, blue }
}

test parse {
  "red"       => Color { red: 255, green: 0, blue: 0 }
  "KĀKĀRIKI"  => Color { red: 0, green: 255, blue: 0 }
  "ma\u{304}" => Color { red: 255, green: 255, blue: 255 }
  "#01fF80"   => Color { red: 1, green: 255, blue: 128 }
  "#fff"      => none
  "#-12345"   => none
  "re"        => none
}
