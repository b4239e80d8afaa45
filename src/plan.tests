import random
import ./sketch { picture_of }

// Checks that the update gives the target, and returns its size.
fn bytes_to_change(current: Picture, target: Picture) -> Int {
  brushes = update(current, target)
  var canvas = copy current
  for brush in brushes { brush.paint(edit canvas) }
  expect canvas == target
  byte_count(brushes)
}

fn bytes_between(current: Str, target: Str) -> Int {
  bytes_to_change(picture_of(current), picture_of(target))
}

test bytes_between {
  "rgb rgb", "rgb rgb"                             => 0  // nothing
  ".... ....", ".... ..r."                         => 6  // one light
  ".... ....", ".rgb ...."                         => 12  // a run
  ".... .... ....", ".rr. .rr. .r.."               => 14  // a fill and a light
  "r... .... ....", "rr.. r... r..."               => 14  // a column and a light
  "r.r. .r.r", "rrrr rrrr"                         => 8  // a fill, over lights that were right already
  "rgbrg gbrgb brgbr", "wwwww wwrww wwwww"         => 14  // starting afresh
  ".......... ..........", "rgbbbbbb.. .........." => 17  // a run, and then a fill
}

fn noise(side: Size, colors: Size, seed: u64) -> Picture {
  var rng = random.new(seed), picture = Grid.filled(side, side, black)
  for y in 0..side {
    for x in 0..side {
      picture.set(x, y, Color { ..black, red: u8(rng.below(colors)) })
    }
  }

  picture
}

type Side = Int where 1 <= it <= 12
type ColorCount = Int where 1 <= it <= 4

test "any picture can be turned into any other" (side: Side, colors: ColorCount, seed: u64) {
  _ = bytes_to_change(noise(side, colors, seed), noise(side, colors, seed +% 1))
}

test "on the largest panel, noise takes little more than its three bytes a light" {
  bytes = bytes_to_change(noise(max_side, 256, 1), noise(max_side, 256, 2))
  expect bytes < max_side * max_side * 31 / 10
}
