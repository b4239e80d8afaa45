import ./child
import ./sketch { sketch }

fn new_club() -> Club {
  Club.new(["Mere", "Tāne"], width: 4, height: 1, turn_pixels: 8)
}

fn Club.seat(edit self, name: Str) -> Seat { @join(name) else panic("they're in the club") }

fn Club.send(edit self, seat: Seat, lines: [Str]) {
  for line in lines { @submit(seat, Entry.of(line)) }
}

fn Club.after(edit self, rounds: Size) -> Text {
  for _ in 0..rounds { @play_round() }
  sketch(@picture(@wall.area))
}

test "only the club's children can join, in any capitals" {
  var club = new_club()
  expect club.join("TĀNE")?.who == 1
  expect club.join("Nobody") is none
}

test "a new program keeps the last one's finished frame, and none of its unfinished one" {
  var club = new_club()
  first = club.seat("Mere")
  club.send(first, ["dot 0 0 red", "show", "dot 1 0 red"])
  second = club.seat("Mere")
  club.send(first, ["dot 2 0 red"])
  club.send(second, ["dot 3 0 blue", "show"])
  expect not club.is_seated(first) and club.after(10) == "r..b"
}

test "a runaway loop's backlog is dropped when it's replaced or breaks off" {
  var club = new_club()
  runaway = club.seat("Mere")
  club.send(runaway, ["dot 0 0 red", "show"])
  for _ in 0..child.turns_to_catch_up { club.send(runaway, ["dot 1 0 red", "dot 2 0 red"]) }
  club.send(runaway, ["show"])
  expect club.after(child.turns_to_catch_up) == "r..." and club.is_too_fast(runaway)

  if each(true, false) { club.break_off(runaway) }
  club.send(club.seat("Mere"), ["dot 3 0 blue", "show"])
  expect club.after(4) == "r..b"
}

test "a loop that keeps joining can't overfill its queue or delay anyone" {
  var club = new_club()
  club.send(club.seat("Mere"), ["dot 0 0 red", "show"])
  for _ in 0..3 * child.max_waiting { _ = club.seat("Tāne") }
  expect club.after(3) == "r..."
}

test "a program that has been replaced can't break off the new one" {
  var club = new_club()
  (first, second) = (club.seat("Mere"), club.seat("Mere"))
  club.break_off(first)
  expect club.is_seated(second)
}
