import ./command

fn child_with(lines: [Str]) -> Child {
  var child = Child.new(10, 10)
  for line in lines {
    child.add(:run(command.parse(line) else panic("it isn't blank")))
  }

  child
}

test "a turn is measured in pixels, and not in commands" {
  var small = child_with(List.filled_by(100, i => "rect 0 {i % 10} 10 1 red").map(line => line[..]))
  var large = child_with(["rect 0 0 10 5 red", "rect 0 5 10 5 red", "rect 0 0 5 10 red"])
  expect small.take_turn(100).pixels == 100 and small.waiting.size == 90
  expect large.take_turn(100).pixels == 100 and large.waiting.size == 1
}

test "a child saves up for a shape that's bigger than a turn" {
  var child = child_with(["rect 0 0 10 10 red", "show"])
  turns = List.filled_by(7, _ => child.take_turn(30))
  expect turns.map(turn => turn.pixels) == [0, 0, 0, 100, 0, 0, 100]
  expect turns.find_where(turn => turn.has_new_frame) == 6
}

test "lines that touch nothing still use up the turn" {
  var child = Child.new(10, 10)
  while child.has_room() { child.add(:nothing) }
  _ = child.take_turn(80)
  expect child.waiting.size == max_waiting - 10
}

test "sitting out earns nothing" {
  var child = child_with([])
  for _ in 0..50 { _ = child.take_turn(30) }
  child.add(:run(command.clear))
  expect child.take_turn(30).pixels == 0
}
