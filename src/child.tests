import ./command

fn child_with(lines: [Str]) -> Child {
  var child = Child.new(10, 10)
  for line in lines {
    child.add_job(:run(command.parse(line) else panic("it isn't blank")))
  }

  child
}

fn only_forget_draft() -> Deque<Job> { Deque.of([:forget_draft]) }

test "a turn is measured in pixels, and not in commands" {
  var small =
    child_with(List.filled_by(100, i => "line 0 {i % 10} 9 {i % 10} red").map(line => line[..]))
  var large = child_with(["rect 0 0 10 5 red", "rect 0 5 10 5 red", "rect 0 0 5 10 red"])
  expect small.take_turn(100).pixels == 100 and small.waiting.size == 90
  expect large.take_turn(100).pixels == 100 and large.waiting.size == 1
}

test "a child saves up for a shape that's bigger than a turn" {
  var child = child_with(["rect 0 0 10 10 red", "show"])
  turns = List.filled_by(7, _ => child.take_turn(30))
  expect turns.map(turn => turn.pixels) == [0, 0, 0, 100, 0, 0, 100]
  expect turns.find_where(turn => turn.has_new_frame) == 6
}

test "lines that touch nothing still use up the turn" {
  var child = Child.new(10, 10)
  while child.has_room() { child.add_job(:nothing) }
  _ = child.take_turn(80)
  expect child.waiting.size == max_waiting - 10
}

test "sitting out earns nothing" {
  var child = child_with([])
  for _ in 0..50 { _ = child.take_turn(30) }
  child.add_job(:run(command.clear))
  expect child.take_turn(30).pixels == 0
}

test "a shape that's covered before the frame is finished isn't drawn or paid for" {
  var child = child_with(["clear", "rect 1 1 8 8 red", "rect -5 -5 20 20 blue"])
  expect child.take_turn(1000).pixels == 2 * least_cost + 100
}

test "a shape is drawn if any of it will be seen" {
  var shown = child_with(["rect 0 0 10 10 red", "show", "clear"])
  var partly_covered = child_with(["rect 0 0 10 10 red", "rect 0 0 10 9 blue"])
  var crossed = child_with(["rect 0 0 10 10 red", "line 0 0 9 9 blue"])
  expect shown.take_turn(1000).pixels == 300
  expect partly_covered.take_turn(1000).pixels == 190
  expect crossed.take_turn(1000).pixels == 110
}

test "a shape that's skipped in one turn is covered in a later one, before anything is shown" {
  var child = child_with(["rect 0 0 9 9 red", "dot 0 0 red", "rect 0 0 9 9 erase", "show"])
  expect child.take_turn(2 * least_cost).pixels == 2 * least_cost and child.waiting.size == 2
  expect child.take_turn(1000).has_new_frame
  expect child.layer.finished == Child.new(10, 10).layer.finished
}

test "the dearest jobs take just the turns that are promised" {
  child = child_with(["clear", "show", "clear"])
  expect after_turns(child, allowance: 30, turns: 9).waiting.size == 1
  expect after_turns(child, allowance: 30, turns: 10).waiting.is_empty()
}

fn Child.add_blank_lines(edit self, count: Size) {
  for _ in 0..count { @add_job(:nothing) }
}

test "a program's backlog is dropped once it's too fast, but only if it's over 1,000 lines long" {
  (lines, turns, is_kept) = each((1001, 99, true), (1001, 100, false), (1000, 100, true))
  var child = child_with([])
  child.add_blank_lines(lines - 4)
  _ = child.take_turn(1000 * least_cost)
  for job in child_with(["rect 0 0 10 10 red", "clear", "show"]).waiting { child.add_job(job) }
  for _ in 0..turns { _ = child.take_turn(0) }

  after = if each(true, false) { child.started_over() } else { child.broken_off() }
  expect after.waiting == if is_kept { child.waiting } else { only_forget_draft() }
}

test "short programs' lines are kept, until there are over 1,000 in all" {
  (programs, is_kept) = each((1000, true), (1001, false))
  var child = child_with([]).started_over()
  for _ in 0..programs {
    child.add_job(:run(:show))
    child.start_over()
    child.start_over()  // Names aren't waiting lines.
  }

  expect child.waiting.size == 1 + if is_kept { programs } else { 0 }
}

test "a longer program with a full queue is dropped before it's too fast" {
  child = child_with(List.filled(max_waiting - 1, "clear") + ["show"])
  expect not child.has_room() and child.started_over().waiting == only_forget_draft()
}

test "a short program has room behind any backlog, and a longer one has to wait" {
  var child = child_with(List.filled(998, "clear") + ["show"]).started_over()
  child.add_blank_lines(999)
  expect child.is_short() and child.has_room()
  child.add_job(:nothing)
  expect not child.is_short() and not child.has_room()
}

test "a line that's too long counts once, however many pieces it comes in" {
  var child = child_with(["clear"])
  for _ in 0..5000 { child.add_job(:rest_of_line) }
  child.add_job(:run(:show))
  expect child.waiting.size == max_waiting + 1
  expect child.started_over().waiting == child_with(["clear", "show"]).waiting
}

test "each program that's replaced keeps its own last frame, and nothing that came after it" {
  var child = child_with(["dot 0 0 red", "show", "dot 1 0 red", "show", "dot 2 0 red"])
  child.start_over()
  for job in child_with(["dot 3 0 red", "show", "clear"]).waiting { child.add_job(job) }
  child.start_over()
  expect child.waiting
    == child_with(["dot 0 0 red", "dot 1 0 red", "show", "dot 3 0 red", "show"]).waiting
}

test "a replaced program's shapes that nothing covers are paid for in the child's turns" {
  var child = child_with(["rect 0 0 10 5 red", "show", "rect 0 5 10 5 red", "show"])
  child.start_over()
  expect List.filled_by(5, _ => child.take_turn(50).pixels) == [50, 50, 0, 100, 0]
}

test "showing or dropping a draft costs the rectangle around what changed" {
  var child = child_with(["dot 1 1 red", "dot 5 4 red"])
  child.add_job(each(:run(:show), :forget_draft))
  expect child.take_turn(1000).pixels == 2 * least_cost + 5 * 4
}

test "a slide costs the whole wall, and so does showing it or dropping it" {
  var child = child_with([each("slide 1 0", "slide 0 0", "slide 0 -99")])
  child.add_job(each(:run(:show), :forget_draft))
  expect child.take_turn(1000).pixels == 200
}

test "a shape isn't skipped if it slides out from under the rectangle that comes next" {
  var child = child_with(["rect 0 0 5 5 red", "slide 5 0", "rect 0 0 5 5 erase", "show"])
  _ = child.take_turn(1000)
  expect child.layer.finished
    == child_with(["rect 5 0 5 5 red", "show"]).after_turn(1000).layer.finished
}

test "a replaced program keeps the slides of its finished frames, in their places" {
  child = child_with(["slide 1 0", "show", "dot 0 0 red", "slide 0 1", "show", "slide 2 2"])
  expect child.started_over().waiting
    == child_with(["slide 1 0", "dot 0 0 red", "slide 0 1", "show"]).waiting
}

test "a slide, and a shape before one, are skipped if the whole wall is covered in the same frame" {
  var child = child_with(["rect 0 0 5 5 red", "slide 5 0", each("clear", "rect 0 0 10 10 red")])
  expect child.take_turn(1000).pixels == 2 * least_cost + 100
}

test "a slide is drawn if any of the wall will be seen" {
  var shown = child_with(["slide 1 0", "show", "clear"])
  var partly_covered = child_with(["slide 1 0", "rect 0 0 10 9 blue"])
  expect shown.take_turn(1000).pixels == 300 and partly_covered.take_turn(1000).pixels == 190
}

test "a skipped slide doesn't spoil the picture if its program is replaced before the cover" {
  var child = child_with(["dot 0 0 red", "show", "slide 1 0", "dot 5 5 red", "clear"])
  _ = child.take_turn(4 * least_cost)
  expect child.waiting.size == 1
  child.start_over([:run(:slide(0, 1)), :run(:show)])
  expect child.after_turn(1000).layer.finished
    == child_with(["dot 0 1 red", "show"]).after_turn(1000).layer.finished
}
