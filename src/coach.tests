fn Coach.see(edit self, line: Str) { _ = @see_line(Entry.of(line), Area.of_size(8, 4)) }

fn after(lines: [Str]) -> Coach {
  var coach = Coach.new()
  for line in lines { coach.see(line) }
  coach
}

fn Coach.during(edit self, rounds: Size, is_too_fast: Bool = false) -> List<Text> {
  for _ in 0..rounds { @see_round(is_too_fast) }
  notices = @take_notices().text
  notices.lines().map(line => copy line)
}

fn notice_for(line: Str) -> Text { after(["", line]).notices.text }

test notice_for {
  "dot 7 3 red"        => ""
  "rect -5 -5 6 6 red" => ""
  "slide 0 0"          => ""
  "slide 1000000 0"    => ""
  "slide 1"            => "Oops, I skipped line 3. It should look like this: slide 1 0\n"
  "dot 1 red"          => "Oops, I skipped line 3. It should look like this: dot 3 4 red\n"
  "dot 1.5 1 red"      => "Oops, I skipped line 3. I need a whole number like 7, but I got \"1.5\".\n"
  "dot 8 0 red"        => "Line 3 is off the edge of the wall. Try x from 0 to 7 and y from 0 to 3.\n"
  "line -5 2 2 -5 red" => "Line 3 is off the edge of the wall. Try x from 0 to 7 and y from 0 to 3.\n"
}

test "every mistake gets one short line of plain text" (mistake: Mistake) {
  explanation = explain(mistake)
  expect explanation.size < 250 and not explanation.bytes.any(byte => byte < ' ')
}

test "a loop of mistakes is told of a few, and then how many more there were" {
  var coach = after("oops ".repeat(1000).words().list())
  notices = coach.during(period)
  expect notices.size == 6 and notices[5].starts_with("I couldn't draw 995 more lines")

  coach.see("oops")
  expect coach.during(1)[0].starts_with("Oops, I skipped line 1002.")
}

test "a child who is too fast is told at once, and then once in each period" {
  var coach = after([])
  expect coach.during(3 * period).is_empty()
  expect coach.during(1, is_too_fast: true).size == 1
  expect coach.during(2 * period, is_too_fast: true).size == 2
}

test "notices say whether one of them is about speed" {
  is_too_fast = each(true, false)
  var coach = after(["oops"])
  coach.see_round(is_too_fast)
  expect coach.take_notices().has_speed_notice == is_too_fast
  coach.see("oops")
  expect not coach.take_notices().has_speed_notice
}

test "a child who forgets to show is reminded once, and again at the end" {
  drawing = each("dot 1 1 red", "slide 1 0", "slide 0 0", "slide 0 -99")
  var forgot = after(["show", drawing]), remembered = after([drawing, "show"])
  expect forgot.during(3 * period).size == 1 and remembered.during(3 * period).is_empty()

  forgot.see_end()
  remembered.see_end()
  expect forgot.has_notices() and not remembered.has_notices()
}

test "a loop that slides without showing doesn't put off its reminder" {
  var coach = after(["slide 1 0"])
  expect coach.during(period - 1).is_empty()
  coach.see("slide 1 0")
  expect coach.during(1).size == 1
}

test "a reminder that falls due while lines are unread waits, and a show cancels it" {
  var coach = after(["dot 1 1 red"])
  coach.set_has_unread_lines(true)
  expect coach.during(3 * period) == [still_working]

  has_show = each(true, false)
  coach.see(if has_show { "show" } else { "" })
  coach.see("dot 1 1 red")
  for has_unread_lines in [false, true, false] { coach.set_has_unread_lines(has_unread_lines) }
  expect coach.during(1) == if has_show { [] } else { [reminder] }
}
