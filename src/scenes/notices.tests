// What a program is told about its mistakes, its speed and a missing `show`.
import server/scenarios { becomes_true, consistently, wait }
import ./fake_panels { FakePanels, Panels }
import ./rig {
  Hundreds, club_wall, connect_and_send, heard_so_far, last_words, lights, lit, send, slow_frame,
  small_wall, soon_shows, with_wall,
}

with scenarios, Panels = FakePanels.new()

const told_to_show = "Nobody can see your new drawing yet. When it's ready, send: show\n"

const told_to_wait =
  "I'm still working through your drawing. It goes on the wall when I reach your show.\n"

const told_too_late = "Your last drawing didn't go on the wall. Next time, finish with: show\n"

fn without_speed_notices(said: Str) -> Text {
  said.lines().filter(line => not line.starts_with("Whoa")).map(line => "{line}\n").join("")
}

// The wall can't read all of this for over six seconds.
fn slides_and_dots() -> Text {
  dots = List.filled_by(2048, at => "dot {at % 64} {at / 64} red\n")
  "name Sam\n{"slide 0 0\n".repeat(325)}{dots.join("")}"
}

test "a mistake costs only its own line, and only its child is told" {
  with_wall(small_wall, () => {
    _ = send("sam", "name Sam\n")
    notices = send("mere", "name Mere\ndot 0 0 bleu\n{"x".repeat(5000)}\ndot 1 0 blue\nshow\n")
    [first, second] = notices.lines()[..] else panic("expected two notices")
    expect first.starts_with("Oops, I skipped line 2. I don't know the colour \"bleu\".")
    expect second.starts_with("Oops, I skipped line 3. It's very long.")
    expect soon_shows(".b.... ...... ...... ......") and send("sam", "") == ""
  })
}

test "a program is told of five mistakes, then how many more, and then that it forgot to show" {
  with_wall(club_wall, () => {
    said = last_words(connect_and_send("name Sam\ndot 64 0 red\n" + "dot 1\n".repeat(6)))
    expect said == """
      Line 2 is off the edge of the wall. Try x from 0 to 63 and y from 0 to 31.
      Oops, I skipped line 3. It should look like this: dot 3 4 red
      Oops, I skipped line 4. It should look like this: dot 3 4 red
      Oops, I skipped line 5. It should look like this: dot 3 4 red
      Oops, I skipped line 6. It should look like this: dot 3 4 red
      I couldn't draw 2 more lines either. Try fixing the ones above first.
      Your last drawing didn't go on the wall. Next time, finish with: show

      """
  })
}

test "a program that never reads its notices keeps drawing, however many there are" {
  with_wall(small_wall, () => {
    // These notices come to over 64 KB, which is all that the simulated network holds.
    program = connect_and_send("name Mere\n")
    for _ in 0..40 {
      for (color, letter) in [("red", "r"), ("blue", "b")] {
        expect Net.write(program, "dot 0 0 bleu\n".repeat(6) + "dot 0 0 {color}\nshow\n") is :sent
        wait(1s)
        expect lights().starts_with(letter)
        wait(4s)
      }
    }

    // If it does read them in the end, they're whole, and new ones follow.
    heard = heard_so_far(program, quiet_for: 1s)
    expect Net.write(program, "dot 0 0 red\n") is :sent
    notices = (heard + last_words(program)).lines().map(line => copy line)
    expect notices.last()?.starts_with("Your last drawing") == true
    expect notices[..notices.size - 1].all(notice => {
      (notice.count("Oops") == 1 and notice.starts_with("Oops") and notice.ends_with("#ff8000."))
        or notice == "I couldn't draw 1 more line either. Try fixing the ones above first."
    })
  })
}

test "a child who draws too fast is told, and one who sleeps between frames isn't" {
  with_wall(small_wall, () => {
    frame = "clear\ndot 0 0 red\nshow\n"
    _ = send("loop", "name Sam\n" + frame.repeat(1000))
    _ = send("mere", "name Mere\n")
    for _ in 0..12 { expect send("mere", frame) == "" }
    expect send("loop", "").starts_with("Whoa, you're drawing faster")
  })
}

test "a child who draws and then just waits is reminded to show" {
  with_wall(small_wall, () => {
    _ = send("mere", "name Mere\ndot 0 0 red\n")
    wait(6s)
    expect send("mere", "").contains("send: show")
  })
}

test "a child whose show hasn't been read yet isn't told to send it" {
  with_wall(club_wall, () => {
    sam = connect_and_send(slides_and_dots() + "show\n")
    Net.shutdown(sam)
    expect becomes_true(9s, () => lit() == "r".repeat(2048))
    expect without_speed_notices(heard_so_far(sam)) == told_to_wait
  })
}

test "a reminder that was put off comes once the wall has read everything" {
  with_wall(club_wall, () => {
    sam = connect_and_send(slides_and_dots())
    wait(8800ms)
    expect without_speed_notices(heard_so_far(sam)) == told_to_wait + told_to_show
    wait(10s)
    expect heard_so_far(sam) == "" and lit() == ""
  })
}

test "a long drawing with no show gets each reminder in turn, and the wall stays dark" {
  with_wall(club_wall, () => {
    sam = connect_and_send(slides_and_dots())
    Net.shutdown(sam)
    expect consistently(10s, () => lit() == "")
    expect without_speed_notices(last_words(sam)) == told_to_wait + told_to_show + told_too_late
  })
}

test "a child is told to send show just when they haven't, however far behind the wall is" (
  earlier_frame: Hundreds,
  length: Hundreds,
  has_show: Bool,
) {
  with_wall(small_wall, () => {
    drawing = "dot 0 0 red\n".repeat(1 + 100 * length) + if has_show { "show\n" } else { "" }
    program = connect_and_send("name Mere\n{slow_frame(33 * earlier_frame)}{drawing}")
    has_ended = each(false, true)
    if has_ended { Net.shutdown(program) }
    wait(40s)
    said = without_speed_notices(heard_so_far(program))

    // One that ends within five seconds is only told at its end.
    reminders = said.count(told_to_show)
    if has_show { expect reminders == 0 } else if not has_ended { expect reminders == 1 }
    expect reminders <= 1 and said.count(told_to_wait) <= 2
    if not has_show { expect said.ends_with("show\n") }
  })
}
