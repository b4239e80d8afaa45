// Reading a program's name and its lines.
import server/scenarios { wait }
import /src/club
import ./fake_panels { FakePanels, Panels }
import ./rig { connect_and_send, heard_so_far, last_words, lights, send, small_wall, with_wall }

with scenarios, Panels = FakePanels.new()

test "a program has to start with a name from the list" {
  with_wall(small_wall, () => {
    expect send("a", "dot 0 0 red\n").contains("name Mere")
    expect send("b", "name Meer\n").contains("isn't on the club's list")
  })
}

test "whatever a program sends first, it's either let in or told what to send" (
  start: List<u8>,
  has_name: Bool,
  keeps_waiting: Bool,
) {
  with_wall(small_wall, () => {
    sent = concat([if has_name { "name Mere" } else { "x" }, start])
    program = connect_and_send("")
    expect Net.write(program, sent) is :sent
    if not keeps_waiting { Net.shutdown(program) }

    heard = heard_so_far(program, quiet_for: 11s)
    (first_line, rest) = sent.cut('\n')
    is_let_in = rest is not none and club.name_key(first_line.utf8_lossy()) == "name mere"
    expect is_let_in or heard.contains("name")
  })
}

test "a short program that forgets its newlines is told" {
  with_wall(small_wall, () => {
    expect last_words(connect_and_send("name Meredot 1 1 redshow")).contains("end with \\n")
  })
}

test "a loop that forgets its newlines is told while it's still going" {
  with_wall(small_wall, () => {
    expect send("sam", "name Sam" + "show".repeat(1000)).contains("name Mere")
    expect send("mere", "name Mere\n" + "show".repeat(1000)).contains("line 2. It's very long.")
    expect send("mere", "\noops\n").contains("line 3.")
  })
}

test "a line can have 1,024 bytes, and the end of a longer one is never taken for a command" {
  with_wall(small_wall, () => {
    ending = each("\n", "\r\n", "")
    lines = "name Mere\n{"dot 0 0 red".pad_start(1024)}\r\nshow\ndot 1 0 red\n"
    too_long = "show".pad_start(each(1025, 1028, 2048, 2052))
    said = last_words(connect_and_send(lines + too_long + ending))
    expect said.starts_with("Oops, I skipped line 5. It's very long.") and said.count("Oops") == 1
    wait(1s)
    expect lights() == "r..... ...... ...... ......"
  })
}

test "a child can think for minutes, even in the middle of a line" {
  with_wall(small_wall, () => {
    _ = send("mere", "")
    wait(70s)
    _ = send("mere", "name Mere\n")
    wait(70s)
    _ = send("mere", "dot 0 0 r")
    wait(70s)
    _ = send("mere", "ed\nshow\n")
    expect lights() == "r..... ...... ...... ......"
  })
}
