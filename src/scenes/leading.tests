// The leader's commands, and what the children's programs see of them.
import net
import tasks
import server/scenarios { becomes_true, consistently, wait }
import /src/leader_model { Line, ModelClub }
import ./fake_panels { FakePanels, Panels }
import ./rig {
  Ending, Setup, Strokes, ask, club_wall, connect_and_send, end, heard_so_far, last_words, lights,
  lit, send, send_and_exit, small_wall, square_frames, top_row, type_in, with_leader,
}

with scenarios, Panels = FakePanels.new()

const club_of_three: Setup = Setup { ..club_wall, children: "Sam Mere Tāne" }

const told_hidden = "Your leader has hidden your layer for now. You can keep drawing.\n"
const told_put_back = "Your leader has put your layer back.\n"

const told_wiped = "Your leader has wiped your layer. Start your program again to draw.\n"

type Lines = List<Line> where it.size <= 20

fn is_refusal(answer: Str) -> Bool { answer.starts_with("sorry: ") and answer.lines().size == 1 }

fn is_hung_up_on(program: net.Conn) -> Bool {
  var more = List<u8>()
  tasks.limit_waits(100ms, () => Net.read(program, edit more, 1)) is :closed
}

// Typing commands

test "the leader can ask whose finished frame is on top, and black is a colour" {
  with_leader(club_of_three, worker => {
    _ = send("sam", "name sam\nrect 0 0 4 4 red\nshow\n")
    _ = send("tane", "name TĀNE\ndot 1 0 black\nshow\nrect 0 0 64 32 blue\n")
    expect ask(worker, "who 0 0\nwho 1 0\r\nwho 63 31") == "ok: Sam\nok: Tāne\nok: nobody"
  })
}

test "each wrong command gets one refusal, a blank line gets nothing, and a child can't lead" {
  with_leader(club_of_three, worker => {
    for line in ["dance", "hide", "hide Tane", "add MERE", "list all", "who 64 0", "who 1.5 0"] {
      expect is_refusal(ask(worker, line))
    }

    expect is_refusal(ask(worker, "who 0 -1")) and is_refusal(ask(worker, "x".repeat(5000)))
    expect is_refusal(type_in(worker, [255, '\n'])) and type_in(worker, "\n \r\n") == ""
    expect send("sam", "name Sam\nhide Mere\n").starts_with("Oops, I skipped line 2.")
    expect ask(worker, "list") == "ok: Sam, Mere, Tāne"
  })
}

test "each refusal says what's wrong, and what to try" {
  with_leader(club_wall, worker => {
    expect ask(worker, "who 64 0")
      == "sorry: That light is off the edge of the wall. Try x from 0 to 63 and y from 0 to 31."
    expect ask(worker, "who 1.5 0")
      == `sorry: I need a whole number that's on the wall, but I got "1.5".`
    expect ask(worker, "add mere")
      == `sorry: There's already someone called "Mere". Try adding an initial.`
    expect ask(worker, "hide sam") == "ok"
    expect ask(worker, "spotlight SAM")
      == `sorry: "Sam" is hidden. Please unhide them before they go in the spotlight.`
    expect ask(worker, "wipe") == "sorry: It should look like this: wipe Mere"
    expect ask(worker, "dance")
      == `sorry: I don't know "dance". Try one of these: `
        + "list, who, add, front, back, hide, unhide, spotlight, together, wipe."
  })
}

test "a leader's line can have 1,024 bytes, and no part of a longer one is obeyed" {
  with_leader(club_of_three, worker => {
    ending = each("\n", "\r\n")
    expect type_in(worker, "li") == ""
    expect type_in(worker, "st".pad_end(1022) + ending) == "ok: Sam, Mere, Tāne\n"
    for line in ["list".pad_start(1025), "list".pad_end(1024) + "\rx", "list".pad_start(70_000)] {
      expect is_refusal(type_in(worker, line + ending))
    }
  })
}

test "the last command needs no newline, and the wall carries on after it" {
  with_leader(club_of_three, worker => {
    expect type_in(worker, "add Ana") == ""
    worker.close_input()
    wait(100ms)
    _ = send("ana", "name Ana\ndot 0 0 red\nshow\n")
    expect worker.stdout().ends_with("\nok\n") and top_row() == "r"
  })
}

test "without --controls, the input gets no answer" {
  with_leader(Setup { ..club_of_three, options: "" }, worker => {
    expect ask(worker, "add Ana") == ""
    expect send("ana", "name Ana\n").contains("isn't on the club's list")
  })
}

test "10,000 commands at once each get an answer, and don't delay a child's dots" {
  with_leader(club_of_three, worker => {
    mere = connect_and_send("name Mere\n")
    worker.type_text("front Sam\nback Sam\n".repeat(5000))
    for x in 0..10 {
      expect Net.write(mere, "dot {x} 0 green\nshow\n") is :sent
      wait(200ms)
      expect top_row() == "g".repeat(x + 1)
    }

    wait(20s)  // Each write to the simulated output takes 2 ms.
    expect worker.stdout().cut('\n').1 == "ok\n".repeat(10_000)
  })
}

// Adding children and arranging their layers

test "a latecomer is added at the front, and a move keeps an unfinished frame" {
  with_leader(club_of_three, worker => {
    _ = send("tane", "name Tāne\nrect 0 0 2 1 blue\nshow\ndot 2 0 blue\n")
    expect send("early", "name Te Aroha\n").contains("isn't on the club's list")
    expect ask(worker, "add Te Aroha") == "ok"
    expect send("aroha", "name Te Aroha\ndot 0 0 green\nshow\n") == "" and top_row() == "gb"
    expect ask(worker, "back te aroha") == "ok"
    expect send("tane", "show\n") == "" and top_row() == "bbb"
    expect is_refusal(ask(worker, "add TE  AROHA"))
    expect ask(worker, "list") == "ok: Te Aroha, Sam, Mere, Tāne"
  })
}

test "a name with an arrow key in it is refused, and a tab is a space" {
  with_leader(club_wall, worker => {
    answer = ask(worker, "add Aroah\u{1b}[D\u{1b}[Dha")
    expect is_refusal(answer) and answer.contains("arrow key") and not answer.contains("\u{1b}")
    expect ask(worker, "list") == "ok: Sam, Mere"
    expect ask(worker, "add Te\tAroha\nlist") == "ok\nok: Sam, Mere, Te Aroha"
  })
}

test "the leader can move a layer after its child has gone home" {
  with_leader(club_of_three, worker => {
    send_and_exit("name Sam\nrect 0 0 4 4 red\nshow\n")
    send_and_exit("name Mere\nrect 0 0 64 32 black\nshow\n")
    wait(100ms)
    expect ask(worker, "who 0 0") == "ok: Mere"
    expect ask(worker, "back mere") == "ok" and top_row() == "rrrr"
    expect ask(worker, "who 0 0\nwho 40 5\nlist") == "ok: Sam\nok: Mere\nok: Mere, Sam, Tāne"
    expect ask(worker, "FRONT Mere") == "ok" and top_row() == ""
    expect ask(worker, "front Mere\nlist") == "ok\nok: Sam, Tāne, Mere"
    expect is_refusal(ask(worker, "front Tane"))
  })
}

test "a spotlight shows one layer, until it's ended or that child is hidden" {
  with_leader(club_of_three, worker => {
    _ = send("sam", "name Sam\nrect 0 0 3 1 red\nshow\n")
    _ = send("mere", "name Mere\ndot 1 0 green\nshow\n")
    _ = send("tane", "name Tāne\ndot 2 0 blue\nshow\n")
    expect ask(worker, "hide Tāne\nspotlight Mere") == "ok\nok" and top_row() == ".g"
    expect is_refusal(ask(worker, "spotlight Tāne"))
    expect ask(worker, "list\nwho 0 0") == "ok: Sam, Mere (spotlight), Tāne (hidden)\nok: nobody"
    expect ask(worker, "together") == "ok" and top_row() == "rgr"
    expect send("sam", "") == "" and send("mere", "") == ""
    expect ask(worker, "spotlight Mere\nhide Mere") == "ok\nok" and top_row() == "rrr"
    expect ask(worker, "list") == "ok: Sam, Mere (hidden), Tāne (hidden)"
  })
}

test "children who draw while the leader types end with the model's picture" (
  strokes: [Strokes; 3],
  lines: Lines,
  lost: u8,
) {
  with_leader(Setup { ..small_wall, children: "Sam Mere Tāne", options: "--controls" }, worker => {
    Panels.lose_replies(0, lost % 3)

    // Each child has joined, so a wipe takes all of their drawing whenever it comes.
    var expected = ModelClub {}
    for who, own in strokes { expected.strokes[who] = own + [:show] }
    programs = expected.order.map(name => connect_and_send("name {name.spelt}\n"))
    wait(10ms)
    simulate(only: [], () => tasks.each_index(4, who => {
      texts = if who == 3 {
        lines.map(line => line.typed())
      } else {
        expected.strokes[who].map(stroke => stroke.typed())
      }

      for text in texts {
        if who == 3 {
          worker.type_text("{text}\n")
        } else {
          _ = Net.write(programs[who], "{text}\n")
        }

        _ = tasks.sleep(10ms)
      }
    }))

    for line in lines { _ = expected.obey(line) }
    wait(3s)
    expect lights() == expected.picture()
    expect worker.stdout().lines().size == 1 + lines.size
  })
}

// Hiding

test "a hidden child is told once and keeps drawing, out of sight even after a panel's restart" {
  with_leader(club_of_three, worker => {
    send_and_exit("name Sam\ndot 0 0 red\nshow\n")
    mere = connect_and_send("name Mere\ndot 0 0 blue\nshow\n")
    wait(100ms)
    expect ask(worker, "hide Mere") == "ok" and ask(worker, "hide Mere") == "ok"
    expect top_row() == "r" and heard_so_far(mere) == told_hidden
    expect ask(worker, "list") == "ok: Sam, Mere (hidden), Tāne"

    expect Net.write(mere, "dot 1 0 green\nshow\n") is :sent
    wait(100ms)
    expect top_row() == "r" and ask(worker, "who 1 0") == "ok: nobody"
    Panels.switch(0, true)
    expect lit() == "" and becomes_true(2s, () => top_row() == "r" and lit() == "r")

    expect ask(worker, "unhide Mere\nunhide Mere") == "ok\nok"
    expect heard_so_far(mere) == told_put_back and top_row() == "bg"
  })
}

test "each program that starts while hidden is told, and those notices aren't mistakes" {
  with_leader(club_of_three, worker => {
    _ = ask(worker, "hide Mere\nunhide Mere\nhide Mere")
    expect send("first", "name Mere\n") == told_hidden
    expect send("second", "name Mere\n") == told_hidden
    _ = type_in(worker, "unhide Mere\nhide Mere\n".repeat(5) + "unhide Mere\n")
    expect send("second", "") == (told_put_back + told_hidden).repeat(5) + told_put_back
    expect send("second", "oops\n").starts_with("Oops, I skipped line 2.")
    expect send("third", "name Mere\n") == ""
  })
}

test "the leader's news waits for a program that's just sending its picture" {
  with_leader(club_of_three, worker => {
    _ = ask(worker, "hide Mere")
    program = connect_and_send("name Mere\n")
    wait(50ms)
    expect Net.peek(program) is :quiet
    expect Net.write(program, "dot 0 0 red\nshow\n") is :sent
    expect last_words(program) == told_hidden
  })
}

test "a program is told that it's hidden, however far behind it is and whether or not it has ended" {
  with_leader(club_of_three, worker => {
    program = connect_and_send("name Mere\n{square_frames(each(300, 2000))}")
    if each(true, false) { Net.shutdown(program) }
    wait(each(100ms, 3s))
    _ = ask(worker, "hide Mere")
    wait(2s)
    expect heard_so_far(program).count(told_hidden) == 1
  })
}

test "a hidden runaway's backlog is still dropped when it's stopped" {
  with_leader(club_of_three, worker => {
    program = connect_and_send("name Mere\n{square_frames(500)}dot 0 0 green\nshow\n")
    wait(3s)
    _ = ask(worker, "hide Mere")
    net.reset(program)
    wait(30s)
    expect ask(worker, "unhide Mere") == "ok" and top_row() == ""
  })
}

// Wiping

test "a wipe drops a short program's waiting lines, and the next one starts afresh" {
  with_leader(club_of_three, worker => {
    send_and_exit("name Sam\ndot 3 3 blue\nshow\n")
    ending: Ending = each(:exits, :half_closes, :stays)
    first = connect_and_send("name Mere\n{square_frames(300)}dot 0 0 green\nshow\n")
    end(first, ending)
    wait(500ms)
    expect ask(worker, "wipe Mere") == "ok" and lit() == "b"
    if ending is not :exits {
      expect heard_so_far(first) == told_wiped and is_hung_up_on(first)
    }

    second = connect_and_send("name Mere\ndot 1 0 green\nshow\n")
    wait(100ms)
    expect consistently(15s, () => top_row() == ".g" and lit() == "gb")
    expect heard_so_far(second) == ""
  })
}

test "a wipe hangs up on a runaway, and drops the lines that haven't been read" {
  with_leader(club_of_three, worker => {
    tane = connect_and_send("name Tāne\n" + "rect 0 0 64 32 red\nshow\n".repeat(2000))
    wait(3s)
    expect ask(worker, "wipe Tāne") == "ok"
    expect heard_so_far(tane).ends_with(told_wiped) and is_hung_up_on(tane)
    expect consistently(5s, () => lit() == "")
    expect send("again", "name Tāne\ndot 0 0 green\nshow\n") == "" and lit() == "g"
  })
}

test "a wiped child loses their unfinished frame, and keeps their place, hidden or in the spotlight" {
  with_leader(club_of_three, worker => {
    _ = send("first", "name Sam\ndot 0 0 red\n")
    expect ask(worker, "spotlight Sam\nwipe Sam") == "ok\nok"
    _ = send("second", "name Sam\ndot 1 0 red\nshow\n")
    expect top_row() == ".r" and ask(worker, "list") == "ok: Sam (spotlight), Mere, Tāne"
    expect ask(worker, "hide Sam\nwipe Sam\nlist") == "ok\nok\nok: Sam (hidden), Mere, Tāne"
    expect send("second", "") == told_hidden + told_wiped
  })
}
