// What's kept and what's dropped when a child starts another program.
import net
import server/scenarios { becomes_true, wait }
import /src/model { Stroke }
import ./fake_panels { FakePanels, Panels }
import ./rig {
  Ending, Strokes, club_wall, connect_and_send, end, has_square, heard_so_far, last_words, lights,
  send, send_and_exit, slow_frame, small_wall, square_frames, top_row, typed, with_wall,
}

with scenarios, Panels = FakePanels.new()

// A simulated reset throws away lines that are still on their way, so test/ tries a sudden crash.
type GentleEnding = Ending where it is not :crashes

type Program {
  blank_lines: u8,
  frame: Strokes,
  unfinished: Strokes,
  ending: GentleEnding,
  pauses_after_name: Bool,
  pauses_at_end: Bool,
}

// Lines that don't count as waiting, once their program has been replaced.
table Padding  | line: Str {
  blank        | ""
  typo         | "dot 1 1 rde"
  off_the_wall | "dot 6 0 red"
  show         | "show"
  unfinished   | "rect 0 0 6 4 blue"
}

type PaddedProgram { padding: Padding, is_longest: Bool, has_show: Bool, has_newline: Bool }
type ProgramCount = Int where 1 <= it <= 24

test "a new program doesn't have to watch the last one's frames play" {
  with_wall(club_wall, () => {
    send_and_exit("name Mere\n{square_frames(300)}dot 1 0 green\nshow\ndot 2 0 green\n")
    wait(each(500ms, 3s))
    second = connect_and_send("name Mere\ndot 0 0 blue\nshow\n")
    expect becomes_true(1s, () => top_row() == "bg" and has_square())
    wait(10s)
    expect top_row() == "bg" and heard_so_far(second) == ""
  })
}

test "a short program that's replaced keeps its lines, and so does the next" {
  with_wall(club_wall, () => {
    first = connect_and_send("name Mere\n{square_frames(300)}")
    wait(500ms)
    send_and_exit("name Mere\ndot 0 0 green\nshow\n")
    wait(3s)
    expect heard_so_far(first, quiet_for: forever).starts_with("Another program has started")

    _third = connect_and_send("name Mere\ndot 1 0 green\nshow\n")
    expect becomes_true(1s, () => top_row() == "gg" and has_square())
  })
}

test "a program isn't told off or dropped for the backlog that the last one left" {
  with_wall(small_wall, () => {
    _ = send("first", "name Mere\n{slow_frame(200)}")
    wait(1s)
    second = connect_and_send("name Mere\ndot 1 0 green\nshow\n")
    if each(true, false) { expect last_words(second) == "" } else { Net.close(second) }
    wait(5s)
    expect lights() == "rg.... ...... ...... ......"
  })
}

test "a program that's replaced is still told of its mistakes, and half a line doesn't count" {
  with_wall(small_wall, () => {
    first = connect_and_send("name Mere\ndot 0 0 red\nshow\n\n\noops\ndot 1 0 red\nshow")
    _second = connect_and_send("name Mere\ndot 2 0 blue\nshow\n")
    [mistake, goodbye] = heard_so_far(first).lines()[..] else panic("expected two notices")
    expect mistake.starts_with("Oops, I skipped line 6.") and goodbye.starts_with("Another program")
    wait(1s)
    expect lights() == "r.b... ...... ...... ......"
  })
}

test "a short program's lines count even behind a line that fills its queue" {
  with_wall(small_wall, () => {
    program = connect_and_send("name Mere\n")
    expect Net.write(program, "x".repeat(1_080_000) + "\ndot 0 0 red\nshow\n") is :sent
    _ = send("second", "name Mere\ndot 1 0 blue\nshow\n")
    expect lights() == "rb.... ...... ...... ......"
  })
}

test "a runaway loop is replaced at once" {
  with_wall(club_wall, () => {
    _loop = connect_and_send("name Mere\n" + "rect 0 0 64 32 red\nshow\nclear\nshow\n".repeat(1500))
    wait(each(100ms, 3s))
    _second = connect_and_send("name Mere\nclear\ndot 0 0 green\nshow\n")
    for pause in [200ms, 1s, 5s] {
      wait(pause)
      expect top_row() == "g" and lights().replace(".", "").trim() == "g"
    }
  })
}

test "a loop that opens a connection for each dot gets all of them" {
  with_wall(club_wall, () => {
    for x in 0..32 { send_and_exit("name Mere\ndot {x} 0 red\nshow\n") }
    expect becomes_true(1s, () => top_row() == "r".repeat(32))
  })
}

test "a child's programs end as if each had been drawn in full before the next" (
  programs: [Program; 4],
) {
  with_wall(small_wall, () => {
    var finished = List<Stroke>(), connections = List<net.Conn>()
    for program in programs {
      connection = connect_and_send("name Mere\n")
      if program.pauses_after_name { wait(30ms) }

      // Four of these come to less than 1,000 lines.
      lines = "\n".repeat(program.blank_lines % 200)
        + typed(program.frame + [:show] + program.unfinished.filter(stroke => stroke != :show))
      expect Net.write(connection, lines) is :sent
      finished += program.frame + [:show]
      end(connection, program.ending)
      connections.push(connection)
      if program.pauses_at_end { wait(30ms) }
    }

    _ = send("last", "name Mere\nshow\n")
    wait(3s)
    expect lights() == model.expected([finished])
  })
}

test "programs that arrive at once all keep their frames, whatever else they send" (
  kinds: [PaddedProgram; 3],
  count: ProgramCount,
) {
  with_wall(small_wall, () => {
    var finished = List<Stroke>()
    for at in 0..count {
      program = kinds[at % kinds.size]
      dot: Stroke = :dot(at % 6, at / 6, :red)
      padding = List.filled(if program.is_longest { 997 } else { 300 }, program.padding.line)
      lines = if not program.has_show {
        [dot.typed()] + padding.filter(line => line != "show")
      } else if program.padding is :unfinished {
        [dot.typed(), "show"] + padding
      } else {
        padding + [dot.typed(), "SHOW "]
      }

      send_and_exit("name Mere\n{lines.join("\n")}" + if program.has_newline { "\n" } else { "" })
      if program.has_show { finished += [dot, :show] }
    }

    send_and_exit("name Mere\nshow\n")
    wait(2s)
    expect lights() == model.expected([finished])
  })
}
