// What's kept and what's dropped when a program ends, or its connection breaks.
import net
import tasks
import server/scenarios { becomes_true, consistently, wait }
import /src/model
import ./fake_panels { FakePanels, Panels }
import ./rig {
  Ending, Hundreds, Setup, Strokes, Tenths, club_wall, connect_and_send, dark, end, has_square,
  heard_so_far, last_words, lights, send, send_and_exit, slow_frame, small_wall, soon_shows,
  square_frames, top_row, typed, with_wall,
}

with scenarios, Panels = FakePanels.new()

type Stop = Ending where it is not :stays
type Seconds = Int where 0 <= it <= 7

type Rounds = Int where 0 <= it < 250

// A real computer resets a closed connection when a notice comes, which the simulated network
// doesn't.
fn reset_at_next_notice(program: net.Conn) {
  var heard = List<u8>()
  if tasks.limit_waits(7s, () => Net.read(program, edit heard, 1)) is :ok(_) { net.reset(program) }
}

test "the wall hangs up once a program's lines are drawn, and says what it forgot" {
  with_wall(small_wall, () => {
    started = Clock.monotonic()
    said = last_words(connect_and_send("name Mere\n{slow_frame(50)}dot 1 0 red\n"))
    expect said == "Your last drawing didn't go on the wall. Next time, finish with: show\n"
    expect 1s <= Clock.monotonic() - started <= 1200ms
    expect soon_shows("r..... ...... ...... ......")
  })
}

test "when a connection breaks, the frames that were read are drawn, and the draft is dropped" {
  with_wall(small_wall, () => {
    program = connect_and_send("name Mere\n{slow_frame(50)}dot 1 0 red\n")
    wait(100ms)
    net.reset(program)
    expect lights() == dark and soon_shows("r..... ...... ...... ......")
    _ = send("again", "name Mere\ndot 2 0 blue\nshow\n")
    expect lights() == "r.b... ...... ...... ......"
  })
}

test "a short program that exits without listening gets its last frame, though it's too fast" {
  with_wall(club_wall, () => {
    // With its name, the second has exactly 1,000 lines.
    (frames, blank_lines, time) = each((60, 0, 5s), (80, 757, 6s))
    send_and_exit(
      "name Mere\n{square_frames(frames)}{"\n".repeat(blank_lines)}dot 0 0 green\nshow\n"
    )
    expect becomes_true(time, () => top_row() == "g" and has_square())
  })
}

test "a short program keeps its last frame, whatever it was told and however it stops" (
  frame: Strokes,
  has_typo: Bool,
  has_newline: Bool,
  pause: Seconds,
  stop: Stop,
  is_replaced: Bool,
) {
  with_wall(small_wall, () => {
    strokes = frame + [:dot(0, 0, :red)]
    (typo, newline) =
      (if has_typo { "dot 1 1 rde\n" } else { "" }, if has_newline { "\n" } else { "" })
    program = connect_and_send("name Mere\n{typo}{typed(strokes)}show{newline}")
    wait(10ms + 1s * pause)
    end(program, stop)
    if is_replaced { send_and_exit("name Mere\n") }
    wait(2s)
    expect lights() == model.expected([strokes + [:show]])
  })
}

test "a loop that's stopped within 1,000 lines is told off, but its frames still play" {
  with_wall(small_wall, () => {
    program =
      connect_and_send("name Mere\n{slow_frame(200)}dot 0 0 blue\nshow\n{"clear\n".repeat(396)}")
    wait(2500ms)
    expect heard_so_far(program).starts_with("Whoa")
    net.reset(program)
    wait(15s)
    expect lights() == "b..... ...... ...... ......"
  })
}

test "when a runaway's connection breaks, its backlog is dropped" {
  with_wall(small_wall, () => {
    program = connect_and_send("name Mere\n{slow_frame(each(333, 400))}")
    wait(2500ms)
    net.reset(program)
    wait(10s)
    expect lights() == dark
  })
}

test "a runaway that has sent its last line and gone is dropped at its next notice" {
  with_wall(small_wall, () => {
    program = connect_and_send("name Mere\n" + "clear\nshow\n".repeat(500) + slow_frame(1))
    Net.shutdown(program)
    wait(2500ms)
    net.reset(program)
    wait(25s)
    expect lights() == dark
  })
}

// Mere sends the same as Sam at the same time, with a blank line in place of his mistake.
test "a program that exits keeps whatever it would have kept without its mistake" (
  length: Hundreds,
  pause: Tenths,
  is_typo: Bool,
  listens_at_first: Bool,
) {
  mistake = if is_typo { "dot 0 0 rde" } else { "dot 6 0 red" }
  place = each(0, 50 * length, 100 * length, 100 * length + 2)
  with_wall(Setup { ..small_wall, options: "--turn {each(64, 128)}" }, () => {
    programs = [("Sam", 0, mistake), ("Mere", 1, "")].map(((name, x, line)) => {
      var lines: List<Text> = List.filled(100 * length + 1, "dot {x} 0 red") + ["show"]
      lines.insert(place, line)
      connect_and_send("name {name}\n{lines.join("\n")}\n")
    })

    wait(10ms + 100ms * pause)
    if listens_at_first { _ = tasks.map(programs, program => heard_so_far(program)) }
    _ = tasks.map(programs, program => reset_at_next_notice(program))
    wait(7s)
    expect lights().starts_with("r") or lights() == dark
  })
}

// Notices of each kind come every 250 rounds, so the pause decides which kind it hears last.
test "a loop of mistakes stops within six seconds of being killed, whenever it began" (
  lifetime: Seconds,
  pause: Rounds,
) {
  with_wall(small_wall, () => {
    program = connect_and_send("name Mere\n")
    wait(20ms * each(pause, 147, 150))
    expect Net.write(program, "oops\nrect 0 0 6 4 red\nshow\nclear\nshow\n".repeat(1500)) is :sent
    wait(10ms + 1s * lifetime)
    end(program, :exits)
    wait(6s)
    picture = lights()
    expect consistently(1s, () => lights() == picture)
  })
}
