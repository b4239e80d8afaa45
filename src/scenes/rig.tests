// What the scenes share. Each runs the real main on a simulated network and clock, beside fake
// panels, and plays the children's programs and the leader.
import net
import tasks
import server/scenarios {
  HostProcess, becomes_true, checkpoint, send_sigterm, start, start_command, wait, write_bytes,
}
import /src/main
import /src/model { Stroke }
import ./fake_panels { Panels }

// Starting a wall

pub data Setup {
  columns: Size,
  rows: Size,
  panel_width: Size,
  panel_height: Size,
  children: Text,
  options: Text,
}

// A wall of 6 by 4, as in model.tests, whose two panels are one above the other.
pub const small_wall: Setup = Setup {
  columns: 1,
  rows: 2,
  panel_width: 6,
  panel_height: 2,
  children: "Mere Tāne Sam",
  options: "",
}

// The club's own wall of 64 by 32, whose two panels are side by side.
pub const club_wall: Setup = Setup {
  columns: 2,
  rows: 1,
  panel_width: 32,
  panel_height: 32,
  children: "Sam Mere",
  options: "--controls",
}

// It leaves out what the worker should assume, so that the scenes try its defaults too.
pub fn Setup.command_line(self) -> Text {
  var line = "run --listen 127.0.0.1:8090"
  for at in 0..@columns * @rows { line.add(" --panel {fake_panels.address_of(at)}") }
  if @rows > 1 { line.add(" --columns {@columns}") }
  if @panel_width != 32 { line.add(" --panel-width {@panel_width}") }
  if @panel_height != 32 { line.add(" --panel-height {@panel_height}") }
  if not @options.is_empty() { line.add(" {@options}") }
  "{line} {@children}"
}

// The worker runs as the scene's server, which `kill`, `start` and `simulate` act on. Whatever the
// scene does, the worker then has to stop cleanly within a second.
pub fn with_wall(setup: Setup, scene: fn()) {
  beside_panels(setup, () => {
    start(setup.command_line().words().map(word => copy word))
    wait(100ms)
    scene()
    (since, stopped_at) = (checkpoint(), Clock.monotonic())
    send_sigterm()
    expect since.exit_codes() == [0] and Clock.monotonic() - stopped_at <= 1s
  })
}

// The same, but the worker runs as a command, for the scene to type at.
pub fn with_leader(setup: Setup, scene: fn(HostProcess)) {
  beside_panels(setup, () => {
    worker = start_command(setup.command_line())
    wait(100ms)
    scene(worker)
    worker.signal(:term)
    expect worker.wait_for_exit(1s) == 0
  })
}

fn beside_panels(setup: Setup, scene: fn()) {
  Panels.install(setup.columns, setup.rows, setup.panel_width, setup.panel_height)
  scenarios.run(main.main, autostart: false, beside: fake_panels.run_panels, scene)
}

// Looking at the wall

// What `lights` gives for the small wall when nothing is lit.
pub const dark = "...... ...... ...... ......"

// The wall's rows with spaces between them, and a letter for each light.
pub fn lights() -> Text { Panels.rows().join(" ") }

pub fn soon_shows(picture: Str) -> Bool { becomes_true(3s, () => lights() == picture) }

// The first row, without the dark lights at its end.
pub fn top_row() -> Text {
  rows = Panels.rows()
  rows[0][..(rows[0].bytes.find_last_where(letter => letter != '.') else -1) + 1]
}

data LitLight { x: Size, y: Size, letter: Char }

// The lights that aren't dark, in reading order.
fn lit_lights() -> List<LitLight> {
  var found = List<LitLight>()
  for y, row in Panels.rows() {
    for x, letter in row.bytes {
      if letter != '.' { found.push(LitLight { x, y, letter: Char(letter) }) }
    }
  }

  found
}

// Just their letters, as in "rb".
pub fn lit() -> Text { lit_lights().map(light => "{light.letter}").join("") }

// With their places, as in "0 0 r, 32 5 b".
pub fn lit_places() -> Text {
  lit_lights().map(light => "{light.x} {light.y} {light.letter}").join(", ")
}

// Playing a child's program

// Sends text on the named connection, and returns what the worker says within 200 ms.
pub fn send(connection: Str, text: Str) -> Text {
  write_bytes(connection, text, 200ms).bytes().utf8_lossy()
}

// A connection that the test can half close or reset, which `send`'s can't be.
pub fn connect_and_send(text: Str) -> net.Conn {
  port = net.Port.of(8090) else panic("it's in range")
  program = net.connect("127.0.0.1", port) catch e { panic("{e}") }
  expect Net.write(program, text) is :sent
  program
}

pub fn send_and_exit(text: Str) { Net.close(connect_and_send(text)) }

// Returns all that the worker says, until it hangs up or has been quiet for that long.
pub fn heard_so_far(program: net.Conn, quiet_for: Duration = 100ms) -> Text {
  var heard = List<u8>()
  while tasks.limit_waits(quiet_for, () => Net.read(program, edit heard, 4096)) is :ok(_) {}
  heard.utf8_lossy()
}

// Closes the sending side, and returns all that the worker says before it hangs up.
pub fn last_words(program: net.Conn) -> Text {
  Net.shutdown(program)
  heard_so_far(program, quiet_for: forever)
}

pub type Ending = exits | half_closes | crashes | stays

pub fn end(program: net.Conn, ending: Ending) {
  match ending {
    // A real computer resets the connection if the program leaves anything unread.
    :exits => if Net.peek(program) is :quiet { Net.close(program) } else { net.reset(program) }
    :half_closes => Net.shutdown(program)
    :crashes => net.reset(program)
    :stays => {}
  }
}

// What programs draw

pub type Strokes = List<Stroke> where it.size <= 12

pub fn typed(strokes: [Stroke]) -> Text { strokes.map(stroke => "{stroke.typed()}\n").join("") }

// A frame that takes about `rounds` on the small wall, where each line costs a third of a turn.
pub fn slow_frame(rounds: Size) -> Text { "dot 0 0 red\n".repeat(3 * rounds) + "show\n" }

// Each of these takes two of the club wall's turns.
pub fn square_frames(count: Size) -> Text { "clear\nrect 3 3 3 3 red\nshow\n".repeat(count) }

pub fn has_square() -> Bool { Panels.rows()[3..6].all(row => row.starts_with("...rrr.")) }

// Sizes for generated lengths and pauses.
pub type Tenths = Int where 0 <= it <= 50
pub type Hundreds = Int where 0 <= it <= 25

// Playing the leader

// Returns what the worker prints within 100 ms.
pub fn type_in(worker: HostProcess, bytes: [u8]) -> Text {
  earlier = worker.stdout().size
  worker.type_bytes(bytes)
  wait(100ms)
  worker.stdout()[earlier..]
}

pub fn ask(worker: HostProcess, line: Str) -> Text { type_in(worker, "{line}\n").trim_suffix("\n") }
