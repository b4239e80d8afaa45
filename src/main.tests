// The command line, starting and stopping. The scenes of each other subject are in scenes/.
import net
import server/scenarios {
  becomes_true, checkpoint, run_command, send_sigterm, start, start_command,
}
import ./scenes/fake_panels { FakePanels, Panels }
import ./scenes/rig { send, small_wall, with_wall }

with scenarios, Panels = FakePanels.new()

test "a command line that can't make a wall is refused" {
  scenarios.run(main, autostart: false, () => {
    (wrong, complaint) = each(
      ("Mere", "each panel's address"),
      ("--panel a:1", "child"),
      ("--panel a:1 Mere mere", "a name of their own"),
      ("--panel a:1 --columns 2 Mere", "don't fill rows"),
      ("--panel a:1 --panel-width 256 Mere", "255"),
      ("--panel a:1 --turn 0 Mere", "--turn"),
      ("--panel a:1 --turn 9000000000000000000 Mere", "--turn"),
      ("--panel a:1 --panel a:1 Mere", "an address of its own"),
    )

    result = run_command("run --listen 127.0.0.1:8090 {wrong}")
    expect result.exit_code == 2 and result.stderr.contains(complaint)
  })
}

test "a wall won't start with an arrow key in a name" {
  scenarios.run(main, autostart: false, () => {
    result = run_command("run --listen 127.0.0.1:8090 --panel a:1 Sam Aroah\u{1b}[Dha")
    expect result.exit_code == 2 and result.stderr.contains("control character")
    expect not result.stderr.contains("\u{1b}")
  })
}

test "a wall is refused if `clear` couldn't reach all of it" {
  (panels, is_allowed) = each((4000, true), (4001, false))
  ports = List.filled(panels, net.Port.of(9001) else panic("it's in range"))
  options = Options {
    columns: each(1, panels),
    panel_width: 250,
    panel_height: 250,
    mode: :pretend(PretendPanels { ports }),
  }

  if is_allowed { expect options.layout() succeeds } else { expect options.layout() fails _ }
}

test "a second worker on the same address fails" {
  with_wall(small_wall, () => { expect run_command(small_wall.command_line()).exit_code == 1 })
}

test "SIGTERM stops the worker, even during an endless loop" {
  with_wall(small_wall, () => {
    _ = send("loop", "name Sam\n" + "clear\n".repeat(5000))
    _ = send("mere", "name Mere\n")
    since = checkpoint()
    send_sigterm()
    expect since.exit_codes() == [0] and send("mere", "").contains("switching off")
    start([])
  })
}

test "pretend panels show the wall in the terminal" {
  size = "--panel-width 1 --panel-height 2"
  worker = "run {size} --listen 127.0.0.1:8090 --panel 127.0.0.1:9101 --panel 127.0.0.1:9102 Mere"
  scenarios.run(main, settings: worker.words().list(), () => {
    _ = send("mere", "name Mere\ndot 0 0 red\ndot 1 1 blue\nshow\n")
    panels = start_command("pretend {size} --port 9101 --port 9102")
    screen = "\u{1b}[38;2;255;0;0;48;2;0;0;0m▀\u{1b}[38;2;0;0;0;48;2;0;0;255m▀\u{1b}[0m\n"
    expect becomes_true(3s, () => panels.stdout().ends_with(screen))
    panels.signal(:kill)
  })
}
