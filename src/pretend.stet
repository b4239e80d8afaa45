// Pretend panels that are drawn in the terminal, for trying the wall without any hardware.
import io
import net
import tasks
import ./color { Color, black }
import ./grid { Grid }
import ./layout { Layout }
import ./packet { Packet, Reply, max_packet_bytes }
import ./panel { Panel }

const redraw_interval = 40ms
const clear_screen = "\u{1b}[2J"
const cursor_home = "\u{1b}[H"
const reset_colors = "\u{1b}[0m"

type PretendWall { layout: Layout, panels: List<Panel> }

shared port Pretend = PretendWall { receive, lights }

fn PretendWall.receive(edit self, at: Size, packet: Packet) -> Reply? {
  @panels[at].receive(packet)
}

fn PretendWall.lights(self) -> Grid<Color> {
  var lights = Grid.filled(@layout.width(), @layout.height(), black)
  for at, panel in @panels {
    part = @layout.area_of(at)
    for y, row in panel.lights.rows {
      for x, color in row { lights.set(part.left + x, part.top + y, color) }
    }
  }

  lights
}

// Runs until it's canceled. Fails if it can't listen or print.
pub fn run(ports: [net.Port], layout: Layout) {
  sockets = ports.map(port => net.listen_udp("127.0.0.1", port))
  panels = List.filled(sockets.size, Panel.new(layout.panel_width, layout.panel_height))
  with Pretend = PretendWall { layout, panels } {
    _ = tasks.all(
      () => keep_drawn(),
      () => tasks.each_index(sockets.size, at => answer(at, sockets[at])),
    )
  }
}

fn answer(at: Size, socket: net.Socket) {
  loop {
    var bytes = List<u8>()
    :ok(_, sender) = Udp.receive(socket, edit bytes, max_packet_bytes) else return
    packet = Packet.decode(bytes) else continue
    if Pretend.receive(at, packet) is some(reply) { _ = Udp.reply(socket, sender, reply.encode()) }
  }
}

fn keep_drawn() {
  io.write_stdout(clear_screen)
  var drawn: Grid<Color>? = none
  while tasks.sleep(redraw_interval) is :woke {
    lights = Pretend.lights()
    if drawn != lights { io.write_stdout(cursor_home + render(lights)) }
    drawn = lights
  }
}

// Each character is two lights: its top half is the text's color, and the rest the background's.
fn render(lights: Grid<Color>) -> Text {
  var screen = ""
  for y in 0..lights.rows.size by 2 {
    for x in 0..lights.width {
      below = if y + 1 < lights.rows.size { lights.at(x, y + 1) } else { black }
      screen.add("\u{1b}[38;2;{channels(lights.at(x, y))};48;2;{channels(below)}m▀")
    }

    screen.add("{reset_colors}\n")
  }

  screen
}

fn channels(color: Color) -> Text { "{color.red};{color.green};{color.blue}" }
