// light-wall: merges children's drawing commands onto a wall of light panels. See README.md.
import cli
import io
import net
import settings
import tasks
import server/listener
import ./club { ChildName, Club }
import ./controls
import ./flood
import ./greeting
import ./layout { Count, Layout, Side }
import ./painter
import ./pretend
import ./rounds { Shared }
import ./session
import ./shape

// Merges children's drawing commands onto a wall of light panels.
data Options {
  columns: Count?,          // how many panels are in a row, if not all
  panel_width: Side = 32,   // lights across one panel
  panel_height: Side = 32,  // lights down one panel
  mode: Mode,
}

type Mode =
  // run the wall for these children, from the back layer to the front
  | run(children: Names, Worker)
  | pretend(PretendPanels)  // show pretend panels in this terminal

data Worker {
  listen: net.Address,              // where children's programs connect
  panels: List<settings.Peer>,      // one for each panel, in reading order
  turn: TurnPixels?,                // pixels in each child's turn, if not the whole wall
  ack_timeout: AckTimeout = 250ms,  // the least time to wait for a panel before sending again
  controls: Bool,                   // take the leader's commands on standard input
} where are_distinct(panels), "each --panel needs an address of its own"

data PretendPanels {
  ports: List<net.Port>,  // one for each panel, on this computer, in reading order
}

Options is cli.Cli { mode as "COMMAND" }
Worker is cli.Cli { panels as "--panel HOST:PORT", turn as "--turn PIXELS" }
PretendPanels is cli.Cli { ports as "--port PORT" }

type Names = List<ChildName> where are_usable(it), "each child needs a name of their own"
type TurnPixels = Int where 1 <= it <= 1_000_000_000
type AckTimeout = Duration where it >= 1ms

fn are_usable(names: [Text]) -> Bool {
  keys = Set.of(names.map(name => club.name_key(name)))
  not names.is_empty() and keys.size == names.size and not keys.has("")
}

fn are_distinct(panels: [settings.Peer]) -> Bool {
  Set.of(panels.map(panel => "{panel.host}:{panel.port.number()}")).size == panels.size
}

fn Options.layout(self) -> Layout fails cli.Error {
  panel_count = match @mode {
    :run(_, worker) => worker.panels.size
    :pretend(panels) => panels.ports.size
  }

  count = Count.of(panel_count) else fail cli.invalid("light-wall", "give each panel's address")
  layout = Layout.of(count, @columns, @panel_width, @panel_height)
    else fail cli.invalid("light-wall", "the panels don't fill rows of --columns")
  if max(layout.width(), layout.height()) > shape.max_coordinate {
    fail cli.invalid("light-wall", "the wall is over a million lights wide or high")
  }

  layout
}

fn run_worker(children: [ChildName], worker: Worker, layout: Layout) -> u8 {
  (width, height) = (layout.width(), layout.height())
  with Shared = Club.new(children, width, height, worker.turn else width * height) {
    has_listened = listener.serve(
      worker.listen.host,
      worker.listen.port,
      session.options,
      port => Console.line(
        "a wall of {width} by {height} is listening on {worker.listen.line_with_port(port)}"
      ),
      connection => session.serve(edit connection),
      greeting.say_goodbye,
      background: () => {
        _ = tasks.all(
          rounds.play,
          flood.read_handed_over,
          () => paint_panels(worker, layout),
          () => {
            if worker.controls { controls.serve() }
          },
        )
      },
    )

    if has_listened { 0 } else { 1 }
  }
}

fn paint_panels(worker: Worker, layout: Layout) {
  tasks.each_index(worker.panels.size, at => {
    painter.keep_painted(at + 1, worker.panels[at], layout.area_of(at), worker.ack_timeout)
  })
}

fn main() -> u8 {
  options = cli.read<Options>("light-wall") catch e { return cli.report(e) }
  layout = options.layout() catch e { return cli.report(e) }
  match options.mode {
    :run(children, worker) => run_worker(children, worker, layout)
    :pretend(panels) => {
      pretend.run(panels.ports, layout) catch e { return io.report(1, "light-wall: {e}") }
      0
    }
  }
}
