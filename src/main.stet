// light-wall: merges children's drawing commands onto a wall of light panels. See README.md.
import cli
import net
import settings
import tasks
import server/listener
import ./club { Club }
import ./layout { Count, Layout, Side }
import ./painter
import ./rounds { Shared }
import ./session

// Merges children's drawing commands onto a wall of light panels.
data Worker {
  children: Names,                  // who may draw, from the back layer to the front
  listen: net.Address,              // where children's programs connect
  panels: List<settings.Peer>,      // one for each panel, in reading order
  columns: Count?,                  // how many panels are in a row, if not all
  panel_width: Side = 32,           // lights across one panel
  panel_height: Side = 32,          // lights down one panel
  turn: Count?,                     // pixels in each child's turn, if not the whole wall
  ack_timeout: AckTimeout = 250ms,  // how long to wait for a panel before sending again
} where not panels.is_empty(), "there has to be a --panel"

Worker is cli.Cli {
  children as "CHILD", panels as "--panel HOST:PORT", turn as "--turn PIXELS"
}

type Names = List<Text> where are_usable(it), "each child needs a name of their own"
type AckTimeout = Duration where it >= 1ms

fn are_usable(names: [Text]) -> Bool {
  keys = Set.of(names.map(name => club.name_key(name)))
  not names.is_empty() and keys.size == names.size and not keys.has("")
}

fn run_worker(options: Worker, layout: Layout) -> u8 {
  (width, height) = (layout.width(), layout.height())
  with Shared = Club.new(options.children, width, height, options.turn else width * height) {
    has_listened = listener.serve(
      options.listen.host,
      options.listen.port,
      session.options,
      port => Console.line(
        "a wall of {width} by {height} is listening on {options.listen.line_with_port(port)}"
      ),
      connection => session.serve(edit connection),
      session.say_goodbye,
      background: () => {
        _ = tasks.all(rounds.play, () => paint_panels(options, layout))
      },
    )

    if has_listened { 0 } else { 1 }
  }
}

fn paint_panels(options: Worker, layout: Layout) {
  tasks.each_index(options.panels.size, at => {
    painter.keep_painted(at + 1, options.panels[at], layout.area_of(at), options.ack_timeout)
  })
}

fn main() -> u8 {
  options = cli.read<Worker>("light-wall") catch e { return cli.report(e) }
  layout = Layout.of(
    options.panels.size, options.columns, options.panel_width, options.panel_height,
  ) else return cli.report(cli.invalid("light-wall", "the panels don't fill rows of --columns"))
  run_worker(options, layout)
}
