// Lets a program in by its name, and words the listener's own reasons for hanging up.
import net
import tasks
import server/listener { Connection }
import ./club { Seat }
import ./command { max_line_bytes }
import ./flood
import ./rounds { Shared }

// How long a program may stop partway through its first line.
const first_line_timeout = 10s

const ask_for_name =
  "Kia ora! Please start with a line that says who you are, like this: name Mere\n"

const ask_for_whole_line = ask_for_name + "Each line has to end with \\n.\n"

const unknown_name =
  "Sorry, that name isn't on the club's list. Check its spelling, or ask your leader.\n"

// Returns none if the program was told why it can't draw. Otherwise the caller has to see that it
// leaves its seat.
pub fn let_in(edit connection: Connection) -> Seat? fails listener.EndReason {
  let_earlier_programs_go_first()
  connection.mark_idle()
  connection.read_timeout = first_line_timeout
  first_line = connection.read_line(max_line_bytes)
  connection.read_timeout = none
  name = command.parse_name(first_line) else return turn_away(edit connection, ask_for_name)
  seat = Shared.join(name) else return turn_away(edit connection, unknown_name)
  flood.watch(seat, connection.buffered())
  seat
}

fn turn_away(edit connection: Connection, why: Str) -> Seat? fails listener.EndReason {
  connection.send(why)
  none
}

// The child's last program may have sent its name since the network was last checked. If this one's
// were read first, that one would replace it. The first sleep has the network checked, and the
// second lets the tasks run that were woken by it.
fn let_earlier_programs_go_first() {
  _ = tasks.sleep(100us)
  _ = tasks.sleep(0s)
}

pub fn say_goodbye(socket: net.Conn, reason: listener.EndReason) {
  match reason {
    :full => _ = Net.write(socket, "The wall is too busy just now. Please try again soon.\n")
    :draining => _ = Net.write(socket, "The wall is switching off. Ka kite!\n")
    // Only a first line ends in these ways.
    :too_long | :idle | :closed => _ = Net.write(socket, ask_for_whole_line)
    :stopped(_) | :aborted => {}
  }
}
