// Talks to one child's program: learns its name, and then reads lines as fast as they can be drawn.
import net
import tasks
import server/listener { Connection }
import ./club { Seat }
import ./command { Entry }
import ./rounds { Shared, round_played }

const max_line_bytes = 1024

// How long a program may stop partway through its first line.
const first_line_timeout = 10s

const ask_for_name =
  "Kia ora! Please start with a line that says who you are, like this: name Mere\n"

const ask_for_whole_line = ask_for_name + "Each line has to end with \\n.\n"

const unknown_name =
  "Sorry, that name isn't on the club's list. Check its spelling, or ask your leader.\n"

pub const options: listener.Options = listener.Options {
  idle_timeout: forever,  // A child may think for as long as they like.
  shutdown_timeout: 1s,
  files_per_connection: 0,
  memory_per_connection: 128 << 10,
}

type Session {
  seat: Seat,
  socket: net.ConnId,
  is_deaf: Bool = false,
  unsent: List<u8> = [],  // the rest of a notice that the network had no room for
}

pub fn serve(edit connection: Connection) {
  connection.mark_idle()
  connection.read_timeout = first_line_timeout
  first_line = connection.read_line(max_line_bytes)
  connection.read_timeout = none
  name = command.parse_name(first_line) else return connection.send(ask_for_name)
  seat = Shared.join(name) else return connection.send(unknown_name)

  var session = Session { seat, socket: connection.socket }
  session.run(edit connection) catch reason {
    Shared.break_off(seat)
    fail reason
  }

  if not Shared.is_seated(seat) {
    session.say("Another program has started drawing with your name, so this one can stop now.\n")
  }
}

fn Session.run(edit self, edit connection: Connection) fails listener.EndReason {
  @read_to_end(edit connection)
  Shared.finish(@seat)

  // Staying open until it's all drawn lets a program wait for that.
  seat = @seat
  _ = @wait_until(() => Shared.is_caught_up(seat))
}

// Returns when the program has sent everything, or has lost its seat.
fn Session.read_to_end(edit self, edit connection: Connection) fails listener.EndReason {
  seat = @seat
  var is_in_long_line = false
  while @wait_until(() => if is_in_long_line {
    not Shared.is_full(seat)
  } else {
    Shared.has_room(seat)
  }) {
    connection.mark_idle()
    line = connection.read_line_or(
      max_line_bytes,
      round_played,
      () => Shared.has_news(seat),
    ) catch reason {
      match reason {
        // A loop that forgets its newlines sends one endless line. Skipping that a piece at a time
        // makes it take turns, and lets its notice out.
        :too_long => {
          Shared.submit(seat, if is_in_long_line { :rest_of_line } else { :mistake(:too_long) })
          is_in_long_line = true
          connection.skip(max_line_bytes)
          continue
        }
        :closed => {
          last = connection.buffered()  // It had no newline.
          if last.is_empty() or is_in_long_line { return }
          Shared.submit(
            seat,
            if last.size > max_line_bytes { :mistake(:too_long) } else { Entry.of(last) },
          )
          return
        }
        else => fail reason
      }
    }

    bytes = line else continue
    Shared.submit(seat, if is_in_long_line { :rest_of_line } else { Entry.of(bytes) })
    is_in_long_line = false
  }
}

// Passes on notices meanwhile. Returns false if the program loses its seat first.
fn Session.wait_until(edit self, is_ready: fn() -> Bool) -> Bool fails listener.EndReason {
  while Shared.is_seated(@seat) {
    if Shared.has_news(@seat) { @say(Shared.take_notices(@seat)) }

    // When a runaway loop is stopped, the network still holds a great many of its lines.
    if Shared.is_too_fast(@seat) and (@is_deaf or Net.peek(@socket) is :broken) { fail :aborted }
    if listener.is_draining() { fail :draining }
    if is_ready() { return true }
    if round_played.wait() is not :woke { fail :draining }
  }

  false
}

// A simple program sends its picture and exits without listening, and its lines still count. So
// this writes to the socket itself, where `Connection.send` would end the session on a failure. It
// never waits either: while the network is full of unread notices, new ones are dropped.
fn Session.say(edit self, text: Str) {
  @send_what_fits()
  if @unsent.is_empty() {
    @unsent.extend(text)
    @send_what_fits()
  }
}

fn Session.send_what_fits(edit self) {
  if @is_deaf or @unsent.is_empty() { return }
  match Net.write_some(@socket, @unsent) {
    :sent(count) => @unsent.remove_range(0, count)
    :closed | :secured => @is_deaf = true
  }
}

pub fn say_goodbye(socket: net.Conn, reason: listener.EndReason) {
  match reason {
    :full => _ = Net.write(socket, "The wall is too busy just now. Please try again soon.\n")
    :draining => _ = Net.write(socket, "The wall is switching off. Ka kite!\n")
    // Only a first line ends in these ways.
    :too_long | :idle | :closed => _ = Net.write(socket, ask_for_whole_line)
    :stopped(_) | :aborted => {}
  }
}
