// Talks to one child's program: learns its name, and then reads lines as fast as they can be drawn.
import net
import tasks
import server/listener { Connection }
import ./club { Seat }
import ./command { Entry }
import ./rounds { Shared, round_played }

const max_line_bytes = 1024

pub const options: listener.Options = listener.Options {
  idle_timeout: forever,  // A child may think for as long as they like.
  shutdown_timeout: 1s,
  files_per_connection: 0,
  memory_per_connection: 128 << 10,
}

type Session { seat: Seat, socket: net.ConnId, is_deaf: Bool = false }

pub fn serve(edit connection: Connection) {
  connection.mark_idle()
  name = command.parse_name(connection.read_line(max_line_bytes)) else return connection.send(
    "Kia ora! Please start by saying who you are, like this: name Mere\n"
  )
  seat = Shared.join(name) else return connection.send(
    "Sorry, that name isn't on the club's list. Check its spelling, or ask your leader.\n"
  )

  var session = Session { seat, socket: connection.socket }
  session.run(edit connection) catch reason {
    Shared.break_off(seat)
    fail reason
  }

  if not Shared.is_seated(seat) {
    session.say("Another program has started drawing with your name, so this one can stop now.\n")
  }
}

fn Session.run(edit self, edit connection: Connection) fails listener.EndReason {
  @read_to_end(edit connection)
  Shared.finish(@seat)

  // Staying open until it's all drawn lets a program wait for that.
  seat = @seat
  _ = @wait_until(() => Shared.is_caught_up(seat))
}

// Returns when the program has sent everything, or has lost its seat.
fn Session.read_to_end(edit self, edit connection: Connection) fails listener.EndReason {
  seat = @seat
  while @wait_until(() => Shared.has_room(seat)) {
    connection.mark_idle()
    line = connection.read_line_or(
      max_line_bytes,
      round_played,
      () => Shared.has_news(seat),
    ) catch reason {
      match reason {
        :too_long => {
          Shared.submit(seat, :mistake(:too_long))
          connection.skip_line()
          continue
        }
        :closed => {
          // The last line may have no newline.
          if connection.buffered_size() > 0 { Shared.submit(seat, Entry.of(connection.buffered())) }
          return
        }
        else => fail reason
      }
    }

    if line is some(bytes) { Shared.submit(seat, Entry.of(bytes)) }
  }
}

// Passes on notices meanwhile. Returns false if the program loses its seat first.
fn Session.wait_until(edit self, is_ready: fn() -> Bool) -> Bool fails listener.EndReason {
  while Shared.is_seated(@seat) {
    if Shared.has_news(@seat) {
      @say(Shared.take_notices(@seat))
      continue  // The seat may have been lost during that write.
    }

    // When a runaway loop is stopped, the network still holds a great many of its lines.
    if Shared.is_too_fast(@seat) and (@is_deaf or Net.peek(@socket) is :broken) { fail :aborted }
    if is_ready() { return true }
    if listener.is_draining() or round_played.wait() is not :woke { fail :draining }
  }

  false
}

// A simple program sends its picture and exits without listening, and its lines still count. So
// this writes to the socket itself, where `Connection.send` would end the session on a failure.
fn Session.say(edit self, text: Str) {
  if not @is_deaf and Net.write(@socket, text) is not :sent { @is_deaf = true }
}

pub fn say_goodbye(socket: net.Conn, reason: listener.EndReason) {
  match reason {
    :full => _ = Net.write(socket, "The wall is too busy just now. Please try again soon.\n")
    :draining => _ = Net.write(socket, "The wall is switching off. Ka kite!\n")
    :idle | :too_long | :stopped(_) | :closed | :aborted => {}
  }
}
