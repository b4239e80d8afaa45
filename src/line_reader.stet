// Splits what one program sends into lines, however long they are and however it ends.
import net
import sockets
import server/listener { Connection }
import ./command { Entry, max_line_bytes }
import ./rounds { club_changed }

pub type LineReader { pub readonly is_in_long_line: Bool = false }

pub type Input =
  | line(Entry)  // or a piece of one that's too long
  | interrupted
  | ended(last_line: Entry?, was_reset: Bool)  // That line had no newline.

pub fn LineReader.new() -> LineReader { LineReader {} }

// Waits for the next line, unless the test is true before it has all come.
pub fn LineReader.read(
  edit self,
  edit connection: Connection,
  unless: concurrent nonblocking fn() -> Bool,
) -> Input fails listener.EndReason {
  connection.mark_idle()
  line = connection.read_line_or(max_line_bytes, club_changed, unless) catch reason {
    match reason {
      // A loop that forgets its newlines sends one endless line. Skipping that a piece at a time
      // makes it take turns, and lets its notice out.
      :too_long => {
        connection.skip(max_line_bytes)
        was_in_long_line = replace(edit @is_in_long_line, true)
        return :line(if was_in_long_line { :rest_of_line } else { :mistake(:too_long) })
      }
      :closed | :aborted => {
        rest = connection.buffered()
        last_line = if rest.is_empty() or @is_in_long_line { none } else { some(Entry.of(rest)) }
        return :ended(last_line, was_reset: reason is :aborted)
      }
      else => fail reason
    }
  }

  bytes = line else return :interrupted
  :line(if replace(edit @is_in_long_line, false) { :rest_of_line } else { Entry.of(bytes) })
}

// Takes the lines that have arrived, without understanding them or waiting for more. It stops once
// it has over `most_bytes`, and nothing can be read afterwards.
pub fn LineReader.read_rest(self, connection: Connection, most_bytes: Int) -> List<u8> {
  var arrived = copy connection.buffered()
  while arrived.size <= most_bytes {
    match Net.read_some(connection.socket, edit arrived, most_bytes + 1 - arrived.size) {
      :ok(0) => break
      :ok(_) => {}
      :closed | :broken => {
        // Its last line needs no newline.
        if not arrived.is_empty() and not arrived.ends_with("\n") { arrived.push('\n') }
        break
      }
    }
  }

  if @is_in_long_line {
    arrived.remove_range(0, (arrived.find('\n') else return []) + 1)
  }

  arrived
}

// The most unread bytes that can have reached the wall by now. If the system doesn't say how many
// it holds, this is just those in the connection's own buffer.
pub fn most_bytes_arrived(connection: Connection) -> Int {
  :ok(:number(size)) =
    Sockets.get_option(connection.socket, :receive_buffer) else return connection.buffered_size()
  connection.buffered_size() + size
}
