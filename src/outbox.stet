// Sends notices to one program, which may never read them.
//
// A simple program sends its picture and exits without listening, and its lines still count. So
// this writes to the socket itself, where `Connection.send` would end the session on a failure.
import net

pub type Outbox {
  socket: net.ConnId,
  unsent: List<u8> = [],  // the rest of a notice that the network had no room for
  has_failed: Bool = false,
}

pub fn Outbox.new(socket: net.ConnId) -> Outbox { Outbox { socket } }

// It never waits. While the network is full of unread notices, new ones are dropped.
pub fn Outbox.send(edit self, text: Str) {
  @send_what_fits()
  if @unsent.is_empty() {
    @unsent.extend(text)
    @send_what_fits()
  }
}

fn Outbox.send_what_fits(edit self) {
  if @has_failed or @unsent.is_empty() { return }
  match Net.write_some(@socket, @unsent) {
    :sent(count) => @unsent.remove_range(0, count)
    :closed | :secured => @has_failed = true
  }
}

pub fn Outbox.is_connection_broken(self) -> Bool { @has_failed or Net.peek(@socket) is :broken }
