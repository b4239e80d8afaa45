// Tells one program that its child has been hidden or put back, at a time when that's safe.
//
// A program that exits with a notice unread resets its connection, and its computer throws away the
// lines that it hasn't sent yet. The leader mustn't cost a child their lines, so the news waits
// while more of them may be on their way.
import net
import ./club { Seat }
import ./rounds { Shared }
import ./stage { is_hidden_after }

const layer_hidden = "Your leader has hidden your layer for now. You can keep drawing.\n"
const layer_put_back = "Your leader has put your layer back.\n"

// A program that starts while it's hidden has this long to send its picture and exit undisturbed.
const head_start = 100ms

pub type LeaderNews {
  seat: Seat,
  socket: net.ConnId,
  switches_told: Size,
  not_before: MonotonicTime,
  has_program_ended: Bool = false,
}

pub fn LeaderNews.new(seat: Seat, socket: net.ConnId) -> LeaderNews {
  (switches, now) = (Shared.switches(seat), Clock.monotonic())
  if is_hidden_after(switches) {
    LeaderNews { seat, socket, switches_told: switches - 1, not_before: now + head_start }
  } else {
    LeaderNews { seat, socket, switches_told: switches, not_before: now }
  }
}

// For when the program's last line has been read.
pub fn LeaderNews.see_end(edit self) { @has_program_ended = true }

// A program that's too fast may never pause, and has had a notice already.
pub fn LeaderNews.is_due(self) -> Bool {
  Shared.switches(@seat) > @switches_told
    and (@has_program_ended
      or Shared.is_program_too_fast(@seat)
      or (Clock.monotonic() >= @not_before and Net.peek(@socket) is :quiet))
}

pub fn LeaderNews.take_notices(edit self) -> Text {
  var notices = ""
  while @switches_told < Shared.switches(@seat) {
    @switches_told += 1
    notices.add(if is_hidden_after(@switches_told) { layer_hidden } else { layer_put_back })
  }

  notices
}
