// Keeps one panel showing its part of the wall. Each panel has a task of its own, so a slow or dead
// one holds up nothing else.
import net
import settings
import tasks
import ./area { Area }
import ./link { Answer, Link }
import ./packet { Reply, reply_bytes }
import ./rounds { Shared, round_played }

// How often a panel with nothing to draw is asked whether it has restarted.
const check_interval = 1s

// How long to wait for each copy of a packet, in multiples of the timeout.
const backoff = [1, 2, 4, 4, 4]

type Painter {
  number: Size,
  part: Area,
  ack_timeout: Duration,
  link: Link,
  version: u64 = 0,  // the wall's, when the link was last given a picture
  is_answering: Bool = true,
}

// Runs until it's canceled.
pub fn keep_painted(number: Size, address: settings.Peer, part: Area, ack_timeout: Duration) {
  link = Link.new(u64(1 + Random.below(1 << 62)))
  var painter = Painter { number, part, ack_timeout, link }

  // A panel that goes quiet is looked up again, since it may come back at another address.
  loop {
    if Udp.connect(address.host, address.port) is :ok(socket) { painter.paint_until_silent(socket) }
    if tasks.sleep(ack_timeout) is not :woke { return }
    if replace(edit painter.is_answering, false) {
      Log.line("panel {number} isn't answering, so check its power, its address and its size")
    }
  }
}

fn Painter.paint_until_silent(edit self, socket: net.Socket) {
  loop {
    if @link.unanswered.is_empty() { @wait_for_work() }
    answer = @deliver(socket) else return
    if not replace(edit @is_answering, true) { Log.line("panel {@number} is answering again") }
    if answer is :refused {
      Log.line("panel {@number} has lost its picture, and is being repainted")

      // Two workers that were given the same panel would otherwise fight over it at full speed.
      _ = tasks.sleep(@ack_timeout)
    }
  }
}

// Returns once the link has a packet: a change to the picture, or else a check.
fn Painter.wait_for_work(edit self) {
  next_check = Clock.monotonic() + check_interval
  while @link.unanswered.is_empty() {
    if @link.needs_repaint() or Shared.version() != @version {
      @version = Shared.version()
      @link.aim_at(Shared.picture(@part))
    } else if Clock.monotonic() >= next_check or round_played.wait() is not :woke {
      @link.check()
    }
  }
}

// Sends the link's next packet until it's answered. Returns none if it never is.
fn Painter.deliver(edit self, socket: net.Socket) -> Answer? {
  bytes = @link.unanswered[0].encode()
  for multiple in backoff {
    _ = Udp.write(socket, bytes)  // A packet that couldn't be sent is as good as lost.
    answer = tasks.limit_waits(@ack_timeout * multiple, () => @wait_for_answer(socket))
    if answer is not none or tasks.is_canceled() { return answer }
  }

  none
}

fn Painter.wait_for_answer(edit self, socket: net.Socket) -> Answer? {
  loop {
    var bytes = List<u8>()
    match Udp.receive(socket, edit bytes, reply_bytes) {
      :ok(_, _) => if Reply.decode(bytes) is some(reply) and @link.hear(reply) is some(answer) {
        return answer
      }
      :refused => {}  // Nothing listens there yet. Waiting out the time keeps the resends slow.
      :closed | :timed_out | :canceled | :malformed => return none
    }
  }
}
