// Keeps one panel showing its part of the wall. Each panel has a task of its own, so a slow or dead
// one holds up nothing else.
import net
import settings
import tasks
import ./area { Area }
import ./link { Answer, Link }
import ./pace { Pace }
import ./packet { Reply, reply_bytes }
import ./rounds { Shared, round_played }

// How often a panel with nothing to draw is asked whether it has restarted.
const check_interval = 1s

// How long to wait for each copy of a packet, in multiples of the timeout.
const backoff = [1, 2, 4, 4, 4]

type Painter {
  number: Size,
  part: Area,
  ack_timeout: Duration,
  pace: Pace,
  link: Link,
  first_sent: MonotonicTime? = none,  // of the packet that's on its way
  version: u64 = 0,                   // the wall's, when the link was last given a picture
  is_answering: Bool = true,
}

// Runs until it's canceled.
pub fn keep_painted(number: Size, address: settings.Peer, part: Area, ack_timeout: Duration) {
  link = Link.new(u64(1 + Random.below(1 << 62)))
  var painter = Painter { number, part, ack_timeout, pace: Pace.new(ack_timeout), link }

  // A quiet panel may have moved to another address, so it's looked up again. Or it may be slow,
  // with its answers still to come, so the socket that it knows is kept until a new one works.
  var known: net.Socket? = none
  loop {
    if Udp.connect(address.host, address.port) is :ok(fresh) {
      was_answered = painter.paint_until_silent(fresh)
      if was_answered or known is none { known = fresh }
    }

    if tasks.sleep(ack_timeout) is not :woke { return }
    painter.report_silence()
    if known is some(socket) and painter.paint_until_silent(socket) { painter.report_silence() }
  }
}

fn Painter.report_silence(edit self) {
  if not tasks.is_canceled() and replace(edit @is_answering, false) {
    Log.line("panel {@number} isn't answering, so check its power, its address and its size")
  }
}

// Returns whether the panel answered at all.
fn Painter.paint_until_silent(edit self, socket: net.Socket) -> Bool {
  var was_answered = false
  loop {
    if @link.unanswered.is_empty() { @wait_for_work() }
    answer = @deliver(socket) else return was_answered
    was_answered = true
    if not replace(edit @is_answering, true) { Log.line("panel {@number} is answering again") }
    if answer is :refused {
      Log.line("panel {@number} has lost its picture, and is being repainted")

      // Two workers that were given the same panel would otherwise fight over it at full speed.
      _ = tasks.sleep(@ack_timeout)
    }
  }
}

// Returns once the link has a packet: a change to the picture, or else a check.
fn Painter.wait_for_work(edit self) {
  next_check = Clock.monotonic() + check_interval
  while @link.unanswered.is_empty() {
    if @link.needs_repaint() or Shared.version() != @version {
      @version = Shared.version()
      @link.aim_at(Shared.picture(@part))
    } else if Clock.monotonic() >= next_check or round_played.wait() is not :woke {
      @link.check()
    }
  }
}

// Sends the link's next packet until it's answered. Returns none if it never is.
fn Painter.deliver(edit self, socket: net.Socket) -> Answer? {
  bytes = @link.unanswered[0].encode()
  first_sent = @first_sent else Clock.monotonic()
  @first_sent = first_sent
  for multiple in backoff {
    _ = Udp.write(socket, bytes)  // A packet that couldn't be sent is as good as lost.

    // A panel that's replying to earlier copies is busy, so each reply starts the wait again.
    while tasks.limit_waits(@pace.timeout * multiple, () => next_reply(socket)) is some(reply) {
      if @link.hear(reply) is some(answer) {
        @first_sent = none
        @pace.see_answer(Clock.monotonic() - first_sent)
        return answer
      }

      @pace.see_extra_reply()
    }

    if tasks.is_canceled() { break }
  }

  none
}

fn next_reply(socket: net.Socket) -> Reply? {
  loop {
    var bytes = List<u8>()
    match Udp.receive(socket, edit bytes, reply_bytes) {
      :ok(_, _) => if Reply.decode(bytes) is some(reply) { return reply }
      :refused => {}  // Nothing listens there yet. Waiting out the time keeps the resends slow.
      :closed | :timed_out | :canceled | :malformed => return none
    }
  }
}
