// Looks after one child's program: takes its lines as fast as they can be drawn, and passes on its
// notices, until it ends or has to stop.
import net
import tasks
import server/listener { Connection }
import ./child { max_short_lines }
import ./club { Seat }
import ./command { Entry, max_line_bytes }
import ./exit_rule { ExitRule }
import ./flood
import ./greeting
import ./leader_news { LeaderNews }
import ./line_reader { LineReader }
import ./outbox { Outbox }
import ./rounds { Shared, club_changed }

// How long a wiped program has to read its last notice, before it's reset if it's still sending.
const time_to_hear = 500ms

const replaced = "Another program has started drawing with your name, so this one can stop now.\n"

const layer_wiped = "Your leader has wiped your layer. Start your program again to draw.\n"

pub const options: listener.Options = listener.Options {
  idle_timeout: forever,  // A child may think for as long as they like.
  shutdown_timeout: 1s,
  queues_new_callers: false,      // Its queue lets a later program overtake an earlier one.
  accept_queue_timeout: forever,  // Or one child's flood would have the others turned away.
  files_per_connection: 0,
  memory_per_connection: 128 << 10,
}

// The child's next program can't draw until this one has left, so it has to leave even in a panic.
unique type Session {
  seat: Seat,
  socket: net.ConnId,
  leader_news: LeaderNews,
  outbox: Outbox,
  reader: LineReader = LineReader.new(),
  exit_rule: ExitRule = ExitRule.new(),
} cleanup leave(seat)

// A program that's been handed over leaves once flood.stet has read its lines.
fn leave(seat: Seat) {
  if not Shared.is_handed_over(seat) { Shared.leave(seat) }
}

type Progress = read_some | interrupted | ended

pub fn serve(edit connection: Connection) {
  // No child's program can give a leader's command.
  claim never uses Shared.obey

  seat = greeting.let_in(edit connection) else return
  socket = connection.socket
  var session = Session {
    seat,
    socket,
    leader_news: LeaderNews.new(seat, socket),
    outbox: Outbox.new(socket),
  }

  club_changed.wake_all()
  session.run(edit connection)
  if Shared.is_wiped(seat) {
    session.say_last_words(layer_wiped)
    hang_up(socket)
  } else if Shared.has_to_stop(seat) {
    session.say_last_words(replaced)
  }
}

// The listener would let a loop that doesn't listen go on sending for eight seconds.
fn hang_up(socket: net.ConnId) fails listener.EndReason {
  Net.shutdown(socket)
  if tasks.sleep(time_to_hear) is :woke and Net.peek(socket) is :has_input { fail :aborted }
}

fn Session.run(edit self, edit connection: Connection) fails listener.EndReason {
  (seat, socket) = (@seat, @socket)
  loop {
    is_in_long_line = @reader.is_in_long_line
    if not can_read(seat, is_in_long_line) { Shared.set_has_unread_lines(seat, true) }
    if not @wait_until(() => can_read(seat, is_in_long_line)) {
      return @read_what_has_arrived(edit connection)
    }

    leader_news = @leader_news
    progress = @submit_next(edit connection, unless: () => {
      Shared.has_news(seat) or leader_news.is_due() or has_just_read_all(seat, socket)
    })

    if progress is :ended { break }
    if progress is :interrupted and has_just_read_all(seat, socket) {
      Shared.set_has_unread_lines(seat, false)
    }
  }

  @leader_news.see_end()

  // Staying open until it's all drawn lets a program wait for that.
  _ = @wait_until(() => Shared.is_all_drawn(seat))
}

// A program with one endless line stays short, and has to take turns all the same.
fn can_read(seat: Seat, is_in_long_line: Bool) -> Bool {
  Shared.has_room(seat) and not (is_in_long_line and Shared.is_full(seat))
}

// Whether the lines that were left unread have now all been read. It's only asked when the buffer
// has no whole line left.
fn has_just_read_all(seat: Seat, socket: net.ConnId) -> Bool {
  Shared.has_unread_lines(seat) and Net.peek(socket) is :quiet
}

// For a program that's been replaced or has gone. It never waits for more to be sent.
fn Session.read_what_has_arrived(edit self, edit connection: Connection) fails listener.EndReason {
  // An endless line could keep coming as fast as it's skipped. This many reads are enough for a
  // short program's lines, and for all the pieces of long ones that can have arrived by now.
  most_bytes = line_reader.most_bytes_arrived(connection)
  socket = @socket
  for _ in 0..=max_short_lines + most_bytes / max_line_bytes {
    if not Shared.has_room(@seat) { return }
    if Shared.is_in_flood(@seat) {
      return flood.hand_over(@seat, @reader.read_rest(connection, most_bytes))
    }

    if @submit_next(edit connection, unless: () => Net.peek(socket) is :quiet) is not :read_some {
      return
    }
  }
}

// Submits the next line, or piece of a line, unless the test is true before it has all come.
fn Session.submit_next(
  edit self,
  edit connection: Connection,
  unless: concurrent nonblocking fn() -> Bool,
) -> Progress fails listener.EndReason {
  match @reader.read(edit connection, unless) {
    :line(entry) => {
      @submit(entry)
      :read_some
    }
    :interrupted => :interrupted
    :ended(last_line, was_reset) => {
      if last_line is some(entry) { @submit(entry) }
      if was_reset and not @exit_rule.is_ordinary_exit() { fail :aborted }
      Shared.finish(@seat)
      :ended
    }
  }
}

fn Session.submit(edit self, entry: Entry) {
  is_mistake = Shared.submit(@seat, entry)
  if is_mistake { @exit_rule.see_mistake() }
}

// Passes on notices meanwhile. Returns false if the program has to stop first, or has broken off.
fn Session.wait_until(edit self, is_ready: fn() -> Bool) -> Bool fails listener.EndReason {
  while not Shared.has_to_stop(@seat) {
    if Shared.has_news(@seat) or @leader_news.is_due() { @pass_on_notices() }

    // When a runaway loop is stopped, the network still holds a great many of its lines.
    if @has_broken_off_while_too_fast() { return false }
    if listener.is_draining() { fail :draining }
    if is_ready() { return true }
    if club_changed.wait() is not :woke { fail :draining }
  }

  false
}

fn Session.has_broken_off_while_too_fast(self) -> Bool {
  Shared.is_program_too_fast(@seat)
    and @outbox.is_connection_broken()
    and not @exit_rule.is_ordinary_exit_while_too_fast(Clock.monotonic())
}

fn Session.pass_on_notices(edit self) {
  from_leader = @leader_news.take_notices()
  from_coach = Shared.take_notices(@seat)
  if not from_leader.is_empty() { @exit_rule.see_leader_news() }
  if from_coach.has_speed_notice {
    @exit_rule.see_speed_notice(Clock.monotonic())
  } else {
    @exit_rule.see_other_notice(is_already_reset: @outbox.is_connection_broken())
  }

  @outbox.send(from_leader + from_coach.text)
}

fn Session.say_last_words(edit self, words: Str) {
  @outbox.send(@leader_news.take_notices() + Shared.take_notices(@seat).text + words)
}
