// Reads the lines of programs that come too quickly for their own sessions to read.
//
// Understanding a program's lines takes far longer than starting the next, so a loop of programs
// would pile up connections until nobody else could get in. Their lines can't be dropped unread,
// since most of them may not count as waiting. So a session in a flood hands its lines over and
// hangs up, and one task works through them.
import tasks
import ./child { max_short_lines }
import ./club { Seat }
import ./command { Entry, Verb, max_line_bytes }
import ./rounds { Shared, round_played }

// After each round. The rest of the time is left for letting programs in.
const reading_time = 4ms

const verb_initials = ascii_set_where(c => Verb.all.any(verb => verb.name[0] == c.lower_ascii()))

// For a program that has just joined, with what arrived along with its name.
pub fn watch(seat: Seat, first_burst: [u8]) {
  Shared.see_first_burst(seat, first_burst.count(byte => byte == '\n'))
}

// Keeps a program's unread lines for `read_handed_over`, so that its connection can be closed.
pub fn hand_over(seat: Seat, arrived: [u8]) { Shared.hand_over(seat, lines_to_keep(arrived)) }

// The whole lines that could matter, which is none unless they finish a frame. So a program that's
// handed over has at least one line waiting, and no more than 1,000 such programs can pile up.
fn lines_to_keep(arrived: [u8]) -> List<u8> {
  var kept = List<u8>(), rest = arrived, has_show = false
  for _ in 0..max_short_lines {
    (line, after) = rest.cut('\n')
    rest = after else break
    if may_be_command(line) {
      words = line.trim()
      kept.extend(words)
      has_show = has_show or (words.size == 4 and words.equals_no_case_ascii("show"))
    }

    // Any other line is kept as a blank one, since it still counts towards the program's length.
    kept.push('\n')
  }

  if has_show { kept } else { [] }
}

// This has to be much quicker than understanding the line.
fn may_be_command(line: [u8]) -> Bool {
  line.trim_start().first() is some(letter)
    and verb_initials.has(letter)
    and line.size <= max_line_bytes + if line.ends_with("\r") { 1 } else { 0 }
}

// Runs until it's canceled.
pub fn read_handed_over() {
  // No child's program can give a leader's command.
  claim never uses Shared.obey

  while round_played.wait() is :woke {
    end = Clock.monotonic() + reading_time
    while read_one_for_each_child() and Clock.monotonic() < end {}
  }
}

// Returns false if there was none to read, or it was canceled.
fn read_one_for_each_child() -> Bool {
  programs = Shared.handed_over()
  for (seat, lines) in programs {
    for line in lines[..lines.size - 1].split('\n') {
      if not Shared.has_room(seat) { break }
      _ = Shared.submit(seat, Entry.of(line))
    }

    Shared.leave(seat)
    if not tasks.yield_now() { return false }
  }

  not programs.is_empty()
}
