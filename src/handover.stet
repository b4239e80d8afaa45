// The club's side of flood.stet: noticing a flood, and keeping the lines that are handed over.
//
// A flood only changes who reads a program's lines, and when. It never decides what's dropped.
part of club

// Up to this many programs at once are always read by their own sessions, and told of any mistakes.
const programs_before_flood = 16

// For a program that has just joined, with how many lines arrived along with its name.
pub fn Club.see_first_burst(edit self, seat: Seat, lines: Size) {
  claim identical(@wall, old @wall) and others_are_untouched(seat.who, old self, self)

  place = @place_of(seat) else return
  @members[seat.who].programs[place].first_burst = lines
}

// Whether the child has too many programs at once for each one's session to stay and read its
// lines.
pub fn Club.is_in_flood(self, seat: Seat) -> Bool {
  programs = @members[seat.who].programs
  programs.size > programs_before_flood
    and programs.map(program => program.share_of_flood()).sum() > max_short_lines
}

// What's still unread of its first burst, and what's held.
fn Program.share_of_flood(self) -> Int { max(@first_burst - @coach.lines_seen(), 0) + @held.size }

// Keeps a program's unread lines, if any. They have a `show`, and it stays in its place meanwhile.
pub fn Club.hand_over(edit self, seat: Seat, take lines: List<u8>) {
  claim identical(@wall, old @wall) and others_are_untouched(seat.who, old self, self)

  place = @place_of(seat) else return
  @members[seat.who].programs[place].handed_over = lines
}

fn Program.is_handed_over(self) -> Bool { not @handed_over.is_empty() }

pub fn Club.is_handed_over(self, seat: Seat) -> Bool { @program(seat)?.is_handed_over() == true }

// The programs that were handed over and are now first in line, with their unread lines.
pub fn Club.handed_over(self) -> List<(Seat, List<u8>)> {
  var programs = List<(Seat, List<u8>)>()
  for who, member in @members {
    if member.programs.first() is some(first) and first.is_handed_over() {
      programs.push((Seat { who, program: member.first_number }, first.handed_over))
    }
  }

  programs
}
