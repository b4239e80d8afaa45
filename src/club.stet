// The children by name, and the order of their programs.
import unicode
import ./area { Area }
import ./child { Child, Job, max_short_lines, turns_to_catch_up }
import ./coach { Coach }
import ./color { Color }
import ./command { Entry }
import ./grid { Grid }
import ./wall { Wall, stacked }

// One program's right to draw on a child's layer. It lasts until the program leaves.
pub data Seat { who: Size, program: Size }

type Program {
  coach: Coach,
  unread_lines: Size,  // At least this many have arrived, and have yet to be submitted.
  held: List<Job> = [],
  has_left: Bool = false,
}

// A program that's been replaced takes a moment to hand in its unread lines and leave. So only the
// first of `programs` queues lines, and the others' are held until those ahead of them have left.
type Member {
  name_key: Text,
  programs: Deque<Program> = Deque(),  // in the order that they joined
  first_number: Size = 0,
  turns_behind: Size = 0,  // those of the child's that are down to the first program's own lines
}

// Returns none if the program has left.
fn Member.place_of(self, number: Size) -> Size? {
  place = try Size.of(number - @first_number)
  if (try @programs.get(place)).has_left { none } else { place }
}

fn Member.lines_not_queued(self) -> Int {
  @programs.map(program => program.unread_lines + program.held.size).sum()
}

fn Member.is_too_fast(self) -> Bool { @turns_behind >= turns_to_catch_up }

fn Member.see_round(edit self, child: Child) {
  claim @name_key == old @name_key and @first_number == old @first_number
  claim @turns_behind == if child.is_behind_on_own_lines() { old @turns_behind + 1 } else { 0 }

  @turns_behind = if child.is_behind_on_own_lines() { @turns_behind + 1 } else { 0 }
  is_too_fast = @is_too_fast()
  if edit @programs.first() is some(program) { program.coach.see_round(is_too_fast) }
}

pub type Club { wall: Wall, members: List<Member> }
  claim @members.size == @wall.children.size
  claim every who, child in @wall.children { @members[who].turns_behind <= child.turns_behind }

  // A program is never too fast while its lines wait behind an earlier program's. A long one that's
  // too fast loses its backlog when it breaks off.
  claim every who, child in @wall.children {
    if @is_too_fast(Seat { who, program: @members[who].first_number }) {
      child.is_too_fast() and child.left_over == 0
    }
  }

  // Nothing that a program does changes the size of a turn, or who has which layer.
  claim every method {
    @wall.turn_pixels == old @wall.turn_pixels
      and @wall.area == old @wall.area
      and @members.size == old @members.size
      and every who in 0..@members.size { @members[who].name_key == old @members[who].name_key }
  }

  // Frames are only finished in a round, and then the painters can tell from the version.
  claim every method except [play_round] { has_same_frames(old @wall, @wall) }
  claim every method {
    @wall.version != old @wall.version or has_same_frames(old @wall, @wall)
  }

  // Only a round can change more than one child.
  claim every method except [play_round] {
    every a in 0..@members.size, b in 0..a {
      is_untouched(a, old self, self) or is_untouched(b, old self, self)
    }
  }

  // A program that has found room for a line still has it once the line is read, unless it has
  // left. Queuing a line without room would end the worker.
  claim every method except [submit] {
    every seat: Seat {
      if seat.who < @members.size and (old self).has_room(seat) and @place_of(seat) is not none {
        @has_room(seat)
      }
    }
  }

spec fn has_same_frames(before: Wall, after: Wall) -> Bool {
  after.children.size == before.children.size and every who in 0..after.children.size {
    after.children[who].layer.finished == before.children[who].layer.finished
  }
}

// Whether this child's layer, queue, savings, seat and notices are all as they were.
spec fn is_untouched(who: Int, before: Club, after: Club) -> Bool {
  identical(after.members.get(who), before.members.get(who))
    and identical(after.wall.children.get(who), before.wall.children.get(who))
}

spec fn touches_only(who: Int, before: Club, after: Club) -> Bool {
  every other in 0..before.members.size { other == who or is_untouched(other, before, after) }
}

// Names are the same if they differ only in capitals or spacing.
pub fn name_key(name: Str) -> Text { unicode.name_key(name.words().list().join(" ")) }

pub fn Club.new(names: [Text], width: Size, height: Size, turn_pixels: Size) -> Club {
  claim result.wall.turn_pixels == turn_pixels and result.members.size == names.size
  claim every who, name in names { result.members[who].name_key == name_key(name) }

  Club {
    wall: Wall.new(width, height, names.size, turn_pixels),
    members: names.map(name => Member { name_key: name_key(name) }),
  }
}

// Returns none if the club has nobody by that name.
pub fn Club.join(edit self, name: Str, unread_lines: Size = 0) -> Seat? {
  claim (result is none) == (old @members).all(member => member.name_key != name_key(name))
  claim if result is none { identical(self, old self) }

  // The named child gets a seat that no earlier program had, and nobody else notices.
  claim if result is some(seat) {
    seat.who < @members.size
      and @members[seat.who].name_key == name_key(name)
      and not @is_replaced(seat)
      and touches_only(seat.who, old self, self)
  }

  key = name_key(name)
  who = try @members.find_where(member => member.name_key == key)
  edit member = @members[who]

  // A loop can start programs faster than their lines could be read, which would keep everyone else
  // from connecting. So lines that are going to be dropped are dropped unread.
  if member.lines_not_queued() + @wall.children[who].lines_waiting() > max_short_lines {
    member.first_number += member.programs.size
    member.programs.clear()
    @wall.drop_backlog(who)
  }

  if member.programs.is_empty() {
    member.turns_behind = 0
    @wall.start_over(who, [])
  }

  member.programs.push_back(Program { coach: Coach.new(@wall.area), unread_lines })
  Seat { who, program: member.first_number + member.programs.size - 1 }
}

// For a program that will send no more, however it ended.
pub fn Club.leave(edit self, seat: Seat) {
  claim touches_only(seat.who, old self, self)

  edit member = @members[seat.who]
  place = member.place_of(seat.program) else return
  member.programs[place].has_left = true
  while member.programs.first()?.has_left == true {
    member.programs.pop_front()
    member.first_number += 1
    member.turns_behind = 0
    if edit member.programs.first() is some(next) {
      @wall.start_over(seat.who, replace(edit next.held, []))
    } else {
      @wall.break_off(seat.who)
    }
  }
}

fn Club.place_of(self, seat: Seat) -> Size? { @members[seat.who].place_of(seat.program) }

fn Club.program(self, seat: Seat) -> read Program? {
  @members[seat.who].programs.get(try @place_of(seat))
}

// Whether the child has started another program since this one.
pub fn Club.is_replaced(self, seat: Seat) -> Bool {
  member = @members[seat.who]
  seat.program + 1 < member.first_number + member.programs.size
}

pub fn Club.has_room(self, seat: Seat) -> Bool {
  if @place_of(seat) == 0 { return @wall.children[seat.who].has_room() }
  @program(seat) is some(program) and program.held.size < max_short_lines
}

pub fn Club.is_full(self, seat: Seat) -> Bool { @wall.children[seat.who].is_full() }

pub fn Club.is_too_fast(self, seat: Seat) -> Bool {
  @place_of(seat) == 0 and @members[seat.who].is_too_fast()
}

pub fn Club.is_caught_up(self, seat: Seat) -> Bool {
  @place_of(seat) == 0 and @wall.children[seat.who].waiting.is_empty()
}

// Queues or holds one line. A program has to wait for room before it reads the line.
pub fn Club.submit(edit self, seat: Seat, entry: Entry) {
  claim touches_only(seat.who, old self, self)

  place = @place_of(seat) else return
  job: Job = match entry {
    :command(command) => :run(command)
    :blank | :mistake(_) => :nothing
    :rest_of_line => :rest_of_line
  }

  edit program = @members[seat.who].programs[place]
  program.coach.see_line(entry)
  if job.is_line() and program.unread_lines > 0 { program.unread_lines -= 1 }
  if place == 0 { @wall.add(seat.who, job) } else if job.is_line() { program.held.push(job) }
}

// For a program that has sent its last line.
pub fn Club.finish(edit self, seat: Seat) {
  claim identical(@wall, old @wall) and touches_only(seat.who, old self, self)

  place = @place_of(seat) else return
  @members[seat.who].programs[place].coach.see_end()
}

// Whether the program has notices to take, or has been replaced.
pub fn Club.has_news(self, seat: Seat) -> Bool {
  @is_replaced(seat) or @program(seat)?.coach.has_notices() == true
}

pub fn Club.take_notices(edit self, seat: Seat) -> Text {
  claim identical(@wall, old @wall) and touches_only(seat.who, old self, self)

  place = @place_of(seat) else return ""
  @members[seat.who].programs[place].coach.take_notices()
}

pub fn Club.play_round(edit self) {
  // Each child keeps their seat, and gets exactly as far as they would with the wall to themselves.
  claim every who in 0..@members.size {
    @members[who].first_number == old @members[who].first_number
      and identical(@wall.children[who], (old @wall.children[who]).after_turn(@wall.turn_pixels))
  }

  @wall.play_round()
  for who, edit member in @members { member.see_round(@wall.children[who]) }
}

pub fn Club.version(self) -> u64 { @wall.version }

pub fn Club.picture(self, part: Area) -> Grid<Color> {
  claim result.width == part.width() and result.rows.size == part.height()
  claim every y in 0..part.height(), x in 0..part.width() {
    result.at(x, y) == stacked(@wall.children, part.left + x, part.top + y)
  }

  @wall.picture(part)
}
