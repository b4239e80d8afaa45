// The children by name, and which of their programs is drawing.
import unicode
import ./area { Area }
import ./child { Child, Job, turns_to_catch_up }
import ./coach { Coach }
import ./color { Color }
import ./command { Entry }
import ./grid { Grid }
import ./wall { Wall, stacked }

// One program's right to draw on a child's layer. It lasts until they start another.
pub data Seat { who: Size, program: Size }

type Member {
  name_key: Text,
  program: Size = 0,
  coach: Coach? = none,
  turns_behind: Size = 0,  // those of the child's that are down to this program's own lines
}

fn Member.is_too_fast(self) -> Bool { @turns_behind >= turns_to_catch_up }

fn Member.unseat(edit self) {
  @program += 1
  @coach = none
  @turns_behind = 0
}

fn Member.see_round(edit self, child: Child) {
  claim @name_key == old @name_key and @program == old @program
  claim @turns_behind == if child.is_behind_on_own_lines() { old @turns_behind + 1 } else { 0 }

  @turns_behind = if child.is_behind_on_own_lines() { @turns_behind + 1 } else { 0 }
  is_too_fast = @is_too_fast()
  if edit @coach is some(coach) { coach.see_round(is_too_fast) }
}

pub type Club { wall: Wall, members: List<Member> }
  claim @members.size == @wall.children.size
  claim every who, child in @wall.children { @members[who].turns_behind <= child.turns_behind }

  // A program is never too fast while its lines wait behind an earlier program's. A long one that's
  // too fast loses its backlog when it breaks off.
  claim every who, child in @wall.children {
    if @is_too_fast(Seat { who, program: @members[who].program }) {
      child.is_too_fast() and child.left_over == 0
    }
  }

  // Nothing that a program does changes the size of a turn, or who has which layer.
  claim every method {
    @wall.turn_pixels == old @wall.turn_pixels
      and @wall.area == old @wall.area
      and @members.size == old @members.size
      and every who in 0..@members.size { @members[who].name_key == old @members[who].name_key }
  }

  // Frames are only finished in a round, and then the painters can tell from the version.
  claim every method except [play_round] { has_same_frames(old @wall, @wall) }
  claim every method {
    @wall.version != old @wall.version or has_same_frames(old @wall, @wall)
  }

  // Only a round can change more than one child.
  claim every method except [play_round] {
    every a in 0..@members.size, b in 0..a {
      is_untouched(a, old self, self) or is_untouched(b, old self, self)
    }
  }

  // A program that has found room for a line still has it once the line is read, unless it has lost
  // its seat. Queuing a line without room would end the worker.
  claim every method except [submit] {
    every who in 0..@members.size {
      @members[who].program != old @members[who].program
        or @wall.children[who].waiting.size <= old @wall.children[who].waiting.size
    }
  }

spec fn has_same_frames(before: Wall, after: Wall) -> Bool {
  after.children.size == before.children.size and every who in 0..after.children.size {
    after.children[who].layer.finished == before.children[who].layer.finished
  }
}

// Whether this child's layer, queue, savings, seat and notices are all as they were.
spec fn is_untouched(who: Int, before: Club, after: Club) -> Bool {
  identical(after.members.get(who), before.members.get(who))
    and identical(after.wall.children.get(who), before.wall.children.get(who))
}

spec fn touches_only(who: Int, before: Club, after: Club) -> Bool {
  every other in 0..before.members.size { other == who or is_untouched(other, before, after) }
}

// Names are the same if they differ only in capitals or spacing.
pub fn name_key(name: Str) -> Text { unicode.name_key(name.words().list().join(" ")) }

pub fn Club.new(names: [Text], width: Size, height: Size, turn_pixels: Size) -> Club {
  claim result.wall.turn_pixels == turn_pixels and result.members.size == names.size
  claim every who, name in names { result.members[who].name_key == name_key(name) }

  Club {
    wall: Wall.new(width, height, names.size, turn_pixels),
    members: names.map(name => Member { name_key: name_key(name) }),
  }
}

// Returns none if the club has nobody by that name.
pub fn Club.join(edit self, name: Str) -> Seat? {
  claim (result is none) == (old @members).all(member => member.name_key != name_key(name))
  claim if result is none { identical(self, old self) }

  // The named child starts over, with a seat that no earlier program had, and nobody else notices.
  claim if result is some(seat) {
    seat.who < @members.size
      and @members[seat.who].name_key == name_key(name)
      and @is_seated(seat)
      and seat.program > old @members[seat.who].program
      and identical(@wall.children[seat.who], (old @wall.children[seat.who]).started_over())
      and touches_only(seat.who, old self, self)
  }

  key = name_key(name)
  who = try @members.find_where(member => member.name_key == key)
  @members[who].unseat()
  @wall.start_over(who)
  @members[who].coach = Coach.new(@wall.area)
  Seat { who, program: @members[who].program }
}

// For a program whose connection broke.
pub fn Club.break_off(edit self, seat: Seat) {
  claim touches_only(seat.who, old self, self)
  claim if old @is_seated(seat) {
    not @is_seated(seat)
      and identical(@wall.children[seat.who], (old @wall.children[seat.who]).broken_off())
  } else {
    identical(self, old self)
  }

  if not @is_seated(seat) { return }
  @members[seat.who].unseat()
  @wall.break_off(seat.who)
}

pub fn Club.is_seated(self, seat: Seat) -> Bool { @members[seat.who].program == seat.program }

pub fn Club.has_room(self, seat: Seat) -> Bool { @wall.children[seat.who].has_room() }

pub fn Club.is_full(self, seat: Seat) -> Bool { @wall.children[seat.who].is_full() }

pub fn Club.is_too_fast(self, seat: Seat) -> Bool { @members[seat.who].is_too_fast() }

pub fn Club.is_caught_up(self, seat: Seat) -> Bool { @wall.children[seat.who].waiting.is_empty() }

// Queues one line. A program has to wait for room before it reads the line.
pub fn Club.submit(edit self, seat: Seat, entry: Entry) {
  // A program that's been replaced can't slip a line into the new one's frame.
  claim if not old @is_seated(seat) { identical(self, old self) }
  claim touches_only(seat.who, old self, self)

  // The line goes at the end of that child's queue. A mistake takes its place there, and no more.
  claim if old @is_seated(seat) {
    @is_seated(seat)
      and identical(
        @wall.children[seat.who],
        (old @wall.children[seat.who]).with_job(job_for(entry)),
      )
  }

  if not @is_seated(seat) { return }
  if edit @members[seat.who].coach is some(coach) { coach.see_line(entry) }
  @wall.add(seat.who, match entry {
    :command(command) => :run(command)
    :blank | :mistake(_) => :nothing
    :rest_of_line => :rest_of_line
  })
}

spec fn job_for(entry: Entry) -> Job {
  match entry {
    :command(command) => :run(command)
    :blank | :mistake(_) => :nothing
    :rest_of_line => :rest_of_line
  }
}

// For a program that has sent its last line.
pub fn Club.finish(edit self, seat: Seat) {
  claim identical(@wall, old @wall) and touches_only(seat.who, old self, self)

  if @is_seated(seat) and edit @members[seat.who].coach is some(coach) { coach.see_end() }
}

// Whether the program has notices to take, or has lost its seat.
pub fn Club.has_news(self, seat: Seat) -> Bool {
  not @is_seated(seat) or @members[seat.who].coach?.has_notices() == true
}

pub fn Club.take_notices(edit self, seat: Seat) -> Text {
  claim identical(@wall, old @wall) and touches_only(seat.who, old self, self)

  if @is_seated(seat) and edit @members[seat.who].coach is some(coach) {
    coach.take_notices()
  } else {
    ""
  }
}

pub fn Club.play_round(edit self) {
  // Each child keeps their seat, and gets exactly as far as they would with the wall to themselves.
  claim every who in 0..@members.size {
    @members[who].program == old @members[who].program
      and identical(@wall.children[who], (old @wall.children[who]).after_turn(@wall.turn_pixels))
  }

  @wall.play_round()
  for who, edit member in @members { member.see_round(@wall.children[who]) }
}

pub fn Club.version(self) -> u64 { @wall.version }

pub fn Club.picture(self, part: Area) -> Grid<Color> {
  claim result.width == part.width() and result.rows.size == part.height()
  claim every y in 0..part.height(), x in 0..part.width() {
    result.at(x, y) == stacked(@wall.children, part.left + x, part.top + y)
  }

  @wall.picture(part)
}
