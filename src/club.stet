// The children by name, and the order of their programs.
part member, handover, leader

import unicode
import ./area { Area }
import ./child { Child, Job, max_short_lines, one_frame_size, turns_to_catch_up }
import ./coach { Coach, Notices }
import ./color { Color }
import ./command { Entry }
import ./grid { Grid }
import ./instruction { Instruction, Refusal }
import ./replay { draw_the_same, one_frame, replayed }
import ./stage { Change, is_changed_by }
import ./wall { Wall, keeps_other_children, stacked }

// One program's right to draw on a child's layer. It lasts until the program leaves.
pub data Seat { who: Size, program: Size }

pub type Club { wall: Wall, members: List<Member> }
  claim @members.size == @wall.children.size
  claim every who, child in @wall.children {
    @members[who].program_turns_behind <= child.turns_behind
  }

  // Lines are only ever held for a program that has yet to leave.
  claim every member in @members {
    if member.programs.first() is some(first) { not first.has_left and first.held.is_empty() }
  }

  // A program is never too fast while its lines wait behind an earlier program's. A long one that's
  // too fast loses its backlog when it breaks off.
  claim every who, child in @wall.children {
    if @members[who].is_program_too_fast() { child.is_too_fast() and child.left_over == 0 }
  }

  // A program that was wiped never has a place again, so nothing more that it sends is drawn.
  claim every member in @members { member.first_unwiped <= member.first_number }
  claim every method {
    every who in 0..old @members.size {
      @members[who].first_unwiped >= old @members[who].first_unwiped
    }
  }

  // Nothing changes the size of a turn, or who has which layer.
  claim every method {
    @wall.turn_pixels == old @wall.turn_pixels
      and @wall.area == old @wall.area
      and @members.size >= old @members.size
      and every who in 0..old @members.size { @members[who].name_key == old @members[who].name_key }
  }

  // Frames are only finished in a round, and only the leader adds or wipes one.
  claim every method except [play_round, obey, add_child, wipe] {
    has_same_frames(old @wall, @wall)
  }

  // The painters can tell from the version that the picture may have changed.
  claim every method {
    @wall.version != old @wall.version
      or (has_same_frames(old @wall, @wall) and @wall.stage == old @wall.stage)
  }

  // Nothing that a program does adds a child or rearranges the layers.
  claim every method except [obey, add_child] {
    @members.size == old @members.size and @wall.stage == old @wall.stage
  }

  // Only a round can change more than one child.
  claim every method except [play_round] {
    every a in 0..@members.size, b in 0..a {
      is_untouched(a, old self, self) or is_untouched(b, old self, self)
    }
  }

  // A program that has found room for a line still has it once the line is read, unless it has
  // left. Queuing a line without room would end the worker.
  claim every method except [submit] {
    every who in 0..old @members.size {
      keeps_room(old @members[who], old @wall.children[who], @members[who], @wall.children[who])
    }
  }

spec fn has_room_at(place: Int, member: Member, child: Child) -> Bool {
  if place == 0 {
    child.has_room()
  } else {
    member.programs.get(place) is some(program) and program.held.size < max_short_lines
  }
}

spec fn keeps_room(before: Member, child_before: Child, after: Member, child_after: Child) -> Bool {
  moved = after.first_number - before.first_number
  moved >= 0 and every place in moved..before.programs.size {
    if has_room_at(place, before, child_before) { has_room_at(place - moved, after, child_after) }
  }
}

spec fn has_same_frames(before: Wall, after: Wall) -> Bool {
  after.children.size == before.children.size and every who in 0..after.children.size {
    after.children[who].layer.finished == before.children[who].layer.finished
  }
}

// Whether this child's layer, queue, savings, seat and notices are all as they were.
spec fn is_untouched(who: Int, before: Club, after: Club) -> Bool {
  identical(after.members.get(who), before.members.get(who))
    and identical(after.wall.children.get(who), before.wall.children.get(who))
}

spec fn others_are_untouched(who: Int, before: Club, after: Club) -> Bool {
  every other in 0..before.members.size { other == who or is_untouched(other, before, after) }
}

// A name is printed in the leader's terminal, and its child has to be able to type it.
pub type ChildName = Text where is_plain(it), "a name can't have a control character in it"

fn is_plain(name: Str) -> Bool {
  name.words().all(word => word.chars.all(char => unicode.category(char) is not :control))
}

// Names are the same if they differ only in capitals or spacing.
pub fn name_key(name: Str) -> Text { unicode.name_key(single_spaced(name)) }

fn single_spaced(name: Str) -> Text { name.words().list().join(" ") }

pub fn Club.new(names: [ChildName], width: Size, height: Size, turn_pixels: Size) -> Club {
  claim result.wall.turn_pixels == turn_pixels and result.members.size == names.size
  claim every who, name in names { result.members[who].name_key == name_key(name) }

  Club {
    wall: Wall.new(width, height, names.size, turn_pixels),
    members: names.map(name => Member.new(name)),
  }
}

fn Club.find(self, name: Str) -> Size? {
  key = name_key(name)
  @members.find_where(member => member.name_key == key)
}

// Returns none if the club has nobody by that name.
pub fn Club.join(edit self, name: Str) -> Seat? {
  claim (result is none) == (old @members).all(member => member.name_key != name_key(name))
  claim if result is none { identical(self, old self) }

  // The named child gets a seat that no earlier program had, and nobody else notices.
  claim if result is some(seat) {
    seat.who < @members.size
      and @members[seat.who].name_key == name_key(name)
      and seat.program == old (@members[seat.who].first_number + @members[seat.who].programs.size)
      and not @is_replaced(seat)
      and not @is_wiped(seat)
      and @has_room(seat)
      and others_are_untouched(seat.who, old self, self)
      and has_joined(
        old @members[seat.who],
        old @wall.children[seat.who],
        @members[seat.who],
        @wall.children[seat.who],
      )
  }

  // If they have all left, the child starts over at once.
  claim if result is some(seat)
      and old @members[seat.who].programs.is_empty()
      and (old @wall.children[seat.who]).queued_lines(is_replaced: true) <= 1000 {
    identical(@wall.children[seat.who], (old @wall.children[seat.who]).started_over())
  }

  who = try @find(name)
  edit member = @members[who]

  // Every earlier program is now replaced. If they're already over the limit, the rest of their
  // lines are dropped unread. backlog.stet says how this fits with the other times for dropping.
  queued = @wall.children[who].count_queued_lines(is_replaced: true)
  if queued + member.count_held_lines_at_join() > max_short_lines {
    member.drop_programs()
    @wall.drop_backlog(who)
  }

  if member.programs.is_empty() {
    member.program_turns_behind = 0
    @wall.start_over(who, [])
  }

  member.programs.push_back(Program { coach: Coach.new() })
  Seat { who, program: member.first_number + member.programs.size - 1 }
}

// Whether a new program is behind the earlier ones, which stay unless over 1,000 lines are waiting.
spec fn has_joined(before: Member, child_before: Child, after: Member, child_after: Child) -> Bool {
  earlier = before.programs.items()
  if child_before.queued_lines(is_replaced: true) + held_lines_at_join(earlier) > 1000 {
    after.programs.size == 1 and child_after.waiting.items() == [:forget_draft]
  } else {
    after.programs.size == earlier.size + 1
      and identical(after.programs.items()[..earlier.size], earlier)
      and after.programs[earlier.size].held.is_empty()
      and (earlier.is_empty() or identical(child_after, child_before))
  }
}

// For a program that will send no more, however it ended.
pub fn Club.leave(edit self, seat: Seat) {
  claim others_are_untouched(seat.who, old self, self) and @place_of(seat) is none
  claim if old @place_of(seat) is none { identical(self, old self) }

  // If nothing has replaced it, its frames go on playing, unless it ran away.
  claim if old @place_of(seat) == 0 and old @members[seat.who].programs.size == 1 {
    identical(@wall.children[seat.who], (old @wall.children[seat.who]).broken_off())
  }

  // Within the limits, the layer is still headed for the very same picture.
  claim if is_within_limits(old @members[seat.who], old @wall.children[seat.who]) {
    draw_the_same(
      all_jobs(@members[seat.who], @wall.children[seat.who]),
      all_jobs(old @members[seat.who], old @wall.children[seat.who]),
      @wall.area,
    )
  }

  edit member = @members[seat.who]
  place = member.place_of(seat.program) else return
  member.programs[place].has_left = true
  proof only_held_lines_matter(member.programs.items(), (old @members[seat.who]).programs.items())
  member.move_past_those_gone(edit @wall, seat.who)
}

fn Club.place_of(self, seat: Seat) -> Size? { @members[seat.who].place_of(seat.program) }

fn Club.program(self, seat: Seat) -> read Program? {
  @members[seat.who].programs.get(try @place_of(seat))
}

// Whether the child has started another program since this one.
pub fn Club.is_replaced(self, seat: Seat) -> Bool {
  member = @members[seat.who]
  seat.program + 1 < member.first_number + member.programs.size
}

pub fn Club.is_wiped(self, seat: Seat) -> Bool {
  claim if result { @place_of(seat) is none }

  seat.program < @members[seat.who].first_unwiped
}

pub fn Club.has_to_stop(self, seat: Seat) -> Bool { @is_replaced(seat) or @is_wiped(seat) }

pub fn Club.has_room(self, seat: Seat) -> Bool {
  claim result
    == (@place_of(seat) is some(place)
      and has_room_at(place, @members[seat.who], @wall.children[seat.who]))

  if @place_of(seat) == 0 { return @wall.children[seat.who].has_room() }
  @program(seat) is some(program) and program.held.size < max_short_lines
}

pub fn Club.is_full(self, seat: Seat) -> Bool { @wall.children[seat.who].is_full() }

pub fn Club.is_program_too_fast(self, seat: Seat) -> Bool {
  @place_of(seat) == 0 and @members[seat.who].is_program_too_fast()
}

pub fn Club.is_all_drawn(self, seat: Seat) -> Bool {
  @place_of(seat) == 0 and @wall.children[seat.who].waiting.is_empty()
}

// Queues or holds one line, and returns whether it was a mistake. A program has to wait for room
// before it reads the line.
pub fn Club.submit(edit self, seat: Seat, entry: Entry) -> Bool {
  require @place_of(seat) is none or @has_room(seat)
  claim others_are_untouched(seat.who, old self, self)

  // A program that has left can't slip a line into the next one's frame.
  claim if old @place_of(seat) is none { identical(self, old self) }

  claim if old @place_of(seat) is not none { result == coach.is_mistake(entry, @wall.area) }

  // The line goes after that program's others. A mistake takes its place there, and no more.
  spec before = old @wall.children[seat.who]
  claim if old @place_of(seat) is some(place) {
    @place_of(seat) == place
      and identical(
        @wall.children[seat.who],
        if place == 0 { before.with_job(job_for(entry, @wall.area)) } else { before },
      )
      and @members[seat.who].programs.size == old @members[seat.who].programs.size
      and every at, program in (old @members[seat.who]).programs.items() {
        @members[seat.who].programs[at].held
          == program.held
            + if at == place and at > 0 and entry is not :rest_of_line {
              [job_for(entry, @wall.area)]
            } else {
              []
            }
      }
  }

  place = @place_of(seat) else return false
  edit program = @members[seat.who].programs[place]
  is_mistake = program.coach.see_line(entry, @wall.area)
  job: Job = match entry {
    :command(command) if not is_mistake => :run(command)
    :command(_) | :blank | :mistake(_) => :nothing
    :rest_of_line => :rest_of_line
  }

  if place == 0 { @wall.add_job(seat.who, job) } else if job.is_line() { program.held.push(job) }
  is_mistake
}

spec fn job_for(entry: Entry, wall: Area) -> Job {
  if coach.is_mistake(entry, wall) { return :nothing }
  match entry {
    :command(command) => :run(command)
    :blank | :mistake(_) => :nothing
    :rest_of_line => :rest_of_line
  }
}

// Whether the wall had to stop reading the program, and hasn't yet read all that it has sent.
pub fn Club.has_unread_lines(self, seat: Seat) -> Bool {
  @program(seat)?.coach.has_unread_lines == true
}

pub fn Club.set_has_unread_lines(edit self, seat: Seat, has_unread_lines: Bool) {
  claim identical(@wall, old @wall) and others_are_untouched(seat.who, old self, self)

  place = @place_of(seat) else return
  @members[seat.who].programs[place].coach.set_has_unread_lines(has_unread_lines)
}

// For a program that has sent its last line.
pub fn Club.finish(edit self, seat: Seat) {
  claim identical(@wall, old @wall) and others_are_untouched(seat.who, old self, self)

  place = @place_of(seat) else return
  @members[seat.who].programs[place].coach.see_end()
}

// Whether the program has notices to take, or has to stop.
pub fn Club.has_news(self, seat: Seat) -> Bool {
  @has_to_stop(seat) or @program(seat)?.coach.has_notices() == true
}

// How often the child has been hidden or put back.
pub fn Club.switches(self, seat: Seat) -> Size { @wall.stage.switches[seat.who] }

pub fn Club.take_notices(edit self, seat: Seat) -> Notices {
  claim identical(@wall, old @wall) and others_are_untouched(seat.who, old self, self)

  place = @place_of(seat) else return Notices {}
  @members[seat.who].programs[place].coach.take_notices()
}

pub fn Club.play_round(edit self) {
  // Each child keeps their seat, and gets exactly as far as they would with the wall to themselves.
  claim every who in 0..@members.size {
    @members[who].first_number == old @members[who].first_number
      and identical(@wall.children[who], (old @wall.children[who]).after_turn(@wall.turn_pixels))
  }

  @wall.play_round()
  for who, edit member in @members { member.see_round(@wall.children[who]) }
}

pub fn Club.version(self) -> u64 { @wall.version }

pub fn Club.picture(self, part: Area) -> Grid<Color> {
  claim result.width == part.width() and result.rows.size == part.height()
  claim every y in 0..part.height(), x in 0..part.width() {
    result.at(x, y) == stacked(@wall.children_in_sight(), part.left + x, part.top + y)
  }

  @wall.picture(part)
}
