// The children by name, and which of their programs is drawing.
import unicode
import ./area { Area }
import ./coach { Coach }
import ./color { Color }
import ./command { Entry }
import ./grid { Grid }
import ./wall { Wall }

// One program's right to draw on a child's layer. It lasts until they start another.
pub data Seat { who: Size, program: Size }

type Member { name_key: Text, program: Size = 0, coach: Coach? = none }

pub type Club { wall: Wall, members: List<Member> }
  claim @members.size == @wall.children.size

// Names are the same if they differ only in capitals or spacing.
pub fn name_key(name: Str) -> Text { unicode.name_key(name.words().list().join(" ")) }

pub fn Club.new(names: [Text], width: Size, height: Size, turn_pixels: Size) -> Club {
  Club {
    wall: Wall.new(width, height, names.size, turn_pixels),
    members: names.map(name => Member { name_key: name_key(name) }),
  }
}

// Returns none if the club has nobody by that name.
pub fn Club.join(edit self, name: Str) -> Seat? {
  key = name_key(name)
  who = try @members.find_where(member => member.name_key == key)
  @unseat(who)
  @members[who].coach = Coach.new(@wall.area)
  Seat { who, program: @members[who].program }
}

// For a program whose connection broke.
pub fn Club.break_off(edit self, seat: Seat) {
  if @is_seated(seat) { @unseat(seat.who) }
}

fn Club.unseat(edit self, who: Size) {
  @members[who].program += 1
  @members[who].coach = none
  @wall.start_over(who)
}

pub fn Club.is_seated(self, seat: Seat) -> Bool { @members[seat.who].program == seat.program }

pub fn Club.has_room(self, seat: Seat) -> Bool { @wall.children[seat.who].has_room() }

pub fn Club.is_too_fast(self, seat: Seat) -> Bool { @wall.children[seat.who].is_too_fast() }

pub fn Club.is_caught_up(self, seat: Seat) -> Bool { @wall.children[seat.who].waiting.is_empty() }

// Queues one line. A program has to wait for room before it reads the line.
pub fn Club.submit(edit self, seat: Seat, entry: Entry) {
  // A program that's been replaced can't slip a line into the new one's frame.
  claim if not old @is_seated(seat) { identical(self, old self) }

  if not @is_seated(seat) { return }
  if edit @members[seat.who].coach is some(coach) { coach.see_line(entry) }
  @wall.add(seat.who, if entry is :command(command) { :run(command) } else { :nothing })
}

// For a program that has sent its last line.
pub fn Club.finish(edit self, seat: Seat) {
  if @is_seated(seat) and edit @members[seat.who].coach is some(coach) { coach.see_end() }
}

// Whether the program has notices to take, or has lost its seat.
pub fn Club.has_news(self, seat: Seat) -> Bool {
  not @is_seated(seat) or @members[seat.who].coach?.has_notices() == true
}

pub fn Club.take_notices(edit self, seat: Seat) -> Text {
  if @is_seated(seat) and edit @members[seat.who].coach is some(coach) {
    coach.take_notices()
  } else {
    ""
  }
}

pub fn Club.play_round(edit self) {
  @wall.play_round()
  for who, edit member in @members {
    if edit member.coach is some(coach) { coach.see_round(@wall.children[who].is_too_fast()) }
  }
}

pub fn Club.version(self) -> u64 { @wall.version }

pub fn Club.picture(self, part: Area) -> Grid<Color> { @wall.picture(part) }
