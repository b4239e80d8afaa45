// One child's programs, and how each gives way to the next.
part of club

type Program {
  coach: Coach,
  held: List<Job> = [],
  has_left: Bool = false,
  // These two are for floods (see handover.stet).
  first_burst: Size = 0,       // how many lines arrived along with its name
  handed_over: List<u8> = [],  // its unread lines, if its session has left them to flood.stet
}
  claim @held.size <= max_short_lines and every job in @held { job.is_line() }

// A program that's been replaced takes a moment to hand in its unread lines and leave. So only the
// first of `programs` queues lines, and the others' are held until those ahead of them have left.
type Member {
  name: Text,  // as it was first spelt
  name_key: Text,
  programs: Deque<Program> = Deque(),  // in the order that they joined
  first_number: Size = 0,
  // Programs with lower numbers joined before the leader last wiped the child.
  first_unwiped: Size = 0,
  // Those of the child's `turns_behind` that are down to the first program's own lines.
  program_turns_behind: Size = 0,
}

fn Member.new(name: ChildName) -> Member {
  Member { name: single_spaced(name), name_key: name_key(name) }
}

// Returns none if the program has left.
fn Member.place_of(self, number: Size) -> Size? {
  place = try Size.of(number - @first_number)
  if (try @programs.get(place)).has_left { none } else { place }
}

// The lines that are waiting behind the first program's, as backlog.stet counts them. Every program
// but the last has been replaced. It leaves out lines that were handed over, which are still
// unread.
spec fn held_lines(programs: [Program]) -> Int {
  if programs.size <= 1 { return 0 }
  if programs.size == 2 { return programs[1].held.size }
  one_frame(programs[1].held).size + held_lines(programs[1..])
}

// The same, for when a new program replaces the last one too. A program that was handed over has a
// `show` among its unread lines, so it counts as at least one.
spec fn held_lines_at_join(programs: [Program]) -> Int {
  if programs.size <= 1 { return 0 }
  programs[1..].sum(program => {
    unread_shows = if program.handed_over.is_empty() { 0 } else { 1 }
    max(one_frame(program.held).size, unread_shows)
  })
}

fn Member.count_held_lines_at_join(self) -> Int {
  claim result == held_lines_at_join(@programs.items())

  var lines = 0
  for place in 1..@programs.size {
    program = @programs[place]
    unread_shows = if program.is_handed_over() { 1 } else { 0 }
    lines += max(one_frame_size(program.held), unread_shows)
  }

  lines
}

// Their seats are never given out again, so nothing more that they send counts.
fn Member.drop_programs(edit self) {
  @first_number += @programs.size
  @programs.clear()
}

fn Member.is_program_too_fast(self) -> Bool { @program_turns_behind >= turns_to_catch_up }

fn Member.see_round(edit self, child: Child) {
  claim @name_key == old @name_key and @first_number == old @first_number
  claim @programs.size == old @programs.size and every place in 0..@programs.size {
    identical(@programs[place], Program { ..old @programs[place], coach: @programs[place].coach })
  }

  claim @program_turns_behind
    == if child.is_behind_on_own_lines() { old @program_turns_behind + 1 } else { 0 }

  @program_turns_behind = if child.is_behind_on_own_lines() { @program_turns_behind + 1 } else { 0 }
  is_too_fast = @is_program_too_fast()
  if edit @programs.first() is some(program) { program.coach.see_round(is_too_fast) }
}

// The first program has left, so the next one's lines can be queued.
fn Member.move_up(edit self, edit wall: Wall, who: Size) {
  proved require who < wall.children.size and @programs.first()?.has_left == true
  spec before = old wall.children[who]
  claim keeps_frames_and_other_children(who, old wall, wall) and @name_key == old @name_key
  claim @first_number == old @first_number + 1
    and has_moved_up(old self, before, self, wall.children[who])
  claim if @programs.is_empty() { identical(wall.children[who], before.broken_off()) }

  @programs.pop_front()
  @first_number += 1
  @program_turns_behind = 0
  edit next = @programs.first() else return wall.break_off(who)
  spec later = held_jobs((old @programs.items())[1..])
  spec lines = next.held
  wall.start_over(who, replace(edit next.held, []))
  prove held_jobs(@programs.items()) == later
  prove every x: Int, y: Int {
    if is_within_limits(old self, before) {
      replayed(all_jobs(self, wall.children[who]), wall.area, x, y)
        == replayed(all_jobs(old self, before), wall.area, x, y)
    }
  } by {
    replay.same_past_same_future(
      before.done + wall.children[who].waiting.items()[..wall.children[who].left_over],
      before.done + before.waiting.items() + [:forget_draft],
      lines + later,
      wall.area,
      x,
      y,
    )
  }
}

fn Member.move_past_those_gone(edit self, edit wall: Wall, who: Size) {
  proved require who < wall.children.size
  spec before = old wall.children[who]
  claim keeps_frames_and_other_children(who, old wall, wall) and @name_key == old @name_key
  claim has_moved_up(old self, before, self, wall.children[who])
  claim @programs.first()?.has_left != true
  claim if old @programs.size == 1 and @programs.is_empty() {
    identical(wall.children[who], before.broken_off())
  }

  while @programs.first()?.has_left == true { @move_up(edit wall, who) }
}

// The lines that are held, in the order that their programs joined.
spec fn held_jobs(programs: [Program]) -> [Job] {
  if programs.size <= 1 { return [] }
  [:forget_draft] + programs[1].held + held_jobs(programs[1..])
}

proof fn only_held_lines_matter(a: [Program], b: [Program]) {
  require a.size == b.size and every place in 0..a.size { a[place].held == b[place].held }
  claim held_jobs(a) == held_jobs(b) and held_lines(a) == held_lines(b)

  if a.size > 1 { only_held_lines_matter(a[1..], b[1..]) }
}

// All of a child's jobs, whether they're done, queued or held.
spec fn all_jobs(member: Member, child: Child) -> [Job] {
  child.done + child.waiting.items() + held_jobs(member.programs.items())
}

// Whether a child's programs are short, and have at most 1,000 lines waiting in all.
spec fn is_within_limits(member: Member, child: Child) -> Bool {
  queued = child.queued_lines(is_replaced: member.programs.size > 1)
  child.lines_sent <= 1000
    and (every program in member.programs.items() { program.held.size < 1000 })
    and queued + held_lines(member.programs.items()) <= 1000
}

// Whether programs that had left have gone from the front, and the rest have lost nothing by it.
spec fn has_moved_up(
  before: Member,
  child_before: Child,
  after: Member,
  child_after: Child,
) -> Bool {
  moved = after.first_number - before.first_number
  if moved == 0 {
    return identical(after, before) and identical(child_after, child_before)
  }

  moved > 0
    and after.programs.size == before.programs.size - moved
    and after.program_turns_behind == 0
    and (every place in 0..moved { before.programs[place].has_left })
    and (every place in 1..after.programs.size {
      identical(after.programs[place], before.programs[place + moved])
    })
    and (after.programs.is_empty()
      or (identical(after.programs[0], Program { ..before.programs[moved], held: [] })
        and child_after.lines_sent == 1 + before.programs[moved].held.size))
    and (not is_within_limits(before, child_before)
      or (is_within_limits(after, child_after)
        and draw_the_same(
          all_jobs(after, child_after),
          all_jobs(before, child_before),
          child_before.layer.area(),
        )))
}

// Whether the other children are as they were, and so is every finished frame, even this child's.
spec fn keeps_frames_and_other_children(who: Int, before: Wall, after: Wall) -> Bool {
  (after.area, after.turn_pixels, after.version)
      == (before.area, before.turn_pixels, before.version)
    and has_same_frames(before, after)
    and keeps_other_children(who, before.children, after.children)
}
