// What becomes of a child's waiting lines when a program ends or is replaced.
//
// A child may have 1,000 lines waiting. Each line of a program counts until it's drawn, except its
// name. Once a program is replaced, only the drawing in its finished frames counts, and its last
// `show`, since nothing else of it is kept. The lines are either queued here, or held in
// member.stet behind an earlier program's. The spec functions that count them, for the claims, are
// named `queued_lines` and `held_lines`, and the code that matches one has `count_` before its
// name.
//
// Lines are dropped at three moments, apart from a wipe:
// - `Club.join`, when a new program replaces the others. They may still be sending, so this looks
//   only at the limit. If what's queued and held is already over it, all of that goes, and the rest
//   of their lines are never read. That keeps a flood from piling up.
// - `Child.start_over`, when a replaced program has left, and so all of its lines are queued. The
//   whole queue goes if it's over the limit. Otherwise a runaway loses just its own lines.
// - `Child.break_off`, when a program has left and none has replaced it. The whole queue goes if
//   it's over the limit, or if the program has run away.
part of child

pub spec fn Child.queued_lines(self, is_replaced: Bool) -> Int {
  jobs = @waiting.items()
  if not is_replaced { return lines_in(jobs) }
  lines_in(jobs[..@left_over]) + replay.one_frame(jobs[@left_over..]).size
}

// `is_replaced` is about the latest program. Those before it have been cut down already.
pub fn Child.count_queued_lines(self, is_replaced: Bool) -> Size {
  claim result == @queued_lines(is_replaced)

  if not is_replaced { return @waiting.count(job => job.is_line()) }
  jobs = @waiting.map(job => job)
  jobs[..@left_over].count(job => job.is_line()) + one_frame_size(jobs[@left_over..])
}

// Whether the latest program's lines have to be drawn, if it ends now.
pub spec fn Child.is_owed_its_lines(self, is_replaced: Bool) -> Bool {
  @queued_lines(is_replaced) <= 1000
    and (@lines_sent <= 1000 or (@turns_behind < turns_to_catch_up and @waiting.size < 1000))
}

// A runaway's backlog would keep going long after the child had stopped it.
fn Child.has_run_away(self) -> Bool {
  not @is_short() and (@is_too_fast() or @waiting.size >= max_short_lines)
}

pub fn Child.drop_backlog(edit self) {
  @waiting = Deque.of([:forget_draft])
  @left_over = 1
  @saved_pixels = 0
  @turns_behind = 0
}

// For a program that has gone. What it sent is still drawn, unless the child has run away.
pub fn Child.break_off(edit self) {
  claim identical(@layer, old @layer) and @done == old @done
  claim if (old self).is_owed_its_lines(is_replaced: false) {
    identical(self, old self)
  } else {
    @waiting.items() == [:forget_draft]
  }

  // A longer program never costs an earlier one its lines, unless over 1,000 are waiting.
  claim if (old self).queued_lines(is_replaced: false) <= 1000 {
    @waiting.items().starts_with((old @waiting.items())[..old @left_over])
  }

  // An endless loop of short programs would pile up a backlog too.
  if @count_queued_lines(is_replaced: false) > max_short_lines or @has_run_away() {
    @drop_backlog()
  }
}

// Moves on to another program, which may have sent some lines already. The last one goes straight
// to the last frame that it finished.
pub fn Child.start_over(edit self, first_lines: [Job] = []) {
  require first_lines.size <= max_short_lines
  proved require every job in first_lines { job.is_line() }
  claim identical(@layer, old @layer) and @done == old @done
  claim @waiting.items()[@left_over..] == first_lines and @lines_sent == 1 + first_lines.size

  // What's kept gives the same picture as all of the frames would have, and drops the rest.
  claim if (old self).is_owed_its_lines(is_replaced: true) {
    every x: Int, y: Int {
      replayed(@done + @waiting.items()[..@left_over], @layer.area(), x, y)
        == replayed(@done + old @waiting.items() + [:forget_draft], @layer.area(), x, y)
    }
  } else if (old self).queued_lines(is_replaced: true) <= 1000 and old @left_over > 0 {
    @left_over == old @left_over
  } else {
    @waiting.items()[..@left_over] == [:forget_draft]
  }

  // Earlier programs keep their last frames, and this one shows no frame but its last.
  claim if (old self).queued_lines(is_replaced: true) <= 1000 {
    @waiting.items().starts_with((old @waiting.items())[..old @left_over])
  }

  claim every at in old @left_over..@left_over - 1 { @waiting[at] is not :run(:show) }

  // However many programs a child starts, the work that they leave doesn't pile up.
  claim lines_in(@waiting.items()[..@left_over])
    <= min((old self).queued_lines(is_replaced: true), 1000)

  // The new program doesn't start out as too fast, which could cost it its own lines.
  claim @turns_behind <= old @turns_behind and not @is_too_fast()

  // Starting again and again earns no extra pixels.
  claim @saved_pixels <= old @saved_pixels

  if @count_queued_lines(is_replaced: true) > max_short_lines {
    @drop_backlog()
  } else if @has_run_away() {
    @drop_own_lines()
  }

  @skip_to_last_frame()
  spec settled = self
  for at, job in first_lines {
    invariant identical(self, Child { ..settled, waiting: @waiting, lines_sent: @lines_sent })
    invariant @waiting.items() == settled.waiting.items() + first_lines[..at]
    invariant @lines_sent == 1 + at

    @add_job(job)
  }

  prove @waiting.items()[..@left_over] == settled.waiting.items()
  if @is_too_fast() { @turns_behind = 0 }
}

// Keeps what earlier programs left.
fn Child.drop_own_lines(edit self) {
  proved require @queued_lines(is_replaced: true) <= max_short_lines
  claim identical(@layer, old @layer) and @done == old @done
  claim @turns_behind <= old @turns_behind and @saved_pixels <= old @saved_pixels
  claim @left_over == @waiting.size
    and @waiting.items()
      == if old @left_over == 0 {
        [:forget_draft]
      } else {
        (old @waiting.items())[..old @left_over]
      }

  if @left_over == 0 { return @drop_backlog() }
  own = split_off(edit @waiting, @left_over)
  @lines_sent = 1
  proof replay.later_jobs_are_not_needed(@waiting.items(), own, @layer.area())
}

fn Child.skip_to_last_frame(edit self) {
  proved require @queued_lines(is_replaced: true) <= max_short_lines
  claim identical(self, Child {
    ..old self,
    waiting: @waiting,
    left_over: @waiting.size,
    lines_sent: 1,
  })

  claim every x: Int, y: Int {
    replayed(@done + @waiting.items(), @layer.area(), x, y)
      == replayed(@done + old @waiting.items() + [:forget_draft], @layer.area(), x, y)
  }

  claim @waiting.items().starts_with((old @waiting.items())[..old @left_over])
  claim every at in old @left_over..@left_over - 1 { @waiting[at] is not :run(:show) }
  claim lines_in(@waiting.items()) <= (old self).queued_lines(is_replaced: true)
  claim if 0 < old @left_over == old @waiting.size { @waiting.items() == old @waiting.items() }

  own = split_off(edit @waiting, @left_over)
  spec earlier = @waiting.items()
  frame = as_one_frame(own)
  for job in frame { @waiting.push_back(job) }

  // The draft may already have part of a frame that will now never be finished.
  if @waiting.is_empty() { @waiting.push_back(:forget_draft) }
  @left_over = @waiting.size
  @lines_sent = 1
  prove @waiting.items() == replay.kept(earlier, own)
  proof replay.one_frame_is_as_good(@done, earlier, own, @layer.area())
}

fn split_off(edit jobs: Deque<Job>, first: Size) -> List<Job> {
  require first <= jobs.size
  claim jobs.size == first and jobs.items() + result == old jobs.items()

  rest = List.filled_by(jobs.size - first, at => jobs[first + at])
  while jobs.size > first {
    invariant jobs.size >= first and (old jobs.items()).starts_with(jobs.items())

    jobs.pop_back()
  }

  rest
}

// The shapes and slides of all of one program's finished frames, with a single `show` after them.
fn as_one_frame(jobs: [Job]) -> List<Job> {
  claim result == replay.one_frame(jobs)

  (before_last_show(jobs) else return []).filter(job => job.is_drawing()) + [:run(:show)]
}

// Each join counts all of the child's programs, so this doesn't build the frame.
pub fn one_frame_size(jobs: [Job]) -> Size {
  claim result == replay.one_frame(jobs).size

  (before_last_show(jobs) else return 0).count(job => job.is_drawing()) + 1
}

fn before_last_show(jobs: [Job]) -> [Job]? {
  jobs[..try jobs.find_last_where(job => job is :run(:show))]
}

fn Job.is_drawing(self) -> Bool { self is :run(:draw(_, _) | :slide(_, _)) }
