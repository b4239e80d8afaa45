// What a child's jobs mean, one light at a time, with no turns and no skipping. Only claims use
// this.
import ./area { Area }
import ./child { Job }
import ./color { Ink }

pub spec data Light { finished: Ink, draft: Ink }

// One light of a blank layer, after every one of the jobs has been done in order.
pub spec fn replayed(jobs: [Job], wall: Area, x: Int, y: Int) -> Light {
  last = jobs.last() else return Light { finished: none, draft: none }
  before = replayed(jobs[..jobs.size - 1], wall, x, y)
  match last {
    :run(:draw(shape, ink)) => if shape.touches(x, y) {
      Light { ..before, draft: ink }
    } else {
      before
    }
    :run(:slide(right, down)) => if is_on(wall, x - right, y - down) {
      Light { ..before, draft: replayed(jobs[..jobs.size - 1], wall, x - right, y - down).draft }
    } else {
      Light { ..before, draft: none }
    }
    :run(:show) => Light { ..before, finished: before.draft }
    :forget_draft => Light { ..before, draft: before.finished }
    :nothing | :rest_of_line => before
  }
}

// `Area.has` can't be given a number of over 64 bits.
spec fn is_on(wall: Area, x: Int, y: Int) -> Bool {
  wall.left <= x < wall.right and wall.top <= y < wall.bottom
}

// A mistake costs only its own line: the layer is what it would have been without it.
pub proof fn a_mistake_changes_nothing(before: [Job], after: [Job], wall: Area, x: Int, y: Int) {
  claim replayed(before + [:nothing] + after, wall, x, y) == replayed(before + after, wall, x, y)

  if after.size > 0 {
    a_mistake_changes_nothing(before, after[..after.size - 1], wall, x, y)
    if after[after.size - 1] is :run(:slide(right, down)) {
      a_mistake_changes_nothing(before, after[..after.size - 1], wall, x - right, y - down)
    }
  }
}

// Nothing that comes after a `show` is seen until the next one.
pub proof fn frames_are_never_mixed(
  finished: [Job],
  unfinished: [Job],
  wall: Area,
  x: Int,
  y: Int,
) {
  require every job in unfinished { job is not :run(:show) }
  claim replayed(finished + [:run(:show)] + unfinished, wall, x, y).finished
    == replayed(finished, wall, x, y).draft

  if unfinished.size > 0 {
    frames_are_never_mixed(finished, unfinished[..unfinished.size - 1], wall, x, y)
  }
}

// Whether the jobs replace this light of the draft before they show it or slide it.
pub spec fn overwrites(jobs: [Job], x: Int, y: Int) -> Bool {
  any at in 0..jobs.size {
    replaces(jobs[at], x, y) and every earlier in 0..at { not reads_draft(jobs[earlier]) }
  }
}

spec fn replaces(job: Job, x: Int, y: Int) -> Bool {
  job is :forget_draft or (job is :run(:draw(shape, _)) and shape.touches(x, y))
}

spec fn reads_draft(job: Job) -> Bool { job is :run(:show | :slide(_, _)) }

// Whether the jobs replace the whole draft before they show it, so that no slide on the way
// matters.
pub spec fn overwrites_all(jobs: [Job], wall: Area) -> Bool {
  any at in 0..jobs.size {
    replaces_all(jobs[at], wall) and every earlier in 0..at { jobs[earlier] is not :run(:show) }
  }
}

spec fn replaces_all(job: Job, wall: Area) -> Bool {
  job is :forget_draft
    or (job is :run(:draw(shape, _))
      and shape is :rectangle(_, _, _)
      and shape.bounds(wall).contains(wall))
}

pub proof fn first_job_decides(jobs: [Job], wall: Area) {
  require jobs.size > 0
  claim overwrites_all(jobs, wall)
    == (replaces_all(jobs[0], wall)
      or (jobs[0] is not :run(:show) and overwrites_all(jobs[1..], wall)))
  claim every x: Int, y: Int {
    overwrites(jobs, x, y)
      == (replaces(jobs[0], x, y) or (not reads_draft(jobs[0]) and overwrites(jobs[1..], x, y)))
  }
}

pub spec fn lines_in(jobs: [Job]) -> Int { jobs.count(job => job is :run(_) | :nothing) }

// Whether the jobs are whole frames, perhaps after one that drops the draft.
pub spec fn are_settled(jobs: [Job]) -> Bool {
  every at in 0..jobs.size {
    (at == 0 and jobs[at] is :forget_draft)
      or jobs[at] is :run(:show)
      or (at < jobs.size - 1 and jobs[at] is :run(_))
  }
}

spec fn drawing_in(jobs: [Job]) -> [Job] {
  jobs.filter(job => job is :run(:draw(_, _) | :slide(_, _)))
}

pub spec fn one_frame(jobs: [Job]) -> [Job] {
  last_show = jobs.find_last_where(job => job is :run(:show)) else return []
  drawing_in(jobs[..last_show]) + [:run(:show)]
}

// What's left waiting when a program is replaced, behind the jobs that earlier programs left.
pub spec fn kept(earlier: [Job], own: [Job]) -> [Job] {
  jobs = earlier + one_frame(own)
  if jobs.is_empty() { [:forget_draft] } else { jobs }
}

pub proof fn one_frame_is_as_good(done: [Job], earlier: [Job], own: [Job], wall: Area) {
  require are_settled(earlier) and every job in own { job is not :forget_draft }

  spec jobs = kept(earlier, own)
  claim are_settled(jobs) and jobs.size - 1 <= lines_in(jobs) by { settled_jobs_are_lines(jobs) }
  claim lines_in(jobs) <= lines_in(earlier) + one_frame(own).size

  claim every x: Int, y: Int {
    replayed(done + jobs, wall, x, y)
      == replayed(done + earlier + own + [:forget_draft], wall, x, y)
  } by {
    same_light(done, earlier, own, wall, x, y)
  }

  claim every x: Int, y: Int {
    if overwrites(earlier + own, x, y) { overwrites(jobs, x, y) }
  } by {
    still_overwritten(earlier, own, x, y)
  }

  claim if overwrites_all(earlier + own, wall) { overwrites_all(jobs, wall) }
}

// Whole frames put the draft right by themselves, if anything that's waiting does.
pub proof fn later_jobs_are_not_needed(earlier: [Job], own: [Job], wall: Area) {
  require are_settled(earlier) and earlier.size > 0
  claim earlier.size - 1 <= lines_in(earlier)
  claim if overwrites_all(earlier + own, wall) { overwrites_all(earlier, wall) }
  claim every x: Int, y: Int {
    if overwrites(earlier + own, x, y) { overwrites(earlier, x, y) }
  }
}

proof fn settled_jobs_are_lines(jobs: [Job]) {
  claim if are_settled(jobs) { jobs.size - 1 <= lines_in(jobs) }
}

proof fn same_light(done: [Job], earlier: [Job], own: [Job], wall: Area, x: Int, y: Int) {
  require are_settled(earlier) and every job in own { job is not :forget_draft }
  claim replayed(done + kept(earlier, own), wall, x, y)
    == replayed(done + earlier + own + [:forget_draft], wall, x, y)

  if own.find_last_where(job => job is :run(:show)) is some(last_show) {
    only_drawing_changes_the_draft(done + earlier, own[..last_show], wall, x, y)
    frames_are_never_mixed(done + earlier + own[..last_show], own[last_show + 1..], wall, x, y)
  } else {
    only_show_changes_the_frame(done + earlier, own, wall, x, y)
  }
}

proof fn only_drawing_changes_the_draft(before: [Job], jobs: [Job], wall: Area, x: Int, y: Int) {
  require every job in jobs { job is not :forget_draft }
  claim replayed(before + drawing_in(jobs), wall, x, y).draft
    == replayed(before + jobs, wall, x, y).draft

  if jobs.size > 0 {
    only_drawing_changes_the_draft(before, jobs[..jobs.size - 1], wall, x, y)
    if jobs[jobs.size - 1] is :run(:slide(right, down)) {
      only_drawing_changes_the_draft(before, jobs[..jobs.size - 1], wall, x - right, y - down)
    }
  }
}

proof fn only_show_changes_the_frame(before: [Job], jobs: [Job], wall: Area, x: Int, y: Int) {
  require every job in jobs { job is not :run(:show) }
  claim replayed(before + jobs, wall, x, y).finished == replayed(before, wall, x, y).finished

  if jobs.size > 0 {
    only_show_changes_the_frame(before, jobs[..jobs.size - 1], wall, x, y)
  }
}

proof fn still_overwritten(earlier: [Job], own: [Job], x: Int, y: Int) {
  require are_settled(earlier) and every job in own { job is not :forget_draft }
  claim if overwrites(earlier + own, x, y) { overwrites(kept(earlier, own), x, y) }
}

// Whether both end with the same finished frame and the same draft.
pub spec fn draw_the_same(a: [Job], b: [Job], wall: Area) -> Bool {
  every x: Int, y: Int { replayed(a, wall, x, y) == replayed(b, wall, x, y) }
}

pub proof fn same_past_same_future(a: [Job], b: [Job], later: [Job], wall: Area, x: Int, y: Int) {
  require Int.min_value() <= min(x, y) and max(x, y) <= Int.max_value()
  claim if draw_the_same(a, b, wall) {
    replayed(a + later, wall, x, y) == replayed(b + later, wall, x, y)
  }

  if later.size > 0 {
    same_past_same_future(a, b, later[..later.size - 1], wall, x, y)
    if later[later.size - 1] is :run(:slide(right, down)) and is_on(wall, x - right, y - down) {
      same_past_same_future(a, b, later[..later.size - 1], wall, x - right, y - down)
    }
  }
}
