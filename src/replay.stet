// What a child's jobs mean, one light at a time, with no turns and no skipping. Only claims use
// this.
import ./child { Job }
import ./color { Ink }

pub spec data Light { finished: Ink, draft: Ink }

// One light of a blank layer, after every one of the jobs has been done in order.
pub spec fn replayed(jobs: [Job], x: Int, y: Int) -> Light {
  last = jobs.last() else return Light { finished: none, draft: none }
  before = replayed(jobs[..jobs.size - 1], x, y)
  match last {
    :run(:draw(shape, ink)) => if shape.touches(x, y) {
      Light { ..before, draft: ink }
    } else {
      before
    }
    :run(:show) => Light { ..before, finished: before.draft }
    :forget_draft => Light { ..before, draft: before.finished }
    :nothing | :rest_of_line => before
  }
}

// A mistake costs only its own line: the layer is what it would have been without it.
pub proof fn a_mistake_changes_nothing(before: [Job], after: [Job], x: Int, y: Int) {
  claim replayed(before + [:nothing] + after, x, y) == replayed(before + after, x, y)

  if after.size > 0 {
    a_mistake_changes_nothing(before, after[..after.size - 1], x, y)
  }
}

// Nothing that comes after a `show` is seen until the next one.
pub proof fn frames_are_never_mixed(finished: [Job], unfinished: [Job], x: Int, y: Int) {
  require every job in unfinished { job is not :run(:show) }
  claim replayed(finished + [:run(:show)] + unfinished, x, y).finished
    == replayed(finished, x, y).draft

  if unfinished.size > 0 {
    frames_are_never_mixed(finished, unfinished[..unfinished.size - 1], x, y)
  }
}

// Whether the jobs replace this light of the draft before they show it.
pub spec fn overwrites(jobs: [Job], x: Int, y: Int) -> Bool {
  any at in 0..jobs.size {
    replaces(jobs[at], x, y) and every earlier in 0..at { jobs[earlier] is not :run(:show) }
  }
}

spec fn replaces(job: Job, x: Int, y: Int) -> Bool {
  job is :forget_draft or (job is :run(:draw(shape, _)) and shape.touches(x, y))
}

pub proof fn first_job_decides(jobs: [Job]) {
  require jobs.size > 0
  claim every x: Int, y: Int {
    overwrites(jobs, x, y)
      == (replaces(jobs[0], x, y) or (jobs[0] is not :run(:show) and overwrites(jobs[1..], x, y)))
  }
}
