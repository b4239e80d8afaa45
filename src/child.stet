// One child's waiting commands, and the turns in which they're drawn.
//
// Each turn is worth the same number of pixels. A job that costs more than is left waits, and the
// child saves up for it over as many turns as it takes (deficit round robin).
part backlog

import ./area { Area }
import ./command { Command }
import ./layer { Layer }
import ./replay { are_settled, lines_in, overwrites, replayed, overwrites_all }

// A program is short while it has sent at most this many lines, and then none of them is dropped,
// unless the child has more than this many waiting in all.
pub const max_short_lines = 1000

// With this many jobs waiting, the worker stops reading from a longer program, which slows it.
pub const max_waiting = 1024

// Even a line that touches nothing takes time to read, so a loop of those isn't free.
pub const least_cost = 8

// How many jobs to search for a rectangle that hides a shape. The search has to stay cheap.
const look_ahead = 32

// A child who hasn't caught up in this many turns is drawing too fast.
pub const turns_to_catch_up = 100

pub type Job =
  | run(Command)
  | nothing       // a blank line or a mistake
  | rest_of_line  // more of a line that was too long
  | forget_draft  // drops what a program left unfinished

pub fn Job.is_line(self) -> Bool { self is :run(_) | :nothing }

type LineCount = Int where it >= 1

pub type Child {
  pub readonly layer: Layer,
  pub readonly waiting: Deque<Job> = Deque(),
  pub readonly left_over: Size = 0,        // how many of those, at the front, are earlier programs'
  pub readonly lines_sent: LineCount = 1,  // by the latest program, counting its name
  pub readonly saved_pixels: Size = 0,
  pub readonly turns_behind: Size = 0,                       // turns in a row that weren't enough
  pub readonly done: ProofOnly<List<Job>> = proof_only([]),  // every job that has had its turn
}
  claim @left_over <= @waiting.size <= max_waiting + min(@lines_sent - 1, max_short_lines)

  // Earlier programs leave nothing unfinished for the latest one's frame to pick up.
  claim are_settled(@waiting.items()[..@left_over])
  claim every job in @waiting.items()[@left_over..] { job is not :forget_draft }

  // None of a program's lines has its turn before an earlier program's.
  claim if @left_over > 0 and @waiting[@left_over - 1] is :run(:show) {
    lines_in(@waiting.items()[@left_over..]) == @lines_sent - 1
  }

  // The finished frame is what those jobs give when they're all drawn, so skipping never shows.
  claim follows(@layer, @done, @waiting.items())

  // Sitting out earns nothing, so nobody can store up turns for one long burst.
  claim if @waiting.is_empty() { @saved_pixels == 0 }

// Skipped drawing leaves the draft wrong, but only at lights that a waiting job will put right.
spec fn follows(layer: Layer, done: [Job], waiting: [Job]) -> Bool {
  every y in 0..layer.finished.rows.size, x in 0..layer.finished.width {
    layer.finished.at(x, y) == replayed(done, layer.area(), x, y).finished
      and (layer.drafted(x, y) == replayed(done, layer.area(), x, y).draft
        or overwrites(waiting, x, y)
        or overwrites_all(waiting, layer.area()))
  }
}

pub fn Child.new(width: Size, height: Size) -> Child {
  claim result.done.is_empty() and result.waiting.is_empty()

  Child { layer: Layer.new(width, height) }
}

pub fn Child.is_short(self) -> Bool { @lines_sent <= max_short_lines }

pub fn Child.is_full(self) -> Bool { @waiting.size >= max_waiting }

// A short program's lines always fit, whatever earlier programs have left.
pub fn Child.has_room(self) -> Bool { @is_short() or not @is_full() }

pub fn Child.add_job(edit self, job: Job) {
  require @has_room()
  proved require job is not :forget_draft
  claim identical(self, Child { ..old self, waiting: @waiting, lines_sent: @lines_sent })
  claim @lines_sent == old @lines_sent + if job.is_line() { 1 } else { 0 }
  claim if job.is_line() or not old @is_full() {
    @waiting.items() == old @waiting.items() + [job]
  } else {
    @waiting == old @waiting
  }

  if job.is_line() { @lines_sent += 1 } else if @is_full() { return }
  @waiting.push_back(job)
}

pub fn Child.is_too_fast(self) -> Bool { @turns_behind >= turns_to_catch_up }

// Whether the last turn wasn't enough, although every earlier program's jobs were done.
pub fn Child.is_behind_on_own_lines(self) -> Bool { @turns_behind > 0 and @left_over == 0 }

spec fn dearest_job(layer: Layer) -> Int {
  max(layer.finished.width * layer.finished.rows.size, least_cost)
}

spec fn can_cost(jobs: Int, pixels: Int, layer: Layer) -> Bool {
  jobs * least_cost <= pixels <= jobs * dearest_job(layer)
}

pub data Turn { pixels: Size, has_new_frame: Bool }

pub fn Child.take_turn(edit self, allowance: Size) -> Turn {
  // Jobs are done in the order that they came, and none is lost or done twice.
  claim @done + @waiting.items() == old @done + old @waiting.items()

  // A child never spends more than their turns have been worth.
  claim result.pixels + @saved_pixels <= old @saved_pixels + allowance

  // None of the turn is lost while they have anything to draw.
  claim @waiting.is_empty() or result.pixels + @saved_pixels == old @saved_pixels + allowance
  claim @waiting.is_empty() or @saved_pixels < max(@layer.area().pixels(), least_cost)

  // Those pixels go on jobs, and a turn ends only at a job that what's left can't pay for.
  claim can_cost(old @waiting.size - @waiting.size, result.pixels, @layer)
  claim if @waiting.first() is some(next) {
    @saved_pixels < max(pixels_touched(next, @layer), least_cost)
  }

  // A child is behind only while their turns leave work over, or their program is kept waiting.
  claim @turns_behind
    == if @waiting.is_empty() and old @waiting.size < max_waiting {
      0
    } else {
      old @turns_behind + 1
    }

  claim @lines_sent == old @lines_sent and @left_over <= old @left_over

  // What can be seen changes only if the result says so.
  claim result.has_new_frame or @layer.finished == old @layer.finished
  claim @layer.area() == old @layer.area()

  was_full = @is_full()
  budget = @saved_pixels + allowance
  var spent: Size = 0, has_new_frame = false
  while @waiting.first() is some(next) {
    invariant follows(@layer, @done, @waiting.items())
    invariant @done + @waiting.items() == old @done + old @waiting.items()
    invariant can_cost(old @waiting.size - @waiting.size, spent, @layer)
    invariant @waiting.items() == (old @waiting.items())[old @waiting.size - @waiting.size..]
    invariant @left_over == max(old @left_over - (old @waiting.size - @waiting.size), 0)

    job: Job = if is_next_hidden(@waiting, @layer.area()) { :nothing } else { next }
    cost = max(pixels_touched(job, @layer), least_cost)
    if cost > budget - spent { break }
    spent += cost
    proof replay.first_job_decides(@waiting.items(), @layer.area())
    match job {
      :run(:draw(shape, ink)) => @layer.draw(shape, ink)
      :run(:slide(right, down)) => @layer.slide(right, down)
      :run(:show) => {
        @layer.show()
        has_new_frame = true
      }
      :forget_draft => @layer.forget_draft()
      :nothing | :rest_of_line => {}
    }

    @done = proof_only(@done + [next])
    _ = @waiting.pop_front()
    if @left_over > 0 { @left_over -= 1 }
  }

  @saved_pixels = if @waiting.is_empty() { 0 } else { budget - spent }
  @turns_behind = if was_full or not @waiting.is_empty() { @turns_behind + 1 } else { 0 }
  Turn { pixels: spent, has_new_frame }
}

// A claim can't call a method that edits, so these do that to a copy.
pub fn Child.with_job(take self, job: Job) -> Child {
  proved require job is not :forget_draft

  @add_job(job)
  self
}

pub fn Child.broken_off(take self) -> Child {
  @break_off()
  self
}

pub fn Child.started_over(take self, first_lines: [Job] = []) -> Child {
  proved require every job in first_lines { job.is_line() }

  @start_over(first_lines)
  self
}

pub fn Child.after_turn(take self, allowance: Size) -> Child {
  _ = @take_turn(allowance)
  self
}

// This is here for its claim: a child with work waiting gets all of it drawn, in a known time.
pub fn after_turns(take child: Child, allowance: Size, turns: Size) -> Child {
  claim if turns * allowance >= old child.waiting.size * dearest_job(old child.layer) {
    result.waiting.is_empty() and result.done == old child.done + old child.waiting.items()
  }

  for turn in 0..turns {
    invariant child.done + child.waiting.items() == old child.done + old child.waiting.items()
    invariant child.waiting.is_empty()
      or turn * allowance < old child.waiting.size * dearest_job(child.layer)
    invariant child.waiting.is_empty()
      or turn * allowance
        <= (old child.waiting.size - child.waiting.size) * dearest_job(child.layer)
          + child.saved_pixels

    _ = child.take_turn(allowance)
  }

  child
}

fn pixels_touched(job: Job, layer: Layer) -> Size {
  claim result <= layer.area().pixels()

  match job {
    :run(:draw(shape, _)) => shape.pixels(layer.area())
    :run(:slide(_, _)) => layer.area().pixels()
    :run(:show) | :forget_draft => layer.changed.pixels()
    :nothing | :rest_of_line => 0
  }
}

// Whether the next job is drawing that will be painted over or erased before anyone can see it.
fn is_next_hidden(waiting: Deque<Job>, wall: Area) -> Bool {
  // Drawing is skipped only if a rectangle covers all of it, with no `show` between the two. Where
  // there's a slide, that has to cover the whole wall.
  claim if result {
    waiting[0] is :run(:draw(_, _) | :slide(_, _)) and any later in 1..waiting.size {
      waiting[later] is :run(:draw(cover, _))
        and cover is :rectangle(_, _, _)
        and (every between in 1..later { waiting[between] is not :run(:show) })
        and (cover.bounds(wall).contains(wall)
          or (waiting[0] is :run(:draw(shape, _))
            and cover.bounds(wall).contains(shape.bounds(wall))
            and every between in 1..later { waiting[between] is not :run(:slide(_, _)) }))
    }
  }

  // So each of its lights is drawn again before anyone sees it.
  claim if result and not overwrites_all(waiting.items()[1..], wall) {
    waiting[0] is :run(:draw(shape, _))
      and every y in wall.top..wall.bottom, x in wall.left..wall.right {
        if shape.touches(x, y) { overwrites(waiting.items()[1..], x, y) }
      }
  }

  // Skipping a small shape would save nothing.
  var to_cover = match waiting.first() {
    some(:run(:draw(shape, _))) if shape.pixels(wall) > least_cost => shape.bounds(wall)
    some(:run(:slide(_, _))) => wall
    else => return false
  }

  for later in 1..min(waiting.size, 1 + look_ahead) {
    invariant every between in 1..later { waiting[between] is not :run(:show) }
    invariant to_cover == wall
      or (waiting[0] is :run(:draw(shape, _))
        and to_cover == shape.bounds(wall)
        and every between in 1..later { waiting[between] is not :run(:slide(_, _)) })

    match waiting[later] {
      :run(:draw(cover, _)) => if cover is :rectangle(_, _, _)
          and cover.bounds(wall).contains(to_cover) {
        spec rest = waiting.items()[1..]
        prove rest[later - 1] == waiting[later]
        prove every between in 0..later - 1 { rest[between] == waiting[between + 1] }
        return true
      }
      :run(:slide(_, _)) => to_cover = wall
      :run(:show) | :forget_draft => return false
      :nothing | :rest_of_line => {}
    }
  }

  false
}
