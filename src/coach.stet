// The friendly notices for one program, and how often it gets them. Time is counted in rounds.
import printf
import ./area { Area }
import ./command { Entry, Mistake, Verb }
import ./shape { max_coordinate }
import ./color

// About five seconds. A loop that repeats a mistake is told of only a few in each such period.
pub const period = 250
const problems_per_period = 5
const max_quoted_bytes = 30

const too_fast =
  "Whoa, you're drawing faster than the wall can keep up! Try a short sleep in your loop."

const reminder = "Nobody can see your new drawing yet. When it's ready, send: show"

const still_working =
  "I'm still working through your drawing. It goes on the wall when I reach your show."

pub data Notices { text: Text = "", has_speed_notice: Bool = false }

pub type Coach {
  notices: Notices = Notices {},
  line_number: Size = 1,  // The first line was the child's name.
  round: Size = 0,
  problems: Size = 0,  // in this period
  next_speed_notice: Size = 0,
  unshown_since: Size? = none,  // the round of the first drawing since the last `show`
  // Whether the wall had to stop reading, and hasn't read all that was sent since then.
  pub readonly has_unread_lines: Bool = false,
  is_reminder_put_off: Bool = false,
}

pub fn Coach.new() -> Coach { Coach {} }

// The child's name isn't counted.
pub fn Coach.lines_seen(self) -> Int { @line_number - 1 }

pub fn Coach.has_notices(self) -> Bool { not @notices.text.is_empty() }

pub fn Coach.take_notices(edit self) -> Notices { replace(edit @notices, Notices {}) }

// Returns whether the line is a mistake.
pub fn Coach.see_line(edit self, entry: Entry, wall: Area) -> Bool {
  claim result == (@problems != old @problems) and result == is_mistake(entry, wall)

  // A slide is never a mistake, and always waits for a `show`.
  claim if entry is :command(:slide(_, _)) {
    @problems == old @problems and @notices == old @notices and @unshown_since is not none
  }

  if entry is not :rest_of_line { @line_number += 1 }
  match entry {
    :blank | :rest_of_line | :mistake(_) => {}
    :command(:show) => {
      @unshown_since = none
      @is_reminder_put_off = false
    }
    :command(:draw(_, _) | :slide(_, _)) => @unshown_since = @unshown_since else @round
  }

  problem = problem_with(entry, @line_number, wall) else return false
  @point_out(problem)
  true
}

fn problem_with(entry: Entry, line_number: Size, wall: Area) -> Text? {
  match entry {
    :mistake(mistake) => "Oops, I skipped line {line_number}. {explain(mistake)}"
    :command(:draw(shape, _)) if shape.misses(wall) =>
      "Line {line_number} is off the edge of the wall. "
        + "Try x from 0 to {wall.right - 1} and y from 0 to {wall.bottom - 1}."
    :command(_) | :blank | :rest_of_line => none
  }
}

// A shape counts as a mistake just when it has no light on the wall.
pub spec fn is_mistake(entry: Entry, wall: Area) -> Bool {
  :command(:draw(shape, _)) = entry else return entry is :mistake(_)
  every y in wall.top..wall.bottom, x in wall.left..wall.right { not shape.touches(x, y) }
}

pub fn Coach.see_round(edit self, is_too_fast: Bool) {
  @round += 1
  if @round % period == 0 { @sum_up_problems() }
  if is_too_fast and @round >= @next_speed_notice {
    @next_speed_notice = @round + period
    @tell(too_fast)
    @notices.has_speed_notice = true
  }

  if @unshown_since is some(since) and @round - since == period {
    @is_reminder_put_off = @has_unread_lines
    @tell(if @has_unread_lines { still_working } else { reminder })
  }
}

pub fn Coach.set_has_unread_lines(edit self, has_unread_lines: Bool) {
  @has_unread_lines = has_unread_lines
  if not has_unread_lines and replace(edit @is_reminder_put_off, false) { @tell(reminder) }
}

// For when the program has sent its last line.
pub fn Coach.see_end(edit self) {
  @set_has_unread_lines(false)
  @sum_up_problems()
  if @unshown_since.take() is not none {
    @tell("Your last drawing didn't go on the wall. Next time, finish with: show")
  }
}

fn Coach.point_out(edit self, problem: Str) {
  @problems += 1
  if @problems <= problems_per_period { @tell(problem) }
}

fn Coach.sum_up_problems(edit self) {
  untold = replace(edit @problems, 0) - problems_per_period
  if untold > 0 {
    @tell(
      "I couldn't draw {untold.with_noun("more line", "more lines")} either. Try fixing the ones above first."
    )
  }
}

fn Coach.tell(edit self, notice: Str) { @notices.text.add("{notice}\n") }

fn explain(mistake: Mistake) -> Text {
  match mistake {
    :not_text => "I couldn't read its letters. Send it as UTF-8 text."
    :too_long => "It's very long. Put each command on a line of its own, ending with \\n."
    :unknown_command(word) =>
      "I don't know {quoted(word)}. Try one of these: {Verb.all.map(verb => verb.name).join(", ")}."
    :wrong_parts(verb) => "It should look like this: {verb.example}"
    :not_whole_number(word) => "I need a whole number like 7, but I got {quoted(word)}."
    :too_far(word) => "{quoted(word)} is huge! Stay between -{max_coordinate} and {max_coordinate}."
    :too_small(word) => "A width or a height has to be 1 or more, but I got {quoted(word)}."
    :unknown_color(word) =>
      "I don't know the colour {quoted(word)}. Try {color.english_names()}, or a code like #ff8000."
  }
}

pub fn quoted(word: Str) -> Text {
  more = if word.size > max_quoted_bytes { "..." } else { "" }
  "\"{printf.replace_control_chars(word.first_bytes(max_quoted_bytes))}{more}\""
}
