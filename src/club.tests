import ./child
import ./instruction
import ./leader_model { Line, ModelClub, Name }
import ./model { Stroke }
import ./sketch { sketch }

fn new_club() -> Club {
  Club.new(["Mere", "Tāne"], width: 4, height: 1, turn_pixels: 8)
}

// Joins while the child's earlier programs stay, so its lines are held until they have left.
fn Club.join_alongside(edit self, name: Str) -> Seat {
  @join(name) else panic("they're in the club")
}

// Joins, and has the child's last program leave at once, so its lines don't wait for that one.
fn Club.take_over(edit self, name: Str) -> Seat {
  seat = @join_alongside(name)
  if seat.program > 0 { @leave(Seat { ..seat, program: seat.program - 1 }) }
  seat
}

fn Club.send(edit self, seat: Seat, lines: [Str]) {
  for line in lines { _ = @submit(seat, Entry.of(line)) }
}

fn Club.after(edit self, rounds: Size) -> Text {
  for _ in 0..rounds { @play_round() }
  sketch(@picture(@wall.area))
}

test "only the club's children can join, in any capitals" {
  var club = new_club()
  expect club.join("TĀNE")?.who == 1
  expect club.join("Nobody") is none
}

test "a new program keeps the last one's finished frame, and none of its unfinished one" {
  var club = new_club()
  first = club.take_over("Mere")
  club.send(first, ["dot 0 0 red", "show", "dot 1 0 red"])
  second = club.take_over("Mere")
  club.send(first, ["dot 2 0 red"])
  club.send(second, ["dot 3 0 blue", "show"])
  expect club.is_replaced(first) and club.after(10) == "r..b"
}

test "a runaway loop's backlog is dropped when it's replaced or breaks off" {
  var club = new_club()
  runaway = club.take_over("Mere")
  club.send(runaway, ["dot 0 0 red", "show"])
  for _ in 0..500 { club.send(runaway, ["dot 1 0 red", "dot 2 0 red"]) }
  club.send(runaway, ["show"])
  expect club.after(child.turns_to_catch_up) == "r..." and club.is_program_too_fast(runaway)

  if each(true, false) { club.leave(runaway) }
  club.send(club.take_over("Mere"), ["dot 3 0 blue", "show"])
  expect club.after(4) == "r..b"
}

test "a loop that keeps joining can't overfill its queue or delay anyone" {
  var club = new_club()
  club.send(club.take_over("Mere"), ["dot 0 0 red", "show"])
  for _ in 0..3 * child.max_waiting { _ = club.take_over("Tāne") }
  expect club.after(3) == "r..."
}

test "a program that has been replaced can't break off the new one" {
  var club = new_club()
  (first, second) = (club.take_over("Mere"), club.take_over("Mere"))
  club.leave(first)
  club.send(second, ["dot 0 0 red", "show"])
  expect not club.is_replaced(second) and club.after(3) == "r..."
}

type Action = join | overlap | leave | finish | stroke(Stroke) | mistake | flood
type Step = mere(Action) | tane(Action) | rounds(u8)

fn Club.act(edit self, name: Str, edit seat: Seat, action: Action) {
  match action {
    :join => seat = @take_over(name)
    :overlap => seat = @join_alongside(name)
    :leave => @leave(seat)
    :finish => @finish(seat)
    :stroke(stroke) => if @has_room(seat) { @send(seat, [stroke.typed()]) }
    :mistake => if @has_room(seat) { @send(seat, ["oops"]) }
    :flood => while @has_room(seat) { _ = @submit(seat, :blank) }
  }
}

test "a child's frames and notices are the same whatever another child does" (steps: List<Step>) {
  var busy = new_club(), quiet = new_club()
  var mere = busy.take_over("Mere")
  var tane = busy.take_over("Tāne")
  var tane_alone = quiet.take_over("Tāne")
  for step in steps {
    match step {
      :mere(action) => busy.act("Mere", edit mere, action)
      :tane(action) => {
        busy.act("Tāne", edit tane, action)
        quiet.act("Tāne", edit tane_alone, action)
      }
      :rounds(count) => _ = (busy.after(count), quiet.after(count))
    }

    expect busy.wall.children[1].layer.finished == quiet.wall.children[1].layer.finished
    expect busy.take_notices(tane) == quiet.take_notices(tane_alone)
  }
}

test "another child's runaway loop doesn't get a child told off" {
  var club = new_club()
  var runaway = club.take_over(each("Mere", "Tāne"))
  other = club.take_over(if runaway.who == 0 { "Tāne" } else { "Mere" })
  club.act("", edit runaway, :flood)
  _ = club.after(child.turns_to_catch_up)
  expect club.take_notices(runaway).text.starts_with("Whoa") and not club.has_news(other)
}

type Few = Int where 0 <= it <= 300

test "a program is told the same, whatever the child's last one left" (
  backlog: Few,
  pause: Few,
  dots: Few,
) {
  var used = new_club(), fresh = new_club()
  used.send(used.take_over("Mere"), List.filled(backlog, "dot 0 0 red"))
  _ = used.after(pause)

  lines = List.filled(dots, "dot 1 0 blue") + ["show"]
  (second, first) = (used.take_over("Mere"), fresh.take_over("Mere"))
  used.send(second, lines)
  fresh.send(first, lines)
  expect used.after(700) == fresh.after(700)
  expect used.take_notices(second) == fresh.take_notices(first)
}

fn model_club(turn_pixels: Size) -> Club {
  Club.new(["Mere"], model.width, model.height, turn_pixels)
}

fn Club.draw(edit self, seat: Seat, strokes: [Stroke]) {
  for stroke in strokes { @send(seat, [stroke.typed()]) }
}

type Frame = List<Stroke> where it.size <= 8
type Frames = List<Frame> where it.size <= 20
type Pause = Int where 0 <= it <= 40

test "a program that's replaced goes straight to the last frame that it finished" (
  frames: Frames,
  unfinished: Frame,
  pause: Pause,
) {
  var club = model_club(turn_pixels: 8)
  strokes = frames.flat_map(frame => frame + [:show]) + unfinished
  club.draw(club.take_over("Mere"), strokes)
  before = club.after(pause)

  second = club.take_over("Mere")
  club.send(second, ["show"])
  last_frame = model.expected([strokes])
  while not club.is_all_drawn(second) { expect [before, last_frame].has(club.after(1)) }
  expect club.after(0) == last_frame
}

test "a replaced program's shapes are hidden work if a later frame soon covers them" (
  frames: Frames,
  has_clear: Bool,
) {
  var club = model_club(turn_pixels: 8)
  cover: Stroke = if has_clear { :clear } else { :rect(0, 0, 9, 9, :red) }
  strokes = frames.flat_map(frame => frame + [:show, cover]) + [:show]
  club.draw(club.take_over("Mere"), strokes)
  second = club.take_over("Mere")

  // A line takes one turn, and only the last cover and its `show` take three.
  _ = club.after(strokes.size + 6)
  expect club.is_all_drawn(second)
}

// Random strokes are seldom big enough to be skipped, or slid so little that they stay in sight.
const sliding_strokes: List<Stroke> = [
  :rect(0, 0, 3, 3, :red),
  :rect(0, 0, 4, 3, :erase),
  :rect(0, 0, 6, 4, :blue),
  :dot(2, 2, :green),
  :slide(2, 1),
  :slide(-1, 0),
  :show,
]

test "every mix of five shapes, slides and shows gives the model's picture, however it's replaced" {
  count = sliding_strokes.size
  for mix in 0..count.pow(5) {
    strokes = List.filled_by(5, at => sliding_strokes[(mix / count.pow(at)) % count])
    finished = strokes[..(strokes.find_last_where(stroke => stroke is :show) else -1) + 1]
    var club = model_club(turn_pixels: 24)
    first = club.take_over("Mere")
    club.draw(first, strokes)
    _ = club.after(mix % 4)

    var replaced = copy club
    replaced.draw(replaced.take_over("Mere"), [:slide(1, 0), :show])
    expect replaced.after(8) == model.expected([finished + [:slide(1, 0), :show]])
    club.draw(first, [:show])
    expect club.after(8) == model.expected([strokes + [:show]])
  }
}

// Three of these come to less than 1,000 lines.
type ShortProgram {
  blank_lines: Few,
  last_frame: Frame,
  unfinished: Frame,
  rounds: u8,
  breaks: Bool,
}

test "a short program's last frame goes on its layer, however and whenever it ends" (
  programs: [ShortProgram; 3],
) {
  var club = model_club(turn_pixels: 8), finished = List<Stroke>()
  for program in programs {
    seat = club.take_over("Mere")
    club.send(seat, List.filled(program.blank_lines, ""))
    club.draw(
      seat,
      program.last_frame + [:show] + program.unfinished.filter(stroke => stroke != :show),
    )
    finished += program.last_frame + [:show]
    _ = club.after(program.rounds)
    if program.breaks { club.leave(seat) }
  }

  expect club.after(1200) == model.expected([finished])
}

type Event = join | draw(u8, Frame) | show(u8) | leave(u8) | rounds(Pause)
type Events = List<Event> where it.size <= 100

test "programs that overlap count in the order that they joined, whoever sends or leaves first" (
  events: Events,
) {
  var club = model_club(turn_pixels: 8)
  var seats: List<Seat> = [club.join_alongside("Mere")], sent: List<List<Stroke>> = [[]]
  for event in events {
    (which, strokes): (u8, List<Stroke>) = match event {
      :draw(which, strokes) => (which, strokes)
      :show(which) => (which, [:show])
      :leave(which) => {
        club.leave(seats[which % seats.size])
        continue
      }
      :join => {
        seats.push(club.join_alongside("Mere"))
        sent.push([])
        continue
      }
      :rounds(count) => {
        _ = club.after(count)
        continue
      }
    }

    at = which % seats.size
    if club.has_room(seats[at]) { sent[at] += strokes }
    club.draw(seats[at], strokes)
  }

  for seat in reverse seats { club.leave(seat) }
  finished =
    sent.flat_map(own => copy own[..(own.find_last_where(stroke => stroke is :show) else -1) + 1])
  expect club.after(2500) == model.expected([finished])
}

test "a runaway that's replaced before its turn to queue lines is dropped like any other" {
  var club = new_club()
  first = club.join_alongside("Mere")
  runaway = club.join_alongside("Mere")
  while club.has_room(runaway) { club.send(runaway, ["dot 0 0 red", "show"]) }
  club.send(club.join_alongside("Mere"), ["dot 3 0 blue", "show"])
  club.leave(runaway)
  expect club.after(10) == "...."
  club.leave(first)
  expect club.after(3) == "...b"
}

test "only a replaced program's finished drawing and last show count towards the 1,000" {
  (dots, is_kept) = each((501, true), (502, false))
  padding: List<Str> = ["", "oops", "dot 4 0 red", "show"].flat_map(line => List.filled(100, line))
  var club = new_club()
  first = club.join_alongside("Mere")
  club.send(first, padding + List.filled(497, "dot 0 0 red") + ["show", "dot 2 0 red"])
  second = club.join_alongside("Mere")
  club.see_first_burst(second, 999)
  club.send(second, padding + List.filled(dots, "dot 1 0 red") + ["show", "dot 2 0 red"])
  if each(true, false) { club.leave(first) }

  club.send(club.join_alongside("Mere"), ["dot 3 0 blue", "show"])
  expect club.has_room(second) == is_kept
  for seat in [first, second] { club.leave(seat) }
  expect club.after(1010) == if is_kept { "rr.b" } else { "...b" }
}

test "it's a flood when over 16 programs have over 1,000 lines unread or held" {
  (programs, held, is_flood) = each((17, 501, true), (17, 500, false), (16, 501, false))
  var club = new_club()
  seats = List.filled_by(programs, _ => club.join_alongside("Mere"))

  // The first program's lines are queued as they're read, which leaves 500 unread.
  club.see_first_burst(seats[0], 600)
  club.send(seats[0], List.filled(100, ""))
  club.see_first_burst(seats[1], each(0, 200, held))
  club.send(seats[1], List.filled(held, ""))
  expect club.is_in_flood(seats[0]) == is_flood
}

test "each program that's been handed over counts as one line, until it's been read" {
  (programs, is_kept) = each((1000, true), (1001, false))
  var club = new_club()
  first = club.join_alongside("Mere")
  for _ in 0..programs {
    club.hand_over(club.join_alongside("Mere"), copy "show\n".bytes)
  }

  _ = club.join_alongside("Mere")
  club.leave(first)
  expect club.handed_over().size == if is_kept { 1 } else { 0 }
}

test "a longer program that's replaced costs an earlier one nothing, if few of its lines count" {
  var club = new_club()
  club.send(club.take_over("Mere"), ["dot 0 0 red", "show"])
  runaway = club.take_over("Mere")
  while club.has_room(runaway) { club.send(runaway, ["show"]) }
  club.send(club.take_over("Mere"), ["dot 3 0 blue", "show"])
  expect club.after(5) == "r..b"
}

fn Club.lead(edit self, line: Str) -> Text? {
  @obey(instruction.parse(line) else panic("it isn't blank"))
}

test "a wipe drops the lines of every program that has joined, and none can cost the next its own" {
  var club = new_club()
  seats = List.filled_by(3, _ => club.join_alongside("Mere"))
  for seat in seats { club.send(seat, ["dot 0 0 red", "show", "dot 1 0 red"]) }
  _ = club.after(each(0, 1, 3))
  _ = club.lead("wipe Mere")

  next = club.join_alongside("Mere")
  for seat in seats {
    expect club.is_wiped(seat) and not club.has_room(seat)
    club.send(seat, ["dot 2 0 red", "show"])
    club.leave(seat)
  }

  club.send(next, ["dot 3 0 blue", "show"])
  expect club.after(3) == "...b" and club.after(20) == "...b" and not club.has_news(next)
}

fn Club.answer(edit self, line: Line) -> Text {
  answer = @lead(line.typed()) catch _ { return "sorry" }
  if answer is some(text) { "ok: {text}" } else { "ok" }
}

type Happening = leads(Line) | draws(Name, Frame) | shows(Name, Frame) | rounds(Pause)
type Happenings = List<Happening> where it.size <= 100

test "whatever the leader does, the answers and the picture are the model's" (
  happenings: Happenings,
) {
  var club = Club.new(["Sam", "Mere", "Tāne"], model.width, model.height, turn_pixels: 8)
  var expected = ModelClub {}, seats = Name.all.map(name => club.join(name.spelt))
  for happening in happenings + [:leads(:list)] {
    (name, strokes): (Name, List<Stroke>) = match happening {
      :draws(name, strokes) => (name, strokes)
      :shows(name, strokes) => (name, strokes + [:show])
      :rounds(count) => {
        _ = club.after(count)
        continue
      }
      :leads(line) => {
        // The model has no turns. Other commands find lines still waiting.
        if line is :list | :who(_, _) {
          while club.wall.children.any(child => not child.waiting.is_empty()) { club.play_round() }
          expect club.after(0) == expected.picture()
        }

        expect club.answer(line) == expected.obey(line)
        continue
      }
    }

    edit seat = seats[Int(name)]
    if seat is not some(last) or club.is_wiped(last) { seat = club.join(name.spelt) }
    expect (seat is not none) == expected.order.has(name)
    club.draw(seat else continue, strokes)
    expected.strokes[Int(name)] += strokes
  }
}

type LedStep = leads(Line) | tane(Action) | rounds(u8)

test "a child's frames and turns are the same whatever the leader does, short of wiping them" (
  steps: List<LedStep>,
) {
  var led = new_club(), alone = new_club()
  var tane = led.take_over("Tāne"), tane_alone = alone.take_over("Tāne")
  for step in steps {
    match step {
      :leads(line) => if line != :wipe(:tane) { _ = led.answer(line) }
      :tane(action) => {
        led.act("Tāne", edit tane, action)
        alone.act("Tāne", edit tane_alone, action)
      }
      :rounds(count) => _ = (led.after(count), alone.after(count))
    }

    (with_leader, without) = (led.wall.children[1], alone.wall.children[1])
    expect with_leader.layer == without.layer and with_leader.waiting == without.waiting
    expect led.take_notices(tane) == alone.take_notices(tane_alone)
  }
}
