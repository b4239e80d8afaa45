import ./command
import ./model { Stroke, Who }
import ./sketch { sketch }

fn Wall.send(edit self, who: Size, lines: [Str]) {
  for line in lines {
    @add_job(who, :run(command.parse(line) else panic("it isn't blank")))
  }
}

fn Wall.settled(edit self) -> Text {
  while @children.any(child => not child.waiting.is_empty()) { @play_round() }
  sketch(@picture(@area))
}

test "later children are in front, and erasing reveals what lies beneath" {
  var wall = Wall.new(4, 1, children: 3, turn_pixels: 8)
  wall.send(2, ["rect 1 0 2 1 blue", "dot 0 0 black", "show"])
  wall.send(0, ["rect 0 0 2 1 red", "show"])
  expect wall.settled() == ".bb."

  wall.send(1, ["clear", "rect 0 0 4 1 erase", "show"])
  expect wall.settled() == ".bb."

  wall.send(2, ["line 0 0 2 0 erase", "show"])
  expect wall.settled() == "rr.."
}

test "a part of the wall has just its own lights" {
  var wall = Wall.new(4, 4, children: 1, turn_pixels: 8)
  wall.send(0, ["line 0 0 3 3 green", "dot 3 2 red", "show"])
  _ = wall.settled()
  expect sketch(wall.picture(Area { left: 2, top: 2, right: 4, bottom: 4 })) == "gr .g"
}

test "endless loops on both sides don't delay a child by one round" {
  var wall = Wall.new(4, 1, children: 3, turn_pixels: 8)
  wall.send(1, ["dot 0 0 green", "dot 1 0 green", "show"])
  for round in 1..=3 {
    for runaway in [0, 2] {
      while wall.children[runaway].has_room() { wall.send(runaway, ["line 0 0 3 0 red"]) }
    }

    wall.play_round()
    expect sketch(wall.picture(wall.area)) == if round < 3 { "...." } else { "gg.." }
  }
}

type Step = frame(Who, List<Stroke>) | stroke(Who, Stroke) | round
type TurnPixels = Int where 1 <= it <= 100

test "after every round, the wall is the model's for the commands that have had their turn" (
  steps: List<Step>,
  turn_pixels: TurnPixels,
) {
  var wall = Wall.new(model.width, model.height, children: 3, turn_pixels: turn_pixels)
  var sent = List.filled(3, List<Stroke>())
  for step in steps {
    (who, strokes): (Who, List<Stroke>) = match step {
      :frame(who, strokes) => (who, strokes + [:show])
      :stroke(who, stroke) => (who, [stroke])
      :round => (0, [])
    }

    for stroke in strokes {
      while not wall.children[who].has_room() { wall.play_round() }
      wall.send(who, [stroke.typed()])
      sent[who].push(stroke)
    }

    wall.play_round()
    done = List.filled_by(3, at => copy sent[at][..sent[at].size - wall.children[at].waiting.size])
    expect sketch(wall.picture(wall.area)) == model.expected(done)
  }

  expect wall.settled() == model.expected(sent)
}
