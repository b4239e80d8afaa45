// The lines that the leader types, and the reasons for refusing one.
import ./area { Area }
import ./club { ChildName }
import ./coach { quoted }
import ./command { max_line_bytes }

pub type Instruction =
  | list
  | who(x: Int, y: Int)
  | add(name: ChildName)
  | front(name: Text)
  | back(name: Text)
  | hide(name: Text)
  | unhide(name: Text)
  | spotlight(name: Text)
  | together
  | wipe(name: Text)

pub table Verb | example: Str {
  list         | "list"
  who          | "who 3 4"
  add          | "add Te Aroha"
  front        | "front Mere"
  back         | "back Mere"
  hide         | "hide Mere"
  unhide       | "unhide Mere"
  spotlight    | "spotlight Mere"
  together     | "together"
  wipe         | "wipe Mere"
}

pub type Refusal =
  | not_text
  | too_long
  | unknown_command(Text)
  | wrong_parts(Verb)
  | bad_number(Text)
  | off_the_wall(Area)
  | control_in_name
  | unknown_name(Text)
  | name_taken(Text)
  | hidden(Text)

// Returns none for a blank line.
pub fn parse(line: [u8]) -> Instruction? fails Refusal {
  if line.size > max_line_bytes { fail :too_long }
  words = (line.utf8() else fail :not_text).words().list()
  first = try words.first()
  verb = Verb.from_name(first.lower_ascii()) else fail :unknown_command(first)
  name = words[1..].join(" ")
  match (verb, words[1..]) {
    (:list, []) => :list
    (:who, [x, y]) => :who(number(x), number(y))
    (:add, _) if not club.name_key(name).is_empty() =>
      :add(ChildName.of(name) else fail :control_in_name)
    (:front, [_, ..]) => :front(name)
    (:back, [_, ..]) => :back(name)
    (:hide, [_, ..]) => :hide(name)
    (:unhide, [_, ..]) => :unhide(name)
    (:spotlight, [_, ..]) => :spotlight(name)
    (:together, []) => :together
    (:wipe, [_, ..]) => :wipe(name)
    else => fail :wrong_parts(verb)
  }
}

fn number(word: Str) -> Int fails Refusal {
  command.number(word) catch _ { fail :bad_number(word) }
}

pub fn explain(refusal: Refusal) -> Text {
  match refusal {
    :not_text => "I couldn't read that line's letters. Please type it as UTF-8 text."
    :too_long => "That line is very long. Please put each command on a line of its own."
    :unknown_command(word) =>
      "I don't know {quoted(word)}. Try one of these: {Verb.all.map(verb => verb.name).join(", ")}."
    :wrong_parts(verb) => "It should look like this: {verb.example}"
    :bad_number(word) => "I need a whole number that's on the wall, but I got {quoted(word)}."
    :off_the_wall(wall) => "That light is off the edge of the wall. "
      + "Try x from 0 to {wall.right - 1} and y from 0 to {wall.bottom - 1}."
    :control_in_name => "That name has a control character in it, perhaps from an arrow key. "
      + "Please type it again, and correct it with Backspace."
    :unknown_name(name) => "I don't know anyone called {quoted(name)}. To see the names, type: list"
    :name_taken(name) => "There's already someone called {quoted(name)}. Try adding an initial."
    :hidden(name) => "{quoted(name)} is hidden. Please unhide them before they go in the spotlight."
  }
}
