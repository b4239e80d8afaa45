// A slow and obvious club with a leader, written from README.md. It calls nothing of the program's.
import ./model { Stroke }

// The first three are in the club from the start.
pub table Name | spelt: Str {
  sam          | "Sam"
  mere         | "Mere"
  tane         | "Tāne"
  aroha        | "Te Aroha"
}

type X = Int where -1 <= it <= model.width
type Y = Int where -1 <= it <= model.height

pub type Line =
  | list
  | who(X, Y)
  | add(Name)
  | front(Name)
  | back(Name)
  | hide(Name)
  | unhide(Name)
  | spotlight(Name)
  | together
  | wipe(Name)

pub fn Line.typed(self) -> Text {
  match self {
    :list => "list"
    :who(x, y) => "who {x} {y}"
    :add(name) => "add {name.spelt}"
    :front(name) => "front {name.spelt}"
    :back(name) => "back {name.spelt}"
    :hide(name) => "hide {name.spelt}"
    :unhide(name) => "unhide {name.spelt}"
    :spotlight(name) => "spotlight {name.spelt}"
    :together => "together"
    :wipe(name) => "wipe {name.spelt}"
  }
}

pub data ModelClub {
  order: List<Name> = [:sam, :mere, :tane],
  hidden: List<Name> = [],
  spotlight: Name? = none,
  strokes: List<List<Stroke>> = List.filled(Name.all.size, []),
}

// A refusal's answer is just "sorry".
pub fn ModelClub.obey(edit self, line: Line) -> Text {
  match line {
    :list => return "ok: {@order.map(name => "{name.spelt}{@mark(name)}").join(", ")}"
    :who(x, y) if 0 <= x < model.width and 0 <= y < model.height => {
      in_sight = @in_sight()
      top = in_sight.last_where(name => model.finished_paint(@strokes[Int(name)], x, y) != :erase)
      return "ok: {top?.spelt else "nobody"}"
    }
    :add(name) if not @order.has(name) => @order.push(name)
    :front(name) if @order.has(name) => @order.sort_by(each => each == name)
    :back(name) if @order.has(name) => @order.sort_by(each => each != name)
    :hide(name) if @order.has(name) => {
      @hidden.push(name)
      if @spotlight == name { @spotlight = none }
    }
    :unhide(name) if @order.has(name) => @hidden.retain(each => each != name)
    :spotlight(name) if @order.has(name) and not @hidden.has(name) => @spotlight = name
    :together => @spotlight = none
    :wipe(name) if @order.has(name) => @strokes[Int(name)] = []
    else => return "sorry"
  }

  "ok"
}

fn ModelClub.mark(self, name: Name) -> Text {
  if @spotlight == name { " (spotlight)" } else if @hidden.has(name) { " (hidden)" } else { "" }
}

fn ModelClub.in_sight(self) -> List<Name> {
  @order.filter(name => not @hidden.has(name) and (@spotlight else name) == name)
}

pub fn ModelClub.picture(self) -> Text {
  model.expected(@in_sight().map(name => @strokes[Int(name)]))
}
