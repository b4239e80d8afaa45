// Chooses a short list of brushes that turns one picture into another.
import ./area { Area }
import ./brush { Brush, max_run, max_side }
import ./color { Color, black }
import ./grid { Grid }

// A fill is 8 bytes, and a new run after it takes 3 more. Within a run, each light is 3.
const lights_worth_a_fill = 2
const lights_worth_ending_a_run = 4

pub type Picture = Grid<Color> where it.width <= max_side and it.rows.size <= max_side

// The color of a light after all of the brushes, if it was `before`.
pub spec fn painted(brushes: [Brush], before: Color, x: Int, y: Int) -> Color {
  last = brushes.last() else return before
  last.over(painted(brushes[..brushes.size - 1], before, x, y), x, y)
}

// Brushes for a panel whose picture is known.
pub fn update(current: Picture, target: Picture) -> List<Brush> {
  require current.area() == target.area()
  claim every y in 0..target.rows.size, x in 0..target.width {
    painted(result, current.at(x, y), x, y) == target.at(x, y)
  }

  claim result.all(brush => target.area().contains(brush.area()))

  changes = patch(current, target)
  if changes.size <= 1 { return changes }
  fresh = repaint(target)
  if byte_count(fresh) < byte_count(changes) { fresh } else { changes }
}

// Brushes for a panel that could have anything on it.
pub fn repaint(target: Picture) -> List<Brush> {
  claim every y in 0..target.rows.size, x in 0..target.width, before: Color {
    painted(result, before, x, y) == target.at(x, y)
  }

  claim not result.is_empty() and result.all(brush => target.area().contains(brush.area()))

  background = commonest_color(target)
  cover = fill(target.area(), background)
  details = patch(Grid.filled(target.width, target.rows.size, background), target)
  prove every y in 0..target.rows.size, x in 0..target.width, before: Color {
    painted([cover] + details, before, x, y) == target.at(x, y)
  } by {
    painted_in_two_parts([cover], details, before, x, y)
  }

  [cover] + details
}

pub proof fn painted_in_two_parts(first: [Brush], second: [Brush], before: Color, x: Int, y: Int) {
  claim painted(first + second, before, x, y) == painted(second, painted(first, before, x, y), x, y)

  if second.size > 0 {
    painted_in_two_parts(first, second[..second.size - 1], before, x, y)
  }
}

pub fn byte_count(brushes: [Brush]) -> Int { brushes.sum(brush => brush.byte_count()) }

fn commonest_color(picture: Picture) -> Color {
  var counts = Map<Color, Int>()
  for row in picture.rows {
    for color in row { counts.increment(color) }
  }

  counts.entry_list().max_by(entry => entry.value)?.key else black
}

// Puts each wrong light right, in reading order. No brush spoils a light, so one pass is enough.
fn patch(current: Picture, target: Picture) -> List<Brush> {
  require current.area() == target.area()
  claim every y in 0..target.rows.size, x in 0..target.width {
    painted(result, current.at(x, y), x, y) == target.at(x, y)
  }

  claim result.all(brush => target.area().contains(brush.area()))

  var brushes = List<Brush>(), canvas: Grid<Color> = copy current
  for y in 0..target.rows.size {
    for x in 0..target.width {
      invariant every row in 0..target.rows.size, column in 0..target.width {
        canvas.at(column, row) == painted(brushes, current.at(column, row), column, row)
          and (row > y
            or (row == y and column >= x)
            or canvas.at(column, row) == target.at(column, row))
      }

      if canvas.at(x, y) == target.at(x, y) { continue }
      brush = brush_at(x, y, canvas, target)
      brush.paint(edit canvas)
      brushes.push(brush)
    }
  }

  brushes
}

// A brush that covers this light, and paints only the target's colors.
fn brush_at(x: Size, y: Size, canvas: Grid<Color>, target: Picture) -> Brush {
  require target.area().has(x, y)
  claim result.area().has(x, y) and target.area().contains(result.area())
  claim every row in 0..target.rows.size, column in 0..target.width, before: Color {
    result.over(before, column, row)
      == if result.area().has(column, row) { target.at(column, row) } else { before }
  }

  wide = widest_block(x, y, target)
  tall = tallest_block(x, y, target)
  (fixed_by_wide, fixed_by_tall) =
    (count_wrong(wide, canvas, target), count_wrong(tall, canvas, target))
  if max(fixed_by_wide, fixed_by_tall) >= lights_worth_a_fill {
    return fill(if fixed_by_tall > fixed_by_wide { tall } else { wide }, target.at(x, y))
  }

  var end = x + 1
  while end < min(target.width, x + max_run)
      and canvas.at(end, y) != target.at(end, y)
      and not starts_stripe(end, y, target) {
    end += 1
  }

  :run(u8(x), u8(y), copy target.rows[y][x..end])
}

fn fill(area: Area, color: Color) -> Brush {
  :fill(u8(area.left), u8(area.top), u8(area.width()), u8(area.height()), color)
}

// A block is an area of one color.
spec fn is_block(area: Area, picture: Picture) -> Bool {
  area.left < area.right <= picture.width
    and area.top < area.bottom <= picture.rows.size
    and every y in area.top..area.bottom, x in area.left..area.right {
      picture.rows[y][x] == picture.rows[area.top][area.left]
    }
}

fn widest_block(x: Size, y: Size, picture: Picture) -> Area {
  require picture.area().has(x, y)

  grow_down(grow_right(one_light(x, y), picture), picture)
}

fn tallest_block(x: Size, y: Size, picture: Picture) -> Area {
  require picture.area().has(x, y)

  grow_right(grow_down(one_light(x, y), picture), picture)
}

fn one_light(x: Size, y: Size) -> Area { Area { left: x, top: y, right: x + 1, bottom: y + 1 } }

fn grow_right(block: Area, picture: Picture) -> Area {
  proved require is_block(block, picture)
  claim is_block(result, picture) and result.left == block.left and result.top == block.top

  color = picture.at(block.left, block.top)
  var right = block.right
  while right < picture.width
      and picture.rows[block.top..block.bottom].all(row => row[right] == color) {
    right += 1
  }

  Area { ..block, right }
}

fn grow_down(block: Area, picture: Picture) -> Area {
  proved require is_block(block, picture)
  claim is_block(result, picture) and result.left == block.left and result.top == block.top

  color = picture.at(block.left, block.top)
  var bottom = block.bottom
  while bottom < picture.rows.size
      and picture.rows[bottom][block.left..block.right].all(light => light == color) {
    bottom += 1
  }

  Area { ..block, bottom }
}

fn starts_stripe(x: Size, y: Size, picture: Picture) -> Bool {
  end = x + lights_worth_ending_a_run
  end <= picture.width and picture.rows[y][x..end].all(light => light == picture.at(x, y))
}

fn count_wrong(area: Area, canvas: Grid<Color>, target: Picture) -> Int {
  var count = 0
  for y in area.top..area.bottom {
    for x in area.left..area.right {
      if canvas.at(x, y) != target.at(x, y) { count += 1 }
    }
  }

  count
}
