// All the children's layers, and the picture that they make together.
import ./area { Area }
import ./child { Child, Job }
import ./color { Color, black }
import ./grid { Grid }
import ./stage { Change, Stage }

pub type Wall {
  pub readonly area: Area,
  pub readonly children: List<Child>,
  pub readonly stage: Stage,
  pub readonly turn_pixels: Size,
  pub readonly version: u64 = 0,  // This changes whenever the picture may have.
}
  claim every child in @children { child.layer.area() == @area }
  claim @area.left == 0 and @area.top == 0
  claim @stage.order.size == @children.size

pub fn Wall.new(width: Size, height: Size, children: Size, turn_pixels: Size) -> Wall {
  Wall {
    area: Area.of_size(width, height),
    children: List.filled(children, Child.new(width, height)),
    stage: Stage.new(children),
    turn_pixels,
  }
}

pub fn Wall.add_child(edit self) {
  @children.push(Child.new(@area.right, @area.bottom))
  @stage.add_child()
  @version +%= 1
}

pub fn Wall.wipe(edit self, who: Size) {
  require who < @children.size
  claim keeps_other_children(who, old @children, @children)

  @children[who] = Child.new(@area.right, @area.bottom)
  @version +%= 1
}

pub fn Wall.arrange(edit self, change: Change) {
  require @stage.allows(change)

  @stage.apply(change)
  @version +%= 1
}

pub fn Wall.add_job(edit self, who: Size, job: Job) {
  require who < @children.size and @children[who].has_room()
  proved require job is not :forget_draft
  claim keeps_other_children(who, old @children, @children)

  @children[who].add_job(job)
}

pub fn Wall.drop_backlog(edit self, who: Size) {
  require who < @children.size
  claim keeps_other_children(who, old @children, @children)

  @children[who].drop_backlog()
}

pub fn Wall.break_off(edit self, who: Size) {
  require who < @children.size
  claim keeps_other_children(who, old @children, @children)

  @children[who].break_off()
}

pub fn Wall.start_over(edit self, who: Size, first_lines: [Job]) {
  require who < @children.size
  proved require every job in first_lines { job.is_line() }
  claim keeps_other_children(who, old @children, @children)

  @children[who].start_over(first_lines)
}

// Whether every other child's layer, queue and savings are as they were.
pub spec fn keeps_other_children(who: Int, before: [Child], after: [Child]) -> Bool {
  after.size == before.size
    and every other in 0..after.size { other == who or identical(after[other], before[other]) }
}

// Gives every child one turn.
pub fn Wall.play_round(edit self) {
  // Each child gets exactly as far as they would have with the wall to themselves.
  claim @children.size == old @children.size
  claim every who in 0..@children.size {
    identical(@children[who], (old @children[who]).after_turn(@turn_pixels))
  }

  claim every who, child in @children {
    child.left_over <= old @children[who].left_over
      and (child.turns_behind == 0 or child.turns_behind == old @children[who].turns_behind + 1)
      and child.lines_sent == old @children[who].lines_sent
      and child.waiting.size <= old @children[who].waiting.size
  }

  claim @version != old @version or every who in 0..@children.size {
    @children[who].layer.finished == old @children[who].layer.finished
  }

  var has_new_frame = false
  for edit child in @children {
    invariant has_new_frame or every who in 0..@children.size {
      @children[who].layer.finished == old @children[who].layer.finished
    }

    if child.take_turn(@turn_pixels).has_new_frame { has_new_frame = true }
  }

  if has_new_frame { @version +%= 1 }
}

// What one part of the wall should show. It's only worked out when a panel is ready for it, so
// frames that a slow panel has no time for cost nothing.
pub fn Wall.picture(self, part: Area) -> Grid<Color> {
  require @area.contains(part)
  claim result.width == part.width() and result.rows.size == part.height()
  claim every y in 0..part.height(), x in 0..part.width() {
    result.at(x, y) == stacked(@children_in_sight(), part.left + x, part.top + y)
  }

  in_sight = @stage.in_sight()
  var picture = Grid.filled(part.width(), part.height(), black)
  for y in 0..part.height() {
    for x in 0..part.width() {
      picture.set(x, y, @color_at(in_sight, part.left + x, part.top + y))
    }
  }

  picture
}

// Looks from the front, and never reaches the layers behind the first that has a color here.
fn Wall.color_at(self, in_sight: [Size], x: Int, y: Int) -> Color {
  require @area.has(x, y)
  proved require every who in in_sight { who < @children.size }
  claim result == stacked(in_sight.map(who => @children[who]), x, y)

  spec layers = in_sight.map(who => @children[who])
  for at, who in reverse in_sight {
    invariant stacked(layers, x, y) == stacked(layers[..at], x, y)

    if @children[who].layer.finished.at(x, y) is some(color) { return color }
  }

  black
}

// The child whose color this light has.
pub fn Wall.on_top(self, x: Int, y: Int) -> Size? {
  require @area.has(x, y)
  claim (result is none)
    == @stage.in_sight().all(who => @children[who].layer.finished.at(x, y) is none)

  // That child is in sight and has the light's color, and nobody in front of them has one there.
  claim if result is some(top) {
    @children[top].layer.finished.at(x, y) == stacked(@children_in_sight(), x, y)
      and any at, who in @stage.in_sight() {
        who == top and every other in @stage.in_sight()[at + 1..] {
          @children[other].layer.finished.at(x, y) is none
        }
      }
  }

  in_sight = @stage.in_sight()
  at = try in_sight.find_last_where(who => @children[who].layer.finished.at(x, y) is not none)
  proof the_top_color_is_seen(@children_in_sight(), at, x, y)
  in_sight[at]
}

pub spec fn Wall.children_in_sight(self) -> [Child] { @stage.in_sight().map(who => @children[who]) }

// The combined layers: each finished frame is laid over those before it, on a dark wall.
pub spec fn stacked(children: [Child], x: Int, y: Int) -> Color {
  front = children.last() else return black
  ink = front.layer.finished.rows.get(y)?.get(x) else none
  ink else stacked(children[..children.size - 1], x, y)
}

// Where a child has erased, the wall is what it would be without them.
pub proof fn erasing_reveals_what_is_beneath(children: [Child], who: Size, x: Size, y: Size) {
  require who < children.size and children[who].layer.area().has(x, y)
  require children[who].layer.finished.at(x, y) is none
  claim stacked(children, x, y) == stacked(children.without(who), x, y)

  if who < children.size - 1 {
    erasing_reveals_what_is_beneath(children[..children.size - 1], who, x, y)
  }
}

proof fn the_top_color_is_seen(children: [Child], top: Size, x: Int, y: Int) {
  require every child in children { child.layer.area().has(x, y) }
  require top < children.size and children[top].layer.finished.at(x, y) is not none
  require every at in top + 1..children.size { children[at].layer.finished.at(x, y) is none }
  claim children[top].layer.finished.at(x, y) == stacked(children, x, y)

  if top < children.size - 1 {
    the_top_color_is_seen(children[..children.size - 1], top, x, y)
  }
}
