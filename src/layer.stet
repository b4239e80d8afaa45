// One child's layer. Drawing goes into a draft that only this module can read, so the rest of the
// program can't put an unfinished frame on the wall.
import ./area { Area, nowhere }
import ./color { Ink }
import ./grid { Grid }
import ./shape { Coordinate, Shape }

pub type Layer {
  pub readonly finished: Grid<Ink>,
  draft: Grid<Ink>,
  pub readonly changed: Area = nowhere,  // Outside this, the draft is the finished frame.
}
  claim @draft.area() == @finished.area() and @finished.area().contains(@changed)
  claim every y in 0..@draft.rows.size, x in 0..@draft.width {
    @changed.has(x, y) or @draft.at(x, y) == @finished.at(x, y)
  }

// Claims in other modules can read the draft through this, though their code can't.
pub spec fn Layer.drafted(self, x: Int, y: Int) -> Ink { @draft.rows.get(y)?.get(x) else none }

pub fn Layer.new(width: Size, height: Size) -> Layer {
  blank = Grid<Ink>.filled(width, height, none)
  Layer { finished: blank, draft: blank }
}

pub fn Layer.area(self) -> Area { @finished.area() }

pub fn Layer.draw(edit self, shape: Shape, ink: Ink) {
  // Nobody can see it yet.
  claim @finished == old @finished

  // The shape's lights get the ink, even if that's none, and no other light changes.
  claim every y in 0..@draft.rows.size, x in 0..@draft.width {
    @draft.at(x, y) == if shape.touches(x, y) { ink } else { (old @draft).at(x, y) }
  }

  wall = @area()
  pieces = shape.pieces(wall)
  for at, piece in pieces {
    invariant every y in 0..@draft.rows.size, x in 0..@draft.width {
      @draft.at(x, y)
        == if pieces[..at].any(done => done.has(x, y)) { ink } else { (old @draft).at(x, y) }
    }

    @changed = @changed.joined(piece)
    @draft.fill(piece, ink)
  }
}

pub fn Layer.slide(edit self, right: Coordinate, down: Coordinate) {
  // Nobody can see it yet.
  claim @finished == old @finished

  // Every light moves by the same amount and keeps its ink, unless it goes over the edge.
  claim every y in 0..@draft.rows.size, x in 0..@draft.width {
    if @area().has(x + right, y + down) { @draft.at(x + right, y + down) == (old @draft).at(x, y) }
  }

  // A light that nothing slides onto is erased.
  claim every y in 0..@draft.rows.size, x in 0..@draft.width {
    @area().has(x - right, y - down) or @draft.at(x, y) is none
  }

  @changed = @area()
  @draft.slide(right, down, blank: none)
}

// Finishes the frame. The next one starts as a copy of it.
pub fn Layer.show(edit self) {
  // All of the draft appears, and nothing of the last frame is left over.
  claim @area() == old @area()
  claim every y in 0..@draft.rows.size, x in 0..@draft.width {
    @finished.at(x, y) == (old @draft).at(x, y) and @draft.at(x, y) == @finished.at(x, y)
  }

  @finished.copy_from(@draft, @changed)
  @changed = nowhere
}

pub fn Layer.forget_draft(edit self) {
  claim @finished == old @finished
  claim every y in 0..@draft.rows.size, x in 0..@draft.width {
    @draft.at(x, y) == @finished.at(x, y)
  }

  @draft.copy_from(@finished, @changed)
  @changed = nowhere
}
