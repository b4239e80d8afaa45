// Rectangles of lights. x counts from the left and y from the top, both from 0.

// The lights from `left` up to but not including `right`, and likewise from `top` to `bottom`.
pub data Area { left: Size, top: Size, right: Size, bottom: Size }
  where left <= right and top <= bottom

pub const nowhere: Area = Area { left: 0, top: 0, right: 0, bottom: 0 }

pub fn Area.of_size(width: Size, height: Size) -> Area {
  Area { left: 0, top: 0, right: width, bottom: height }
}

pub fn Area.width(self) -> Size { @right - @left }

pub fn Area.height(self) -> Size { @bottom - @top }

pub fn Area.pixels(self) -> Size { @width() * @height() }

pub fn Area.is_empty(self) -> Bool { @left == @right or @top == @bottom }

pub fn Area.has(self, x: Int, y: Int) -> Bool { @left <= x < @right and @top <= y < @bottom }

pub fn Area.contains(self, other: Area) -> Bool {
  @left <= other.left and other.right <= @right and @top <= other.top and other.bottom <= @bottom
}

// The part of this area that's between the given edges, which may be anywhere.
pub fn Area.clip(self, left: Int, top: Int, right: Int, bottom: Int) -> Area {
  claim @contains(result)
  claim every x: Int, y: Int {
    result.has(x, y) == (@has(x, y) and left <= x < right and top <= y < bottom)
  }

  first_x = left.clamp(@left, @right)
  first_y = top.clamp(@top, @bottom)
  Area {
    left: first_x,
    top: first_y,
    right: right.clamp(first_x, @right),
    bottom: bottom.clamp(first_y, @bottom),
  }
}

// The smallest area that has every light of both.
pub fn Area.joined(self, other: Area) -> Area {
  if @is_empty() { return other }
  if other.is_empty() { return self }
  Area {
    left: min(@left, other.left),
    top: min(@top, other.top),
    right: max(@right, other.right),
    bottom: max(@bottom, other.bottom),
  }
}
