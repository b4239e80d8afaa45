// A value for each light of a wall or a panel.
import ./area { Area }
import ./shape { Coordinate }

pub type Grid<T> { pub readonly width: Size, pub readonly rows: List<List<T>> }
  claim every row in @rows { row.size == @width }

pub fn Grid.filled<T: Plain + Equal>(width: Size, height: Size, value: T) -> Grid<T> {
  claim result.width == width and result.rows.size == height
  claim every y in 0..height, x in 0..width { result.at(x, y) == value }

  Grid { width, rows: List.filled(height, List.filled(width, value)) }
}

pub fn Grid.area<T>(self) -> Area { Area.of_size(@width, @rows.size) }

pub fn Grid.at<T: Plain>(self, x: Int, y: Int) -> T { @rows[y][x] }

pub fn Grid.set<T: Plain + Equal>(edit self, x: Int, y: Int, value: T) {
  require @area().has(x, y)
  claim @area() == old @area()
  claim every row in 0..@rows.size, column in 0..@width {
    @at(column, row) == if column == x and row == y { value } else { old @at(column, row) }
  }

  @rows[y][x] = value
}

pub fn Grid.fill<T: Plain + Equal>(edit self, area: Area, value: T) {
  require @area().contains(area)
  claim @area() == old @area()
  claim every y in 0..@rows.size, x in 0..@width {
    @at(x, y) == if area.has(x, y) { value } else { (old self).at(x, y) }
  }

  for y in area.top..area.bottom {
    for x in area.left..area.right { @rows[y][x] = value }
  }
}

pub fn Grid.copy_from<T: Plain + Equal>(edit self, source: Grid<T>, area: Area) {
  require @area().contains(area) and source.area() == @area()
  claim @area() == old @area()
  claim every y in 0..@rows.size, x in 0..@width {
    @at(x, y) == if area.has(x, y) { source.at(x, y) } else { (old self).at(x, y) }
  }

  for y in area.top..area.bottom {
    for x in area.left..area.right { @rows[y][x] = source.at(x, y) }
  }
}

// Moves every value right and down. Those that leave the grid are lost, and `blank` fills the gap.
pub fn Grid.slide<T: Plain + Equal>(edit self, right: Coordinate, down: Coordinate, blank: T) {
  claim @area() == old @area()
  claim every y in 0..@rows.size, x in 0..@width {
    @at(x, y)
      == if @area().has(x - right, y - down) { (old self).at(x - right, y - down) } else { blank }
  }

  var moved = Grid.filled(@width, @rows.size, blank)
  kept = @area().clip(right, down, @width + right, @rows.size + down)
  for y in kept.top..kept.bottom {
    for x in kept.left..kept.right { moved.rows[y][x] = @at(x - right, y - down) }
  }

  self = moved
}
