// Where each panel hangs. They're all one size, and are numbered in reading order.
import ./area { Area }
import ./brush { max_side }

pub type Side = Int where 1 <= it <= max_side
pub type Count = Int where it >= 1

pub data Layout { columns: Count, rows: Count, panel_width: Side, panel_height: Side }

// Puts all the panels in one row if `columns` is none. Returns none if the last row isn't full.
pub fn Layout.of(panels: Count, columns: Count?, panel_width: Side, panel_height: Side) -> Layout? {
  across = columns else panels
  if panels % across != 0 { return none }
  Layout { columns: across, rows: panels / across, panel_width, panel_height }
}

pub fn Layout.width(self) -> Size { @columns * @panel_width }

pub fn Layout.height(self) -> Size { @rows * @panel_height }

pub fn Layout.area_of(self, panel: Size) -> Area {
  left = (panel % @columns) * @panel_width
  top = (panel / @columns) * @panel_height
  Area { left, top, right: left + @panel_width, bottom: top + @panel_height }
}

// Each light of the wall is on exactly one panel: the one that reading order gives.
pub proof fn panels_tile_the_wall(layout: Layout, panel: Size, x: Size, y: Size) {
  require panel < layout.columns * layout.rows and x < layout.width() and y < layout.height()
  claim layout.area_of(panel).has(x, y)
    == (panel == (y / layout.panel_height) * layout.columns + x / layout.panel_width)
}

test "panels fill the wall in reading order" {
  layout = Layout.of(6, 3, 8, 4) else panic("six panels make two rows of three")
  expect layout.width() == 24 and layout.height() == 8
  expect layout.area_of(5) == Area { left: 16, top: 4, right: 24, bottom: 8 }
  expect layout.area_of(1) == Area { left: 8, top: 0, right: 16, bottom: 4 }
  expect Layout.of(6, none, 8, 4)?.rows == 1
  expect Layout.of(6, each(4, 12), 8, 4) is none
}
