// What a panel does with each packet. The tests and the pretend wall use this in place of hardware.
import ./color { Color, black }
import ./grid { Grid }
import ./packet { Packet, Reply, Stamp, power_on_stamp }
import ./plan { painted }

pub type Panel {
  pub readonly lights: Grid<Color>,
  pub readonly hidden: Grid<Color>,
  pub readonly stamp: Stamp = power_on_stamp,
}
  claim @lights.area() == @hidden.area()

pub fn Panel.new(width: Size, height: Size) -> Panel {
  dark = Grid.filled(width, height, black)
  Panel { lights: dark, hidden: dark }
}

// Returns none for a packet that's meant for a bigger panel.
pub fn Panel.receive(edit self, packet: Packet) -> Reply? {
  claim @hidden.area() == old @hidden.area()
  claim result
    == if packet.fits(@hidden.area()) {
      some(Reply { answers: packet.stamp, panel_stamp: @stamp })
    } else {
      none
    }

  // A packet is drawn whole or not at all, and the lights change only at one that shows.
  claim if result is not none and packet.builds_on == old @stamp {
    @stamp == packet.stamp
      and @lights == (if packet.shows { @hidden } else { old @lights })
      and every y in 0..@hidden.rows.size, x in 0..@hidden.width {
        @hidden.at(x, y) == painted(packet.brushes, (old @hidden).at(x, y), x, y)
      }
  } else {
    self == old self
  }

  if not packet.brushes.all(brush => @hidden.area().contains(brush.area())) { return none }
  if packet.builds_on == @stamp {
    for at, brush in packet.brushes {
      invariant every y in 0..@hidden.rows.size, x in 0..@hidden.width {
        @hidden.at(x, y) == painted(packet.brushes[..at], (old @hidden).at(x, y), x, y)
      }

      brush.paint(edit @hidden)
    }

    if packet.shows { @lights = @hidden }
    @stamp = packet.stamp
  }

  Reply { answers: packet.stamp, panel_stamp: @stamp }
}
