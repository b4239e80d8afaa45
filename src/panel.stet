// What a panel does with each packet. The tests and the pretend wall use this in place of hardware.
import ./color { Color, black }
import ./grid { Grid }
import ./packet { Packet, Reply, Stamp, power_on_stamp }

pub type Panel {
  pub readonly lights: Grid<Color>,
  hidden: Grid<Color>,
  stamp: Stamp = power_on_stamp,
}

pub fn Panel.new(width: Size, height: Size) -> Panel {
  dark = Grid.filled(width, height, black)
  Panel { lights: dark, hidden: dark }
}

// Returns none for a packet that's meant for a bigger panel.
pub fn Panel.receive(edit self, packet: Packet) -> Reply? {
  if not packet.brushes.all(brush => @hidden.area().contains(brush.area())) { return none }
  if packet.builds_on == @stamp {
    for brush in packet.brushes { brush.paint(edit @hidden) }
    if packet.shows { @lights = @hidden }
    @stamp = packet.stamp
  }

  Reply { answers: packet.stamp, panel_stamp: @stamp }
}
