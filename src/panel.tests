import ./sketch { sketch }

const white: Color = Color { red: 255, green: 255, blue: 255 }

fn light_up(x: u8, builds_on: Stamp, stamp: Stamp, shows: Bool) -> Packet {
  Packet { builds_on, stamp, brushes: [:run(x, 0, [white])], shows }
}

test "a panel draws packets in order, and shows only a whole picture" {
  var panel = Panel.new(3, 1)
  first = light_up(0, builds_on: 0, stamp: 7, shows: false)
  second = light_up(2, builds_on: 7, stamp: 8, shows: true)

  expect panel.receive(second) == Reply { answers: 8, panel_stamp: 0 }
  expect panel.receive(first) == Reply { answers: 7, panel_stamp: 7 }
  expect panel.receive(first) == Reply { answers: 7, panel_stamp: 7 }
  expect sketch(panel.lights) == "..."
  expect panel.receive(second) == Reply { answers: 8, panel_stamp: 8 }
  expect sketch(panel.lights) == "w.w"
}

test "a brush that doesn't fit gets no answer" {
  var panel = Panel.new(3, 1)
  expect panel.receive(light_up(3, builds_on: 0, stamp: 1, shows: true)) is none
}
