import random
import ./color { Color, black }
import ./grid { Grid }
import ./panel { Panel }

const side = 20

// Noise, which takes three packets, but with a top half that only some seeds change.
fn noisy_picture(seed: u8) -> Picture {
  var top = random.new(seed / 2), bottom = random.new(seed)
  var picture = Grid.filled(side, side, black)
  for y in 0..side {
    for x in 0..side {
      red = if y < side / 2 { top.below(256) } else { bottom.below(256) }
      picture.set(x, y, Color { ..black, red: u8(red) })
    }
  }

  picture
}

// A link and its panel, on a network that can deliver anything it has ever carried, at any time.
type Rig {
  link: Link = Link.new(1),
  panel: Panel = Panel.new(side, side),
  wanted: List<Picture> = [Grid.filled(side, side, black)],
  packets: List<Packet> = [],
  replies: List<Reply> = [],
}

fn Rig.send(edit self) {
  if @link.unanswered.is_empty() { @link.aim_at(@wanted[@wanted.size - 1]) }
  if @link.unanswered.is_empty() { @link.check() }
  expect @link.unanswered[0].encode().size <= max_packet_bytes
  @packets.push(@link.unanswered[0])
}

fn Rig.deliver_packet(edit self, age: Size) {
  if age >= @packets.size { return }
  @replies.push(@panel.receive(@packets[@packets.size - 1 - age]) else panic("it fits"))
  expect @wanted.has(@panel.lights)  // Never half of one picture and half of another.
}

fn Rig.deliver_reply(edit self, age: Size) {
  if age < @replies.size { _ = @link.hear(@replies[@replies.size - 1 - age]) }
}

fn Rig.exchange(edit self, times: Size = 1) {
  for _ in 0..times {
    @send()
    @deliver_packet(0)
    @deliver_reply(0)
  }
}

type Mishap =
  | exchange
  | lost_packet
  | lost_reply
  | old_packet
  | old_reply
  | new_picture
  | panel_restart
  | worker_restart

test "whatever goes wrong, a panel shows only whole pictures, and ends with the last" (seed: u64) {
  var rng = random.new(seed), rig = Rig {}
  for step in 1..=60 {
    mishap = if rng.below(3) == 0 {
      Mishap.exchange
    } else {
      Mishap.all[rng.below(Mishap.all.size)]
    }

    match mishap {
      :exchange => rig.exchange()
      :lost_packet => rig.send()
      :lost_reply => {
        rig.send()
        rig.deliver_packet(0)
      }
      :old_packet => rig.deliver_packet(rng.below(8))
      :old_reply => rig.deliver_reply(rng.below(8))
      :new_picture => rig.wanted.push(noisy_picture(u8(rng.below(4))))
      :panel_restart => rig.panel = Panel.new(side, side)
      :worker_restart => rig.link = Link.new(u64(step * 1000))
    }
  }

  rig.exchange(times: 8)  // Enough to finish one picture, be refused and repaint.
  expect rig.panel.lights == rig.wanted.last()
}

test "only a change is sent, until the panel restarts" {
  var rig = Rig {}, picture = noisy_picture(0)
  rig.wanted.push(picture)
  rig.exchange(times: 3)
  expect rig.panel.lights == picture

  picture.set(4, 4, Color { ..black, blue: 1 })
  rig.wanted.push(picture)
  rig.exchange(times: 2)
  expect rig.packets[3..].map(packet => packet.encode().size - header_bytes) == [6, 0]

  rig.panel = Panel.new(side, side)
  rig.exchange(times: 4)
  expect rig.panel.lights == picture
}
