// Panels on the simulated network, which a scene can look at, slow down or switch off.
import codec
import net
import tasks
import /src/packet { Packet, Reply, Stamp }
import /src/panel { Panel }
import /src/sketch { sketch }

const first_port = 9001

type FakePanel {
  panel: Panel,
  is_on: Bool = true,
  replies_to_lose: Size = 0,
  delay: Duration = 0s,
  refuses_all: Bool = false,
  last_sender: net.Peer? = none,
  cut_off: List<net.Peer> = [],  // sockets that no longer lead to this panel
  packets: List<Packet> = [],
}

pub type FakePanels {
  all: List<FakePanel> = [],  // in reading order
  columns: Size = 1,
  by_stamp: Map<(Size, Stamp), Packet> = Map(),  // every packet that each panel has had
}

pub shared port Panels = FakePanels {
  install,
  count,
  receive,
  rows,
  color_at,
  packets,
  switch,
  lose_replies,
  slow_down,
  delay,
  refuse_all,
  move,
}

pub fn FakePanels.new() -> FakePanels { FakePanels {} }

fn FakePanels.install(edit self, columns: Size, rows: Size, width: Size, height: Size) {
  @all = List.filled(columns * rows, FakePanel { panel: Panel.new(width, height) })
  @columns = columns
}

fn FakePanels.count(self) -> Size { @all.size }

fn FakePanels.receive(edit self, at: Size, sender: net.Peer, bytes: List<u8>) -> List<u8>? {
  edit fake = @all[at]
  if not fake.is_on or fake.cut_off.has(sender) { return none }
  fake.last_sender = sender
  packet = Packet.decode(bytes) else panic("the worker sent something that isn't a packet")
  fake.packets.push(packet)

  // The proof in delivery.stet assumes this.
  if @by_stamp.get_or_insert((at, packet.stamp), packet) != packet { panic("a stamp was reused") }

  if fake.refuses_all {
    return Reply { answers: packet.stamp, panel_stamp: 0 }.encode()
  }

  reply = try fake.panel.receive(packet)
  if fake.replies_to_lose == 0 { return reply.encode() }
  fake.replies_to_lose -= 1
  none
}

// The rows of the whole wall, with a letter for each light.
fn FakePanels.rows(self) -> List<Text> {
  var rows = List<Text>()
  for side_by_side in @all.chunks(@columns) {
    sketches = side_by_side.map(fake => sketch(fake.panel.lights))
    parts = sketches.map(each => each.words().list())
    for y in 0..parts[0].size { rows.push(parts.map(part => part[y]).join("")) }
  }

  rows
}

// One panel's own light, as in "ff8000".
fn FakePanels.color_at(self, at: Size, x: Size, y: Size) -> Text {
  light = @all[at].panel.lights.at(x, y)
  codec.hex([light.red, light.green, light.blue])
}

fn FakePanels.packets(self, at: Size) -> List<Packet> { @all[at].packets }

// Either way, it loses its picture.
fn FakePanels.switch(edit self, at: Size, is_on: Bool) {
  lights = @all[at].panel.lights
  @all[at] = FakePanel { panel: Panel.new(lights.width, lights.rows.size), is_on }
}

fn FakePanels.lose_replies(edit self, at: Size, count: Size) { @all[at].replies_to_lose = count }

fn FakePanels.slow_down(edit self, at: Size, delay: Duration) { @all[at].delay = delay }

fn FakePanels.delay(self, at: Size) -> Duration { @all[at].delay }

fn FakePanels.refuse_all(edit self, at: Size) { @all[at].refuses_all = true }

// Only a new socket reaches it after this, as if its name stood for another address.
fn FakePanels.move(edit self, at: Size) {
  edit fake = @all[at]
  fake.cut_off.push(fake.last_sender else panic("it has been painted"))
}

pub fn address_of(at: Size) -> Text { "127.0.0.1:{first_port + at}" }

pub fn run_panels() {
  tasks.each_index(Panels.count(), at => {
    port = net.Port.of(first_port + at) else panic("it's in range")
    socket = net.listen_udp("127.0.0.1", port) catch e { panic("{e}") }
    loop {
      var bytes = List<u8>()
      :ok(_, sender) = Udp.receive(socket, edit bytes, packet.max_packet_bytes) else return
      if Panels.delay(at) > 0s { _ = tasks.sleep(Panels.delay(at)) }
      if Panels.receive(at, sender, bytes) is some(reply) { _ = Udp.reply(socket, sender, reply) }
    }
  })
}
