// These tests run the real main on a simulated network and clock, beside two fake panels.
import net
import tasks
import server/scenarios { checkpoint, run_command, start_command, wait }
import ./packet { Packet }
import ./panel { Panel }
import ./sketch { sketch }

type FakePanel {
  panel: Panel = Panel.new(6, 2),
  is_on: Bool = true,
  replies_to_lose: Size = 0,
  packets: List<Packet> = [],
}

type FakePanels { all: List<FakePanel> = List.filled(2, FakePanel {}) }

shared port Panels = FakePanels { receive, lights, packets, switch, lose_replies }

fn FakePanels.receive(edit self, at: Size, bytes: List<u8>) -> List<u8>? {
  edit fake = @all[at]
  if not fake.is_on { return none }
  packet = Packet.decode(bytes) else panic("the worker sent something that isn't a packet")
  fake.packets.push(packet)
  reply = try fake.panel.receive(packet)
  if fake.replies_to_lose == 0 { return reply.encode() }
  fake.replies_to_lose -= 1
  none
}

fn FakePanels.lights(self) -> Text { @all.map(fake => sketch(fake.panel.lights)).join(" ") }

fn FakePanels.packets(self, at: Size) -> List<Packet> { @all[at].packets }

fn FakePanels.switch(edit self, at: Size, is_on: Bool) { @all[at] = FakePanel { is_on } }

fn FakePanels.lose_replies(edit self, at: Size, count: Size) { @all[at].replies_to_lose = count }

fn run_panels() {
  tasks.each_index(2, at => {
    port = net.Port.of(9001 + at) else panic("it's in range")
    socket = net.listen_udp("127.0.0.1", port) catch e { panic("{e}") }
    loop {
      var bytes = List<u8>()
      :ok(_, sender) = Udp.receive(socket, edit bytes, packet.max_packet_bytes) else return
      if Panels.receive(at, bytes) is some(reply) { _ = Udp.reply(socket, sender, reply) }
    }
  })
}

with scenarios, Panels = FakePanels {}

// The panels are one above the other, and make a wall of 6 by 4.
const arguments =
  "--panel 127.0.0.1:9001 --panel 127.0.0.1:9002 --columns 1 --panel-width 6 --panel-height 2"

fn with_worker(scene: fn()) {
  scenarios.run(main, autostart: false, beside: run_panels, () => {
    worker = start_command("{arguments} Mere Tāne Sam")
    wait(100ms)
    scene()
    worker.signal(:kill)
  })
}

test "a panel is painted at the start, and then only checked" {
  with_worker(() => {
    wait(2500ms)
    expect Panels.packets(each(0, 1)).map(packet => packet.brushes.size) == [1, 0, 0]
  })
}

test "a packet is sent again until it's acknowledged" {
  with_worker(() => {
    Panels.lose_replies(0, 2)
    wait(3s)
    [_, first, second, third, next] = Panels.packets(0)[..] else panic("expected five packets")
    expect first == second and second == third and next.builds_on == first.stamp
  })
}

test "the leader is told when a panel goes quiet, and it's repainted when it's back" {
  with_worker(() => {
    since = checkpoint()
    Panels.switch(1, false)
    wait(20s)
    Panels.switch(1, true)
    wait(2s)
    expect Panels.packets(1).count(packet => packet.shows) == 1
    expect since.log_lines().count(line => line.contains("panel 2 isn't answering")) == 1
    expect since.was_logged("panel 2 is answering again") and not since.was_logged("panel 1")
  })
}

test "a command line that can't make a wall is refused" {
  scenarios.run(main, autostart: false, () => {
    (wrong, complaint) = each(
      ("Mere", "--panel"),
      ("--panel a:1", "child"),
      ("--panel a:1 Mere mere", "a name of their own"),
      ("--panel a:1 --columns 2 Mere", "don't fill rows"),
      ("--panel a:1 --panel-width 256 Mere", "255"),
      ("--panel a:1 --turn 0 Mere", "--turn"),
    )

    result = run_command(wrong)
    expect result.exit_code == 2 and result.stderr.contains(complaint)
  })
}
