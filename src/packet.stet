// The datagrams between the worker and a panel. README.md describes their bytes.
//
// A panel remembers the stamp of the last packet that it drew, and draws a packet only if it builds
// on that one. So a repeated, late or out-of-order packet can't spoil a picture, and a panel that
// has restarted gives itself away by refusing the next one.
import cursor
import ./area { Area }
import ./brush { Brush }
import ./color

pub const max_packet_bytes = 512
pub const header_bytes = 17
pub const reply_bytes = 17

pub type Stamp = u64

pub const power_on_stamp: Stamp = 0

pub data Packet {
  builds_on: Stamp,
  stamp: Stamp,
  brushes: List<Brush>,
  shows: Bool,  // whether it completes a picture, which the panel then shows
}

// The panel has drawn the packet that it `answers` if the two stamps are the same.
pub data Reply { answers: Stamp, panel_stamp: Stamp }

pub spec fn Packet.fits(self, panel: Area) -> Bool {
  every brush in @brushes { panel.contains(brush.area()) }
}

// A packet's bytes, as README.md gives them.
spec fn Packet.bytes(self) -> [u8] {
  [if @shows { 'S' } else { 'D' }]
    + big_endian_bytes(Int(@builds_on), 8)
    + big_endian_bytes(Int(@stamp), 8)
    + bytes_of(@brushes)
}

spec fn bytes_of(brushes: [Brush]) -> [u8] { brushes.flat_map(each => each.bytes()) }

pub fn Packet.encode(self) -> List<u8> {
  claim result == @bytes()
  claim result.size == header_bytes + @brushes.sum(each => each.byte_count())

  var bytes: List<u8> = [if @shows { 'S' } else { 'D' }]
  bytes.put_be64(@builds_on)
  bytes.put_be64(@stamp)
  spec header = bytes
  for at, brush in @brushes {
    invariant bytes == header + bytes_of(@brushes[..at])

    brush.write(edit bytes)
  }

  bytes
}

pub fn Packet.decode(bytes: [u8]) -> Packet? {
  claim every packet: Packet {
    if bytes == packet.bytes() { result == packet }
  }

  kind = try bytes.first()
  if kind is not 'D' | 'S' { return none }
  (builds_on, stamp) = (try bytes.be64(1), try bytes.be64(9))

  var input = cursor.new(bytes[header_bytes..]), brushes = List<Brush>()
  while not input.is_at_end() {
    invariant every packet: Packet {
      if bytes == packet.bytes() {
        brushes.size <= packet.brushes.size
          and brushes == packet.brushes[..brushes.size]
          and input.rest == bytes_of(packet.brushes[brushes.size..])
      }
    }

    next = brush.read(edit input) catch _ { return none }
    brushes.push(try next)
  }

  Packet { builds_on, stamp, brushes, shows: kind == 'S' }
}

pub fn Reply.encode(self) -> List<u8> {
  concat(["A", @answers.be_bytes(), @panel_stamp.be_bytes()])
}

pub fn Reply.decode(bytes: [u8]) -> Reply? {
  if bytes.size != reply_bytes or bytes[0] != 'A' { return none }
  Reply { answers: try bytes.be64(1), panel_stamp: try bytes.be64(9) }
}

pub proof fn nothing_changes_on_the_way(packet: Packet, reply: Reply) {
  claim Packet.decode(packet.encode()) == packet
  claim Reply.decode(reply.encode()) == reply
}

test "packets and replies read back as they were written" (packet: Packet, reply: Reply) {
  expect Packet.decode(packet.encode()) == packet
  expect Reply.decode(reply.encode()) == reply
}

test "anything else is refused" {
  whole = Packet {
    builds_on: 1,
    stamp: 2,
    brushes: [:fill(0, 0, 1, 1, color.black)],
    shows: true,
  }.encode()

  expect Packet.decode(whole[..whole.size - 1]) is none
  expect Packet.decode(whole[..header_bytes - 1]) is none
  expect Reply.decode(whole[..reply_bytes]) is none
  expect Packet.decode(Reply { answers: 1, panel_stamp: 1 }.encode()) is none
}
