// The proof of the main promise: a panel shows only whole pictures, and ends with the last one.
//
// The worker doesn't run this module. It joins the real Link to the real Panel, with a method for
// each thing that can happen to them. They can be called in any order, so a packet or a reply may
// be lost, repeated or late.
import ./color { Color }
import ./link { Link, delivered }
import ./packet { Packet, Reply, Stamp, power_on_stamp }
import ./panel { Panel }
import ./plan { Picture, painted }

// A packet, the picture that it's part of, and the packets that finish that picture.
spec data Sent { packet: Packet, goal: Picture, rest: [Packet] }

pub type Delivery {
  pub readonly link: Link,
  pub readonly panel: Panel,
  first_stamp: Stamp,
  wanted: ProofOnly<List<Picture>> = proof_only([]),  // every picture that the link was aimed at
  sent: ProofOnly<List<Sent>> = proof_only([]),       // every packet that it has queued, by stamp
}
  claim power_on_stamp < @first_stamp and @link.next_stamp == @first_stamp + @sent.size
  claim every at, each in @sent {
    each.packet.stamp == @first_stamp + at
      and each.packet.fits(@panel.lights.area())
      and each.goal.area() == @panel.lights.area()
      and @wanted.has(each.goal)
  }

  // Each packet keeps a panel on its way to the goal, whenever it's drawn.
  claim every at, each in @sent {
    is_repaint(each) or (at > 0 and carries_on(@sent[at - 1], each))
  }

  // So a panel's stamp tells how far it has got.
  claim if @sent.get(@panel.stamp - @first_stamp) is some(latest) { has_drawn(@panel, latest) }

  // What the link believes is true of a panel that has its last stamp.
  claim every packet in @link.unanswered { was_sent(packet, @sent, @first_stamp) }
  claim if @link.picture is some(picture) {
    @sent.last() is some(last)
      and last.packet.stamp == @link.panel_stamp
      and last.rest.is_empty()
      and last.goal == picture
  }

spec fn was_sent(packet: Packet, sent: [Sent], first_stamp: Int) -> Bool {
  sent.get(packet.stamp - first_stamp) is some(each) and each.packet == packet
}

// Whether a hidden light of this color, just after the packet, will end up right.
spec fn is_on_course(sent: Sent, color: Color, x: Int, y: Int) -> Bool {
  sent.goal.rows.get(y)?.get(x) == delivered(sent.rest, color, x, y)
}

spec fn is_repaint(sent: Sent) -> Bool {
  sent.packet.shows == sent.rest.is_empty()
    and every y in 0..sent.goal.rows.size, x in 0..sent.goal.width, before: Color {
      is_on_course(sent, painted(sent.packet.brushes, before, x, y), x, y)
    }
}

spec fn carries_on(previous: Sent, sent: Sent) -> Bool {
  is_check = not sent.packet.shows and previous.rest.is_empty() and sent.goal == previous.goal
  sent.packet.builds_on == previous.packet.stamp
    and (sent.packet.shows == sent.rest.is_empty() or is_check)
    and every y in 0..sent.goal.rows.size, x in 0..sent.goal.width, before: Color {
      if is_on_course(previous, before, x, y) {
        is_on_course(sent, painted(sent.packet.brushes, before, x, y), x, y)
      }
    }
}

spec fn has_drawn(panel: Panel, sent: Sent) -> Bool {
  (not sent.rest.is_empty() or panel.lights == sent.goal)
    and every y in 0..panel.hidden.rows.size, x in 0..panel.hidden.width {
      is_on_course(sent, panel.hidden.at(x, y), x, y)
    }
}

// The worker starts or restarts, and the panel may have anything on it.
pub fn Delivery.new(first_stamp: Stamp, take panel: Panel) -> Delivery {
  require first_stamp != power_on_stamp

  Delivery { link: Link.new(first_stamp), panel, first_stamp }
}

// The panel restarts, or draws another worker's packet. It may then have anything on it.
pub fn Delivery.upset(edit self, take panel: Panel) {
  require panel.lights.area() == @panel.lights.area()
  require not (@first_stamp <= panel.stamp < @link.next_stamp)

  @panel = panel
}

pub fn Delivery.aim_at(edit self, target: Picture) {
  require @link.unanswered.is_empty() and target.area() == @panel.lights.area()
  claim @wanted == old @wanted + [target]

  next_stamp = @link.next_stamp
  @link.aim_at(target)
  assume_stamps_differ(@panel, next_stamp, @link.next_stamp)
  spec packets = @link.unanswered.items()
  spec added = toward(target, packets)
  spec all = @sent + added
  prove every at in 0..added.size { added[at].packet == @link.unanswered[at] }
  prove every at in 0..added.size { added[at].packet.stamp == @first_stamp + @sent.size + at }
  prove every at in 0..added.size { added[at].packet.fits(@panel.lights.area()) }

  // The first packet is a repaint, or goes on from the picture that the link believed in.
  prove if added.size > 0 {
    is_repaint(added[0]) or (@sent.size > 0 and carries_on(@sent[@sent.size - 1], added[0]))
  }

  @wanted = proof_only(@wanted + [target])
  @sent = proof_only(all)
}

// The records of one picture's packets.
spec fn toward(goal: Picture, packets: [Packet]) -> [Sent] {
  claim result.size == packets.size
  claim every at, each in result {
    each.packet == packets[at] and each.goal == goal and each.rest == packets[at + 1..]
  }

  range_list(0, packets.size).map(at => Sent { packet: packets[at], goal, rest: packets[at + 1..] })
}

pub fn Delivery.check(edit self) {
  require @link.unanswered.is_empty() and not @link.needs_repaint()

  next_stamp = @link.next_stamp
  @link.check()
  assume_stamps_differ(@panel, next_stamp, @link.next_stamp)
  @sent = proof_only(@sent + [Sent { ..@sent[@sent.size - 1], packet: @link.unanswered[0] }])
}

// The proof leaves out a panel that already has one of the new stamps, from another worker. Each
// worker's first stamp is one of 2^62, at random.
fn assume_stamps_differ(panel: Panel, from: Stamp, to: Stamp) {
  if from <= panel.stamp < to { panic("two workers chose the same stamp") }
}

// Any packet that the link has ever queued reaches the panel.
pub fn Delivery.receive(edit self, packet: Packet) -> Reply? {
  proved require was_sent(packet, @sent, @first_stamp)

  // The lights change only to the whole of a picture that the worker wanted.
  claim @panel.lights == old @panel.lights or @wanted.has(@panel.lights)

  @panel.receive(packet)
}

// Any reply at all reaches the link, even one that the panel never sent.
pub fn Delivery.hear(edit self, reply: Reply) { _ = @link.hear(reply) }

// Whatever has gone wrong so far, the panel shows the target once packets get through again.
pub fn Delivery.settle(edit self, target: Picture) {
  require target.area() == @panel.lights.area()
  claim @panel.lights == target
  claim terminates

  @deliver_all()
  @refresh(target)  // The panel may refuse this one.
  @refresh(target)
}

// One pass of a painter's work, when nothing is lost.
fn Delivery.refresh(edit self, target: Picture) {
  proved require @link.unanswered.is_empty() and target.area() == @panel.lights.area()
  claim @link.unanswered.is_empty()
    and @is_in_step()
    and @panel.lights.area() == old @panel.lights.area()
  claim if old @is_in_step() { @panel.lights == target }

  @aim_at(target)
  if @link.unanswered.is_empty() { @check() }
  @deliver_all()
}

fn Delivery.deliver_all(edit self) {
  claim @link.unanswered.is_empty() and @panel.lights.area() == old @panel.lights.area()
  claim old @link.unanswered.is_empty() or @is_in_step()
  claim if old @is_in_step() { @is_in_step() and @link.picture == old @link.picture }

  while not @link.unanswered.is_empty() {
    decreases @link.unanswered.size
    invariant @is_in_step() or self == old self

    packet = copy @link.unanswered[0]
    if @receive(packet) is some(reply) { @hear(reply) }
  }
}

// Whether the panel will draw the link's next packet.
spec fn Delivery.is_in_step(self) -> Bool {
  @panel.stamp == (@link.unanswered.first()?.builds_on else @link.panel_stamp)
}
