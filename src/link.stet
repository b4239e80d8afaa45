// What the worker knows of one panel, and the packet that it has to get through next.
//
// A panel has one packet on its way at a time. A picture is finished before the next is chosen, so
// however fast the wall changes, the panel keeps showing whole pictures with everyone's work in
// them.
import ./brush { Brush }
import ./packet { Packet, Reply, Stamp, header_bytes, max_packet_bytes, power_on_stamp }
import ./plan { Picture }

pub type Link {
  pub readonly unanswered: Deque<Packet> = Deque(),  // The first is on its way.
  picture: Picture? = none,  // what the panel will have after those, if that's known
  panel_stamp: Stamp = power_on_stamp,  // and its stamp then
  next_stamp: Stamp,
}

// Stamps count up from `first_stamp`. Choose it at random, so that no packet is mistaken for one
// from an earlier run of the worker.
pub fn Link.new(first_stamp: Stamp) -> Link {
  require first_stamp != power_on_stamp

  Link { next_stamp: first_stamp }
}

pub fn Link.needs_repaint(self) -> Bool { @picture is none }

// Queues the packets that make the panel show `target`. There are none if it does already.
pub fn Link.aim_at(edit self, take target: Picture) {
  require @unanswered.is_empty()

  brushes = if @picture is some(current) {
    plan.update(current, target)
  } else {
    plan.repaint(target)
  }

  batches = into_batches(brushes)
  for at, batch in batches { @queue(batch, shows: at == batches.size - 1) }
  @picture = target
}

// Queues an empty packet, which a panel that has restarted will refuse.
pub fn Link.check(edit self) { @queue([], shows: false) }

fn Link.queue(edit self, take brushes: List<Brush>, shows: Bool) {
  @unanswered.push_back(Packet { builds_on: @panel_stamp, stamp: @next_stamp, brushes, shows })
  @panel_stamp = @next_stamp
  @next_stamp += 1
}

pub type Answer = drawn | refused

// Returns none for a reply to some earlier packet, which says nothing about the panel now.
pub fn Link.hear(edit self, reply: Reply) -> Answer? {
  if @unanswered.first()?.stamp != reply.answers { return none }
  if reply.panel_stamp == reply.answers {
    _ = @unanswered.pop_front()
    return :drawn
  }

  @unanswered.clear()
  @picture = none
  @panel_stamp = reply.panel_stamp
  :refused
}

// Splits the brushes into as few packets' worth as will keep them in order.
fn into_batches(brushes: [Brush]) -> List<List<Brush>> {
  claim result.flat_map(batch => batch) == brushes
  claim result.all(
    batch => header_bytes + batch.sum(brush => brush.byte_count()) <= max_packet_bytes
  )

  var batches = List<List<Brush>>(), open = List<Brush>(), size = header_bytes
  for brush in brushes {
    invariant size == header_bytes + open.sum(each => each.byte_count())
      and size <= max_packet_bytes

    if size + brush.byte_count() > max_packet_bytes {
      batches.push(replace(edit open, []))
      size = header_bytes
    }

    size += brush.byte_count()
    open.push(brush)
  }

  if not open.is_empty() { batches.push(open) }
  batches
}
