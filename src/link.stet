// What the worker knows of one panel, and the packet that it has to get through next.
//
// A panel has one packet on its way at a time. A picture is finished before the next is chosen, so
// however fast the wall changes, the panel keeps showing whole pictures with everyone's work in
// them.
import ./brush { Brush }
import ./color { Color }
import ./packet { Packet, Reply, Stamp, header_bytes, max_packet_bytes, power_on_stamp }
import ./plan { Picture, painted }

pub type Link {
  pub readonly unanswered: Deque<Packet> = Deque(),  // The first is on its way.
  pub readonly picture: Picture? = none,  // what the panel will have after those, if that's known
  pub readonly panel_stamp: Stamp = power_on_stamp,  // and its stamp then
  pub readonly next_stamp: Stamp,
}
  // Each packet builds on the one before, so a panel that draws the first will draw them all.
  claim every at in 1..@unanswered.size { @unanswered[at].builds_on == @unanswered[at - 1].stamp }
  claim if @unanswered.last() is some(last) { last.stamp == @panel_stamp }

// The color of a hidden light after all of the packets, if it was `before`.
pub spec fn delivered(packets: [Packet], before: Color, x: Int, y: Int) -> Color {
  first = packets.first() else return before
  delivered(packets[1..], painted(first.brushes, before, x, y), x, y)
}

// Stamps count up from `first_stamp`. Choose it at random, so that no packet is mistaken for one
// from an earlier run of the worker.
pub fn Link.new(first_stamp: Stamp) -> Link {
  require first_stamp != power_on_stamp

  Link { next_stamp: first_stamp }
}

pub fn Link.needs_repaint(self) -> Bool { @picture is none }

// Queues the packets that make the panel show `target`. There are none if it does already.
pub fn Link.aim_at(edit self, take target: Picture) {
  require @unanswered.is_empty()
  claim @picture == target

  // The packets give the target, from the last picture if that's known and otherwise from any.
  claim every y in 0..target.rows.size, x in 0..target.width, before: Color {
    if old @picture is none or (old @picture is some(current) and current.at(x, y) == before) {
      delivered(@unanswered.items(), before, x, y) == target.at(x, y)
    }
  }

  claim if old @picture is none { not @unanswered.is_empty() }

  // Each has a new stamp, and only the last one shows.
  claim @next_stamp == old @next_stamp + @unanswered.size
  claim (@unanswered.first()?.builds_on else @panel_stamp) == old @panel_stamp
  claim every at in 0..@unanswered.size {
    @unanswered[at].stamp == old @next_stamp + at
      and @unanswered[at].shows == (at == @unanswered.size - 1)
      and @unanswered[at].fits(target.area())
  }

  claim every packet in @unanswered { packet.encode().size <= max_packet_bytes }

  brushes = if @picture is some(current) {
    plan.update(current, target)
  } else {
    plan.repaint(target)
  }

  batches = into_batches(brushes)
  for at, batch in batches {
    invariant @unanswered.size == at and @next_stamp == old @next_stamp + at
    invariant every done in 0..at {
      @unanswered[done].stamp == old @next_stamp + done
        and @unanswered[done].shows == (done == batches.size - 1)
        and @unanswered[done].brushes == batches[done]
    }

    @queue(batch, shows: at == batches.size - 1)
  }

  prove every y in 0..target.rows.size, x in 0..target.width, before: Color {
    delivered(@unanswered.items(), before, x, y) == painted(brushes, before, x, y)
  } by {
    batches_add_up(@unanswered.items(), batches, before, x, y)
  }

  @picture = target
}

proof fn batches_add_up(packets: [Packet], batches: [List<Brush>], before: Color, x: Int, y: Int) {
  require packets.size == batches.size
  require every at in 0..packets.size { packets[at].brushes == batches[at] }
  claim delivered(packets, before, x, y) == painted(batches.flat_map(batch => batch), before, x, y)

  if packets.size > 0 {
    batches_add_up(packets[1..], batches[1..], painted(batches[0], before, x, y), x, y)
    plan.painted_in_two_parts(batches[0], batches[1..].flat_map(batch => batch), before, x, y)
  }
}

// Queues an empty packet, which a panel that has restarted will refuse.
pub fn Link.check(edit self) {
  claim @picture == old @picture and @next_stamp == old @next_stamp + 1
  claim @unanswered.items()
    == old @unanswered.items()
      + [Packet { builds_on: old @panel_stamp, stamp: old @next_stamp, brushes: [], shows: false }]

  @queue([], shows: false)
}

fn Link.queue(edit self, take brushes: List<Brush>, shows: Bool) {
  @unanswered.push_back(Packet { builds_on: @panel_stamp, stamp: @next_stamp, brushes, shows })
  @panel_stamp = @next_stamp
  @next_stamp += 1
}

pub type Answer = drawn | refused

// Returns none for a reply to some earlier packet, which says nothing about the panel now.
pub fn Link.hear(edit self, reply: Reply) -> Answer? {
  claim @next_stamp == old @next_stamp
  claim (result is none) == ((old @unanswered).first()?.stamp != reply.answers)
  claim match result {
    none => self == old self
    some(:drawn) => reply.panel_stamp == reply.answers
      and @unanswered.items() == (old @unanswered).items()[1..]
      and @picture == old @picture
      and @panel_stamp == old @panel_stamp
    some(:refused) => reply.panel_stamp != reply.answers
      and @unanswered.is_empty()
      and @picture is none
      and @panel_stamp == reply.panel_stamp
  }

  if @unanswered.first()?.stamp != reply.answers { return none }
  if reply.panel_stamp == reply.answers {
    _ = @unanswered.pop_front()
    return :drawn
  }

  @unanswered.clear()
  @picture = none
  @panel_stamp = reply.panel_stamp
  :refused
}

// Splits the brushes into as few packets' worth as will keep them in order.
fn into_batches(brushes: [Brush]) -> List<List<Brush>> {
  claim result.flat_map(batch => batch) == brushes
  claim result.all(
    batch => header_bytes + batch.sum(brush => brush.byte_count()) <= max_packet_bytes
  )

  var batches = List<List<Brush>>(), open = List<Brush>(), size = header_bytes
  for brush in brushes {
    invariant size == header_bytes + open.sum(each => each.byte_count())
      and size <= max_packet_bytes

    if size + brush.byte_count() > max_packet_bytes {
      batches.push(replace(edit open, []))
      size = header_bytes
    }

    size += brush.byte_count()
    open.push(brush)
  }

  if not open.is_empty() { batches.push(open) }
  batches
}
