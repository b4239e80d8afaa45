// How the leader has arranged the children's layers. A child keeps their number wherever their
// layer is, so nothing here can touch their drawing or their turn.

pub type Stage {
  pub readonly order: List<Size>,     // The first is at the back, and the last in front.
  pub readonly switches: List<Size>,  // how often each child has been hidden or put back
  pub readonly spotlight: Size? = none,
}
  // Each child has just one place.
  claim every who in @order { who < @order.size and @order.count_of(who) == 1 }
  claim every who in 0..@order.size { @order.has(who) }
  claim @switches.size == @order.size

  // A hidden child is never in the spotlight.
  claim if @spotlight is some(who) { who < @switches.size and not is_hidden_after(@switches[who]) }

pub type Change = front(Size) | back(Size) | hide(Size) | unhide(Size) | spotlight(Size) | together

// Everyone starts out in sight, so the first switch hides them, and the second puts them back.
pub fn is_hidden_after(switches: Size) -> Bool { switches % 2 == 1 }

pub fn Stage.new(children: Size) -> Stage {
  claim result.order.size == children and result.spotlight is none
  claim every at, who in result.order { who == at and not result.is_hidden(who) }

  Stage { order: List.filled_by(children, who => who), switches: List.filled(children, 0) }
}

pub fn Stage.is_hidden(self, who: Size) -> Bool { is_hidden_after(@switches[who]) }

pub fn Stage.add_child(edit self) {
  claim @order == old @order + [old @order.size] and @spotlight == old @spotlight
  claim @switches == old @switches + [0]

  @order.push(@order.size)
  @switches.push(0)
}

pub fn Stage.allows(self, change: Change) -> Bool {
  match change {
    :front(who) | :back(who) | :hide(who) | :unhide(who) => who < @order.size
    :spotlight(who) => who < @order.size and not @is_hidden(who)
    :together => true
  }
}

pub fn Stage.apply(edit self, change: Change) {
  require @allows(change)
  claim @order.size == old @order.size and is_changed_by(change, old self, self)

  match change {
    :front(who) => @order = all_but(who, @order) + [who]
    :back(who) => @order = [who] + all_but(who, @order)
    :hide(who) => {
      if @spotlight == who { @spotlight = none }
      if not @is_hidden(who) { @switches[who] += 1 }
    }
    :unhide(who) => if @is_hidden(who) { @switches[who] += 1 }
    :spotlight(who) => @spotlight = who
    :together => @spotlight = none
  }
}

fn all_but(who: Size, order: [Size]) -> List<Size> {
  claim result == order.filter(other => other != who)
  claim result.size == order.size - order.count_of(who)
  claim every other: Size {
    result.count_of(other) == if other == who { 0 } else { order.count_of(other) }
  }

  order.filter(other => other != who)
}

// Whether the change has been made, and no other.
pub spec fn is_changed_by(change: Change, before: Stage, after: Stage) -> Bool {
  order = match change {
    :front(who) => before.order.filter(other => other != who) + [who]
    :back(who) => [who] + before.order.filter(other => other != who)
    else => before.order
  }

  spotlight = match change {
    :spotlight(who) => some(who)
    :together => none
    :hide(who) if before.spotlight == who => none
    else => before.spotlight
  }

  after.order == order
    and after.spotlight == spotlight
    and after.switches.size == before.switches.size
    and every who: Size {
      if who < before.switches.size {
        opposite: Change = if before.is_hidden(who) { :unhide(who) } else { :hide(who) }
        after.switches[who] == before.switches[who] + if change == opposite { 1 } else { 0 }
      }
    }
}

// The children whose layers make the picture, from back to front.
pub fn Stage.in_sight(self) -> List<Size> {
  claim every who in result { who < @order.size }
  claim every who in 0..@order.size {
    result.has(who) == (not @is_hidden(who) and (@spotlight is none or @spotlight == who))
  }

  claim if @spotlight is some(who) {
    result == [who]
  } else {
    result == @order.filter(who => not @is_hidden(who))
  }

  if @spotlight is some(who) { [who] } else { @order.filter(who => not @is_hidden(who)) }
}
