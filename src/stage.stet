// How the leader has arranged the children's layers. A child keeps their number wherever their
// layer is, so nothing here can touch their drawing or their turn.

// The first is at the back, and the last in front.
pub type Stage { pub readonly order: List<Size> }
  // Each child has just one place.
  claim every who in @order { who < @order.size and @order.count_of(who) == 1 }
  claim every who in 0..@order.size { @order.has(who) }

pub type Change = front(Size) | back(Size)

pub fn Stage.new(children: Size) -> Stage {
  claim result.order.size == children and every at, who in result.order { who == at }

  Stage { order: List.filled_by(children, who => who) }
}

pub fn Stage.add_child(edit self) {
  claim @order == old @order + [old @order.size]

  @order.push(@order.size)
}

pub fn Stage.has_child_for(self, change: Change) -> Bool {
  match change {
    :front(who) | :back(who) => who < @order.size
  }
}

pub fn Stage.apply(edit self, change: Change) {
  require @has_child_for(change)
  claim @order.size == old @order.size

  // A move leaves the others in their order.
  claim @order == match change {
    :front(who) => (old @order).filter(other => other != who) + [who]
    :back(who) => [who] + (old @order).filter(other => other != who)
  }

  match change {
    :front(who) => @order = @order.filter(other => other != who) + [who]
    :back(who) => @order = [who] + @order.filter(other => other != who)
  }
}

// The children whose layers make the picture, from back to front.
pub fn Stage.in_sight(self) -> List<Size> { @order }
