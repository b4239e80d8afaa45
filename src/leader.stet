// What the leader's commands do to the club.
part of club

// Returns the answer, if the instruction is a question.
pub fn Club.obey(edit self, instruction: Instruction) -> Text? fails Refusal {
  // A refusal changes nothing, and nor does a question.
  claim if fails or instruction is :list | :who(_, _) { identical(self, old self) }
  claim succeeds == can_obey(old self, instruction)

  // Nobody's layer, lines, savings, seat or notices change, unless they're the one who is wiped.
  claim every who in 0..old @members.size {
    if instruction is :wipe(name) and (old self).find(name) == who {
      is_wiped_clean(who, old self, self)
    } else {
      is_untouched(who, old self, self)
    }
  }

  // The layers are rearranged as the leader asked, and in no other way.
  claim if succeeds {
    if change_for(old self, instruction) is some(change) {
      is_changed_by(change, old @wall.stage, @wall.stage)
    } else if instruction is :add(name) {
      has_added(name, old self, self)
    } else {
      @wall.stage == old @wall.stage
    }
  }

  match instruction {
    :list => return @wall.stage.order.map(who => @as_listed(who)).join(", ")
    :who(x, y) => return @name_on_top(x, y)
    :add(name) => @add_child(name)
    :front(name) => @wall.arrange(:front(@named(name)))
    :back(name) => @wall.arrange(:back(@named(name)))
    :hide(name) => @wall.arrange(:hide(@named(name)))
    :unhide(name) => @wall.arrange(:unhide(@named(name)))
    :spotlight(name) => {
      who = @named(name)
      if @wall.stage.is_hidden(who) { fail :hidden(@members[who].name) }
      @wall.arrange(:spotlight(who))
    }
    :together => @wall.arrange(:together)
    :wipe(name) => @wipe(@named(name))
  }

  none
}

spec fn can_obey(club: Club, instruction: Instruction) -> Bool {
  match instruction {
    :list | :together => true
    :who(x, y) => club.wall.area.has(x, y)
    :add(name) => club.find(name) is none
    :spotlight(name) => club.find(name) is some(who) and not club.wall.stage.is_hidden(who)
    :front(name) | :back(name) | :hide(name) | :unhide(name) | :wipe(name) =>
      club.find(name) is not none
  }
}

spec fn change_for(club: Club, instruction: Instruction) -> Change? {
  match instruction {
    :front(name) => :front(try club.find(name))
    :back(name) => :back(try club.find(name))
    :hide(name) => :hide(try club.find(name))
    :unhide(name) => :unhide(try club.find(name))
    :spotlight(name) => :spotlight(try club.find(name))
    :together => :together
    :list | :who(_, _) | :add(_) | :wipe(_) => none
  }
}

// Whether there's one more child, who is at the front, isn't hidden and has drawn nothing.
spec fn has_added(name: Str, before: Club, after: Club) -> Bool {
  who = before.members.size
  after.members.size == who + 1
    and after.members[who].name_key == name_key(name)
    and is_fresh(after.members[who], after.wall.children[who])
    and after.wall.stage.order == before.wall.stage.order + [who]
    and after.wall.stage.switches == before.wall.stage.switches + [0]
    and after.wall.stage.spotlight == before.wall.stage.spotlight
}

// Whether nothing of the child's is left, and every program that they've started is cut off.
spec fn is_wiped_clean(who: Int, before: Club, after: Club) -> Bool {
  before.members.get(who) is some(earlier)
    and after.members.get(who) is some(member)
    and is_fresh(member, after.wall.children[who])
    and member.first_unwiped == earlier.first_number + earlier.programs.size
    and member.first_number == member.first_unwiped
}

// A layer is always what the jobs in `done` give, so with none it's empty, and so is its draft.
spec fn is_fresh(member: Member, child: Child) -> Bool {
  member.programs.is_empty()
    and child.done.is_empty()
    and child.waiting.is_empty()
    and child.turns_behind == 0
}

fn Club.add_child(edit self, name: ChildName) fails Refusal {
  if @find(name) is some(who) { fail :name_taken(@members[who].name) }
  @members.push(Member.new(name))
  @wall.add_child()
}

fn Club.wipe(edit self, who: Size) {
  require who < @members.size

  edit member = @members[who]
  member.drop_programs()
  member.first_unwiped = member.first_number
  member.program_turns_behind = 0
  @wall.wipe(who)
}

fn Club.named(self, name: Str) -> Size fails Refusal { @find(name) else fail :unknown_name(name) }

fn Club.as_listed(self, who: Size) -> Text {
  name = @members[who].name
  if @wall.stage.is_hidden(who) { return "{name} (hidden)" }
  if @wall.stage.spotlight == who { "{name} (spotlight)" } else { name }
}

fn Club.name_on_top(self, x: Int, y: Int) -> Text fails Refusal {
  if not @wall.area.has(x, y) { fail :off_the_wall(@wall.area) }
  @members[@wall.on_top(x, y) else return "nobody"].name
}
