// What the leader's commands do to the club.
part of club

// Returns the answer, if the instruction is a question.
pub fn Club.obey(edit self, instruction: Instruction) -> Text? fails Refusal {
  // A refusal changes nothing, and nor does a question.
  claim if fails or instruction is :list | :who(_, _) { identical(self, old self) }

  match instruction {
    :list => return @wall.stage.order.map(who => @as_listed(who)).join(", ")
    :who(x, y) => return @name_on_top(x, y)
    :add(name) => @add(name)
    :front(name) => @wall.arrange(:front(@named(name)))
    :back(name) => @wall.arrange(:back(@named(name)))
    :hide(name) => @wall.arrange(:hide(@named(name)))
    :unhide(name) => @wall.arrange(:unhide(@named(name)))
    :spotlight(name) => {
      who = @named(name)
      if @wall.stage.is_hidden(who) { fail :hidden(@members[who].name) }
      @wall.arrange(:spotlight(who))
    }
    :together => @wall.arrange(:together)
    :wipe(name) => @wipe(@named(name))
  }

  none
}

fn Club.add(edit self, name: Str) fails Refusal {
  if @find(name) is some(who) { fail :name_taken(@members[who].name) }
  @members.push(Member.new(name))
  @wall.add_child()
}

fn Club.wipe(edit self, who: Size) {
  require who < @members.size

  edit member = @members[who]
  member.drop_programs()
  member.first_unwiped = member.first_number
  member.turns_behind = 0
  @wall.wipe(who)
}

fn Club.named(self, name: Str) -> Size fails Refusal { @find(name) else fail :unknown_name(name) }

fn Club.as_listed(self, who: Size) -> Text {
  name = @members[who].name
  if @wall.stage.is_hidden(who) { return "{name} (hidden)" }
  if @wall.stage.spotlight == who { "{name} (spotlight)" } else { name }
}

fn Club.name_on_top(self, x: Int, y: Int) -> Text fails Refusal {
  if not @wall.area.has(x, y) { fail :off_the_wall(@wall.area) }
  @members[@wall.on_top(x, y) else return "nobody"].name
}
