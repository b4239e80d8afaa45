// What the leader's commands do to the club.
part of club

// Returns the answer, if the instruction is a question.
pub fn Club.obey(edit self, instruction: Instruction) -> Text? fails Refusal {
  // A refusal changes nothing, and nor does a question.
  claim if fails or instruction is :list | :who(_, _) { identical(self, old self) }

  match instruction {
    :list => return @members.map(member => member.name).join(", ")
    :who(x, y) => return @name_on_top(x, y)
  }
}

fn Club.name_on_top(self, x: Int, y: Int) -> Text fails Refusal {
  if not @wall.area.has(x, y) { fail :off_the_wall(@wall.area) }
  @members[@wall.on_top(x, y) else return "nobody"].name
}
