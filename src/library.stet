// Ways to find and remove the library's rows. They don't check who is asking.
part of state

// ## Finding rows

pub fn State.treatment(self, id: Str) -> Treatment {
  @treatments.get(id) else fail calls.not_found("That treatment isn't in the library.")
}

// In order of name. An id that's repeated or unknown adds nothing.
pub fn State.treatment_names(self, ids: [Text]) -> List<Text> {
  claim every id in ids {
    if @treatments.row(id) is some(saved) { result.has(saved.name) }
  }

  claim every name in result {
    any id in ids { @treatments.row(id)?.name == name }
  }

  by_name = @treatments.all_by(it => it.name).to_list().filter(((id, _)) => ids.has(id))
  by_name.map(((_, treatment)) => treatment.name)
}

pub fn State.treatment_of(self, instruction: Instruction) -> Treatment {
  @treatments.get(instruction.treatment_id) else panic("an instruction has a treatment")
}

pub fn State.instruction(self, id: Str) -> Instruction {
  @instructions.get(id) else fail calls.not_found("That instruction has been deleted.")
}

pub fn State.instructions_of(self, treatment_id: Str) -> List<Instruction> {
  @instructions.all_with_key(it => it.treatment, treatment_id).values()
}

pub fn State.instruction_count(self, treatment_id: Str) -> Int {
  @instructions.count_by(it => it.treatment, treatment_id)
}

pub fn State.instructions_about(self, activity: Str) -> List<Instruction> {
  @instructions.all_with_key(it => it.activity, names.activity_key(activity)).values()
}

fn State.spelling_count(self, activity: Str) -> Int {
  Set.of(@instructions_about(activity).map(it => it.activity)).size
}

pub spec fn State.saved_instructions(self) -> [Instruction] {
  @instructions.entries().map(entry => entry.1)
}

pub fn State.all_instructions(self) -> List<Instruction> {
  claim identical(result[..], @saved_instructions())

  @instructions.all().values()
}

// The whole library, as if it were one visit.
pub fn State.as_one_visit(self) -> List<Placed> {
  claim every it: Placed {
    result.has(it) == (it.gap == 0 and @saved_instructions().has(it.written))
  }

  @all_instructions().map(it => it.at_this_visit())
}

// The same, in a list for each activity, in order of name.
pub fn State.instructions_by_activity(self) -> List<List<Placed>> {
  claim every it in @as_one_visit() {
    any related in result { is_group(related, @as_one_visit(), it.written.activity) }
  }

  advice.grouped(@as_one_visit()).sorted_by(related => names.key(related[0].written.activity))
}

// This includes the rulings that an edit has reopened.
pub fn State.all_rulings(self) -> Rulings {
  claim every pair: Pair { result.get(pair) == @rulings.row(pair)?.ruling }

  Map.of(@rulings.all().to_list(), ((pair, signed)) => (pair, signed.ruling))
}

fn State.rulings_on(self, instruction_id: Str) -> List<Ruling> {
  @rulings.all_with_key(it => it.instruction, instruction_id).map(row => row.value().ruling)
}

// Another instruction of the same treatment that this one contradicts.
pub fn State.contradicted_sibling(self, instruction: Instruction) -> Instruction? {
  siblings = @instructions_of(instruction.treatment_id)
  siblings.first_where(other => other.id != instruction.id and other.contradicts(instruction))
}

// ## Removing rows

pub fn State.remove_treatment(edit self, id: Str) {
  for instruction in @instructions_of(id) {
    invariant @has_no_new_rulings(old self)

    @remove_instruction(instruction.id)
  }

  @treatments.remove(id)
}

spec fn State.has_no_new_rulings(self, before: State) -> Bool {
  every pair: Pair {
    @rulings.row(pair) is none or identical(@rulings.row(pair), before.rulings.row(pair))
  }
}

pub fn State.remove_instruction(edit self, id: Str) {
  for pair in @rulings.all_with_key(it => it.instruction, id).keys() { @rulings.remove(pair) }
  @instructions.remove(id)
}
