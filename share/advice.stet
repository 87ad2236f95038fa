// What a dentist tells a patient after a treatment.
import json { Json }
import ./names
import ./spans { Span }

pub table Stance | label: Str {
  do             | "Do"
  avoid          | "Avoid"
}

pub type Activity = Text where names.is_valid(it), "Name the activity, in up to 60 characters."
pub type Note = Text where it.char_count() <= 300, "Keep it to 300 characters."

// `revision` goes up with each edit, so an instruction that's changed back is still a new one.
pub data Instruction {
  key id: Text,
  treatment_id: Text,
  activity: Activity,
  stance: Stance,
  span: Span,
  note: Note = "",
  revision: Int = 1,
}

// Whoever may see an instruction may see all of it.
pub Instruction is Json

pub fn Instruction.is_about(self, activity: Str) -> Bool {
  names.is_same_activity(@activity, activity)
}

pub fn Instruction.contradicts(self, other: Instruction) -> Bool {
  claim result
    == (names.is_same_activity(@activity, other.activity)
      and @stance != other.stance
      and any minute: Int { @span.has(minute) and other.span.has(minute) })

  @stance != other.stance and @span.overlaps(other.span) and @is_about(other.activity)
}

// Instructions grouped by activity. Working out a name's key is slow, so code that would compare
// every pair looks in here. Groups and their members are in the order in which they were given.
pub type ByActivity { groups: Map<Text, List<Instruction>> }

pub fn ByActivity.new(all: [Instruction]) -> ByActivity {
  claim every key: Text {
    every it: Instruction {
      is_filed(result.groups, key, it) == (all.has(it) and names.activity_key(it.activity) == key)
    }
  }

  claim every key: Text { first_filed(result.groups, key) == first_with_key(all, key) }

  var groups = Map<Text, List<Instruction>>()
  for done, instruction in all {
    invariant every key: Text { first_filed(groups, key) == first_with_key(all[..done], key) }
    invariant every key: Text {
      every it: Instruction {
        is_filed(groups, key, it)
          == (all[..done].has(it) and names.activity_key(it.activity) == key)
      }
    }

    groups.get_or_insert(names.activity_key(instruction.activity), []).push(instruction)
  }

  ByActivity { groups }
}

pub fn ByActivity.about(self, activity: Str) -> [Instruction] {
  from self

  claim every it: Instruction {
    result.has(it) == is_filed(@groups, names.activity_key(activity), it)
  }

  claim result.first() == first_filed(@groups, names.activity_key(activity))

  @groups.get(names.activity_key(activity)) else []
}

pub fn ByActivity.all(self) -> List<List<Instruction>> { @groups.values() }

// A list for each activity.
pub fn grouped(all: [Instruction]) -> List<List<Instruction>> {
  claim every it in all {
    any related in result { is_group(related, all, it.activity) }
  }

  by_activity = ByActivity(all)
  prove every it in all {
    is_filed(by_activity.groups, names.activity_key(it.activity), it)
  }

  by_activity.all()
}

spec fn is_filed(groups: Map<Text, List<Instruction>>, key: Str, it: Instruction) -> Bool {
  groups.get(key) is some(group) and group.has(it)
}

spec fn first_filed(groups: Map<Text, List<Instruction>>, key: Str) -> Instruction? {
  (try groups.get(key)).first()
}

pub spec fn first_with_key(all: [Instruction], key: Str) -> Instruction? {
  all.first_where(it => names.activity_key(it.activity) == key)
}

// `related` has just those of `all` that are about the activity.
pub spec fn is_group(related: [Instruction], all: [Instruction], activity: Str) -> Bool {
  every it: Instruction { related.has(it) == (all.has(it) and it.is_about(activity)) }
}
