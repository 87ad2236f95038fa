// What a dentist tells a patient after a treatment.
import json { Json }
import ./names
import ./spans { Span }
import ./visits { Gap }

pub table Stance | label: Str {
  do             | "Do"
  avoid          | "Avoid"
}

pub type Activity = Text where names.is_valid(it), "Name the activity, in up to 60 characters."
pub type Note = Text where it.char_count() <= 300, "Keep it to 300 characters."

// `revision` goes up with each edit, so an instruction that's changed back is still a new one.
pub data Instruction {
  key id: Text,
  treatment_id: Text,
  activity: Activity,
  stance: Stance,
  span: Span,
  note: Note = "",
  revision: Int = 1,
}

// Whoever may see an instruction may see all of it.
pub Instruction is Json

pub fn Instruction.is_about(self, activity: Str) -> Bool {
  names.is_same_activity(@activity, activity)
}

pub fn Instruction.contradicts(self, other: Instruction) -> Bool {
  claim result
    == (names.is_same_activity(@activity, other.activity)
      and @stance != other.stance
      and any minute: Int { @span.has(minute) and other.span.has(minute) })

  @stance != other.stance and @span.overlaps(other.span) and @is_about(other.activity)
}

// An instruction as one visit puts it on a sheet. `span` is what's left of its time, counted from
// the sheet's start, which is `gap` minutes after that visit finished.
pub data Placed { written: Instruction, gap: Gap, span: Span }
  where span.from == max(0, written.span.from - gap) and span.until == written.span.until - gap

// This is none if the instruction has ended.
pub fn Instruction.after(self, gap: Gap) -> Placed? {
  claim if result is some(placed) { placed.written == self and placed.gap == gap }
  claim every minute: Int {
    (result is some(placed) and placed.span.has(minute))
      == (minute >= 0 and @span.from <= gap + minute < @span.until)
  }

  if @span.until <= gap { return none }
  span = Span { from: max(0, @span.from - gap), until: @span.until - gap }
  Placed { written: self, gap, span }
}

pub fn Instruction.at_this_visit(self) -> Placed { Placed { written: self, gap: 0, span: @span } }

pub fn Placed.is_about(self, activity: Str) -> Bool { @written.is_about(activity) }

pub fn Placed.contradicts(self, other: Placed) -> Bool {
  claim result
    == (names.is_same_activity(@written.activity, other.written.activity)
      and @written.stance != other.written.stance
      and any minute: Int { @span.has(minute) and other.span.has(minute) })

  @written.stance != other.written.stance
    and @span.overlaps(other.span)
    and @is_about(other.written.activity)
}

// Instructions grouped by activity. Working out a name's key is slow, so code that would compare
// every pair looks in here. Groups and their members are in the order in which they were given.
pub type ByActivity { groups: Map<Text, List<Placed>> }

pub fn ByActivity.new(all: [Placed]) -> ByActivity {
  claim every key: Text {
    every it: Placed {
      is_filed(result.groups, key, it)
        == (all.has(it) and names.activity_key(it.written.activity) == key)
    }
  }

  claim every key: Text { first_filed(result.groups, key) == first_with_key(all, key) }

  var groups = Map<Text, List<Placed>>()
  for done, instruction in all {
    invariant every key: Text { first_filed(groups, key) == first_with_key(all[..done], key) }
    invariant every key: Text {
      every it: Placed {
        is_filed(groups, key, it)
          == (all[..done].has(it) and names.activity_key(it.written.activity) == key)
      }
    }

    groups.get_or_insert(names.activity_key(instruction.written.activity), []).push(instruction)
  }

  ByActivity { groups }
}

pub fn ByActivity.about(self, activity: Str) -> [Placed] {
  from self

  claim every it: Placed {
    result.has(it) == is_filed(@groups, names.activity_key(activity), it)
  }

  claim result.first() == first_filed(@groups, names.activity_key(activity))

  @groups.get(names.activity_key(activity)) else []
}

pub fn ByActivity.all(self) -> List<List<Placed>> { @groups.values() }

// A list for each activity.
pub fn grouped(all: [Placed]) -> List<List<Placed>> {
  claim every it in all {
    any related in result { is_group(related, all, it.written.activity) }
  }

  by_activity = ByActivity(all)
  prove every it in all {
    is_filed(by_activity.groups, names.activity_key(it.written.activity), it)
  }

  by_activity.all()
}

spec fn is_filed(groups: Map<Text, List<Placed>>, key: Str, it: Placed) -> Bool {
  groups.get(key) is some(group) and group.has(it)
}

spec fn first_filed(groups: Map<Text, List<Placed>>, key: Str) -> Placed? {
  (try groups.get(key)).first()
}

pub spec fn first_with_key(all: [Placed], key: Str) -> Placed? {
  all.first_where(it => names.activity_key(it.written.activity) == key)
}

// `related` has just those of `all` that are about the activity.
pub spec fn is_group(related: [Placed], all: [Placed], activity: Str) -> Bool {
  every it: Placed { related.has(it) == (all.has(it) and it.is_about(activity)) }
}
