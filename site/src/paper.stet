// The sheet that a patient takes home.
import locale
import ../../share/advice { Stance }
import ../../share/spans { Minutes, Span, minutes_per_day }
import ../../share/wording { Style }
import ../../src/practice { Letterhead }
import ../../src/sheets { Sheet }
import ./chart { Bar, Chart, StanceBadge }
import ./earlier_visits
import ./layout { Tooth }
import ./steps { Entry, Step }

pub view Paper(sheet: Sheet, letterhead: Letterhead, finished: Moment) {
  live entries = steps.entries_of(sheet.tracks)
  live earlier = sheet.earlier.filter(visit => not visit.has_ended)
  live style = if @earlier.is_empty() { Style.one_unit } else { :mixed }
  live clocks_change = do_clocks_change(finished, @entries.map(it => it.span.until).max() else 0)

  <article class="paper light" aria-label="Aftercare sheet">
    <div class="masthead">
      <div>
        <h2>"Your aftercare"</h2>
        <p class="treated">{sheet.treatments.join(" + ")}</p>
        <p class="finished">
          "Finished " <FullTime at={finished}/>
        </p>
        for visit in @earlier {
          <p class="earlier">
            "Earlier visit: " <strong>{visit.treatments.join(" + ")}</strong>
            ", finished " <FullTime at={earlier_visits.finish_at(finished, visit.gap)}/>
          </p>
        }
        if @earlier.size == 1 {
          <p class="replaces">"This sheet replaces the one from that visit."</p>
        } else if @earlier.size > 1 {
          <p class="replaces">"This sheet replaces the ones from those visits."</p>
        }
      </div>
      <p class="practice"><Tooth/>{letterhead.name}</p>
    </div>
    <Chart
      bars={@entries.map(it => Bar { label: it.activity, stance: it.stance, span: it.span })}
      style={@style}
      start={if @earlier.is_empty() { "treatment" } else { "this visit" }}
    />
    <ol class="steps">
      for step in steps.steps_of(@entries) {
        <StepRow step={step} finished={finished} style={@style}/>
      }
    </ol>
    if @clocks_change {
      <p class="muted">
        "The clocks change while you recover. These times already allow for that."
      </p>
    }
    if not letterhead.closing.is_empty() or not letterhead.phone.is_empty() {
      <div class="closing">
        <p>{letterhead.closing}</p>
        if not letterhead.phone.is_empty() { <strong>"Call {letterhead.phone}"</strong> }
      </div>
    }
  </article>
}

view StepRow(step: Step, finished: Moment, style: Style) {
  <li class="step" class.quiet={step.starting.is_empty()}>
    <h3>
      <ClockTime finished={finished} time={step.at}/>
      " "
      <small>
        if step.at == 0 {
          "Right away"
        } else {
          "After"
          for part in wording.length_parts(step.at, style) {
            " " <span class="amount">{part}</span>
          }
        }
      </small>
    </h3>
    <div class="changes">
      for entry in step.starting key entry.activity {
        <EntryRow entry={entry} finished={finished}/>
      }
      for stance in Stance.all {
        ended = step.ending.filter(entry => entry.stance == stance).map(entry => entry.activity)
        if ended.is_empty() { continue }
        <p class="ended">
          <span class="muted">
            if stance is :do { "Instruction ends: " } else { "Restriction ends: " }
          </span>
          {ended.join(" · ")}
        </p>
      }
    </div>
  </li>
}

view EntryRow(entry: Entry, finished: Moment) {
  <div class="entry">
    <p class="rule">
      <StanceBadge stance={entry.stance}/>
      " "
      <span>
        <strong>{entry.activity}</strong>" until "
        <ClockTime finished={finished} time={entry.span.until}/>
      </span>
    </p>
    if not entry.notes.is_empty() {
      <ul class="notes" class.several={entry.notes.size > 1}>
        for i, note in entry.notes key i {
          <li class="note">
            <NoteTimes note={note.span} entry={entry.span} finished={finished}/>{note.text}
          </li>
        }
      </ul>
    }
    if entry.needs_caution() {
      <p class="caution">
        "These are separate notes. If they disagree, ask your dentist which to follow."
      </p>
    }
  </div>
}

// Says when a note applies, unless that's for the whole of its entry.
view NoteTimes(note: Span, entry: Span, finished: Moment) {
  if note == entry { return }
  if note.from == entry.from {
    "Until "
  } else {
    "From " <ClockTime finished={finished} time={note.from}/> " until "
  }
  <ClockTime finished={finished} time={note.until}/> ": "
}

fn after(finished: Moment, time: Minutes) -> Moment { finished + 1m * time }

// This looks at each day, since they may have changed back by the end.
fn do_clocks_change(finished: Moment, until: Minutes) -> Bool {
  for time in 0..until by minutes_per_day {
    offset = locale.utc_offset(after(finished, until - time))
    if offset != locale.utc_offset(finished) { return true }
  }

  false
}

// Without its year, a date that's much further off could be taken for one that has passed.
const longest_without_year = 180 * minutes_per_day

view ClockTime(finished: Moment, time: Minutes) {
  at = after(finished, time)
  date = locale.moment_date(at, if time > longest_without_year { :medium } else { :month_and_day })

  <span class="date">"{locale.moment_date(at, :short_weekday)} {date}"</span>
  ", {locale.moment_time(at)}"
}

view FullTime(at: Moment) {
  <span class="date">{locale.moment_date(at, :full)}</span> " at {locale.moment_time(at)}"
}
