// The dentist's screen of contradictions: those that need a ruling, and those that have one.
import fields
import icons { Icon }
import locale
import text_search
import extra/data_table { DataTable }
import widgets/dialog
import widgets/tabs
import ../../share/advice { Instruction, Stance }
import ../../share/names
import ../../share/wording
import ../../src/requests
import ../../src/rulings { Case, Side }
import ./case_form { CaseForm, SelfContradiction }
import ./case_wording { is_between_visits, name_of, ordered_sides, ranked_sides, title_of }
import ./chart { StanceBadge }
import ./layout { Shell }

// A new library may have hundreds of contradictions, and each is a whole form.
const most_shown = 20

type Pile = unsettled | settled | between_visits

view RulingsScreen(edit show: Pile = :unsettled, edit search: Text = "") at "/rulings" in Shell {
  live cases = await Server.rulings.list()
  live asked = await Server.requests.list()
  live awaited = await Server.rulings.awaited()
  live awaited_ids = Set.of(@awaited.map(it => it.id))
  live others = @cases.filter(case => not @awaited_ids.has(case.id))
  live unsettled = @awaited + @others.filter(case => case.status != :settled)
  live settled = @others.filter(case => case.status == :settled)

  <title>"Rulings"</title>
  <header>
    <hgroup>
      <h1>"Rulings"</h1>
      <p>"When two treatments disagree, reception can't combine them until you say which wins."</p>
    </hgroup>
  </header>
  <tabs.Tabs
    id="piles"
    aria-label="Contradictions"
    items={Pile.all}
    selected={@show}
    on.select={@show = value}
  >
    view label(pile) {
      match pile {
        :unsettled => "To settle ({@unsettled.size})"
        :settled => "Settled ({@settled.size})"
        :between_visits => "Between visits"
      }
    }
  </tabs.Tabs>
  <tabs.Panel id="piles" class="stack">
    match @show {
      :unsettled => <Queue cases={@unsettled} asked={@asked} search={edit @search}/>
      :settled => <SettledTable cases={@settled}/>
      :between_visits => <BetweenTable awaited={@awaited}/>
    }
  </tabs.Panel>
}

fn is_urgent(case: Case, asked: [requests.Listed]) -> Bool {
  asked.any(request => request.progress is :waiting(pairs) and pairs.has(case.pair))
}

view Queue(cases: [Case], asked: [requests.Listed], edit search: Text) {
  live found = cases.filter(case => {
    treatments = [case.to_do.treatment, case.to_avoid.treatment]
    treatments.any(name => text_search.contains(name, @search.trim()))
      or names.activity_contains(case.to_do.instruction.activity, @search)
  })

  if cases.is_empty() {
    <div class="empty">
      <Icon name={icons.circle_check}/>
      <p>"There's nothing to settle. Any treatments of one visit can share a sheet."</p>
    </div>
  } else {
    <input
      type="search"
      class="search"
      aria-label="Search"
      placeholder="Search by treatment or activity"
      value={edit @search}
    />
    if @found.is_empty() {
      <p class="empty">"Nothing that matches your search needs a ruling."</p>
    }
    urgent_first = @found.sorted_by(it => not is_urgent(it, asked))
    for case in urgent_first[..min(most_shown, urgent_first.size)] {
      <div class="card">
        if case.is_in_one_treatment {
          <SelfContradiction case={case} is_urgent={is_urgent(case, asked)}/>
        } else {
          <CaseForm case={case} is_urgent={is_urgent(case, asked)}/>
        }
      </div>
    }
    if @found.size > most_shown {
      <p class="empty">"{@found.size - most_shown} more will appear as you settle these."</p>
    }
  }
}

data SettledRow {
  id: Text,
  activity: Text,
  stance: Stance,
  during: Text,
  winner: Text,
  loser: Text,
  dentist: Text,
  at: Moment,
}

SettledRow is fields.Fields

fn settled_row(case: Case) -> SettledRow? {
  last = try case.last_ruling
  (winner, loser) = ranked_sides(case, last)
  SettledRow {
    id: case.id,
    activity: winner.instruction.activity,
    stance: last.winner,
    during: wording.during(case.span),
    winner: winner.treatment,
    loser: loser.treatment,
    dentist: last.dentist,
    at: last.at,
  }
}

view SettledTable(cases: [Case]) {
  live columns = [
    data_table.column("activity", "Activity", cell_class: "wrap"),
    data_table.column("stance", "Ruling", cell_class: "wrap"),
    data_table.column("winner", "Winner", cell_class: "wrap"),
    data_table.column("loser", "Gives way", cell_class: "wrap"),
    data_table.column("at", "Ruled", cell_class: "wrap", also_shows: ["dentist"]),
    data_table.actions_column("Review", width: 96),
  ]
  live rows = cases.filter_map(settled_row)
  live table = data_table.table(@rows, row => row.id, @columns, default_sort: "-at")
  var reviewed_id: Text? = none

  <DataTable table={@table} label="Settled contradictions" empty="There are no rulings yet.">
    view cell(row, field) {
      match field {
        "stance" => <span class="row"><StanceBadge stance={row.stance}/>" {row.during}"</span>
        "at" => <span>
          {locale.moment_date(row.at)}<span class="muted">" by {row.dentist}"</span>
        </span>
        "actions" => <button
          class="small"
          aria-label="Review {row.activity}: {row.winner} over {row.loser}"
          on.click={@reviewed_id = row.id}
        >
          "Review"
        </button>
        else => "{@table.cell_text(row, field)}"
      }
    }
  </DataTable>
  <ReviewDialog cases={cases} reviewed_id={edit @reviewed_id}/>
}

data BetweenRow {
  id: Text,
  title: Text,
  activity: Text,
  earlier: Text,
  later: Text,
  ruling: Text,
  tone: Tone,
}

type Tone = awaited | unsettled | settled

BetweenRow is fields.Fields

fn between_row(case: Case, is_awaited: Bool) -> BetweenRow {
  (earlier, later) = ordered_sides(case)
  BetweenRow {
    id: case.id,
    title: title_of(case),
    activity: case.to_do.instruction.activity,
    earlier: side_text(earlier),
    later: side_text(later),
    ruling: match case.status {
      _ if is_awaited => "A patient is waiting"
      :settled if case.last_ruling is some(last) =>
        "{name_of(case, ranked_sides(case, last).0)} wins"
      :reopened => "Reopened"
      else => "No ruling"
    },
    tone: if is_awaited {
      :awaited
    } else if case.status is :settled {
      :settled
    } else {
      :unsettled
    },
  }
}

// One treatment may have several instructions about the activity.
fn side_text(side: Side) -> Text {
  Instruction { stance, span, .. } = side.instruction
  draft = if side.is_draft { " (draft)" } else { "" }
  "{side.treatment}{draft}: {stance.name} {wording.during(span)}"
}

// There are far more of these than of the others, so they're only fetched while they're shown.
view BetweenTable(awaited: [Case]) {
  live listed = Server.rulings.between_visits()
  live urgent = awaited.filter(is_between_visits)
  live urgent_ids = Set.of(@urgent.map(it => it.id))
  live cases = @urgent + (@listed else []).filter(it => not @urgent_ids.has(it.id))
  live columns = [
    data_table.column("activity", "Activity", cell_class: "wrap"),
    data_table.column("earlier", "Earlier visit", cell_class: "wrap"),
    data_table.column("later", "Later visit", cell_class: "wrap"),
    data_table.column("ruling", "Ruling", cell_class: "wrap"),
    data_table.actions_column("Review", width: 96),
  ]
  live rows = @listed.map(_ => @cases.map(it => between_row(it, @urgent_ids.has(it.id))))
  live table = data_table.table(@rows, row => row.id, @columns)
  var reviewed_id: Text? = none

  <p class="muted">
    {
      @listed.failure?.message
        else "A ruling for one visit never applies between two, since a fresh wound changes the answer. These pairs would disagree at some gap, so you can rule before a patient is waiting."
    }
  </p>
  <DataTable
    table={@table}
    label="Between visits"
    empty="No instructions would disagree between visits."
  >
    view cell(row, field) {
      match field {
        "ruling" if row.tone != :settled => <span
          class="badge"
          class.warning={row.tone is :awaited}
        >
          {row.ruling}
        </span>
        "actions" => <button
          class="small"
          aria-label="Review {row.title}"
          on.click={@reviewed_id = row.id}
        >
          "Review"
        </button>
        else => "{@table.cell_text(row, field)}"
      }
    }
  </DataTable>
  <ReviewDialog cases={@cases} reviewed_id={edit @reviewed_id}/>
}

view ReviewDialog(cases: [Case], edit reviewed_id: Text?) {
  live reviewed = cases.first_where(it => it.id == @reviewed_id)

  // Or else the dialog would open by itself if its case came back.
  task forget_review {
    run while @reviewed_id is not none and @reviewed is none

    @reviewed_id = none
  }

  if @reviewed is some(case) {
    <dialog.Dialog aria-label="Review a ruling" class="roomy" on.close={@reviewed_id = none}>
      <CaseForm case={case} key={case.id} on.done={@reviewed_id = none}>
        <button type="button" class="ghost" on.click={@reviewed_id = none}>"Close"</button>
      </CaseForm>
    </dialog.Dialog>
  }
}
