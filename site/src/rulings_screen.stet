// The dentist's screen of contradictions: those that need a ruling, and those that have one.
import fields
import icons { Icon }
import locale
import text_search
import extra/data_table { DataTable }
import widgets/dialog
import widgets/tabs
import ../../share/advice { Stance }
import ../../share/names
import ../../share/wording
import ../../src/requests
import ../../src/rulings { Case }
import ./case_form { CaseForm, SelfContradiction, ranked_sides }
import ./chart { StanceBadge }
import ./layout { Shell }

// A new library may have hundreds of contradictions, and each is a whole form.
const most_shown = 20

type Pile = unsettled | settled

view RulingsScreen(edit show: Pile = :unsettled, edit search: Text = "") at "/rulings" in Shell {
  live cases = await Server.rulings.list()
  live asked = await Server.requests.list()
  live unsettled = @cases.filter(case => case.status != :settled)
  live settled = @cases.filter(case => case.status == :settled)

  <title>"Rulings"</title>
  <header>
    <hgroup>
      <h1>"Rulings"</h1>
      <p>"When two treatments disagree, reception can't combine them until you say which wins."</p>
    </hgroup>
  </header>
  <tabs.Tabs
    id="piles"
    aria-label="Contradictions"
    items={Pile.all}
    selected={@show}
    on.select={@show = value}
  >
    view label(pile) {
      if pile is :settled { "Settled ({@settled.size})" } else { "To settle ({@unsettled.size})" }
    }
  </tabs.Tabs>
  <tabs.Panel id="piles" class="stack">
    if @show is :settled {
      <SettledTable cases={@settled}/>
    } else {
      <Queue cases={@unsettled} asked={@asked} search={edit @search}/>
    }
  </tabs.Panel>
}

fn is_urgent(case: Case, asked: [requests.Listed]) -> Bool {
  asked.any(request => request.progress is :waiting(pairs) and pairs.has(case.pair))
}

view Queue(cases: [Case], asked: [requests.Listed], edit search: Text) {
  live found = cases.filter(case => {
    treatments = [case.to_do.treatment, case.to_avoid.treatment]
    treatments.any(name => text_search.contains(name, @search.trim()))
      or names.activity_contains(case.to_do.instruction.activity, @search)
  })

  if cases.is_empty() {
    <div class="empty">
      <Icon name={icons.circle_check}/>
      <p>"There's nothing to settle. Any treatments can share a sheet."</p>
    </div>
  } else {
    <input
      type="search"
      class="search"
      aria-label="Search"
      placeholder="Search by treatment or activity"
      value={edit @search}
    />
    if @found.is_empty() {
      <p class="empty">"Nothing that matches your search needs a ruling."</p>
    }
    urgent_first = @found.sorted_by(it => not is_urgent(it, asked))
    for case in urgent_first[..min(most_shown, urgent_first.size)] {
      <div class="card">
        if case.is_in_one_treatment {
          <SelfContradiction case={case} is_urgent={is_urgent(case, asked)}/>
        } else {
          <CaseForm case={case} is_urgent={is_urgent(case, asked)}/>
        }
      </div>
    }
    if @found.size > most_shown {
      <p class="empty">"{@found.size - most_shown} more will appear as you settle these."</p>
    }
  }
}

data SettledRow {
  id: Text,
  activity: Text,
  stance: Stance,
  during: Text,
  winner: Text,
  loser: Text,
  dentist: Text,
  at: Moment,
}

SettledRow is fields.Fields

fn settled_row(case: Case) -> SettledRow? {
  last = try case.last_ruling
  (winner, loser) = ranked_sides(case)
  SettledRow {
    id: case.id,
    activity: winner.instruction.activity,
    stance: last.winner,
    during: wording.during(case.span),
    winner: winner.treatment,
    loser: loser.treatment,
    dentist: last.dentist,
    at: last.at,
  }
}

view SettledTable(cases: [Case]) {
  live columns = [
    data_table.column("activity", "Activity", cell_class: "wrap"),
    data_table.column("stance", "Ruling", cell_class: "wrap"),
    data_table.column("winner", "Winner", cell_class: "wrap"),
    data_table.column("loser", "Gives way", cell_class: "wrap"),
    data_table.column("at", "Ruled", cell_class: "wrap", also_shows: ["dentist"]),
    data_table.actions_column("Review", width: 96),
  ]
  live rows = cases.filter_map(settled_row)
  live table = data_table.table(@rows, row => row.id, @columns, default_sort: "-at")
  var reviewed_id: Text? = none
  live reviewed = cases.first_where(it => it.id == @reviewed_id)

  // Or else the dialog would open by itself if its case were settled again.
  task forget_review {
    run while @reviewed_id is not none and @reviewed is none

    @reviewed_id = none
  }

  <DataTable table={@table} label="Settled contradictions" empty="There are no rulings yet.">
    view cell(row, field) {
      match field {
        "stance" => <span class="row"><StanceBadge stance={row.stance}/>" {row.during}"</span>
        "at" => <span>
          {locale.moment_date(row.at)}<span class="muted">" by {row.dentist}"</span>
        </span>
        "actions" => <button
          class="small"
          aria-label="Review {row.activity}: {row.winner} over {row.loser}"
          on.click={@reviewed_id = row.id}
        >
          "Review"
        </button>
        else => "{@table.cell_text(row, field)}"
      }
    }
  </DataTable>
  if @reviewed is some(case) {
    <dialog.Dialog aria-label="Review a ruling" class="roomy" on.close={@reviewed_id = none}>
      <CaseForm case={case} key={case.id} on.done={@reviewed_id = none}>
        <button type="button" class="ghost" on.click={@reviewed_id = none}>"Close"</button>
      </CaseForm>
    </dialog.Dialog>
  }
}
