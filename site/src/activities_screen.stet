// Every activity in the library, so that a dentist can spot two names for the same thing.
import calls
import fields
import extra/data_table { DataTable }
import widgets/dialog
import ../../share/names
import ../../src/activities { Listed }
import ./layout { Field, FormButtons, Shell }

data ActivityRow { name: Text, asked_by: Text, forbidden_by: Text }

ActivityRow is fields.Fields

view ActivitiesScreen() at "/activities" in Shell {
  live listed = await Server.activities.list()
  live rows = @listed.map(it => ActivityRow {
    name: it.name,
    asked_by: it.asked_by.join(", "),
    forbidden_by: it.forbidden_by.join(", "),
  })

  live columns = [
    data_table.column("name", "Activity"),
    data_table.column("asked_by", "Do after", cell_class: "wrap"),
    data_table.column("forbidden_by", "Avoid after", cell_class: "wrap"),
    data_table.actions_column("Rename", width: 100),
  ]
  live table = data_table.table(@rows, row => row.name, @columns)
  var renaming: Text? = none
  live renamed = @listed.first_where(it => it.name == @renaming)

  // Or else the dialog would open by itself if its name came back into use.
  task forget_rename {
    run while @renaming is not none and @renamed is none

    @renaming = none
  }

  <title>"Activities"</title>
  <header>
    <hgroup>
      <h1>"Activities"</h1>
      <p>
        "Contradictions are found by an activity's name. If two names mean the same thing, rename one to the other."
      </p>
    </hgroup>
  </header>
  <DataTable
    table={@table}
    label="Activities"
    empty="Activities appear here as you write instructions."
  >
    view cell(row, field) {
      match field {
        "name" => <strong>{row.name}</strong>
        "actions" => <button
          class="small"
          aria-label="Rename {row.name}"
          on.click={@renaming = row.name}
        >
          "Rename"
        </button>
        else => "{@table.cell_text(row, field)}"
      }
    }
  </DataTable>
  if @renamed is some(activity) {
    <RenameDialog
      key={activity.name}
      activity={activity}
      all={@listed}
      on.close={@renaming = none}
    />
  }
}

view RenameDialog(activity: Listed, all: [Listed], on.close) {
  live decision = calls.deciding_on(activity)
  var typed = activity.name
  live namesake =
    all.first_where(it => it.name != activity.name and names.is_same_activity(it.name, @typed))

  <dialog.Dialog aria-label="Rename activity" on.close={on.close()}>
    <form
      on.submit={
        await Server.activities.rename(@decision.seen, form)
        await on.close()
      }
    >
      <h2>"Rename “{activity.name}”"</h2>
      <Field
        label="Name"
        name="name"
        value={activity.name}
        on.input={@typed = value}
        autocomplete="off"
        required
        autofocus
      />
      <p class="muted">"This edits every instruction about it, and so reopens their rulings."</p>
      if @namesake is some(other) {
        <p class="alert warning">
          "“{activity.name}” and “{other.name}” will become one activity."
        </p>
      }
      <FormButtons
        accept={if @namesake is none { "Save" } else { "Join them" }}
        on.cancel={on.close()}
      />
    </form>
  </dialog.Dialog>
}
