// The list of treatments, to which a dentist can add.
import icons { Icon }
import router
import extra/data_table { DataTable }
import widgets/dialog
import ../../src/account
import ../../src/samples
import ../../src/treatments
import ./layout { Field, FormButtons, Shell }

view LibraryScreen() at "/treatments" in Shell {
  live me = await Server.account.me()
  live listed = await Server.treatments.list()
  live columns = [
    data_table.column("name", "Treatment", cell_class: "wrap"),
    data_table.column("activities", "Covers", sortable: false, cell_class: "wrap"),
    data_table.column("is_published", "Status", searchable: false),
    data_table.column("instruction_count", "Instructions", searchable: false),
  ]
  live table = data_table.table(@listed, treatment => treatment.id, @columns)
  var is_adding = false

  <title>"Treatments"</title>
  <header>
    <hgroup>
      <h1>"Treatments"</h1>
      <p>"What to do and what to avoid after each one."</p>
    </hgroup>
    if @me.is_dentist {
      <button class="primary" on.click={@is_adding = true}>
        <Icon name={icons.plus}/>"New treatment"
      </button>
    }
  </header>
  if @me.is_dentist and @listed.is_empty() {
    <div class="card row">
      <p>
        "To try the app, start with six sample drafts. They aren't clinical advice, so check each before you publish it."
      </p>
      <button class="end" on.click={await Server.samples.load()}>"Load sample treatments"</button>
    </div>
  }
  <DataTable table={@table} label="Treatments" empty="There are no treatments yet.">
    view cell(treatment, field) {
      match field {
        "name" => <a class="row-link" href="/treatments/{treatment.id}">{treatment.name}</a>
        "activities" => <span class="muted">{treatment.activities}</span>
        "is_published" => <PublishedBadge is_published={treatment.is_published}/>
        else => "{@table.cell_text(treatment, field)}"
      }
    }
  </DataTable>
  if @is_adding { <NewTreatmentDialog on.close={@is_adding = false}/> }
}

pub view PublishedBadge(is_published: Bool) {
  if is_published {
    <span class="badge success">"Published"</span>
  } else {
    <span class="badge">"Draft"</span>
  }
}

view NewTreatmentDialog(on.close) {
  <dialog.Dialog aria-label="Add a treatment" on.close={on.close()}>
    <form
      on.submit={
        id = await Server.treatments.add(form)
        router.push("/treatments/{id}")
      }
    >
      <h2>"Add a treatment"</h2>
      <Field
        label="Name"
        name="name"
        placeholder="Tooth extraction"
        autocomplete="off"
        required
        autofocus
      />
      <p class="muted">
        "Reception won't see it until you've written its instructions and published it."
      </p>
      <FormButtons accept="Create draft" on.cancel={on.close()}/>
    </form>
  </dialog.Dialog>
}
