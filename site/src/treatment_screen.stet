// One treatment and its instructions, which a dentist can edit and a receptionist can read.
import calls
import editing { Draft }
import icons { Icon }
import router
import widgets/dialog
import widgets/toasts
import ../../share/advice { Instruction }
import ../../share/wording
import ../../src/account
import ../../src/instructions
import ../../src/rulings
import ../../src/treatments { Line, Whole }
import ./chart { Bar, Chart, StanceBadge }
import ./instruction_form { EditInstructionDialog, NewInstructionDialog }
import ./layout { Field, FormButtons, Shell }
import ./library_screen { PublishedBadge }

view TreatmentScreen(id: Text) at "/treatments/{id}" in Shell {
  live me = await Server.account.me()
  live treatment = await Server.treatments.one(id)
  live bars = @treatment.lines
    .map(line => line.instruction)
    .map(it => Bar { label: it.activity, stance: it.stance, span: it.span })
  var is_adding = false

  <title>{@treatment.name}</title>
  <header>
    <hgroup>
      <h1>{@treatment.name}</h1>
      <p>
        <PublishedBadge is_published={@treatment.is_published}/>
        if @treatment.is_published {
          " Reception can put this on a sheet."
        } else {
          " Reception can't see this until it's published."
        }
      </p>
    </hgroup>
    if @me.is_dentist { <TreatmentButtons treatment={@treatment}/> }
  </header>
  if not @bars.is_empty() { <div class="card"><Chart bars={@bars}/></div> }
  <header>
    <h2>"Instructions"</h2>
    if @me.is_dentist {
      <button on.click={@is_adding = true}><Icon name={icons.plus}/>"Add an instruction"</button>
    }
  </header>
  if @bars.is_empty() {
    <p class="empty">"There are no instructions yet. Add what the patient should do or avoid."</p>
  }
  <ul class="list">
    for line in @treatment.lines key line.instruction.id {
      <InstructionRow line={line} may_edit={@me.is_dentist}/>
    }
  </ul>
  if @is_adding {
    <NewInstructionDialog treatment_id={id} on.close={@is_adding = false}/>
  }
}

view TreatmentButtons(treatment: Whole) {
  live decision = calls.deciding_on(treatment)
  var is_renaming = false

  fn set_published(is_published: Bool) {
    await Server.treatments.set_published(@decision.seen, is_published)
    toasts.show(if is_published { "Reception can now pick it." } else { "It's a draft again." })
  }

  fn delete() {
    detail = "Its instructions go too, with any rulings on them."
    if await dialog.confirm(
      "Delete {treatment.name}?",
      detail: detail,
      accept: "Delete it",
      is_destructive: true,
    ) {
      await Server.treatments.remove(@decision.seen)
      router.replace("/treatments")
    }
  }

  <div class="row">
    <button class="ghost" on.click={@is_renaming = true}>"Rename"</button>
    if treatment.is_published {
      <button on.click={await set_published(false)}>"Withdraw"</button>
    } else {
      <button class="ghost" on.click={await delete()}>"Delete"</button>
      <button
        class="primary"
        disabled={treatment.lines.is_empty()}
        on.click={await set_published(true)}
      >
        "Publish"
      </button>
    }
  </div>
  if @is_renaming {
    <RenameDialog treatment={treatment} on.close={@is_renaming = false}/>
  }
}

view RenameDialog(treatment: Whole, on.close) {
  var draft = Draft.of(treatment.name)

  <dialog.Dialog aria-label="Rename treatment" on.close={on.close()}>
    <form
      edits={edit @draft}
      key={treatment.id}
      on.submit={
        await Server.treatments.rename(treatment.id, form)
        on.close()
      }
    >
      <h2>"Rename treatment"</h2>
      <Field label="Name" value={edit @draft} required autofocus/>
      <FormButtons accept="Save" on.cancel={on.close()}/>
    </form>
  </dialog.Dialog>
}

view InstructionRow(line: Line, may_edit: Bool) {
  live instruction = line.instruction
  live summary = "{@instruction.activity} {wording.during(@instruction.span)}"
  live decision = calls.deciding_on(@instruction)
  var is_editing = false

  fn delete() {
    detail = "“{@instruction.stance.label}: {@summary}” will be left off every new sheet."
    if await dialog.confirm(
      "Delete this instruction?",
      detail: detail,
      accept: "Delete it",
      is_destructive: true,
    ) {
      await Server.instructions.remove(@decision.seen)
    }
  }

  <li tabindex="-1">
    <StanceBadge stance={@instruction.stance}/>
    <div>
      <p class="summary">
        <strong>{@instruction.activity}</strong>" {wording.during(@instruction.span)}"
      </p>
      if not @instruction.note.is_empty() { <small class="note">{@instruction.note}</small> }
      if may_edit { <Disputes instruction={@instruction}/> }
    </div>
    if may_edit {
      <button
        class="ghost icon"
        aria-label="Edit {@summary}"
        data-tip="Edit"
        on.click={@is_editing = true}
      >
        <Icon name={icons.pencil}/>
      </button>
      <button
        class="ghost icon"
        aria-label="Delete {@summary}"
        data-tip="Delete"
        on.click={await delete()}
      >
        <Icon name={icons.trash_2}/>
      </button>
    }
    if @is_editing {
      <EditInstructionDialog line={line} on.close={@is_editing = false}/>
    }
  </li>
}

view Disputes(instruction: Instruction) {
  live cases = Server.rulings.list()
  live between = Server.rulings.settled_between()

  all = @cases else return
  own = all.filter(
    case => instruction.id == case.to_do.instruction.id
      or instruction.id == case.to_avoid.instruction.id
  )
  unsettled = own.count(case => case.status != :settled)
  own_between =
    (@between else []).count(pair => instruction.id == pair.0 or instruction.id == pair.1)
  settled = own.size - unsettled + own_between

  if settled + unsettled == 0 { return }
  <div class="row disputes">
    if settled > 0 {
      <span class="badge">{settled.with_noun("ruling", "rulings")}</span>
    }
    if unsettled > 0 {
      <a class="badge warning" href="/rulings?search={instruction.activity}">
        "{unsettled} to settle"
      </a>
    }
  </div>
}
