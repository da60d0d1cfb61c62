// The table of a sculpture's parts, which its sculptor can change.
import calls { Edit }
import editing { Draft }
import form_state
import icons { Icon }
import extra/data_table
import widgets/dialog
import ../../share/cycles
import ../../src/parts { ListedPart, PartDetails, RunChoice }
import ../../src/sculptures { Summary }
import ./layout { Field, IconButton }
import ./run_question { RunQuestion, run_question }

pub view PartsSection(sculpture: Summary, all_parts: List<ListedPart>) {
  live may_change = sculpture.my_role == :sculptor
  live columns = [
    data_table.column("details.name", "Part", cell_class: "wrap"),
    data_table.column("details.cycle", "Turns per cycle", sortable: false, numeric: true),
    data_table.actions_column("Change", width: 96),
  ]
  live table = data_table.table(all_parts, part => part.id, @columns, is_paged: false)
  var editing_id: Text? = none

  <section class="wide" id="parts">
    <h2>"Moving parts"</h2>
    if @may_change and sculpture.run_in_progress is some(number) {
      <p class="muted">
        "Run {number} is in progress, and its dials follow this list. If you've changed the mechanism itself, end the run first."
      </p>
    }
    if all_parts.is_empty() {
      <p class="muted">"No parts are listed yet. Each one gets a dial of its own."</p>
    } else {
      <data_table.Table table={@table} label="Moving parts" cards={false}>
        view cell(part, field) {
          if field != "actions" {
            {@table.cell_text(part, field)}
          } else if @may_change {
            <PartButtons sculpture={sculpture} part={part} on.edit={@editing_id = part.id}/>
          }
        }
      </data_table.Table>
    }
    if @may_change { <NewPartForm sculpture_id={sculpture.id}/> }
    for part in all_parts if part.id == @editing_id {
      <PartEditor sculpture={sculpture} part={part} on.close={@editing_id = none}/>
    }
  </section>
}

view PartButtons(sculpture: Summary, part: ListedPart, on.edit) {
  live name = part.details.name
  live decision = calls.deciding_on(part)
  live question = run_question(sculpture.run_in_progress)

  fn ask_to_remove() {
    if @question.ask() { return }

    detail = "Runs that have ended will keep its dial."
    if await dialog.confirm("Remove {@name}?", detail, accept: "Remove", is_destructive: true) {
      await remove(none)
    }
  }

  fn remove(choice: RunChoice?) {
    @question.close()
    await Server.parts.remove(sculpture.id, @decision.seen, choice)
  }

  <IconButton label="Edit {@name}" on.click={on.edit()}><Icon name={icons.pencil}/></IconButton>
  <IconButton label="Remove {@name}" on.click={await ask_to_remove()}>
    <Icon name={icons.trash_2}/>
  </IconButton>
  if @question.is_open {
    // allow(unchecked-edit): its only fields are the choice, and the run that it's for.
    <form on.submit={await remove(form)}>
      <RunQuestion question={@question} change="Remove {@name}"/>
    </form>
  }
}

view NewPartForm(sculpture_id: Str) {
  <form
    key={sculpture_id}
    on.submit={
      await Server.parts.add(sculpture_id, form)
      form.reset()
      Window.focus("new-part")
    }
  >
    <div class="fields">
      <Field label="New part" id="new-part" name="name" required autocomplete="off"/>
      <Field label="Crank turns per cycle" name="cycle" required autocomplete="off"/>
      <button>"Add part"</button>
    </div>
    <CycleHint/>
  </form>
}

view PartEditor(sculpture: Summary, part: ListedPart, on.close) {
  var draft = Draft.of(part.details)
  live question = run_question(sculpture.run_in_progress)

  fn save(change: Edit<PartDetails>, choice: RunChoice?) {
    is_new_cycle = cycles.parse(form_state.typed(change).cycle) != cycles.parse(part.details.cycle)
    if is_new_cycle and choice is none and @question.ask() { return }

    @question.close()
    await Server.parts.update(sculpture.id, part.id, change, choice)
    on.close()
  }

  <dialog.Dialog aria-label="Edit a part" on.close={on.close()}>
    <form edits={edit @draft} key={part.id} on.submit={await save(form)}>
      <h2>"Edit a part"</h2>
      <Field label="Its name" value={edit @draft.name} required/>
      <Field label="Its turns per cycle" value={edit @draft.cycle} required/>
      <CycleHint/>
      <footer>
        <button type="button" on.click={on.close()}>"Cancel"</button>
        <button class="primary">"Save"</button>
      </footer>
      <RunQuestion question={@question} change="Change the cycle of {part.details.name}"/>
    </form>
  </dialog.Dialog>
}

view CycleHint() {
  <small class="muted">
    "Be exact, as in 12 or 7.5. For 40 teeth driven by 12 on the crank, enter 40/12."
  </small>
}
