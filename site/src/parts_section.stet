// The table of a sculpture's parts, which its sculptor can change.
import calls
import editing { Draft }
import icons { Icon }
import extra/data_table
import widgets/dialog
import ../../src/parts { ListedPart }
import ../../src/sculptures { Summary }
import ./layout { Field, IconButton }

pub view PartsSection(sculpture: Summary, all_parts: List<ListedPart>) {
  live may_change = sculpture.my_role == :sculptor
  live columns = [
    data_table.column("details.name", "Part", cell_class: "wrap"),
    data_table.column("details.cycle", "Turns per cycle", sortable: false, numeric: true),
    data_table.actions_column("Change", width: 96),
  ]
  live table = data_table.table(all_parts, part => part.id, @columns, is_paged: false)
  var editing_id: Text? = none

  <section class="wide" id="parts">
    <h2>"Moving parts"</h2>
    if @may_change and sculpture.run_in_progress is some(number) {
      <p class="muted">
        "Run {number} is in progress, and its dials follow this list. If you've changed the mechanism itself, end the run first."
      </p>
    }
    if all_parts.is_empty() {
      <p class="muted">"No parts are listed yet. Each one gets a dial of its own."</p>
    } else {
      <data_table.Table table={@table} label="Moving parts" cards={false}>
        view cell(part, field) {
          if field != "actions" {
            {@table.cell_text(part, field)}
          } else if @may_change {
            <PartButtons sculpture_id={sculpture.id} part={part} on.edit={@editing_id = part.id}/>
          }
        }
      </data_table.Table>
    }
    if @may_change { <NewPartForm sculpture_id={sculpture.id}/> }
    for part in all_parts if part.id == @editing_id {
      <PartEditor sculpture_id={sculpture.id} part={part} on.close={@editing_id = none}/>
    }
  </section>
}

view PartButtons(sculpture_id: Str, part: ListedPart, on.edit) {
  live name = part.details.name
  live decision = calls.deciding_on(part)

  <IconButton label="Edit {@name}" on.click={on.edit()}><Icon name={icons.pencil}/></IconButton>
  <IconButton
    label="Remove {@name}"
    on.click={
      detail = "Runs that have ended will keep its dial."
      if await dialog.confirm("Remove {@name}?", detail, accept: "Remove", is_destructive: true) {
        await Server.parts.remove(sculpture_id, @decision.seen)
      }
    }
  >
    <Icon name={icons.trash_2}/>
  </IconButton>
}

view NewPartForm(sculpture_id: Str) {
  <form
    key={sculpture_id}
    on.submit={
      await Server.parts.add(sculpture_id, form)
      form.reset()
      Window.focus("new-part")
    }
  >
    <div class="fields">
      <Field label="New part" id="new-part" name="name" required autocomplete="off"/>
      <Field label="Crank turns per cycle" name="cycle" required autocomplete="off"/>
      <button>"Add part"</button>
    </div>
    <CycleHint/>
  </form>
}

view PartEditor(sculpture_id: Str, part: ListedPart, on.close) {
  var draft = Draft.of(part.details)

  <dialog.Dialog aria-label="Edit a part" on.close={on.close()}>
    <form
      edits={edit @draft}
      key={part.id}
      on.submit={
        await Server.parts.update(sculpture_id, part.id, form)
        on.close()
      }
    >
      <h2>"Edit a part"</h2>
      <Field label="Its name" value={edit @draft.name} required/>
      <Field label="Its turns per cycle" value={edit @draft.cycle} required/>
      <CycleHint/>
      <footer>
        <button type="button" on.click={on.close()}>"Cancel"</button>
        <button class="primary">"Save"</button>
      </footer>
    </form>
  </dialog.Dialog>
}

view CycleHint() {
  <small class="muted">
    "Be exact, as in 12 or 7.5. For 40 teeth driven by 12 on the crank, enter 40/12."
  </small>
}
