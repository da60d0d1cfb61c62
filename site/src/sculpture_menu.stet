// The sculptor's menu for renaming or deleting a sculpture.
import calls
import editing { Draft }
import icons { Icon }
import router
import widgets/dialog
import widgets/menus
import ../../src/sculptures { Summary }
import ./layout { Field }

pub view SculptureMenu(sculpture: Summary) {
  live decision = calls.deciding_on(sculpture)
  var is_renaming = false

  action delete() {
    skip if running

    detail = "Its parts, runs and reports will go too, for the whole crew. This can't be undone."
    if await dialog.confirm(
      "Delete {sculpture.title}?",
      detail,
      accept: "Delete it",
      is_destructive: true,
    ) {
      await Server.sculptures.delete(@decision.seen)
      router.push("/")
    }
  }

  <menus.Menu class="ghost icon" aria-label="Rename or delete">
    view label() { <Icon name={icons.ellipsis}/> }
    <menus.MenuItem on.click={@is_renaming = true}>"Rename"</menus.MenuItem>
    <menus.MenuItem on.click={delete()}>"Delete"</menus.MenuItem>
  </menus.Menu>
  if @is_renaming {
    <RenameDialog sculpture={sculpture} on.close={@is_renaming = false}/>
  }
}

view RenameDialog(sculpture: Summary, on.close) {
  var draft = Draft.of(sculpture.title)

  <dialog.Dialog aria-label="Rename the sculpture" on.close={on.close()}>
    <form
      edits={edit @draft}
      key={sculpture.id}
      on.submit={
        await Server.sculptures.rename(sculpture.id, form)
        on.close()
      }
    >
      <h2>"Rename the sculpture"</h2>
      <Field label="Title" value={edit @draft} required/>
      <footer>
        <button type="button" on.click={on.close()}>"Cancel"</button>
        <button class="primary">"Save"</button>
      </footer>
    </form>
  </dialog.Dialog>
}
