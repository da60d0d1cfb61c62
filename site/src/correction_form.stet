// Where someone puts a mistyped reading right.
import locale
import widgets/dialog
import widgets/toasts
import ../../share/noises { Noise, NoiseKind }
import ../../src/reports { LoggedNoise }
import ../../src/sculptures { Summary }
import ./labels { KindLabel }
import ./layout { Field }

// `logged` is the noise as it was when the form was opened.
pub view CorrectionForm(sculpture: Summary, number: Int, logged: LoggedNoise, on.close) {
  live wrong = logged.heard.noise
  live has_other_reports = logged.heard.names.size > 1 or not logged.is_mine
  var is_saving = false
  var is_overdue = false

  // If a save may have reached the server, it doesn't fail until the server is back to say so.
  task notice_silence {
    run while @is_saving

    await sleep(3s)
    @is_overdue = true
  }

  fn save(right: Noise) {
    @is_saving = true
    on_exit(() => (@is_saving, @is_overdue) = (false, false))
    is_changed = right != @wrong
    await Server.reports.correct(sculpture.id, number, @wrong, logged.report_ids, right)
    if is_changed {
      toasts.show("Corrected to a {right.describe()}.", kind: :success)
    }

    on.close()
  }

  <dialog.Dialog class="correction" aria-label="Correct a reading" on.close={on.close()}>
    // allow(unchecked-edit): a report is never edited, and the server checks by their ids that it
    // only replaces those that were shown.
    <form data-never-store="" on.submit={await save(form)}>
      <h2>"Correct the {@wrong.describe()}"</h2>
      <Field
        label="Turn"
        name="turn"
        value={@wrong.turn}
        inputmode="numeric"
        required
        autocomplete="off"
      />
      <div class="kinds" role="radiogroup" aria-label="Noise">
        for kind in NoiseKind.all {
          <label>
            <input type="radio" name="kind" value={kind.name} checked={kind == @wrong.kind}/>
            <KindLabel kind={kind}/>
          </label>
        }
      </div>
      if @has_other_reports {
        <p class="muted">
          if sculpture.my_role == :sculptor {
            "It was heard by {locale.list(logged.heard.names)}. Everyone's reports of it will go, and the right noise will be in your name."
          } else {
            "Someone else heard it too, so it will stay in the log for them."
          }
        </p>
      }
      <footer>
        <button type="button" on.click={on.close()}>"Cancel"</button>
        <button class="primary">"Save"</button>
      </footer>
    </form>

    // A form that's waiting takes no presses, and there may be other noises to report.
    if @is_overdue {
      <div class="stack overdue">
        <p class="alert warning" role="alert">
          "The server can't be reached, so this may not be saved yet. Still trying…"
        </p>
        <button type="button" on.click={on.close()}>"Close, and check later"</button>
      </div>
    }
  </dialog.Dialog>
}
