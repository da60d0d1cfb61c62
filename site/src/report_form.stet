// Where someone reports a noise, with one hand on a phone: they type the turn, and press a kind.
import ../../share/noises { Noise, NoiseKind }
import ../../src/reports { LoggedNoise }
import ../../src/runs { RunDetails }
import ./labels { KindLabel }
import ./layout { Field }
import ./readings { Reading }
import ./receipt { ReceiptLine }
import ./unsaved
import ./unsaved_list { UnsavedList }

pub view ReportForm(sculpture_id: Str, run: RunDetails, log: List<LoggedNoise>) {
  live number = run.summary.number
  live is_late = run.summary.ended_at is not none
  live sender = unsaved.sender()
  var typed_turn = ""

  // The next noise may come before the reply does, so the field is cleared without waiting for it.
  fn enter(noise: Noise) {
    @typed_turn = ""
    Window.focus("turn")
    @sender.send(Reading { sculpture_id, run: @number, noise })
  }

  <form
    class="card report"
    class.late={@is_late}
    key="{sculpture_id}/{@number}"
    on.submit={
      enter(form)
      form.reset()  // Otherwise the browser marks the emptied field as wrong.
    }
  >
    <h2>
      if @is_late { "Late report for run {@number}" } else { "Heard something?" }
    </h2>
    <Field
      label="Turn counter"
      id="turn"
      name="turn"
      value={edit @typed_turn}
      inputmode="numeric"
      required
      autocomplete="off"
    />
    <div class="kinds">
      for kind in NoiseKind.all {
        <button name="kind" value={kind.name}><KindLabel kind={kind}/></button>
      }
    </div>
    <ReceiptLine sender={@sender} run={@number} log={log}/>

    // These come last, so that they don't move the buttons from under someone's thumb.
    <UnsavedList sender={@sender} sculpture_id={sculpture_id} run={@number} log={log}/>
    if run.newest > @number { <NewerRun sculpture_id={sculpture_id} run={run}/> }
  </form>
}

view NewerRun(sculpture_id: Str, run: RunDetails) {
  <p class="alert warning" role="alert">
    <span>
      "Run {run.newest} has started. Reports from this screen still go to run {run.summary.number}. "
      <a href="/sculptures/{sculpture_id}/runs/{run.newest}">"Go to run {run.newest}"</a>
    </span>
  </p>
}
