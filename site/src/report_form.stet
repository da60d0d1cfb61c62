// Where someone reports a noise, with one hand on a phone: they type the turn, and press a kind.
import ../../share/noises { Noise, NoiseKind }
import ../../src/reports { Outcome }
import ../../src/runs { RunDetails }
import ./layout { Field }

pub view ReportForm(sculpture_id: Str, run: RunDetails) {
  live number = run.summary.number
  live is_late = run.summary.ended_at is not none
  var reading = ""
  var last: (Noise, Outcome)? = none
  var unsaved: List<Noise> = []

  // The next noise may come before the reply does, so the field is cleared without waiting for it.
  fn enter(noise: Noise) {
    @reading = ""
    Window.focus("turn")
    send(noise)
  }

  // A reading that can't be saved is listed, since nobody would remember it.
  action send(noise: Noise) {
    queue if running

    @last = none
    @unsaved.retain(other => other != noise)
    outcome = await Server.reports.add(sculpture_id, @number, noise) catch error {
      if not @unsaved.has(noise) { @unsaved.push(noise) }
      fail error
    }

    @last = (noise, outcome)
  }

  fn undo(noise: Noise) {
    await Server.reports.take_back(sculpture_id, @number, noise)
    @last = none
  }

  <form
    class="card report"
    class.late={@is_late}
    key="{sculpture_id}/{@number}"
    on.submit={enter(form)}
  >
    <h2>
      if @is_late { "Late report for run {@number}" } else { "Heard something?" }
    </h2>
    <Field
      label="Turn counter"
      id="turn"
      name="turn"
      value={edit @reading}
      inputmode="numeric"
      required
      autocomplete="off"
    />
    <div class="kinds">
      for kind in NoiseKind.all {
        <button name="kind" value={kind.name}><KindLabel kind={kind}/></button>
      }
    </div>
    <div class="receipt">
      <p role="status">
        if @last is some((noise, outcome)) {
          {receipt(noise, outcome)}
        } else if send.running {
          "Sending…"
        } else {
          <span class="muted">"Type the reading, then pick the noise."</span>
        }
      </p>
      if @last is some((noise, :first | :after_another)) {
        <button type="button" class="link" on.click={await undo(noise)}>"Undo"</button>
      }
    </div>

    // These come last, so that they don't move the buttons from under someone's thumb.
    for noise in @unsaved key noise.describe() {
      <button type="button" class="danger" on.click={send(noise)}>
        "Resend the {noise.describe()}"
      </button>
    }
    if run.newest > @number { <NewerRun sculpture_id={sculpture_id} run={run}/> }
  </form>
}

view NewerRun(sculpture_id: Str, run: RunDetails) {
  <p class="alert warning" role="alert">
    <span>
      "Run {run.newest} has started. Reports from this screen still go to run {run.summary.number}. "
      <a href="/sculptures/{sculpture_id}/runs/{run.newest}">"Go to run {run.newest}"</a>
    </span>
  </p>
}

fn receipt(noise: Noise, outcome: Outcome) -> Text {
  match outcome {
    :first => "Noted a {noise.describe()}."
    :after_another => "Someone else heard the {noise.describe()} too. It counts once."
    :after_myself => "You've already reported the {noise.describe()}. It counts once."
  }
}

// A kind's name, after the bead that stands for it on a dial.
pub view KindLabel(kind: NoiseKind) { <span class="bead bead-{kind.name}">{kind.label}</span> }
