// Where someone reports a noise. It's made for one hand on a phone: type the turn, and press a
// kind.
import ../../share/noises { Noise, NoiseKind }
import ../../src/reports { Outcome }
import ../../src/runs { RunDetails }
import ./layout { Field }

pub view ReportForm(sculpture_id: Str, run: RunDetails) {
  live number = run.summary.number
  live is_late = run.summary.ended_at is not none
  var last: (Noise, Outcome)? = none

  fn send(noise: Noise) {
    @last = none
    outcome = await Server.reports.add(sculpture_id, @number, noise)
    @last = (noise, outcome)
  }

  fn undo(noise: Noise) {
    await Server.reports.take_back(sculpture_id, @number, noise)
    @last = none
  }

  <form
    class="card report"
    class.late={@is_late}
    key="{sculpture_id}/{@number}"
    on.submit={
      await send(form)
      form.reset()
      Window.focus("turn")
    }
  >
    <h2>
      if @is_late { "Late report for run {@number}" } else { "Heard something?" }
    </h2>
    <Field
      label="Turn counter"
      id="turn"
      name="turn"
      inputmode="numeric"
      required
      autocomplete="off"
    />
    <div class="kinds">
      for kind in NoiseKind.all {
        <button name="kind" value={kind.name}><KindLabel kind={kind}/></button>
      }
    </div>
    <div class="receipt">
      <p role="status">
        if @last is some((noise, outcome)) {
          {receipt(noise, outcome)}
        } else {
          <span class="muted">"Type the reading, then pick the noise."</span>
        }
      </p>
      if @last is some((noise, :first | :after_another)) {
        <button type="button" class="link" on.click={await undo(noise)}>"Undo"</button>
      }
    </div>

    // This comes last, so that it doesn't move the buttons from under someone's thumb.
    if run.newest > @number {
      <p class="alert warning">
        <span>
          "Run {run.newest} has started. Reports from this screen still go to run {@number}. "
          <a href="/sculptures/{sculpture_id}/runs/{run.newest}">"Go to run {run.newest}"</a>
        </span>
      </p>
    }
  </form>
}

fn receipt(noise: Noise, outcome: Outcome) -> Text {
  match outcome {
    :first => "Noted a {noise.describe()}."
    :after_another => "Someone else heard the {noise.describe()} too. It counts once."
    :after_myself => "You've already reported the {noise.describe()}. It counts once."
  }
}

// A kind's name, after the bead that stands for it on a dial.
pub view KindLabel(kind: NoiseKind) { <span class="bead bead-{kind.name}">{kind.label}</span> }
