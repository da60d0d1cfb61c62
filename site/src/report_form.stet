// Where someone reports a noise, with one hand on a phone: they type the turn, and press a kind.
import icons { Icon }
import widgets/dialog
import ../../share/noises { Noise, NoiseKind }
import ../../src/reports { LoggedNoise, Outcome }
import ../../src/runs { RunDetails }
import ./labels { KindLabel }
import ./layout { Field, IconButton }
import ./readings { Reading, up_to_date_log }
import ./unsaved { Receipt }

pub view ReportForm(sculpture_id: Str, run: RunDetails, log: List<LoggedNoise>) {
  live number = run.summary.number
  live is_late = run.summary.ended_at is not none
  live resendable = unsaved.resendable(sculpture_id)
  live discardable = @resendable.filter(reading => unsaved.is_discardable(reading))
  var typed_turn = ""
  live sender = unsaved.sender()

  // A reading can be saved though its reply is lost.
  task watch_log {
    restart on log

    unsaved.forget_newly_logged(sculpture_id, @number, log)
  }

  // This finds any that's for another run, or that had been reported before it was entered.
  task check_discardable {
    restart on @discardable

    await unsaved.forget_saved(sculpture_id, @discardable)
  }

  // The next noise may come before the reply does, so the field is cleared without waiting for it.
  fn enter(noise: Noise) {
    @typed_turn = ""
    Window.focus("turn")
    @sender.send(Reading { sculpture_id, run: @number, noise })
  }

  fn undo(reading: Reading) {
    await Server.reports.take_back(reading.sculpture_id, reading.run, reading.noise)
    @sender.drop_receipt()
  }

  <form
    class="card report"
    class.late={@is_late}
    key="{sculpture_id}/{@number}"
    on.submit={
      enter(form)
      form.reset()  // Otherwise the browser marks the emptied field as wrong.
    }
  >
    <h2>
      if @is_late { "Late report for run {@number}" } else { "Heard something?" }
    </h2>
    <Field
      label="Turn counter"
      id="turn"
      name="turn"
      value={edit @typed_turn}
      inputmode="numeric"
      required
      autocomplete="off"
    />
    <div class="kinds">
      for kind in NoiseKind.all {
        <button name="kind" value={kind.name}><KindLabel kind={kind}/></button>
      }
    </div>
    <div class="receipt">
      <p role="status">
        if @sender.receipt is some(Receipt { reading, outcome }) {
          {receipt(reading.noise, outcome)}
        } else if @sender.is_sending {
          "Sending…"
        } else {
          <span class="muted">"Type the reading, then pick the noise."</span>
        }
      </p>
      if @sender.receipt is some(Receipt { reading, outcome: :first | :after_another }) {
        <button type="button" class="link" on.click={await undo(reading)}>"Undo"</button>
      }
      if @sender.receipt is some(Receipt { reading, .. }) {
        if reading.run == @number {
          <ReportWatch reading={reading} log={log} on.gone={@sender.drop_receipt()}/>
        } else {
          <OtherRunsReportWatch reading={reading} on.gone={@sender.drop_receipt()}/>
        }
      }
    </div>

    // These come last, so that they don't move the buttons from under someone's thumb.
    for reading in @resendable key "{reading.run} {reading.noise.describe()}" {
      which: Text = if reading.run == @number { "the" } else { "run {reading.run}'s" }
      <div class="stranded">
        <button type="button" class="danger" on.click={@sender.send(reading)}>
          "Resend {which} {reading.noise.describe()}"
        </button>
        if @discardable.has(reading) { <DiscardButton reading={reading} which={which}/> }
      </div>
    }
    if run.newest > @number { <NewerRun sculpture_id={sculpture_id} run={run}/> }
  </form>
}

// Draws nothing, and says when a report that was saved has gone from its run's `log`.
view ReportWatch(reading: Reading, log: List<LoggedNoise>, on.gone) {
  var was_logged = false

  task watch {
    restart on log

    if reading.is_in(log) {
      @was_logged = true
    } else if @was_logged {
      on.gone()
    } else {
      // Either the report went at once, or this log is from before it.
      current = await up_to_date_log(reading.sculpture_id, reading.run) else return
      if not reading.is_in(current) { on.gone() }
    }
  }
}

view OtherRunsReportWatch(reading: Reading, on.gone) {
  live log = Server.reports.list(reading.sculpture_id, reading.run)

  if @log is some(log) {
    <ReportWatch reading={reading} log={log} on.gone={on.gone()}/>
  }
}

view DiscardButton(reading: Reading, which: Str) {
  var is_asking = false

  // As a task, the question goes with its button if another tab begins to send the reading.
  task ask {
    run while @is_asking

    (title, detail) = ("Discard the {reading.noise.describe()}?", "It won't be sent again.")
    if await dialog.confirm(title, detail, accept: "Discard it", is_destructive: true) {
      unsaved.forget(reading)
    }

    @is_asking = false
  }

  <IconButton
    type="button"
    label="Discard {which} {reading.noise.describe()}"
    on.click={@is_asking = true}
  >
    <Icon name={icons.x}/>
  </IconButton>
}

view NewerRun(sculpture_id: Str, run: RunDetails) {
  <p class="alert warning" role="alert">
    <span>
      "Run {run.newest} has started. Reports from this screen still go to run {run.summary.number}. "
      <a href="/sculptures/{sculpture_id}/runs/{run.newest}">"Go to run {run.newest}"</a>
    </span>
  </p>
}

fn receipt(noise: Noise, outcome: Outcome) -> Text {
  match outcome {
    :first => "Noted a {noise.describe()}."
    :after_another => "Someone else heard the {noise.describe()} too. It counts once."
    :after_myself => "You've already reported the {noise.describe()}. It counts once."
  }
}
