// Where someone reports a noise, with one hand on a phone: they type the turn, and press a kind.
import icons { Icon }
import widgets/dialog
import ../../share/noises { Noise, NoiseKind }
import ../../src/reports { LoggedNoise, Outcome }
import ../../src/runs { RunDetails }
import ./labels { KindLabel }
import ./layout { Field, IconButton }
import ./unsaved { Entry }

pub view ReportForm(sculpture_id: Str, run: RunDetails, log: List<LoggedNoise>) {
  live number = run.summary.number
  live is_late = run.summary.ended_at is not none
  live stranded = unsaved.offered.filter(entry => entry.sculpture_id == sculpture_id)
  live given_up = @stranded.filter(entry => not unsaved.is_being_tried(entry))
  var reading = ""
  var last: (Entry, Outcome)? = none

  // A reading can be saved though its reply is lost.
  task watch_log {
    restart on log

    unsaved.forget_newly_logged(sculpture_id, @number, log)
  }

  // This finds any that's for another run, or that had been reported before it was entered.
  task check_given_up {
    restart on @given_up

    await unsaved.forget_saved(sculpture_id, @given_up)
  }

  // The next noise may come before the reply does, so the field is cleared without waiting for it.
  fn enter(noise: Noise) {
    @reading = ""
    Window.focus("turn")
    keep_and_send(Entry { sculpture_id, run: @number, noise })
  }

  // Sending a reading twice does no harm, since it counts once.
  fn keep_and_send(entry: Entry) { send(entry, unsaved.begin_attempt(entry)) }

  action send(entry: Entry, attempt_id: Text) {
    queue if running

    on_exit(() => unsaved.end_attempt(attempt_id))
    if not unsaved.renew_attempt(attempt_id) { return }
    @last = none
    outcome = await Server.reports.add(entry.sculpture_id, entry.run, entry.noise)
    unsaved.forget(entry)
    @last = (entry, outcome)
  }

  fn undo(entry: Entry) {
    await Server.reports.take_back(entry.sculpture_id, entry.run, entry.noise)
    @last = none
  }

  <form
    class="card report"
    class.late={@is_late}
    key="{sculpture_id}/{@number}"
    on.submit={
      enter(form)
      form.reset()  // Otherwise the browser marks the emptied field as wrong.
    }
  >
    <h2>
      if @is_late { "Late report for run {@number}" } else { "Heard something?" }
    </h2>
    <Field
      label="Turn counter"
      id="turn"
      name="turn"
      value={edit @reading}
      inputmode="numeric"
      required
      autocomplete="off"
    />
    <div class="kinds">
      for kind in NoiseKind.all {
        <button name="kind" value={kind.name}><KindLabel kind={kind}/></button>
      }
    </div>
    <div class="receipt">
      <p role="status">
        if @last is some((entry, outcome)) {
          {receipt(entry.noise, outcome)}
        } else if send.running {
          "Sending…"
        } else {
          <span class="muted">"Type the reading, then pick the noise."</span>
        }
      </p>
      if @last is some((entry, :first | :after_another)) {
        <button type="button" class="link" on.click={await undo(entry)}>"Undo"</button>
      }
      if @last is some((entry, _)) {
        if entry.run == @number {
          <ReportWatch entry={entry} log={log} on.gone={@last = none}/>
        } else {
          <OtherRunsReportWatch entry={entry} on.gone={@last = none}/>
        }
      }
    </div>

    // These come last, so that they don't move the buttons from under someone's thumb.
    for entry in @stranded key "{entry.run} {entry.noise.describe()}" {
      which: Text = if entry.run == @number { "the" } else { "run {entry.run}'s" }
      <div class="stranded">
        <button type="button" class="danger" on.click={keep_and_send(entry)}>
          "Resend {which} {entry.noise.describe()}"
        </button>
        if @given_up.has(entry) { <DiscardButton entry={entry} which={which}/> }
      </div>
    }
    if run.newest > @number { <NewerRun sculpture_id={sculpture_id} run={run}/> }
  </form>
}

// Draws nothing, and says when a report that was saved has gone from its run's `log`.
view ReportWatch(entry: Entry, log: List<LoggedNoise>, on.gone) {
  var was_logged = false

  task watch {
    restart on log

    if entry.is_in(log) {
      @was_logged = true
    } else if @was_logged {
      on.gone()
    } else {
      // Either the report went at once, or this log is from before it.
      current = await unsaved.up_to_date_log(entry.sculpture_id, entry.run) else return
      if not entry.is_in(current) { on.gone() }
    }
  }
}

view OtherRunsReportWatch(entry: Entry, on.gone) {
  live log = Server.reports.list(entry.sculpture_id, entry.run)

  if @log is some(log) {
    <ReportWatch entry={entry} log={log} on.gone={on.gone()}/>
  }
}

view DiscardButton(entry: Entry, which: Str) {
  var is_asking = false

  // As a task, the question goes with its button if another tab begins to send the reading.
  task ask {
    run while @is_asking

    (title, detail) = ("Discard the {entry.noise.describe()}?", "It won't be sent again.")
    if await dialog.confirm(title, detail, accept: "Discard it", is_destructive: true) {
      unsaved.forget(entry)
    }

    @is_asking = false
  }

  <IconButton
    type="button"
    label="Discard {which} {entry.noise.describe()}"
    on.click={@is_asking = true}
  >
    <Icon name={icons.x}/>
  </IconButton>
}

view NewerRun(sculpture_id: Str, run: RunDetails) {
  <p class="alert warning" role="alert">
    <span>
      "Run {run.newest} has started. Reports from this screen still go to run {run.summary.number}. "
      <a href="/sculptures/{sculpture_id}/runs/{run.newest}">"Go to run {run.newest}"</a>
    </span>
  </p>
}

fn receipt(noise: Noise, outcome: Outcome) -> Text {
  match outcome {
    :first => "Noted a {noise.describe()}."
    :after_another => "Someone else heard the {noise.describe()} too. It counts once."
    :after_myself => "You've already reported the {noise.describe()}. It counts once."
  }
}
