// Offers a sculpture's unsaved readings, to resend or discard.
import icons { Icon }
import widgets/dialog
import ../../src/reports { LoggedNoise }
import ./layout { IconButton }
import ./readings { Reading }
import ./unsaved

// `run` and `log` are the screen's. A reading may be for another run.
pub view UnsavedList(sender: unsaved.sender, sculpture_id: Str, run: Int, log: List<LoggedNoise>) {
  live resendable = unsaved.resendable(sculpture_id)
  live discardable = @resendable.filter(reading => unsaved.is_discardable(reading))

  // A reading can be saved though its reply is lost.
  task watch_log {
    restart on log

    unsaved.forget_newly_logged(sculpture_id, run, log)
  }

  // This finds any that's for another run, or that had been reported before it was entered.
  task ask_the_server {
    restart on @discardable

    await unsaved.forget_saved(sculpture_id, @discardable)
  }

  for reading in @resendable key "{reading.run} {reading.noise.describe()}" {
    which: Text = if reading.run == run { "the" } else { "run {reading.run}'s" }
    <div class="unsaved">
      <button type="button" class="danger" on.click={sender.send(reading)}>
        "Resend {which} {reading.noise.describe()}"
      </button>
      if @discardable.has(reading) { <DiscardButton reading={reading} which={which}/> }
    </div>
  }
}

view DiscardButton(reading: Reading, which: Str) {
  var is_asking = false

  // As a task, the question goes with its button if another tab begins to send the reading.
  task ask {
    run while @is_asking

    (title, detail) = ("Discard the {reading.noise.describe()}?", "It won't be sent again.")
    if await dialog.confirm(title, detail, accept: "Discard it", is_destructive: true) {
      unsaved.forget(reading)
    }

    @is_asking = false
  }

  <IconButton
    type="button"
    label="Discard {which} {reading.noise.describe()}"
    on.click={@is_asking = true}
  >
    <Icon name={icons.x}/>
  </IconButton>
}
