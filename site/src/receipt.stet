// Says what became of the last reading that was sent, for as long as its report stands.
import ../../src/reports { LoggedNoise }
import ./readings { Reading, up_to_date_log }
import ./unsaved { Receipt }

// `run` and `log` are the screen's.
pub view ReceiptLine(sender: unsaved.sender, run: Int, log: List<LoggedNoise>) {
  fn undo(reading: Reading) {
    await Server.reports.take_back(reading.sculpture_id, reading.run, reading.noise)
    sender.drop_receipt()
  }

  <div class="receipt">
    <p role="status">
      if sender.receipt is some(receipt) {
        if receipt.reading.run == run {
          <ReceiptText receipt={receipt} log={log} on.gone={sender.drop_receipt()}/>
        } else {
          <OtherRunsReceiptText receipt={receipt} on.gone={sender.drop_receipt()}/>
        }
      } else if sender.is_sending {
        "Sending…"
      } else {
        <span class="muted">"Type the reading, then pick the noise."</span>
      }
    </p>
    if sender.receipt is some(Receipt { reading, outcome: :first | :after_another }) {
      <button type="button" class="link" on.click={await undo(reading)}>"Undo"</button>
    }
  </div>
}

// `log` is that of the receipt's run, once it has come. `on.gone` says that the report has left it.
view ReceiptText(receipt: Receipt, log: read List<LoggedNoise>?, on.gone) {
  live reading = receipt.reading
  var was_logged = false

  task watch_log {
    run while log is some(shown)

    if @reading.is_in(shown) {
      @was_logged = true
    } else if @was_logged {
      on.gone()
    } else {
      // Either the report went at once, or this log is from before it.
      current = await up_to_date_log(@reading.sculpture_id, @reading.run) else return
      if not @reading.is_in(current) { on.gone() }
    }
  }

  {in_words(receipt)}
}

// A reading that's resent goes to its own run, whose log the screen doesn't have.
view OtherRunsReceiptText(receipt: Receipt, on.gone) {
  live log = Server.reports.list(receipt.reading.sculpture_id, receipt.reading.run)

  <ReceiptText receipt={receipt} log={@log} on.gone={on.gone()}/>
}

fn in_words(receipt: Receipt) -> Text {
  noise = receipt.reading.noise.describe()
  match receipt.outcome {
    :first => "Noted a {noise}."
    :after_another => "Someone else heard the {noise} too. It counts once."
    :after_myself => "You've already reported the {noise}. It counts once."
  }
}
