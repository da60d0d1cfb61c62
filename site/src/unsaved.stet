// Sends readings to the server. Nobody would remember one, so each stays on the device until it's
// saved or discarded.
//
// A discarded reading isn't sent again, because a tab only sends one for which it has a current
// attempt, and Discard is only offered while no tab has an attempt for it.
import browser
import json { Json }
import page
import storage
import ../../src/reports { LoggedNoise, Outcome }
import ./readings { Reading, up_to_date_log }

// Every reading that's neither saved nor discarded, whether or not it's being sent.
live on_device = storage.slot("unsaved-readings", List<Reading>(), area: :unsent)

// ## Sending

// The server's answer to a reading.
pub data Receipt { reading: Reading, outcome: Outcome }

// Sends one form's readings in turn.
pub helper sender() {
  pub var receipt: Receipt? = none  // It's for the reading that was sent last.
  pub live is_sending = send_in_turn.running

  // Sending a reading twice does no harm, since it counts once.
  pub fn send(reading: Reading) {
    attempt_id = begin_attempt(reading)
    @on_device.change(all => if not all.has(reading) { all.push(reading) })
    send_in_turn(reading, attempt_id)
  }

  action send_in_turn(reading: Reading, attempt_id: Text) {
    queue if running

    on_exit(() => end_attempt(attempt_id))

    // If the attempt expired in the queue, another tab may have discarded its reading.
    if not renew_attempt(attempt_id) { return }
    @receipt = none
    outcome = await Server.reports.add(reading.sculpture_id, reading.run, reading.noise)
    forget(reading)
    @receipt = Receipt { reading, outcome }
  }

  pub fn drop_receipt() { @receipt = none }
}

// ## Resending and discarding

// The readings that this tab isn't sending. Another may be, but that one may have died.
pub fn resendable(sculpture_id: Str) -> List<Reading> {
  @on_device.value.filter(reading => {
    reading.sculpture_id == sculpture_id and not @own_attempts.any((_, own) => own == reading)
  })
}

// Whether no tab is sending it. A call can't be stopped once it's made.
pub fn is_discardable(reading: Reading) -> Bool {
  not @attempts.value.any(attempt => attempt.reading == reading)
}

// For a reading that has been saved, or that's discardable and has been discarded.
pub fn forget(reading: Reading) {
  @on_device.change(all => all.retain(other => other != reading))
}

// ## Readings that were saved, though no reply came

var shown_report_ids = Set<Text>()

// Only a report that's new to this page counts. An older one may have been struck since, and its
// noise entered afresh.
pub fn forget_newly_logged(sculpture_id: Str, run: Int, log: [LoggedNoise]) {
  for logged in log {
    if not logged.is_mine or logged.report_ids.all(id => @shown_report_ids.has(id)) { continue }
    for id in logged.report_ids { @shown_report_ids.add(id) }
    reading = Reading { sculpture_id, run, noise: logged.heard.noise }
    if @on_device.value.has(reading) { forget(reading) }
  }
}

// Forgets any of these readings that the server has. They're all for one sculpture.
pub fn forget_saved(sculpture_id: Str, readings: List<Reading>) {
  for run in Set.of(readings.map(reading => reading.run)) {
    log = await up_to_date_log(sculpture_id, run) else return
    for reading in readings {
      if reading.run == run and reading.is_in(log) { forget(reading) }
    }
  }
}

// ## Attempts

// Tells every tab that one of them is sending a reading, or has it in its queue.
data Attempt { id: Text, reading: Reading, expires_at: Moment }

Attempt is Json { reading as "entry" }  // Devices already have it under that name.

// A tab that's killed or frozen can't end its attempts, so they expire unless it renews them. This
// outlasts the 30 seconds for which a call is tried.
const attempt_lifetime = 40s

live attempts =
  storage.slot("reading-attempts", List<Attempt>(), area: :unsent, shows_notice: false)

var own_attempts = Map<Text, Reading>()  // This tab's, by id.

// Returns the attempt's id.
fn begin_attempt(reading: Reading) -> Text {
  attempt = Attempt { id: page.uuid(), reading, expires_at: Clock.now() + attempt_lifetime }
  @own_attempts[attempt.id] = reading
  @attempts.change(all => all.push(attempt))
  attempt.id
}

// Returns false if another tab has found it expired.
fn renew_attempt(id: Str) -> Bool {
  expires_at = Clock.now() + attempt_lifetime
  @attempts.change(all => {
    at = all.find_where(attempt => attempt.id == id) else return false
    all[at].expires_at = expires_at
    true
  })
}

fn end_attempt(id: Str) {
  _ = @own_attempts.swap_remove(id)
  @attempts.change(all => all.retain(attempt => attempt.id != id))
}

task renew_and_expire {
  run while not @attempts.value.is_empty()

  loop {
    await sleep(5s)
    for id in @own_attempts.keys() { _ = renew_attempt(id) }

    // Two tabs that save at one moment can lose a change, so this doesn't save for nothing.
    now = Clock.now()
    if @attempts.value.any(attempt => attempt.expires_at <= now) {
      @attempts.change(all => all.retain(attempt => attempt.expires_at > now))
    }
  }
}

task end_with_the_page {
  // A page that's persisted may come back and go on sending.
  window.on_pagehide(hiding => if not hiding.persisted {
    for id in @own_attempts.keys() { end_attempt(id) }
  })
}
