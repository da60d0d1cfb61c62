// Nobody would remember a reading, so each stays on the device until it's saved or discarded.
import browser
import json { Json }
import page
import storage
import ../../share/noises { Noise }
import ../../src/reports { LoggedNoise }

pub data Entry { sculpture_id: Text, run: Int, noise: Noise }

pub Entry is Json

// `log` is that of the entry's run. Someone else's report of the noise doesn't count.
pub fn Entry.is_in(self, log: [LoggedNoise]) -> Bool {
  log.any(logged => logged.is_mine and logged.heard.noise == @noise)
}

// A log on the screen may be out of date, so this asks the server, for as long as that takes. It
// returns none if it's refused, which the screen's own queries will explain.
pub fn up_to_date_log(sculpture_id: Str, run: Int) -> List<LoggedNoise>? {
  loop {
    return await Server.reports.list(sculpture_id, run) catch error {
      if error.kind is not :unreachable { return none }
      await sleep(2s)
      continue
    }
  }
}

// A reading that some tab is sending, or has in its queue. A call can't be stopped once it's made,
// so a reading can only be discarded while it has no attempt.
data Attempt { id: Text, entry: Entry, expires_at: Moment }

Attempt is Json

// A tab that's killed or frozen can't end its attempts, so they expire unless it renews them. This
// outlasts the 30 seconds for which a call is tried.
const attempt_lifetime = 40s

live kept = storage.slot("unsaved-readings", List<Entry>(), area: :unsent)

live attempts =
  storage.slot("reading-attempts", List<Attempt>(), area: :unsent, shows_notice: false)

var own_attempts = Map<Text, Entry>()  // This tab's, by id.

// These include any that only another tab is trying, since that tab may have died.
pub live offered = @kept.value.filter(entry => not @own_attempts.any((_, own) => own == entry))

pub fn is_being_tried(entry: Entry) -> Bool {
  @attempts.value.any(attempt => attempt.entry == entry)
}

pub fn forget(entry: Entry) {
  @kept.change(entries => entries.retain(other => other != entry))
}

var shown_report_ids = Set<Text>()

// Only a report that's new to this page counts. An older one may have been struck since, and its
// noise entered afresh.
pub fn forget_newly_logged(sculpture_id: Str, run: Int, log: [LoggedNoise]) {
  for logged in log {
    if not logged.is_mine or logged.report_ids.all(id => @shown_report_ids.has(id)) { continue }
    for id in logged.report_ids { @shown_report_ids.add(id) }
    entry = Entry { sculpture_id, run, noise: logged.heard.noise }
    if @kept.value.has(entry) { forget(entry) }
  }
}

// Forgets any of these readings that the server has. They're all for one sculpture.
pub fn forget_saved(sculpture_id: Str, entries: List<Entry>) {
  for run in Set.of(entries.map(entry => entry.run)) {
    log = await up_to_date_log(sculpture_id, run) else return
    for entry in entries {
      if entry.run == run and entry.is_in(log) { forget(entry) }
    }
  }
}

// Keeps the reading, and returns the attempt's id.
pub fn begin_attempt(entry: Entry) -> Text {
  attempt = Attempt { id: page.uuid(), entry, expires_at: Clock.now() + attempt_lifetime }
  @own_attempts[attempt.id] = entry
  @attempts.change(all => all.push(attempt))
  @kept.change(entries => if not entries.has(entry) { entries.push(entry) })
  attempt.id
}

// Returns false if another tab has found it expired, since its reading may then have been
// discarded.
pub fn renew_attempt(id: Str) -> Bool {
  expires_at = Clock.now() + attempt_lifetime
  @attempts.change(all => {
    at = all.find_where(attempt => attempt.id == id) else return false
    all[at].expires_at = expires_at
    true
  })
}

pub fn end_attempt(id: Str) {
  _ = @own_attempts.swap_remove(id)
  @attempts.change(all => all.retain(attempt => attempt.id != id))
}

task renew_and_expire {
  run while not @attempts.value.is_empty()

  loop {
    await sleep(5s)
    for id in @own_attempts.keys() { _ = renew_attempt(id) }

    // Two tabs that save at one moment can lose a change, so this doesn't save for nothing.
    now = Clock.now()
    if @attempts.value.any(attempt => attempt.expires_at <= now) {
      @attempts.change(all => all.retain(attempt => attempt.expires_at > now))
    }
  }
}

task end_with_the_page {
  // A page that's persisted may come back and go on sending.
  window.on_pagehide(hiding => if not hiding.persisted {
    for id in @own_attempts.keys() { end_attempt(id) }
  })
}
