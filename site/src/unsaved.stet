// Nobody would remember a reading, so each stays on the device until it's saved or discarded.
import browser
import json { Json }
import page
import storage
import ../../share/noises { Noise }

pub data Entry { sculpture_id: Text, run: Int, noise: Noise }

pub Entry is Json

// A reading that some tab is sending, or has in its queue. A call can't be stopped once it's made,
// so a reading can only be discarded while it has no attempt.
data Attempt { id: Text, entry: Entry, expires_at: Moment }

Attempt is Json

// A tab that's killed or frozen can't end its attempts, so they expire unless it renews them. This
// outlasts the 30 seconds for which a call is tried.
const attempt_lifetime = 40s

live kept = storage.slot("unsaved-readings", List<Entry>(), area: :unsent)

live attempts =
  storage.slot("reading-attempts", List<Attempt>(), area: :unsent, shows_notice: false)

var own_attempts = Map<Text, Entry>()  // This tab's, by id.

// These include any that only another tab is trying, since that tab may have died.
pub live offered = @kept.value.filter(entry => not @own_attempts.any((_, own) => own == entry))

pub fn is_being_tried(entry: Entry) -> Bool {
  @attempts.value.any(attempt => attempt.entry == entry)
}

pub fn forget(entry: Entry) {
  @kept.change(entries => entries.retain(other => other != entry))
}

// Keeps the reading, and returns the attempt's id.
pub fn begin_attempt(entry: Entry) -> Text {
  attempt = Attempt { id: page.uuid(), entry, expires_at: Clock.now() + attempt_lifetime }
  @own_attempts[attempt.id] = entry
  @attempts.change(all => all.push(attempt))
  @kept.change(entries => if not entries.has(entry) { entries.push(entry) })
  attempt.id
}

// Returns false if another tab has found it expired, since its reading may then have been
// discarded.
pub fn renew_attempt(id: Str) -> Bool {
  expires_at = Clock.now() + attempt_lifetime
  @attempts.change(all => {
    at = all.find_where(attempt => attempt.id == id) else return false
    all[at].expires_at = expires_at
    true
  })
}

pub fn end_attempt(id: Str) {
  _ = @own_attempts.swap_remove(id)
  @attempts.change(all => all.retain(attempt => attempt.id != id))
}

task renew_and_expire {
  run while not @attempts.value.is_empty()

  loop {
    await sleep(5s)
    for id in @own_attempts.keys() { _ = renew_attempt(id) }

    // Two tabs that save at one moment can lose a change, so this doesn't save for nothing.
    now = Clock.now()
    if @attempts.value.any(attempt => attempt.expires_at <= now) {
      @attempts.change(all => all.retain(attempt => attempt.expires_at > now))
    }
  }
}

task end_with_the_page {
  // A page that's persisted may come back and go on sending.
  window.on_pagehide(hiding => if not hiding.persisted {
    for id in @own_attempts.keys() { end_attempt(id) }
  })
}
