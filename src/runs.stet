// A sculpture's test runs, which its sculptor starts and ends.
import calls
import server/backend { Tx, User }
import server/private_rows { Private }
import ./access { Viewer }
import ./state { Ending, Run, State }

pub type RunNote = state.RunNote

pub data RunSummary { key number: Int, note: RunNote, started_at: Moment, ended_at: Moment? }

// `newest` is the number of the sculpture's newest run, which may be a later one.
pub data RunDetails { summary: RunSummary, newest: Int, have_parts_changed: Bool }

// Gives the newest run first.
export query list(user: User, db: State, sculpture_id: Text) -> List<RunSummary> {
  viewer = access.viewer_for(db, user, sculpture_id)
  var summaries = List<RunSummary>()
  for number in reverse 1..=access.run_count(db, viewer) {
    summaries.push(summary(db, viewer, number))
  }

  summaries
}

export query one(user: User, db: State, sculpture_id: Text, number: Int) -> RunDetails {
  viewer = access.viewer_for(db, user, sculpture_id)
  RunDetails {
    summary: summary(db, viewer, number),
    newest: access.run_count(db, viewer),
    have_parts_changed: access.parts_of_run(db, viewer, number)
      != access.sculpture(db, viewer).parts,
  }
}

fn summary(db: State, viewer: Viewer, number: Int) -> RunSummary {
  Run { note, started_at } = access.run(db, viewer, number)
  RunSummary { number, note, started_at, ended_at: access.ending(db, viewer, number)?.at }
}

// Starts the next run, and ends the one in progress. The page says which number it expects, so that
// a second screen that's out of date can't end a run that has only just begun.
export mutation start(
  user: User,
  edit db: State,
  edit tx: Tx,
  sculpture_id: Text,
  number: Int,
  note: RunNote,
) {
  sculptor = access.sculptor_for(db, user, sculpture_id, :start_run)
  newest = access.run_count(db, sculptor)
  if 1 <= number <= newest { fail calls.invalid("Run {number} has already been started.") }
  if number != newest + 1 { fail calls.invalid("The next run is run {newest + 1}.") }

  if newest > 0 { end_run(edit db, sculptor, newest, tx.now) }
  db.runs.insert((sculpture_id, number), Private(sculpture_id, Run { note, started_at: tx.now }))
}

export mutation end(user: User, edit db: State, edit tx: Tx, sculpture_id: Text, number: Int) {
  end_run(edit db, access.sculptor_for(db, user, sculpture_id, :end_run), number, tx.now)
}

// A run that has already ended stays as it is.
fn end_run(edit db: State, sculptor: Viewer, number: Int, now: Moment) {
  key = access.run_key(db, sculptor, number)
  if db.endings.has(key) { return }
  ending = Ending { at: now, parts: access.sculpture(db, sculptor).parts }
  db.endings.insert(key, Private(sculptor.sculpture_id(), ending))
}
