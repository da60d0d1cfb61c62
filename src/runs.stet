// A sculpture's test runs, which its sculptor starts and ends.
import calls
import server/backend { Tx, User }
import server/private_rows { Private }
import ../share/cycles { Allowance }
import ./access { Viewer }
import ./on_record
import ./state { Ending, Run, State }

// This is for all of a sculptor's sculptures together, since each run keeps a copy of its parts.
const max_runs = 2_000

pub type RunNote = state.RunNote

pub data RunSummary {
  key number: Int,
  note: RunNote,
  allowance: Allowance,
  started_at: Moment,
  ended_at: Moment?,
}

// `newest` is the number of the sculpture's newest run, which may be a later one.
pub data RunDetails { summary: RunSummary, newest: Int, have_parts_changed: Bool }

// Gives the newest run first.
export query list(user: User, db: State, sculpture_id: Text) -> List<RunSummary> {
  viewer = access.viewer_for(db, user, sculpture_id)
  var summaries = List<RunSummary>()
  for number in reverse 1..=access.run_count(db, viewer) {
    summaries.push(summary(db, viewer, number))
  }

  summaries
}

export query one(user: User, db: State, sculpture_id: Text, number: Int) -> RunDetails {
  viewer = access.viewer_for(db, user, sculpture_id)
  RunDetails {
    summary: summary(db, viewer, number),
    newest: access.run_count(db, viewer),
    have_parts_changed: access.parts_of_run(db, viewer, number)
      != access.sculpture(db, viewer).parts,
  }
}

fn summary(db: State, viewer: Viewer, number: Int) -> RunSummary {
  Run { note, started_at } = access.run(db, viewer, number)
  allowance = access.allowance(db, viewer, number)
  RunSummary {
    number,
    note,
    allowance,
    started_at,
    ended_at: access.ending(db, viewer, number)?.at,
  }
}

// Starts the next run, and ends the one in progress. The page says which number it expects, so that
// a second screen that's out of date can't end a run that has only just begun.
export mutation start(
  user: User,
  edit db: State,
  edit tx: Tx,
  sculpture_id: Text,
  number: Int,
  note: RunNote,
  allowance: Allowance = 0,
) {
  spec is_sculptor = (old db).crew.row((sculpture_id, user.id)) == :sculptor
  spec count = (old db).runs.count_under(sculpture_id)
  spec has_room = access.own_run_count(old db, user) < 2_000

  // A proof starts from any rows at all, though the rules leave no gap in the runs' numbers.
  claim if count == 0 or (old db).runs.row((sculpture_id, count)) is not none {
    succeeds == (is_sculptor and number == count + 1 and has_room)
  }

  claim if succeeds { db.runs.row((sculpture_id, number)) is not none }
  claim if succeeds { sets_only(old db, db, sculpture_id, number, allowance) }
  claim if succeeds { keeps_reports_and_parts(old db, db, sculpture_id) }

  sculptor = access.sculptor_for(db, user, sculpture_id, :start_run)
  newest = access.run_count(db, sculptor)
  if 1 <= number <= newest { fail calls.invalid("Run {number} has already been started.") }
  if number != newest + 1 { fail calls.invalid("The next run is run {newest + 1}.") }
  if access.own_run_count(db, user) >= max_runs {
    fail calls.invalid(
      "You can keep up to {max_runs} runs in all. Delete a sculpture to make room."
    )
  }

  if newest > 0 { end_run(edit db, sculptor, newest, tx.now) }
  db.runs.insert((sculpture_id, number), Private(sculpture_id, Run { note, started_at: tx.now }))
  db.allowances.put((sculpture_id, number), Private(sculpture_id, allowance))
}

export mutation set_allowance(
  user: User,
  edit db: State,
  sculpture_id: Text,
  number: Int,
  allowance: Allowance,
) {
  spec is_sculptor = (old db).crew.row((sculpture_id, user.id)) == :sculptor
  spec has_started = (old db).runs.row((sculpture_id, number)) is not none
  spec has_ended = (old db).endings.row((sculpture_id, number)) is not none
  claim succeeds == (is_sculptor and has_started and not has_ended)
  claim if succeeds { sets_only(old db, db, sculpture_id, number, allowance) }
  claim if succeeds { keeps_reports_and_parts(old db, db, sculpture_id) }

  key = access.run_key(db, access.sculptor_for(db, user, sculpture_id, :set_allowance), number)
  if db.endings.has(key) {
    fail calls.invalid("Run {number} has ended, so it keeps its allowance.")
  }

  db.allowances.put(key, Private(sculpture_id, allowance))
}

export mutation end(user: User, edit db: State, edit tx: Tx, sculpture_id: Text, number: Int) {
  spec is_sculptor = (old db).crew.row((sculpture_id, user.id)) == :sculptor
  claim succeeds == (is_sculptor and (old db).runs.row((sculpture_id, number)) is not none)
  claim if succeeds { db.endings.row((sculpture_id, number)) is not none }
  claim if succeeds { keeps_reports_and_parts(old db, db, sculpture_id) }

  end_run(edit db, access.sculptor_for(db, user, sculpture_id, :end_run), number, tx.now)
}

// A run that has already ended stays as it is.
pub fn end_run(edit db: State, sculptor: Viewer, number: Int, now: Moment) {
  key = access.run_key(db, sculptor, number)
  if db.endings.has(key) { return }
  ending = Ending { at: now, parts: access.sculpture(db, sculptor).parts }
  db.endings.insert(key, Private(sculptor.sculpture_id(), ending))
}

// That run has that allowance, and every other has the one that it had.
spec fn sets_only(
  before: State,
  after: State,
  sculpture_id: Str,
  number: Int,
  allowance: Allowance,
) -> Bool {
  on_record.allowance(after, sculpture_id, number) == allowance and every key: (Text, Int) {
    (key.0 == sculpture_id and key.1 == number)
      or identical(after.allowances.row(key), before.allowances.row(key))
  }
}

// Each run still has its reports and its parts, so one that has just ended keeps those that it had.
spec fn keeps_reports_and_parts(before: State, after: State, sculpture_id: Str) -> Bool {
  identical(after.reports, before.reports) and every number: Int {
    identical(
      on_record.parts_of_run(after, sculpture_id, number),
      on_record.parts_of_run(before, sculpture_id, number),
    )
  }
}
