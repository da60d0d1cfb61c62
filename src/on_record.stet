// What the saved rows say, for claims to refer to. None of this is built into the server. It
// doesn't use access.stet, so that one slip can't change both a function and its claim.
import server/private_rows { Private }
import ../share/cycles { Allowance }
import ../share/noises { Noise }
import ./state { Part, Report, ReportKey, State }

pub spec fn report(db: State, key: ReportKey) -> Report? { inside(try db.reports.row(key)) }

pub spec fn is_in_run(key: ReportKey, sculpture_id: Str, number: Int) -> Bool {
  key.0 == sculpture_id and key.1 == number
}

// Whether the row at `key` is a report of that noise, in that run.
pub spec fn is_report_of(
  db: State,
  key: ReportKey,
  sculpture_id: Str,
  number: Int,
  noise: Noise,
) -> Bool {
  is_in_run(key, sculpture_id, number) and report(db, key) is some(saved) and saved.noise == noise
}

pub spec fn was_heard(db: State, sculpture_id: Str, number: Int, noise: Noise) -> Bool {
  any key: ReportKey { is_report_of(db, key, sculpture_id, number, noise) }
}

pub spec fn was_heard_by(
  db: State,
  user_id: Str,
  sculpture_id: Str,
  number: Int,
  noise: Noise,
) -> Bool {
  any key: ReportKey {
    key.2 == user_id and is_report_of(db, key, sculpture_id, number, noise)
  }
}

pub spec fn is_report_unchanged(before: State, after: State, key: ReportKey) -> Bool {
  identical(after.reports.row(key), before.reports.row(key))
}

pub spec fn todays_parts(db: State, sculpture_id: Str) -> List<Part>? {
  inside(try db.sculptures.row(sculpture_id))?.parts
}

// A run follows the sculpture's parts until it ends, and then keeps those that it ended with.
pub spec fn parts_of_run(db: State, sculpture_id: Str, number: Int) -> List<Part>? {
  ending = db.endings.row((sculpture_id, number)) else return todays_parts(db, sculpture_id)
  inside(ending)?.parts
}

pub spec fn allowance(db: State, sculpture_id: Str, number: Int) -> Allowance? {
  stored = db.allowances.row((sculpture_id, number)) else return 0
  inside(stored)
}

// Whether the user is on the crew, and that run has started.
pub spec fn has_run_for(db: State, user_id: Str, sculpture_id: Str, number: Int) -> Bool {
  db.crew.row((sculpture_id, user_id)) is not none
    and db.runs.row((sculpture_id, number)) is not none
}

pub spec fn crew_code(db: State, sculpture_id: Str) -> Text? {
  inside(try db.codes.row(sculpture_id))
}

spec fn inside<T: Copy + Owned>(stored: Private<T>) -> T? {
  stored.read(private_rows.read_as(stored.owner))
}
