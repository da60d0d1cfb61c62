// The noises that the crew reports during a run, or after it.
import calls { Seen }
import fields
import server/backend { Tx, User }
import server/private_rows { Private }
import ../share/noises { Noise }
import ./access
import ./account
import ./state { Report, State }

// A noise, and the names of those who reported it.
pub data Heard { noise: Noise, names: List<Text> = [] }

// A noise is late if nobody reported it before the run ended.
pub data LoggedNoise { heard: Heard, is_late: Bool = true, is_mine: Bool = false }

pub LoggedNoise is fields.Fields

// Lists each of a run's noises once.
export query list(user: User, db: State, sculpture_id: Text, number: Int) -> List<LoggedNoise> {
  viewer = access.viewer_for(db, user, sculpture_id)
  var log = Map<Noise, LoggedNoise>()
  for filed in access.reports(db, viewer, number) {
    noise = filed.report.noise
    edit logged = log.get_or_insert(noise, LoggedNoise { heard: Heard { noise } })
    logged.heard.names.push(account.name_of(db, filed.reporter_id()))
    if not filed.report.is_late { logged.is_late = false }
    if filed.is_by(viewer) { logged.is_mine = true }
  }

  log.values()
}

// Whether anyone had reported a noise before.
pub type Outcome = first | after_another | after_myself

// The caller names the run, so a report that arrives after the next has started stays with its own.
export mutation add(
  user: User,
  edit db: State,
  edit tx: Tx,
  sculpture_id: Text,
  number: Int,
  noise: Noise,
) -> Outcome {
  claim every key: state.ReportKey {
    (key.0 == sculpture_id and key.1 == number)
      or identical(db.reports.row(key), (old db).reports.row(key))
  }

  viewer = access.viewer_for(db, user, sculpture_id)
  earlier = access.reports_of(db, viewer, number, noise)
  if earlier.any(filed => filed.is_by(viewer)) { return :after_myself }

  report = Report { noise, is_late: access.ending(db, viewer, number) is not none }
  db.reports.insert((sculpture_id, number, viewer.id, tx.new_id()), Private(sculpture_id, report))
  if earlier.is_empty() { :first } else { :after_another }
}

// Takes back the user's own report. The noise still counts if someone else heard it too.
export mutation take_back(
  user: User,
  edit db: State,
  sculpture_id: Text,
  number: Int,
  noise: Noise,
) {
  viewer = access.viewer_for(db, user, sculpture_id)
  mine = access.reports_of(db, viewer, number, noise).first_where(filed => filed.is_by(viewer))
    else fail calls.not_found("You have no report of that noise. It may have been removed already.")
  db.reports.remove(mine.key)
}

// Removes everyone's reports of a noise, unless someone else has heard it since the sculptor
// looked.
export mutation strike(
  user: User,
  edit db: State,
  sculpture_id: Text,
  number: Int,
  seen: Seen<Heard>,
) {
  sculptor = access.sculptor_for(db, user, sculpture_id, :strike_noise)
  noise = seen.value.noise
  struck = access.reports_of(db, sculptor, number, noise)
  if struck.is_empty() { return }

  names = struck.map(filed => account.name_of(db, filed.reporter_id()))
  seen.check_unchanged(Heard { noise, names })
  for filed in struck {
    prove filed.key.0 == sculpture_id
    db.reports.remove(filed.key)
  }
}
