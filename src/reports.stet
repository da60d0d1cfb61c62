// The noises that the crew reports during a run, or after it.
import calls { Seen }
import fields
import server/backend { Tx, User }
import server/private_rows { Private }
import ../share/noises { Noise, has_no_repeats }
import ./access
import ./account
import ./on_record { is_report_of, is_report_unchanged, was_heard, was_heard_by }
import ./state { Report, ReportKey, State }

// A noise, and the names of those who reported it.
pub data Heard { noise: Noise, names: List<Text> = [] }

// A noise is late if none of its reports that still stand was made before the run ended.
pub data LoggedNoise {
  heard: Heard,
  report_ids: List<Text> = [],
  is_late: Bool = true,  // `list` starts with no reports, and clears this if it finds one in time.
  is_mine: Bool = false,
}

pub LoggedNoise is fields.Fields

// Lists each of a run's noises once.
export query list(user: User, db: State, sculpture_id: Text, number: Int) -> List<LoggedNoise> {
  claim if succeeds { has_no_repeats(result.map(logged => logged.heard.noise)) }
  claim if succeeds {
    every noise: Noise {
      was_heard(db, sculpture_id, number, noise)
        == any logged in result { logged.heard.noise == noise }
    }
  }

  viewer = access.viewer_for(db, user, sculpture_id)
  all_filed = access.reports(db, viewer, number)
  var log = Map<Noise, LoggedNoise>()
  for at, filed in all_filed {
    invariant every listed, entry in log { entry.heard.noise == listed }
    invariant every listed: Noise {
      log.has(listed) == any done in all_filed[..at] { done.report.noise == listed }
    }

    noise = filed.report.noise
    edit logged = log.get_or_insert(noise, LoggedNoise { heard: Heard { noise } })
    logged.heard.names.push(account.name_of(db, filed.reporter_id()))
    logged.report_ids.push(filed.id())
    if not filed.report.is_late { logged.is_late = false }
    if filed.is_by(viewer) { logged.is_mine = true }
  }

  log.values()
}

// Whether anyone had reported a noise before.
pub type Outcome = first | after_another | after_myself

// The caller names the run, so a report that arrives after the next has started stays with its own.
export mutation add(
  user: User,
  edit db: State,
  edit tx: Tx,
  sculpture_id: Text,
  number: Int,
  noise: Noise,
) -> Outcome {
  // Anyone on the crew can report for any run that has started, and their noise is then on record.
  claim succeeds == on_record.has_run_for(old db, user.id, sculpture_id, number)
  claim if succeeds { was_heard_by(db, user.id, sculpture_id, number, noise) }

  // No report is touched, but for a new one of theirs, with that noise and in that run.
  spec is_late = (old db).endings.row((sculpture_id, number)) is not none
  claim every key: ReportKey {
    is_report_unchanged(old db, db, key)
      or ((old db).reports.row(key) is none
        and on_record.is_in_run(key, sculpture_id, number)
        and key.2 == user.id
        and on_record.report(db, key) == Report { noise, is_late })
  }

  claim if succeeds and result != :after_myself {
    any key: ReportKey { db.reports.differs_only_at((old db).reports, key) }
  }

  // Sending it again saves nothing, and the reply says truly whether it had been heard.
  claim if succeeds {
    (result == :first) != was_heard(old db, sculpture_id, number, noise)
      and (result == :after_myself) == was_heard_by(old db, user.id, sculpture_id, number, noise)
  }

  claim if succeeds and result == :after_myself { identical(db.reports, (old db).reports) }

  viewer = access.viewer_for(db, user, sculpture_id)
  earlier = access.reports_of(db, viewer, number, noise)
  if earlier.any(filed => filed.is_by(viewer)) { return :after_myself }

  report = Report { noise, is_late: access.ending(db, viewer, number) is not none }
  db.reports.insert((sculpture_id, number, viewer.id, tx.new_id()), Private(sculpture_id, report))
  if earlier.is_empty() { :first } else { :after_another }
}

// Takes back the user's own report. The noise still counts if someone else heard it too.
export mutation take_back(
  user: User,
  edit db: State,
  sculpture_id: Text,
  number: Int,
  noise: Noise,
) {
  claim if on_record.has_run_for(old db, user.id, sculpture_id, number) {
    succeeds == was_heard_by(old db, user.id, sculpture_id, number, noise)
  }

  claim if succeeds {
    any key: ReportKey {
      key.2 == user.id
        and is_report_of(old db, key, sculpture_id, number, noise)
        and db.reports.row(key) is none
        and db.reports.differs_only_at((old db).reports, key)
    }
  }

  viewer = access.viewer_for(db, user, sculpture_id)
  mine = access.reports_of(db, viewer, number, noise).first_where(filed => filed.is_by(viewer))
    else fail calls.not_found("You have no report of that noise. It may have been removed already.")
  db.reports.remove(mine.key)
}

// Removes everyone's reports of a noise, unless someone else has heard it since the sculptor
// looked.
export mutation strike(
  user: User,
  edit db: State,
  sculpture_id: Text,
  number: Int,
  seen: Seen<Heard>,
) {
  claim if succeeds {
    every key: ReportKey {
      if is_report_of(old db, key, sculpture_id, number, seen.value.noise) {
        db.reports.row(key) is none
      } else {
        is_report_unchanged(old db, db, key)
      }
    }
  }

  sculptor = access.sculptor_for(db, user, sculpture_id, :strike_noise)
  noise = seen.value.noise
  struck = access.reports_of(db, sculptor, number, noise)
  if struck.is_empty() { return }

  names = struck.map(filed => account.name_of(db, filed.reporter_id()))
  seen.check_unchanged(Heard { noise, names })
  for filed in struck {
    prove filed.key.0 == sculpture_id
    db.reports.remove(filed.key)
  }
}

// Replaces a helper's own report of a noise, or for the sculptor everyone's, with their report of
// the right one. `seen_ids` are the wrong noise's `report_ids` from when the form was opened. Names
// wouldn't do, since two people can share one.
export mutation correct(
  user: User,
  edit db: State,
  edit tx: Tx,
  sculpture_id: Text,
  number: Int,
  wrong: Noise,
  seen_ids: List<Text>,
  right: Noise,
) {
  // It's refused just if what they saw has gone, or if it would remove a report by someone else
  // that they haven't seen.
  spec is_still_there = any key: ReportKey {
    is_replaced(old db, key, user.id, sculpture_id, number, wrong) and seen_ids.has(key.3)
  }

  spec has_seen_others = every key: ReportKey {
    if is_replaced(old db, key, user.id, sculpture_id, number, wrong) {
      key.2 == user.id or seen_ids.has(key.3)
    }
  }

  claim succeeds
    == (on_record.has_run_for(old db, user.id, sculpture_id, number)
      and is_still_there
      and (right == wrong or has_seen_others))

  // The wrong reports go, and the only one that can come is theirs, of the right noise.
  spec is_late = (old db).endings.row((sculpture_id, number)) is not none
  claim if succeeds and right != wrong {
    every key: ReportKey {
      if is_replaced(old db, key, user.id, sculpture_id, number, wrong) {
        db.reports.row(key) is none
      } else {
        is_report_unchanged(old db, db, key)
          or ((old db).reports.row(key) is none
            and not was_heard_by(old db, user.id, sculpture_id, number, right)
            and on_record.is_in_run(key, sculpture_id, number)
            and key.2 == user.id
            and on_record.report(db, key) == Report { noise: right, is_late })
      }
    }
  }

  // Nobody is left with half of a correction, or loses a report to a helper's.
  claim if succeeds and right != wrong { was_heard_by(db, user.id, sculpture_id, number, right) }
  claim if fails or right == wrong { identical(db.reports, (old db).reports) }
  claim if (old db).crew.row((sculpture_id, user.id)) != :sculptor {
    every key: ReportKey { key.2 == user.id or is_report_unchanged(old db, db, key) }
  }

  viewer = access.viewer_for(db, user, sculpture_id)
  replaced =
    access.reports_of(db, viewer, number, wrong).filter(filed => filed.may_be_corrected_by(viewer))
  if not replaced.any(filed => seen_ids.has(filed.id())) {
    fail calls.not_found(
      "The {wrong.describe()} that you were correcting has gone. It was struck, taken back or corrected after you opened this."
    )
  }

  if right == wrong { return }
  if replaced.any(filed => not filed.is_by(viewer) and not seen_ids.has(filed.id())) {
    fail calls.invalid(
      "Someone else has reported the {wrong.describe()} since you opened this, so it may be right. Cancel, and look at the log again."
    )
  }

  prove every filed in replaced {
    is_replaced(db, filed.key, user.id, sculpture_id, number, wrong)
  }

  _ = add(user, edit db, edit tx, sculpture_id, number, right)
  for filed in replaced { db.reports.remove(filed.key) }
}

// Whether the row at `key` is one that this user's correction of that noise is to remove.
spec fn is_replaced(
  db: State,
  key: ReportKey,
  user_id: Str,
  sculpture_id: Str,
  number: Int,
  wrong: Noise,
) -> Bool {
  is_report_of(db, key, sculpture_id, number, wrong)
    and (key.2 == user_id or db.crew.row((sculpture_id, user_id)) == :sculptor)
}
