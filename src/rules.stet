// What each of the rules in `State.rules` means. Each function is given the data before and after
// a change, and returns whether that's allowed. They don't use access.stet, so that one slip can't
// get past both.
import ./state { State }

pub fn sets_own_name(before: State, after: State, user_id: Str) -> Bool {
  after.names.all_changes(before.names, (id, _, _) => id == user_id)
}

pub fn sculptor_changes_sculpture(before: State, after: State, user_id: Str) -> Bool {
  after.sculptures.all_changes(
    before.sculptures,
    (id, _, _) => is_sculptor(before, after, id, user_id),
  )
}

pub fn maker_stays_sculptor(before: State, after: State, user_id: Str) -> Bool {
  after.crew.all_changes(before.crew, ((id, person_id), old_role, new_role) => {
    if old_role == :sculptor { return not after.sculptures.has(id) }
    new_role != :sculptor or (person_id == user_id and not before.sculptures.has(id))
  })
}

pub fn helpers_come_and_go(before: State, after: State, user_id: Str) -> Bool {
  after.crew.all_changes(before.crew, ((id, person_id), _, new_role) => {
    person_id == user_id or (new_role is none and is_sculptor(before, after, id, user_id))
  })
}

pub fn sculptor_changes_code(before: State, after: State, user_id: Str) -> Bool {
  after.codes.all_changes(before.codes, (id, _, _) => is_sculptor(before, after, id, user_id))
}

pub fn removal_changes_code(before: State, after: State, user_id: Str) -> Bool {
  after.crew.all_changes(before.crew, ((id, person_id), _, new_role) => {
    is_removal = new_role is none and person_id != user_id
    not is_removal or not after.codes.has(id) or after.codes.get(id) != before.codes.get(id)
  })
}

pub fn sculptor_changes_runs(before: State, after: State, user_id: Str) -> Bool {
  after.runs.all_changes(before.runs, ((id, _), _, _) => is_sculptor(before, after, id, user_id))
    and after.endings.all_changes(
      before.endings,
      ((id, _), _, _) => is_sculptor(before, after, id, user_id),
    )
}

pub fn runs_follow_in_order(before: State, after: State) -> Bool {
  starts_in_order = after.runs.all_changes(before.runs, ((id, number), _, run) => {
    run is none or number == 1 or (number > 1 and after.endings.has((id, number - 1)))
  })

  ends_after_start = after.endings.all_changes(
    before.endings,
    (key, _, ending) => ending is none or after.runs.has(key),
  )
  starts_in_order and ends_after_start
}

pub fn runs_never_change(before: State, after: State) -> Bool {
  after.runs.all_changes(
    before.runs,
    ((id, _), old_run, _) => old_run is none or not after.sculptures.has(id),
  )
    and after.endings.all_changes(
      before.endings,
      ((id, _), old_ending, _) => old_ending is none or not after.sculptures.has(id),
    )
}

pub fn sculptor_sets_allowance_until_end(before: State, after: State, user_id: Str) -> Bool {
  after.allowances.all_changes(before.allowances, ((id, number), _, allowance) => {
    is_starting = after.runs.has((id, number)) and not before.runs.has((id, number))
    is_in_progress = after.runs.has((id, number)) and not after.endings.has((id, number))
    is_deleted = allowance is none and not after.sculptures.has(id)
    is_sculptor(before, after, id, user_id) and (is_starting or is_in_progress or is_deleted)
  })
}

pub fn crew_reports_as_themselves(before: State, after: State, user_id: Str) -> Bool {
  after.reports.all_changes(before.reports, ((id, number, reporter_id, _), _, report) => {
    report is none
      or (reporter_id == user_id and after.crew.has((id, user_id)) and after.runs.has((id, number)))
  })
}

pub fn reporter_or_sculptor_removes(before: State, after: State, user_id: Str) -> Bool {
  after.reports.all_changes(before.reports, ((id, _, reporter_id, _), old_report, new_report) => {
    may_remove = reporter_id == user_id or is_sculptor(before, after, id, user_id)
    old_report is none or (new_report is none and may_remove)
  })
}

// A report's run is in its key, so to move one, a change would have to remove a row from one run
// and add a row to another.
pub fn reports_never_move(before: State, after: State) -> Bool {
  after.reports.all_changes(before.reports, ((to_id, to_number, _, _), _, added) => {
    added is none or after.reports.all_changes(before.reports, ((id, number, _, _), removed, _) => {
      removed is none or (id == to_id and number == to_number)
    })
  })
}

pub fn deleting_leaves_nothing(before: State, after: State) -> Bool {
  State { names: _, sculptures, crew, codes, runs, endings, allowances, reports } = after
  sculptures.all_changes(before.sculptures, (id, _, sculpture) => {
    if sculpture is not none { return true }
    rows_left = crew.count_under(id)
      + runs.count_under(id)
      + endings.count_under(id)
      + allowances.count_under(id)
      + reports.count_under(id)
    rows_left == 0 and not codes.has(id)
  })
}

// A sculpture that this change adds has no sculptor until it's over.
fn is_sculptor(before: State, after: State, sculpture_id: Str, user_id: Str) -> Bool {
  before.crew.get((sculpture_id, user_id)) == :sculptor
    or (not before.sculptures.has(sculpture_id)
      and after.crew.get((sculpture_id, user_id)) == :sculptor)
}
