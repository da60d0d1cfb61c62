// What each of the rules in `State.rules` means. Each function is given the data before and after
// a change, and returns whether that's allowed. They don't use access.stet, so that one slip can't
// get past both.
import ./state { State }

pub fn sets_own_name(before: State, after: State, user_id: Str) -> Bool {
  after.names.all_changes(before.names, (id, _, _) => id == user_id)
}

pub fn sculptor_changes_sculpture(before: State, after: State, user_id: Str) -> Bool {
  after.sculptures.all_changes(before.sculptures, (id, old_row, _) => {
    if old_row is none { is_sculptor(after, id, user_id) } else { is_sculptor(before, id, user_id) }
  })
}

pub fn maker_stays_sculptor(before: State, after: State, user_id: Str) -> Bool {
  after.crew.all_changes(before.crew, ((id, person_id), old_role, new_role) => {
    if old_role == :sculptor { return not after.sculptures.has(id) }
    new_role != :sculptor or (person_id == user_id and not before.sculptures.has(id))
  })
}

fn is_sculptor(db: State, sculpture_id: Str, person_id: Str) -> Bool {
  db.crew.get((sculpture_id, person_id)) == :sculptor
}
