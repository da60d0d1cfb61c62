// The sculptures that someone works on.
import calls { Edit, Seen }
import server/backend { Tx, User }
import server/private_rows { Private }
import ./access
import ./state { Sculpture, State }

// Anyone can join, so one account mustn't be able to fill the server with examples.
const max_sculptures = 200

pub type Title = state.Title
pub type CrewRole = state.CrewRole

pub data Summary {
  key id: Text,
  title: Title,
  my_role: CrewRole,
  part_count: Int,
  run_count: Int,
  run_in_progress: Int?,
}

export query mine(user: User, db: State) -> List<Summary> {
  claim if succeeds {
    every listed in result { db.crew.row((listed.id, user.id)) == listed.my_role }
  }

  access.viewers_for(db, user).map(viewer => summary(db, viewer))
}

export query one(user: User, db: State, sculpture_id: Text) -> Summary {
  summary(db, access.viewer_for(db, user, sculpture_id))
}

fn summary(db: State, viewer: access.Viewer) -> Summary {
  sculpture = access.sculpture(db, viewer)
  Summary {
    id: viewer.sculpture_id(),
    title: sculpture.title,
    my_role: viewer.role,
    part_count: sculpture.parts.size,
    run_count: access.run_count(db, viewer),
    run_in_progress: access.run_in_progress(db, viewer),
  }
}

// Makes the user the sculptor of a new sculpture, and returns its id.
export mutation add(user: User, edit db: State, edit tx: Tx, title: Title) -> Text {
  if access.own_sculptures(db, user).size >= max_sculptures {
    fail calls.invalid("You can keep up to {max_sculptures} sculptures. Delete one to make room.")
  }

  id = tx.new_id()
  db.sculptures.insert(id, Private(id, Sculpture { title }))
  db.crew.insert((id, user.id), :sculptor)
  db.renew_code(edit tx, id)
  id
}

export mutation rename(
  user: User,
  edit db: State,
  sculpture_id: Text,
  title: Edit<Title>,
) -> Title {
  var sculpture = access.sculpture(db, access.sculptor_for(db, user, sculpture_id, :rename))
  sculpture.title = title.over(sculpture.title)
  db.put_sculpture(sculpture_id, sculpture)
  sculpture.title
}

export mutation delete(user: User, edit db: State, seen: Seen<Summary>) {
  id = seen.value.id
  seen.check_unchanged(summary(db, access.sculptor_for(db, user, id, :delete)))

  db.sculptures.remove(id)
  db.codes.remove(id)
  _ = db.crew.remove_range(:under(id))
  _ = db.runs.remove_range(:under(id))
  _ = db.endings.remove_range(:under(id))
  _ = db.allowances.remove_range(:under(id))
  _ = db.reports.remove_range(:under(id))
}
