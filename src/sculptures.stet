// The sculptures that someone works on.
import server/backend { Tx, User }
import server/private_rows { Private }
import ./access
import ./state { Sculpture, State }

pub type Title = state.Title
pub type CrewRole = state.CrewRole

pub data Summary { key id: Text, title: Title, my_role: CrewRole }

export query mine(user: User, db: State) -> List<Summary> {
  access.viewers_for(db, user).map(viewer => summary(db, viewer))
}

export query one(user: User, db: State, sculpture_id: Text) -> Summary {
  summary(db, access.viewer_for(db, user, sculpture_id))
}

fn summary(db: State, viewer: access.Viewer) -> Summary {
  sculpture = access.sculpture(db, viewer)
  Summary { id: viewer.sculpture_id(), title: sculpture.title, my_role: viewer.role }
}

// Makes the user the sculptor of a new sculpture, and returns its id.
export mutation add(user: User, edit db: State, edit tx: Tx, title: Title) -> Text {
  id = tx.new_id()
  db.sculptures.insert(id, Private(id, Sculpture { title }))
  db.crew.insert((id, user.id), :sculptor)
  db.renew_code(edit tx, id)
  id
}
