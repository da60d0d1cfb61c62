// Who works on a sculpture, and how helpers come and go.
import calls
import server/backend { Tx, User }
import ./access
import ./account
import ./crew_codes
import ./on_record
import ./sculptures { CrewRole }
import ./state { State }

pub data CrewMember { key id: Text, name: Text, role: CrewRole }

// Only the sculptor is given the code.
pub data Crew { members: List<CrewMember>, code: Text? }

// Lists the sculptor, and then the helpers by name.
export query list(user: User, db: State, sculpture_id: Text) -> Crew {
  claim if succeeds and result.code is not none {
    db.crew.row((sculpture_id, user.id)) == :sculptor
  }

  viewer = access.viewer_for(db, user, sculpture_id)
  var members = access.crew(db, viewer)
    .map(((id, role)) => CrewMember { id, name: account.name_of(db, id), role })
  members.sort_by(member => (member.role == :helper, member.name.lower_ascii()))
  Crew { members, code: access.crew_code(db, viewer) }
}

// Returns the sculpture's id. Someone who is already on its crew stays as they are.
export mutation join(user: User, edit db: State, code: Text) -> Text {
  claim if succeeds {
    on_record.crew_code(old db, result) is some(saved)
      and crew_codes.fingerprint(saved) == crew_codes.fingerprint(code)
  }

  claim if succeeds {
    db.crew.row((result, user.id)) is not none and every key: (Text, Text) {
      key == (result, user.id) or db.crew.row(key) == (old db).crew.row(key)
    }
  }

  id = access.sculpture_with_code(db, code) else fail calls.invalid(
    "No crew has that code. Ask the sculptor for the newest one.",
    field: "code",
  )
  if not db.crew.has((id, user.id)) { db.crew.insert((id, user.id), :helper) }
  id
}

export mutation leave(user: User, edit db: State, sculpture_id: Text) {
  claim succeeds == ((old db).crew.row((sculpture_id, user.id)) == :helper)
  claim if succeeds { only_loses_place(old db, db, sculpture_id, user.id) }

  helper = access.helper_for(db, user, sculpture_id)
  db.crew.remove((sculpture_id, helper.id))
}

// The code changes too, or they could come straight back. Their reports stay.
export mutation remove(
  user: User,
  edit db: State,
  edit tx: Tx,
  sculpture_id: Text,
  helper_id: Text,
) {
  spec is_sculptor = (old db).crew.row((sculpture_id, user.id)) == :sculptor
  claim succeeds == (is_sculptor and (old db).crew.row((sculpture_id, helper_id)) == :helper)
  claim if succeeds { only_loses_place(old db, db, sculpture_id, helper_id) }

  _ = access.sculptor_for(db, user, sculpture_id, :manage_crew)
  if db.crew.get((sculpture_id, helper_id)) != :helper {
    fail calls.not_found("They aren't a helper on this sculpture.")
  }

  db.crew.remove((sculpture_id, helper_id))
  db.renew_code(edit tx, sculpture_id)
}

export mutation renew_code(user: User, edit db: State, edit tx: Tx, sculpture_id: Text) {
  _ = access.sculptor_for(db, user, sculpture_id, :manage_crew)
  db.renew_code(edit tx, sculpture_id)
}

// They're off the crew, everyone else stays on it, and no report goes with them.
spec fn only_loses_place(before: State, after: State, sculpture_id: Text, helper_id: Text) -> Bool {
  after.crew.row((sculpture_id, helper_id)) is none
    and after.crew.differs_only_at(before.crew, (sculpture_id, helper_id))
    and identical(after.reports, before.reports)
}
