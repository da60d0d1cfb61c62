// A sculpture's moving parts, and how many crank turns each takes to come round.
import calls { Edit, Seen }
import fields
import unicode
import server/backend { Tx, User }
import ../share/cycles
import ./access { Viewer }
import ./on_record
import ./runs
import ./state { Part, Sculpture, State }

// Each part's dial is worked out afresh whenever a run is shown.
const max_parts = 50

pub type PartName = state.PartName

pub type NumberText = Text
  where cycles.is_number(it), "Enter a number of turns, such as 12, 7.5 or 40/12."

pub type CycleText = NumberText
  where cycles.parse(it) is not none,
    "A cycle can be at most 100,000 turns, with a denominator of at most 1,000 in lowest terms."

pub data PartDetails { name: PartName, cycle: CycleText }

pub data ListedPart { key id: Text, details: PartDetails }

pub ListedPart is fields.Fields

// A new gear looks just like a mistyped cycle, so the sculptor says what becomes of the run in
// progress. The choice names its run, since another may have started by the time that it arrives.
pub type RunChoice = end_first(number: Int) | follow(number: Int)

fn listed(part: Part) -> ListedPart {
  cycle = CycleText.of(part.cycle.length()) else panic("a cycle reads back as it's written")
  ListedPart { id: part.id, details: PartDetails { name: part.name, cycle } }
}

export query list(user: User, db: State, sculpture_id: Text) -> List<ListedPart> {
  access.sculpture(db, access.viewer_for(db, user, sculpture_id)).parts.map(listed)
}

export mutation add(
  user: User,
  edit db: State,
  edit tx: Tx,
  sculpture_id: Text,
  details: PartDetails,
) {
  claim identical(db.endings, (old db).endings)

  sculptor = access.sculptor_for(db, user, sculpture_id, :change_parts)
  var sculpture = access.sculpture(db, sculptor)
  if sculpture.parts.size >= max_parts {
    fail calls.invalid("A sculpture can have up to {max_parts} parts.")
  }

  part = checked_part(sculpture, tx.new_id(), details)
  sculpture.parts.push(part)
  save(edit db, sculptor, sculpture, none, tx.now)
}

export mutation update(
  user: User,
  edit db: State,
  edit tx: Tx,
  sculpture_id: Text,
  part_id: Text,
  change: Edit<PartDetails>,
  choice: RunChoice? = none,
) -> PartDetails {
  sculptor = access.sculptor_for(db, user, sculpture_id, :change_parts)
  var sculpture = access.sculpture(db, sculptor)
  at = find_part(sculpture, part_id)
  part = checked_part(sculpture, part_id, change.over(listed(sculpture.parts[at]).details))
  sculpture.parts[at] = part
  save(edit db, sculptor, sculpture, choice, tx.now)
  listed(part).details
}

export mutation remove(
  user: User,
  edit db: State,
  edit tx: Tx,
  sculpture_id: Text,
  seen: Seen<ListedPart>,
  choice: RunChoice? = none,
) {
  sculptor = access.sculptor_for(db, user, sculpture_id, :change_parts)
  var sculpture = access.sculpture(db, sculptor)
  at = find_part(sculpture, seen.value.id)
  seen.check_unchanged(listed(sculpture.parts[at]))
  _ = sculpture.parts.remove(at)
  save(edit db, sculptor, sculpture, choice, tx.now)
}

// Every change to the parts is saved here.
fn save(edit db: State, sculptor: Viewer, sculpture: Sculpture, choice: RunChoice?, now: Moment) {
  spec id = sculptor.sculpture_id()
  spec newest = (old db).runs.count_under(id)

  claim db.sculptures.differs_only_at((old db).sculptures, id)
  claim if succeeds { on_record.todays_parts(db, id) == sculpture.parts }

  // A run never loses a part or has a cycle changed, unless the sculptor chose that for it.
  claim if succeeds and newest > 0 and choice != :follow(newest) {
    if on_record.parts_of_run(old db, id, newest) is some(had) {
      on_record.parts_of_run(db, id, newest) is some(has) and every part in had {
        any kept in has { kept.id == part.id and kept.cycle == part.cycle }
      }
    }
  }

  // The run ends only if the sculptor chose that, and then has just the parts that it had.
  claim if choice != :end_first(newest) or fails { identical(db.endings, (old db).endings) }
  claim if not identical(db.endings, (old db).endings) {
    identical(on_record.parts_of_run(db, id, newest), on_record.parts_of_run(old db, id, newest))
  }

  // Either choice is accepted. A proof starts from any rows, even a gap in the runs' numbers.
  claim if (old db).runs.row((id, newest)) is not none {
    succeeds or (choice != :end_first(newest) and choice != :follow(newest))
  }

  keeps_cycles = access.sculpture(db, sculptor).parts
    .all(part => sculpture.parts.any(kept => kept.id == part.id and kept.cycle == part.cycle))
  if not keeps_cycles and access.run_in_progress(db, sculptor) is some(number) {
    if choice == :end_first(number) {
      runs.end_run(edit db, sculptor, number, now)
    } else if choice != :follow(number) {
      fail calls.invalid("Run {number} has started. Try again, and choose whether to end it first.")
    }
  }

  db.put_sculpture(sculptor.sculpture_id(), sculpture)
}

fn find_part(sculpture: Sculpture, id: Str) -> Int {
  sculpture.parts.find_where(part => part.id == id)
    else fail calls.not_found("That part has been removed.")
}

// A culprit is known by its name, so a part can't be given another's. It may keep the name that it
// has, since some were saved when spacing still told two names apart.
fn checked_part(sculpture: Sculpture, id: Str, details: PartDetails) -> Part {
  key = name_key(details.name)
  is_kept = sculpture.parts.any(part => part.id == id and part.name == details.name)
  if not is_kept and sculpture.parts.any(other => other.id != id and name_key(other.name) == key) {
    fail calls.invalid("Another part has that name.", field: "name")
  }

  cycle = cycles.parse(details.cycle) else panic("a CycleText is a cycle")
  Part { id, name: details.name, cycle }
}

// The page draws any run of white space as one space.
fn name_key(name: Str) -> Text { unicode.name_key(unicode.words(name).join(" ")) }
