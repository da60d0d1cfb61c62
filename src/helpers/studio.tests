// Helpers that set a scene up, and read the server's answers, by calls.
import calls { Edit, Seen }
import server/scenarios { TestClient }
import ../../share/cycles { Allowance, Turn }
import ../../share/noises { Noise, NoiseKind }
import ../account { joined }
import ../crew
import ../parts { CycleText, ListedPart, PartDetails, PartName, RunChoice }
import ../reports
import ../runs
import ../sculptures

// ## Sculptures to start from

// Adds a sculpture whose parts take 5, 6 and 12 turns, and returns its id.
pub fn add_heron(sculptor: TestClient) -> Text {
  id = sculptor.send(Server.sculptures.add("Heron"))
  add_part(sculptor, id, "Beak", "5")
  add_part(sculptor, id, "Neck", "6")
  add_part(sculptor, id, "Wing", "12")
  id
}

// Returns Ann, her helper Bo, and the id of her heron, whose first run is in progress.
pub fn first_run() -> (TestClient, TestClient, Text) {
  ann = joined("ann")
  id = add_heron(ann)
  ann.send(Server.runs.start(id, 1, ""))
  (copy ann, new_helper("bo", ann, id), copy id)
}

// Returns Ann, and the id of her sculpture, whose first run is in progress. A part that takes 12
// turns is called "Wheel 12".
pub fn run_with(lengths: [CycleText], allowance: Allowance = 0) -> (TestClient, Text) {
  ann = joined("ann")
  id = ann.send(Server.sculptures.add("Orrery"))
  for length in lengths {
    add_part(ann, id, PartName.of("Wheel {length}") else never, length)
  }

  ann.send(Server.runs.start(id, 1, "", allowance))
  (copy ann, copy id)
}

// Returns Ann, her helper Bo, and the id of a sculpture whose parts take 7, 12 and 19 turns. Its
// first run is in progress, and Bo has reported `bos_clicks`.
pub fn three_wheels(
  allowance: Allowance = 0,
  bos_clicks: [Turn] = [],
) -> (TestClient, TestClient, Text) {
  (ann, id) = run_with(["7", "12", "19"], allowance)
  bo = new_helper("bo", ann, id)
  report(bo, id, 1, :click, bos_clicks)
  (copy ann, copy bo, copy id)
}

// ## Parts and crews

pub fn add_part(sculptor: TestClient, id: Str, name: PartName, cycle: CycleText) {
  sculptor.send(Server.parts.add(id, PartDetails { name, cycle }))
}

pub fn set_cycle(
  sculptor: TestClient,
  id: Str,
  part: ListedPart,
  cycle: CycleText,
  choice: RunChoice? = none,
) {
  change = Edit.of(part.details, PartDetails { ..part.details, cycle })
  _ = sculptor.send(Server.parts.update(id, part.id, change, choice))
}

pub fn code_of(sculptor: TestClient, id: Str) -> Text {
  sculptor.send(Server.crew.list(id)).code else panic("that isn't the sculptor")
}

// Makes an account, and has it join the sculpture's crew.
pub fn new_helper(name: Str, sculptor: TestClient, id: Str) -> TestClient {
  helper = joined(name)
  _ = helper.send(Server.crew.join(code_of(sculptor, id)))
  helper
}

pub fn member_id(sculptor: TestClient, id: Str, name: Str) -> Text {
  members = sculptor.send(Server.crew.list(id)).members
  copy (members.first_where(member => member.name == name) else panic("not on the crew")).id
}

// ## Reports

pub fn report(person: TestClient, id: Str, number: Int, kind: NoiseKind, turns: [Turn]) {
  for turn in turns {
    _ = person.send(Server.reports.add(id, number, Noise { turn, kind }))
  }
}

// The call that this person's form would make, if they opened it now for the click at `wrong`.
pub fn correction(
  person: TestClient,
  id: Str,
  number: Int,
  wrong: Turn,
  right: Turn,
) -> calls.ExportCall<()> {
  noise = Noise { turn: wrong, kind: :click }
  logged = person.send(Server.reports.list(id, number)).first_where(it => it.heard.noise == noise)
    else panic("that click isn't in the log")
  Server.reports.correct(id, number, noise, logged.report_ids, Noise { turn: right, kind: :click })
}

pub fn strike(sculptor: TestClient, id: Str, turn: Turn) {
  for logged in sculptor.send(Server.reports.list(id, 1)) {
    if logged.heard.noise.turn == turn {
      sculptor.send(Server.reports.strike(id, 1, Seen.of(logged.heard)))
    }
  }
}

pub fn turns_in(person: TestClient, id: Str, number: Int) -> List<Turn> {
  person.send(Server.reports.list(id, number)).map(logged => logged.heard.noise.turn).sorted()
}

// Run 1's log, as lines such as "17 ann bo" and "29 bo late".
pub fn saved_log(person: TestClient, id: Str) -> List<Text> {
  log = person.send(Server.reports.list(id, 1)).sorted_by(logged => logged.heard.noise.turn)
  log.map(logged => {
    mark = if logged.is_late { " late" } else { "" }
    "{logged.heard.noise.turn} {logged.heard.names.sorted().join(" ")}{mark}"
  })
}
