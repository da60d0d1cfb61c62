// Who may see and do what. Queries and mutations get their rows from these functions, and don't
// test the user themselves.
import calls
import server/backend { User }
import server/private_rows { Private, Reader }
import ../share/cycles { Allowance }
import ../share/noises { Noise }
import ./crew_codes
import ./on_record
import ./state { CrewRole, Ending, Part, Report, ReportKey, Run, Sculpture, State }

// Someone on one sculpture's crew. Only this module can make one, so no export can skip the test.
pub check Viewer { reader: Reader, pub readonly id: Text, pub readonly role: CrewRole }

// A stranger is told the same whether or not the sculpture exists.
pub fn viewer_for(db: State, user: User, sculpture_id: Str) -> Viewer {
  claim succeeds == (db.crew.row((sculpture_id, user.id)) is not none)
  claim if succeeds {
    result.id == user.id
      and result.reader.owner == sculpture_id
      and db.crew.row((sculpture_id, user.id)) == result.role
  }

  role = db.crew.get((sculpture_id, user.id)) else fail not_on_crew()
  Viewer { reader: private_rows.read_as(sculpture_id), id: user.id, role }
}

pub fn not_on_crew() -> calls.CallError {
  calls.not_found("That sculpture has been deleted, or you aren't on its crew.")
}

// What only a sculptor may do.
pub table SculptorsJob | words: Str {
  change_parts         | "change the parts"
  manage_crew          | "remove a helper or change the code"
  start_run            | "start a run"
  end_run              | "end a run"
  set_allowance        | "change a run's allowance"
  strike_noise         | "strike a noise"
  rename               | "rename a sculpture"
  delete               | "delete a sculpture"
}

pub fn sculptor_for(db: State, user: User, sculpture_id: Str, job: SculptorsJob) -> Viewer {
  claim succeeds == (db.crew.row((sculpture_id, user.id)) == :sculptor)
  claim if succeeds { result.sculpture_id() == sculpture_id }

  viewer = viewer_for(db, user, sculpture_id)
  if not viewer.is_sculptor() { fail calls.forbidden("Only the sculptor can {job.words}.") }
  viewer
}

// Leaving is the one thing that only a helper may do.
pub fn helper_for(db: State, user: User, sculpture_id: Str) -> Viewer {
  viewer = viewer_for(db, user, sculpture_id)
  if viewer.is_sculptor() {
    fail calls.forbidden("A sculptor can't leave their own sculpture.")
  }

  viewer
}

// Gives a Viewer for each sculpture that the user works on, with the newest first.
pub fn viewers_for(db: State, user: User) -> List<Viewer> {
  keys = db.crew.all_with_key(it => it.person, user.id).reversed().keys()
  keys.map(((sculpture_id, _)) => viewer_for(db, user, sculpture_id))
}

// The ids of the sculptures that the user is the sculptor of.
pub fn own_sculptures(db: State, user: User) -> List<Text> {
  keys = db.crew.all_with_key(it => it.person, user.id).keys()
  keys.filter(key => db.crew.get(key) == :sculptor).map(key => copy key.0)
}

pub fn own_run_count(db: State, user: User) -> Int {
  own_sculptures(db, user).sum(id => db.runs.count_under(id))
}

pub fn Viewer.sculpture_id(self) -> Str { @reader.owner }

pub fn Viewer.is_sculptor(self) -> Bool { @role == :sculptor }

fn Viewer.open<T: Copy + Owned>(self, stored: Private<T>) -> T {
  stored.read(@reader) else panic("a row is saved under its own sculpture's id")
}

pub fn sculpture(db: State, viewer: Viewer) -> Sculpture {
  viewer.open(db.sculptures.get(viewer.sculpture_id()) else panic("a crew has a sculpture"))
}

// Gives each person's id and role.
pub fn crew(db: State, viewer: Viewer) -> List<(Text, CrewRole)> {
  db.crew.all().under(viewer.sculpture_id()).map(row => (row.key().1, row.value()))
}

pub fn crew_code(db: State, viewer: Viewer) -> Text? {
  claim if viewer.role == :helper { result is none }

  if not viewer.is_sculptor() { return none }
  viewer.open(try db.codes.get(viewer.sculpture_id()))
}

// Whoever knows a crew's code may learn its sculpture's id, and join.
pub fn sculpture_with_code(db: State, code: Str) -> Text? {
  (id, _) = try db.codes.find(it => it.fingerprint, crew_codes.fingerprint(code))
  id
}

// Runs are numbered from 1, so this is also the newest one's number.
pub fn run_count(db: State, viewer: Viewer) -> Int { db.runs.count_under(viewer.sculpture_id()) }

pub fn run_in_progress(db: State, viewer: Viewer) -> Int? {
  newest = run_count(db, viewer)
  if newest > 0 and ending(db, viewer, newest) is none { newest } else { none }
}

// Fails unless the viewer's sculpture has such a run.
pub fn run_key(db: State, viewer: Viewer, number: Int) -> (Text, Int) {
  key: (Text, Int) = (viewer.sculpture_id(), number)
  if not db.runs.has(key) { fail calls.not_found("That run hasn't been started.") }
  key
}

pub fn run(db: State, viewer: Viewer, number: Int) -> Run {
  viewer.open(db.runs.get(run_key(db, viewer, number)) else never)
}

pub fn ending(db: State, viewer: Viewer, number: Int) -> Ending? {
  viewer.open(try db.endings.get(run_key(db, viewer, number)))
}

// A run that was saved before there were allowances has no row.
pub fn allowance(db: State, viewer: Viewer, number: Int) -> Allowance {
  stored = db.allowances.get(run_key(db, viewer, number)) else return 0
  viewer.open(stored)
}

pub fn parts_of_run(db: State, viewer: Viewer, number: Int) -> List<Part> {
  ending(db, viewer, number)?.parts else sculpture(db, viewer).parts
}

pub data FiledReport { key: ReportKey, report: Report }

pub fn FiledReport.id(self) -> Str { @key.3 }

pub fn FiledReport.reporter_id(self) -> Str { @key.2 }

pub fn FiledReport.is_by(self, viewer: Viewer) -> Bool { @reporter_id() == viewer.id }

pub fn FiledReport.may_be_corrected_by(self, viewer: Viewer) -> Bool {
  @is_by(viewer) or viewer.is_sculptor()
}

// This is the only way to read reports, and it never gives those of two runs together.
pub fn reports(db: State, viewer: Viewer, number: Int) -> List<FiledReport> {
  claim succeeds == (db.runs.row((viewer.sculpture_id(), number)) is not none)
  claim if succeeds {
    every filed in result {
      filed.key.0 == viewer.sculpture_id()
        and filed.key.1 == number
        and on_record.report(db, filed.key) == filed.report
    }
  }

  // None is missed.
  claim if succeeds {
    every key: ReportKey {
      if on_record.is_in_run(key, viewer.sculpture_id(), number)
          and db.reports.row(key) is not none {
        any filed in result { filed.key == key }
      }
    }
  }

  // None comes twice.
  claim if succeeds {
    every i in 0..result.size {
      every j in 0..i { result[i].key != result[j].key }
    }
  }

  rows = db.reports.all().under(run_key(db, viewer, number)).to_list()
  rows.map(((key, stored)) => FiledReport { key, report: viewer.open(stored) })
}

pub fn reports_of(db: State, viewer: Viewer, number: Int, noise: Noise) -> List<FiledReport> {
  claim if succeeds {
    every filed in result {
      on_record.is_report_of(db, filed.key, viewer.sculpture_id(), number, noise)
    }
  }

  claim if succeeds {
    every key: ReportKey {
      if on_record.is_report_of(db, key, viewer.sculpture_id(), number, noise) {
        any filed in result { filed.key == key }
      }
    }
  }

  reports(db, viewer, number).filter(filed => filed.report.noise == noise)
}
