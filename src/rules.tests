// These tests break each rule on purpose. The mutations never do, so nothing else would notice if a
// rule were weakened or removed.
import server/private_rows { Private }
import server/saved_state
import ./roles { Role }
import ../share/cycles { Allowance }
import ../share/noises { Noise }
import ./state { Ending, Report, Run, Sculpture }

// Ann is the sculptor of the heron, and Bo and Cy help her. Run 1 has ended, and run 2 hasn't.
fn studio() -> State {
  var db = State {}
  add_sculpture(edit db, "heron", "ann")
  for helper in ["bo", "cy"] { db.crew.insert(("heron", helper), :helper) }
  start_run(edit db, 1)
  set_allowance(edit db, 1, 2)
  end_run(edit db, 1)
  start_run(edit db, 2)
  put_report(edit db, 1, "bo")
  db
}

fn put_report(edit db: State, number: Int, reporter_id: Str, is_late: Bool = false) {
  report = Report { noise: Noise { turn: 17, kind: :click }, is_late }
  db.reports.put(("heron", number, reporter_id, "id"), Private("heron", report))
}

fn remove_bos_report(edit db: State) { db.reports.remove(("heron", 1, "bo", "id")) }

fn start_run(edit db: State, number: Int, at: Moment = Moment.epoch()) {
  db.runs.put(("heron", number), Private("heron", Run { note: "", started_at: at }))
}

fn end_run(edit db: State, number: Int, at: Moment = Moment.epoch()) {
  db.endings.put(("heron", number), Private("heron", Ending { at, parts: [] }))
}

fn set_allowance(edit db: State, number: Int, allowance: Allowance) {
  db.allowances.put(("heron", number), Private("heron", allowance))
}

fn add_sculpture(edit db: State, id: Str, sculptor_id: Str) {
  db.sculptures.insert(id, Private(id, Sculpture { title: "Untitled" }))
  db.crew.insert((id, sculptor_id), :sculptor)
  db.codes.insert(id, Private(id, "CODE-{id}"))
}

// Returns whether the rules let `user_id` make this edit to the studio.
fn is_allowed(user_id: Str, role: Int = 0, make_edit: fn(edit State)) -> Bool {
  before = studio()
  var after = copy before, tx = saved_state.fake_tx(user_id, Moment.epoch(), role)
  make_edit(edit after)
  saved_state.run_rules(before, after, edit tx)
  tx.broken_rule is none
}

test "only staff can set someone else's name" {
  expect is_allowed("ann", db => db.names.put("ann", "Ann"))
  expect not is_allowed("bo", db => db.names.put("ann", "Ann"))
  expect is_allowed("bo", Role.staff.rank(), db => db.names.put("ann", "Ann"))
}

test "only its sculptor can change a sculpture" {
  renamed = Private("heron", Sculpture { title: "Stork" })
  expect is_allowed("ann", db => db.sculptures.put("heron", renamed))

  other = each("bo", "mal")
  expect not is_allowed(other, Role.admin.rank(), db => db.sculptures.put("heron", renamed))
  expect not is_allowed(other, db => db.sculptures.remove("heron"))
}

test "whoever adds a sculpture stays its only sculptor" {
  expect is_allowed("bo", db => add_sculpture(edit db, "whale", "bo"))
  expect not is_allowed("bo", db => add_sculpture(edit db, "whale", "ann"))

  someone = each("ann", "bo")
  expect not is_allowed(someone, db => db.crew.put(("heron", "bo"), :sculptor))
  expect not is_allowed(someone, db => db.crew.put(("heron", "ann"), :helper))
  expect not is_allowed(someone, db => db.crew.remove(("heron", "ann")))
}

fn remove_helper(edit db: State, helper_id: Str) {
  db.crew.remove(("heron", helper_id))
  db.codes.put("heron", Private("heron", "NEW"))
}

test "helpers join by themselves, and only they or the sculptor can take them off a crew" {
  expect is_allowed("di", db => db.crew.put(("heron", "di"), :helper))
  expect not is_allowed("ann", db => db.crew.put(("heron", "di"), :helper))
  expect is_allowed("bo", db => db.crew.remove(("heron", "bo")))
  expect is_allowed("ann", db => remove_helper(edit db, "bo"))

  var after = studio()
  after.crew.remove(("heron", "bo"))
  expect not helpers_come_and_go(studio(), after, "cy")
}

test "only the sculptor can change the crew's code" {
  expect is_allowed("ann", db => db.codes.put("heron", Private("heron", "NEW")))
  expect not is_allowed("bo", db => db.codes.put("heron", Private("heron", "NEW")))
}

test "the code changes when someone is removed" {
  expect not is_allowed("ann", db => db.crew.remove(("heron", "bo")))
}

test "only the sculptor can start or end a run" {
  expect is_allowed("ann", db => end_run(edit db, 2))
  expect not is_allowed(each("bo", "mal"), Role.admin.rank(), db => end_run(edit db, 2))

  var after = studio()
  start_run(edit after, 3)
  expect sculptor_changes_runs(studio(), after, "ann")
  expect not sculptor_changes_runs(studio(), after, "bo")
}

test "a run only starts once the one before it has ended" {
  expect not is_allowed("ann", db => start_run(edit db, 3))
  expect not is_allowed("ann", db => end_run(edit db, 3))

  number = each(0, 3, 4)
  may_start = is_allowed("ann", db => {
    end_run(edit db, 2)
    start_run(edit db, number)
  })

  expect may_start == (number == 3)
}

test "a run and its ending never change, and only go with their sculpture" {
  later = Moment.epoch() + 1h
  expect not is_allowed("ann", db => start_run(edit db, 1, later))
  expect not is_allowed("ann", db => end_run(edit db, 1, later))
  expect not is_allowed("ann", db => db.runs.remove(("heron", 2)))
  expect not is_allowed("ann", db => db.endings.remove(("heron", 1)))
}

test "only the sculptor sets a run's allowance, and only while it's in progress" {
  expect is_allowed("ann", db => set_allowance(edit db, 2, 1))
  expect not is_allowed(each("bo", "mal"), Role.admin.rank(), db => set_allowance(edit db, 2, 1))
  expect not is_allowed("ann", db => set_allowance(edit db, 1, 1))
  expect not is_allowed("ann", db => set_allowance(edit db, 3, 1))
  expect not is_allowed("ann", db => db.allowances.remove(("heron", 1)))
}

test "only the crew can report, in their own names, and for a run that has started" {
  expect is_allowed("cy", db => put_report(edit db, each(1, 2), "cy"))
  expect not is_allowed("cy", db => put_report(edit db, 3, "cy"))
  expect not is_allowed("ann", db => put_report(edit db, 2, "cy"))
  expect not is_allowed("mal", db => put_report(edit db, 2, "mal"))
}

test "only its reporter or the sculptor can remove a report, and nobody can edit one" {
  expect not is_allowed("cy", db => remove_bos_report(edit db))

  someone = each("ann", "bo")
  expect is_allowed(someone, db => remove_bos_report(edit db))
  expect not is_allowed(someone, db => put_report(edit db, 1, "bo", is_late: true))
}

test "a report never moves to another run" {
  expect not is_allowed("bo", db => {
    remove_bos_report(edit db)
    put_report(edit db, 2, "bo")
  })
}

test "a report can be replaced in its own run, and in no other" {
  (id, number) = each(("heron", 1), ("heron", 2), ("whale", 1))
  right = Report { noise: Noise { turn: 71, kind: :click }, is_late: true }
  var after = studio()
  remove_bos_report(edit after)
  after.reports.insert(("heron", 1, "bo", "right"), Private("heron", right))
  after.reports.insert((id, number, "bo", "other"), Private(id, right))
  expect reports_never_move(studio(), after) == (id == "heron" and number == 1)
}

test "nothing is left of a deleted sculpture" {
  forgotten = each("nothing", "codes", "crew", "runs", "endings", "allowances", "reports")
  may_delete = is_allowed("ann", db => {
    db.sculptures.remove("heron")
    if forgotten != "codes" { db.codes.remove("heron") }
    if forgotten != "crew" { _ = db.crew.remove_range(:all) }
    if forgotten != "runs" { _ = db.runs.remove_range(:all) }
    if forgotten != "endings" { _ = db.endings.remove_range(:all) }
    if forgotten != "allowances" { _ = db.allowances.remove_range(:all) }
    if forgotten != "reports" { _ = db.reports.remove_range(:all) }
  })

  expect may_delete == (forgotten == "nothing")
}
