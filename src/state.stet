// What the server saves, and the rules that it follows. Rows are held in memory, and each change is
// synced to a log on disk before the reply is sent.
import server/members
import server/private_rows { Private }
import server/saved_state
import server/store
import ../share/cycles { Allowance, Cycle }
import ../share/noises { Noise }
import ./crew_codes
import ./roles { Role }
import ./rules

// A form shows the message that follows each `where`.
pub type UserName = Text
  where not it.is_blank() and it.char_count() <= 100, "Enter a name of up to 100 characters."

pub type Title = Text
  where not it.is_blank() and it.char_count() <= 80, "Enter a title of up to 80 characters."

pub type PartName = Text
  where not it.is_blank() and it.char_count() <= 60, "Name the part in up to 60 characters."

pub data Part { id: Text, name: PartName, cycle: Cycle }

pub data Sculpture { title: Title, parts: List<Part> = [] }

pub type RunNote = Text where it.char_count() <= 200, "Keep the note to 200 characters."

pub data Run { note: RunNote, started_at: Moment }

// A run keeps the parts that it ended with, since the sculptor may then go on to change a gear.
pub data Ending { at: Moment, parts: List<Part> }

// A report is late if it came after its run had ended.
pub data Report { noise: Noise, is_late: Bool }

// A sculpture's id, a run's number, the reporter's id, and an id of the report's own.
pub type ReportKey = (Text, Int, Text, Text)

// What someone is on one sculpture's crew. It has nothing to do with their account's Role.
pub type CrewRole = sculptor | helper

pub data CrewIndexes { person: store.Index<Text> }

pub CrewIndexes is store.Indexes<(Text, Text), CrewRole> {
  fn add_keys(edit self, key: (Text, Text), _role: CrewRole) { @person.add(key.1) }
}

pub data CodeIndexes { fingerprint: store.Index<Text> }

pub CodeIndexes is store.Indexes<Text, Private<Text>> {
  fn add_keys(edit self, _sculpture_id: Text, code: Private<Text>) {
    @fingerprint.add_unique(crew_codes.fingerprint(code.read_for_index(@fingerprint)))
  }
}

// A private row's owner is its sculpture's id.
pub type State {
  // By user id. Show these to others, and not email addresses.
  pub names: store.Table<Text, UserName> = store.Table(),
  pub sculptures: store.Table<Text, Private<Sculpture>> = store.Table(),  // by id

  // By sculpture id and user id.
  pub crew: store.Table<(Text, Text), CrewRole, store.InMemory, CrewIndexes> = store.Table(),

  // Each crew's code, by sculpture id.
  pub codes: store.Table<Text, Private<Text>, store.InMemory, CodeIndexes> = store.Table(),

  // These are by sculpture id and run number. A run that has no ending is in progress.
  pub runs: store.Table<(Text, Int), Private<Run>> = store.Table(),
  pub endings: store.Table<(Text, Int), Private<Ending>> = store.Table(),

  // Unlike the rest of a run, this can change until it ends. A run that has no row here has 0.
  pub allowances: store.Table<(Text, Int), Private<Allowance>> = store.Table(),

  pub reports: store.Table<ReportKey, Private<Report>> = store.Table(),
}

pub State is store.Tables

pub fn State.put_sculpture(edit self, id: Str, take sculpture: Sculpture) {
  @sculptures.put(id, Private(id, sculpture))
}

pub fn State.renew_code(edit self, edit tx: saved_state.Tx, sculpture_id: Str) {
  @codes.put(sculpture_id, Private(sculpture_id, crew_codes.from_seed(tx.new_id())))
}

pub const database = saved_state.Database<State>.new()

// Users sign in with an email address that they've shown is theirs. Their session is in a cookie.
pub const store_options: saved_state.Options = saved_state.Options {
  members: members.Options {
    token_transport: :cookie,
    names: :confirmed_emails,
    // So that an admin who leaves can be removed by another. Any admin can then demote or disable
    // the rest.
    top_role: Role.admin.rank(),
  },
}

pub State is saved_state.Stored {
  keeps_members = true
  keeps_jobs = true
  staff_role = Role.staff.rank()  // The lowest rank for an export that takes `Staff`.

  // This runs after every change, whichever mutation, job or sign-up made it. If a rule is broken,
  // nothing is saved. `stet prove` shows that no mutation breaks one that has a `proved require`.
  fn rules(before: State, after: State, edit tx: saved_state.Tx) {
    // A new table won't compile until it's listed here. Give it a rule in rules.stet.
    State {
      names: _,
      sculptures: _,
      crew: _,
      codes: _,
      runs: _,
      endings: _,
      allowances: _,
      reports: _,
    } = after

    tx.guard_rule(
      "only staff can set someone else's name",
      rules.sets_own_name(before, after, tx.user_id) or tx.role >= Role.staff.rank(),
    )

    kept_sculptures = tx.keeps_rule(
      "only its sculptor can change a sculpture",
      rules.sculptor_changes_sculpture(before, after, tx.user_id),
    )
    proved require kept_sculptures

    kept_sculptors = tx.keeps_rule(
      "whoever adds a sculpture stays its only sculptor",
      rules.maker_stays_sculptor(before, after, tx.user_id),
    )
    proved require kept_sculptors

    kept_helpers = tx.keeps_rule(
      "helpers join by themselves, and only they or the sculptor can take them off a crew",
      rules.helpers_come_and_go(before, after, tx.user_id),
    )
    proved require kept_helpers

    kept_codes = tx.keeps_rule(
      "only the sculptor can change the crew's code",
      rules.sculptor_changes_code(before, after, tx.user_id),
    )
    proved require kept_codes

    tx.guard_rule(
      "the code changes when someone is removed",
      rules.removal_changes_code(before, after, tx.user_id),
    )

    kept_runs = tx.keeps_rule(
      "only the sculptor can start or end a run",
      rules.sculptor_changes_runs(before, after, tx.user_id),
    )
    proved require kept_runs

    kept_order = tx.keeps_rule(
      "a run only starts once the one before it has ended",
      rules.runs_follow_in_order(before, after),
    )
    proved require kept_order

    kept_history = tx.keeps_rule(
      "a run and its ending never change, and only go with their sculpture",
      rules.runs_never_change(before, after),
    )
    proved require kept_history

    kept_allowances = tx.keeps_rule(
      "only the sculptor sets a run's allowance, and only while it's in progress",
      rules.sculptor_sets_allowance_until_end(before, after, tx.user_id),
    )
    proved require kept_allowances

    kept_reporters = tx.keeps_rule(
      "only the crew can report, in their own names, and for a run that has started",
      rules.crew_reports_as_themselves(before, after, tx.user_id),
    )
    proved require kept_reporters

    kept_reports = tx.keeps_rule(
      "only its reporter or the sculptor can remove a report, and nobody can edit one",
      rules.reporter_or_sculptor_removes(before, after, tx.user_id),
    )
    proved require kept_reports

    kept_in_place =
      tx.keeps_rule("a report never moves to another run", rules.reports_never_move(before, after))
    proved require kept_in_place

    kept_nothing = tx.keeps_rule(
      "nothing is left of a deleted sculpture",
      rules.deleting_leaves_nothing(before, after),
    )
    proved require kept_nothing
  }
}
