// Proves that someone outside a sculpture's crew learns nothing by asking about it. Nothing calls
// this code, and main.stet imports it so that it's proved.
import calls { CallError, Edit, Seen }
import server/backend { Tx, User }
import ../share/cycles { Allowance }
import ../share/noises { Noise, NoiseKind }
import ./access
import ./crew
import ./findings
import ./parts { ListedPart, PartDetails, RunChoice }
import ./reports { Heard }
import ./runs
import ./sculptures { Summary }
import ./state { RunNote, State, Title }

// Every export that names a sculpture, with its other arguments. Add a case for each new one.
pub type Call =
  | show_sculpture
  | rename(title: Edit<Title>)
  | delete(seen: Seen<Summary>)
  | list_parts
  | add_part(details: PartDetails)
  | update_part(part_id: Text, change: Edit<PartDetails>, choice: RunChoice?)
  | remove_part(seen: Seen<ListedPart>, choice: RunChoice?)
  | list_crew
  | leave
  | remove_helper(helper_id: Text)
  | renew_code
  | list_runs
  | show_run(number: Int)
  | start_run(number: Int, note: RunNote, allowance: Allowance)
  | set_allowance(number: Int, allowance: Allowance)
  | end_run(number: Int)
  | list_reports(number: Int)
  | report(number: Int, noise: Noise)
  | take_back(number: Int, noise: Noise)
  | strike(number: Int, seen: Seen<Heard>)
  | correct(number: Int, wrong: Noise, seen_ids: List<Text>, right: Noise)
  | examine_run(number: Int, only: NoiseKind?, with_todays_parts: Bool, trial: Allowance?)
  | examine_each_run

// A stranger, even an admin, gets one fixed refusal. So it can't depend on anything that's saved,
// or on whether the sculpture exists.
pub fn send(user: User, edit db: State, edit tx: Tx, id: Text, call: Call) {
  spec named = if call is :delete(deleted) { deleted.value.id } else { id }
  claim if (old db).crew.row((named, user.id)) is none {
    fails CallError(refusal) and identical(refusal, access.not_on_crew())
  }

  match call {
    :show_sculpture => _ = sculptures.one(user, db, id)
    :rename(title) => _ = sculptures.rename(user, edit db, id, title)
    :delete(seen) => sculptures.delete(user, edit db, seen)
    :list_parts => _ = parts.list(user, db, id)
    :add_part(details) => parts.add(user, edit db, edit tx, id, details)
    :update_part(part_id, change, choice) =>
      _ = parts.update(user, edit db, edit tx, id, part_id, change, choice)
    :remove_part(seen, choice) => parts.remove(user, edit db, edit tx, id, seen, choice)
    :list_crew => _ = crew.list(user, db, id)
    :leave => crew.leave(user, edit db, id)
    :remove_helper(helper_id) => crew.remove(user, edit db, edit tx, id, helper_id)
    :renew_code => crew.renew_code(user, edit db, edit tx, id)
    :list_runs => _ = runs.list(user, db, id)
    :show_run(number) => _ = runs.one(user, db, id, number)
    :start_run(number, note, allowance) =>
      runs.start(user, edit db, edit tx, id, number, note, allowance)
    :set_allowance(number, allowance) => runs.set_allowance(user, edit db, id, number, allowance)
    :end_run(number) => runs.end(user, edit db, edit tx, id, number)
    :list_reports(number) => _ = reports.list(user, db, id, number)
    :report(number, noise) => _ = reports.add(user, edit db, edit tx, id, number, noise)
    :take_back(number, noise) => reports.take_back(user, edit db, id, number, noise)
    :strike(number, seen) => reports.strike(user, edit db, id, number, seen)
    :correct(number, wrong, seen_ids, right) =>
      reports.correct(user, edit db, edit tx, id, number, wrong, seen_ids, right)
    :examine_run(number, only, with_todays_parts, trial) =>
      _ = findings.of_run(user, db, id, number, only, with_todays_parts, trial)
    :examine_each_run => _ = findings.of_each_run(user, db, id)
  }
}
