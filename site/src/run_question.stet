// Asks the sculptor what's to become of the run in progress, before a part is changed or removed.
import widgets/dialog

pub helper run_question(run_in_progress: Int?) {
  // The run that she's being asked about. It stays the same if that run ends or another starts.
  pub var run_number: Int? = none
  pub live is_open = @run_number is not none

  // Returns false if there's no run to ask about.
  pub fn ask() -> Bool {
    @run_number = run_in_progress
    @is_open
  }

  pub fn close() { @run_number = none }
}

// Shows the question while it's open. Either answer sends the form that this is in, with a
// RunChoice for its `choice`.
pub view RunQuestion(question: run_question, change: Str) {
  number = question.run_number else return
  title = "{change} during run {number}?"

  <dialog.AlertDialog aria-label={title} on.close={question.close()}>
    <div class="stack question">
      <h2>{title}</h2>
      <p>
        "If you've changed the mechanism, end run {number} first, so that it keeps the parts that it had. If the list was wrong, have it follow the change, which may alter its verdict."
      </p>
      <input type="hidden" name="choice.end_first" value={number}/>
      <input type="hidden" name="choice.follow" value={number}/>
      <footer class="answers">
        <button type="button" on.click={question.close()}>"Cancel"</button>
        <button name="choice" value="follow">"Have run {number} follow"</button>
        <button name="choice" value="end_first" class="primary">"End run {number} first"</button>
      </footer>
    </div>
  </dialog.AlertDialog>
}
