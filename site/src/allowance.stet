// The controls for how many turns late a reading may be.
import ../../share/cycles { Allowance, max_allowance }
import ../../src/runs { RunSummary }
import ./labels { count_of_turns }

const choices: List<Allowance> = List.filled_by(max_allowance + 1, turns => Allowance(turns))

// For the form that starts a run.
pub view AllowanceField(offered: Allowance) {
  <div>
    <label>
      "Allowance for late readings"
      <select name="allowance" value={offered}>
        for choice in choices key choice {
          <option value={choice}>{count_of_turns(choice)}</option>
        }
      </select>
    </label>
  </div>
}

// For the sculptor, while the run is in progress.
pub view AllowanceSetting(sculpture_id: Str, run: RunSummary, on.set) {
  <div>
    <AllowanceButtons
      label="Set the allowance to"
      selected={run.allowance}
      on.select={
        await Server.runs.set_allowance(sculpture_id, run.number, value)
        await on.set()
      }
    />
    <small class="muted">"That's how many turns late a reading may be, for the whole crew."</small>
  </div>
}

// For anyone on the crew. `asked` is none while they're asking for the run's own.
pub view AllowanceTrial(own: Allowance, edit asked: Allowance?, on_screen: Allowance) {
  // A screen that no longer says that it's a trial has to follow the sculptor's next change.
  task end_when_adopted {
    run while @asked == own

    @asked = none
  }

  <div class="stack trial">
    <div class="row">
      <AllowanceButtons
        label="Try an allowance of"
        selected={on_screen}
        on.select={@asked = value}
      />
      <small class="muted">"It's for a counter that's read up to that many turns late."</small>
    </div>
    if on_screen != own {
      <p class="alert warning" role="status">
        "This is a trial of {count_of_turns(on_screen)}, on your screen alone. The run's own allowance is {count_of_turns(own)}."
      </p>
    }
  </div>
}

view AllowanceButtons(label: Str, selected: Allowance, on.select: Allowance) {
  <div class="row">
    {label}
    <div class="segmented" role="group" aria-label={label}>
      for choice in choices key choice {
        <button
          type="button"
          aria-label="{label} {choice}"
          aria-pressed={choice == selected}
          on.click={await on.select(choice)}
        >
          {choice}
        </button>
      }
    </div>
  </div>
}
