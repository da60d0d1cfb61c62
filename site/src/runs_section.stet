// The list of a sculpture's test runs, and the sculptor's form for starting the next.
import icons { Icon }
import locale
import router
import ../../src/findings { RunResult }
import ../../src/runs { RunSummary }
import ../../src/sculptures { Summary }
import ./allowance { AllowanceField }
import ./labels { count_of_turns, names_of }
import ./layout { Field }

pub view RunsSection(sculpture: Summary, all_runs: List<RunSummary>, results: List<RunResult>) {
  <section id="runs">
    <h2>"Test runs"</h2>
    if sculpture.my_role == :sculptor {
      <StartRunForm sculpture_id={sculpture.id} newest={all_runs.first()}/>
    } else if all_runs.is_empty() {
      <p class="muted">"The sculptor hasn't started a run yet. It will show here when they do."</p>
    }
    if not all_runs.is_empty() {
      <div class="cards">
        for run in all_runs {
          found = results.first_where(it => it.number == run.number) else continue
          <RunCard sculpture_id={sculpture.id} run={run} found={found}/>
        }
      </div>
    }
  </section>
}

pub view StartRunForm(sculpture_id: Str, newest: RunSummary?) {
  live next = (newest?.number else 0) + 1

  // allow(unchecked-edit): the previous run's allowance is only a suggestion for the new one.
  <form
    key={sculpture_id}
    on.submit={
      number = @next
      await Server.runs.start(sculpture_id, number, form)
      router.push("/sculptures/{sculpture_id}/runs/{number}")
    }
  >
    <div class="fields">
      <Field label="What's different this time? (optional)" name="note" autocomplete="off"/>
      <AllowanceField offered={newest?.allowance else 0}/>
      <button class="primary">"Start run {@next}"</button>
    </div>
    if newest is some(run) and run.ended_at is none {
      <small class="muted">"That ends run {run.number}, which will still take late reports."</small>
    }
  </form>
}

view RunCard(sculpture_id: Str, run: RunSummary, found: RunResult) {
  <a class="card stack" href="/sculptures/{sculpture_id}/runs/{run.number}">
    <div class="row">
      <h3>"Run {run.number}"</h3>
      <RunStatus run={run}/>
    </div>
    if not run.note.is_blank() { <p>{run.note}</p> }
    for i, suspect in found.suspects key i {
      <p class="suspect">
        <Icon name={icons.cog}/>
        <span><strong>{names_of(suspect)}</strong>" ({suspect.confidence.name})"</span>
      </p>
    }
    <small class="muted">
      "{found.noise_count.with_noun("noise", "noises")} · {locale.date_time(run.started_at)}"
    </small>
  </a>
}

pub view RunStatus(run: RunSummary) {
  if run.ended_at is none {
    <span class="badge success">"In progress"</span>
  } else {
    <span class="badge">"Ended"</span>
  }
  if run.allowance > 0 {
    <span class="badge">"Allowance: {count_of_turns(run.allowance)}"</span>
  }
}
