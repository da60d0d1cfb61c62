// One test run. Its number is in the address, so the screen never moves on to another by itself.
import widgets/dialog
import ../../share/cycles { Allowance }
import ../../src/findings
import ../../src/reports
import ../../src/runs { RunSummary }
import ../../src/sculptures { Summary }
import ./allowance { AllowanceSetting, AllowanceTrial }
import ./dials_section { DialsSection, NoiseChoice }
import ./layout { BackLink, Shell }
import ./noise_log { NoiseLog }
import ./report_form { ReportForm }
import ./runs_section { RunStatus, StartRunForm }
import ./verdict { Verdict }

// `show`, `todays_parts` and `trial` are the choices that have been asked for, and the address has
// them under those names. `found` has the choices that are on the screen, which can lag behind in
// an outage. So each control changes what's `asked`, and draws what's `on_screen`.
view RunScreen(
  id: Text,
  number: Int,
  edit show: NoiseChoice = :both,
  edit todays_parts: Bool = false,
  edit trial: Allowance? = none,
) at "/sculptures/{id}/runs/{number}" in Shell {
  live sculpture = await Server.sculptures.one(id)
  live run = await Server.runs.one(id, number)
  live log = await Server.reports.list(id, number)
  live found = await Server.findings.of_run(id, number, @show.only, @todays_parts, @trial)
  live is_running = @run.summary.ended_at is none

  <title>"Run {number} of {@sculpture.title}"</title>
  <RunHeader sculpture={@sculpture} run={@run.summary}/>
  <div class="bench">
    <aside class="stack">
      <ReportForm sculpture_id={id} run={@run} log={@log}/>
      if @sculpture.my_role == :sculptor and @is_running {
        <AllowanceSetting sculpture_id={id} run={@run.summary} on.set={@trial = none}/>
      }
      if @sculpture.my_role == :sculptor and @run.newest == number and not @is_running {
        <StartRunForm sculpture_id={id} newest={@run.summary}/>
      }
    </aside>
    <div class="stack results">
      if @run.have_parts_changed {
        <TodaysPartsSwitch asked={edit @todays_parts} on_screen={@found.with_todays_parts}/>
      }
      <AllowanceTrial
        own={@run.summary.allowance}
        asked={edit @trial}
        on_screen={@found.allowance}
      />
      <Verdict found={@found} is_running={@is_running}/>
      <DialsSection found={@found} log={@log} asked={edit @show}/>
      <NoiseLog sculpture={@sculpture} number={number} log={@log}/>
    </div>
  </div>
}

view TodaysPartsSwitch(edit asked: Bool, on_screen: Bool) {
  <label>
    <input type="checkbox" role="switch" checked={on_screen} on.change={@asked = checked}/>
    "The parts have changed since this run. Try its noises on today's."
  </label>
}

view RunHeader(sculpture: Summary, run: RunSummary) {
  fn end_run() {
    detail = "It will keep the parts and its own allowance as they are now, and helpers can still send late reports."
    if await dialog.confirm("End run {run.number}?", detail, accept: "End it") {
      await Server.runs.end(sculpture.id, run.number)
    }
  }

  <header>
    <div class="page-title">
      <BackLink href="/sculptures/{sculpture.id}">{sculpture.title}</BackLink>
      <div class="row">
        <h1>"Run {run.number}"</h1>
        <RunStatus run={run}/>
      </div>
      if not run.note.is_blank() { <p class="muted">{run.note}</p> }
    </div>
    if sculpture.my_role == :sculptor and run.ended_at is none {
      <button on.click={await end_run()}>"End run"</button>
    }
  </header>
}
