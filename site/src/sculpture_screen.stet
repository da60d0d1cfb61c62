// One sculpture, with its test runs, its parts and its crew.
import ../../src/crew
import ../../src/findings
import ../../src/parts
import ../../src/runs
import ../../src/sculptures
import ./crew_section { CrewSection }
import ./layout { BackLink, Shell }
import ./parts_section { PartsSection }
import ./runs_section { RunsSection }
import ./sculpture_menu { SculptureMenu }

view SculptureScreen(id: Text) at "/sculptures/{id}" in Shell {
  live sculpture = await Server.sculptures.one(id)
  live all_runs = await Server.runs.list(id)
  live results = await Server.findings.of_each_run(id)
  live all_parts = await Server.parts.list(id)
  live everyone = await Server.crew.list(id)

  <title>{@sculpture.title}</title>
  <header>
    <div class="page-title">
      <BackLink href="/">"Your sculptures"</BackLink>
      <h1>{@sculpture.title}</h1>
    </div>
    if @sculpture.my_role == :sculptor { <SculptureMenu sculpture={@sculpture}/> }
  </header>

  // A new sculpture's first job is to list its parts, so the runs wait for one.
  if @sculpture.my_role == :helper or not (@all_parts.is_empty() and @all_runs.is_empty()) {
    <RunsSection sculpture={@sculpture} all_runs={@all_runs} results={@results}/>
  }
  <div class="columns">
    <PartsSection sculpture={@sculpture} all_parts={@all_parts}/>
    <CrewSection sculpture={@sculpture} everyone={@everyone}/>
  </div>
}
