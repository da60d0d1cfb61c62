// One sculpture, with its test runs, its parts and its crew.
import ../../src/crew
import ../../src/parts
import ../../src/sculptures
import ./crew_section { CrewSection }
import ./layout { BackLink, Shell }
import ./parts_section { PartsSection }

view SculptureScreen(id: Text) at "/sculptures/{id}" in Shell {
  live sculpture = await Server.sculptures.one(id)
  live all_parts = await Server.parts.list(id)
  live everyone = await Server.crew.list(id)

  <title>{@sculpture.title}</title>
  <header>
    <div>
      <BackLink href="/">"Your sculptures"</BackLink>
      <h1>{@sculpture.title}</h1>
    </div>
  </header>
  <div class="columns">
    <PartsSection sculpture={@sculpture} all_parts={@all_parts}/>
    <CrewSection sculpture={@sculpture} everyone={@everyone}/>
  </div>
}
