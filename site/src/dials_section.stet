// The ranked dials, and the choice of which noises go on them.
import widgets/tabs
import ../../share/noises { NoiseKind }
import ../../share/shading
import ../../share/suspects
import ../../src/findings { Findings }
import ../../src/reports { LoggedNoise }
import ./dial_card { DialCard }
import ./dial_details { DialDetails }
import ./labels { KindLabel }

// A tab. `only` is how the server is asked for it, and how its reply says which it has.
pub table NoiseChoice | label: Str | only: NoiseKind? {
  both                | "All"      | none
  clicks              | "Clicks"   | :click
  scrapes             | "Scrapes"  | :scrape
}

pub view DialsSection(found: Findings, log: List<LoggedNoise>, edit asked: NoiseChoice) {
  live on_screen = NoiseChoice.all.first_where(choice => choice.only == found.only) else never
  var open_name: Text? = none

  <section>
    <div class="row">
      <h2>"Dials"</h2>
      <tabs.Tabs
        id="noises"
        class="end"
        aria-label="Noises to show"
        items={NoiseChoice.all}
        selected={@on_screen}
        on.select={@asked = value}
      >
        view label(choice) {
          "{choice.label} ({log.count(logged => logged.heard.noise.passes(choice.only))})"
        }
      </tabs.Tabs>
    </div>
    <tabs.Panel id="noises" class="stack">
      <ol class="dials">
        for dial in found.ranking key dial.name {
          <DialCard dial={dial} found={found} on.open={@open_name = dial.name}/>
        }
      </ol>
      <p class="row muted">
        for kind in NoiseKind.all { <KindLabel kind={kind}/> }
        <span>
          if found.allowance > 0 { "A bunch is {found.allowance + 1} turns wide. " }
          "An even spread would only reach the dashed ring. Open a dial for its remainders."
        </span>
      </p>
    </tabs.Panel>
    if found.ranking.first_where(dial => dial.name == @open_name) is some(dial) {
      <DialDetails
        dial={dial}
        noises={found.noises}
        shading_start={shading.start(found.suspects, dial)}
        is_suspect={suspects.include(found.suspects, dial)}
        on.close={@open_name = none}
      />
    }
  </section>
}
