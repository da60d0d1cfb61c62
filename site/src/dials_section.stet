// The ranked dials, and the choice of which noises go on them.
import widgets/tabs
import ../../share/noises { NoiseKind }
import ../../src/findings { Findings }
import ../../src/reports { LoggedNoise }
import ./dial_card { DialCard }
import ./report_form { KindLabel }

pub table NoiseFilter | label: Str | only: NoiseKind? {
  both                | "All"      | none
  clicks              | "Clicks"   | :click
  scrapes             | "Scrapes"  | :scrape
}

pub view DialsSection(found: Findings, log: List<LoggedNoise>, edit filter: NoiseFilter) {
  <section>
    <div class="row">
      <h2>"Dials"</h2>
      <tabs.Tabs
        id="noises"
        class="end"
        aria-label="Noises to show"
        items={NoiseFilter.all}
        selected={@filter}
        on.select={@filter = value}
      >
        view label(choice) {
          "{choice.label} ({log.count(logged => logged.heard.noise.passes(choice.only))})"
        }
      </tabs.Tabs>
    </div>
    <tabs.Panel id="noises" class="stack">
      <ol class="dials">
        for dial in found.ranking key dial.name { <DialCard dial={dial} found={found}/> }
      </ol>
      <p class="row muted">
        for kind in NoiseKind.all { <KindLabel kind={kind}/> }
        <span>
          "Noises at one point of a cycle pile up. An even spread would reach the dashed ring."
        </span>
      </p>
    </tabs.Panel>
  </section>
}
