// Helpers that use the screens, and read back what they show.
import test_tabs { BrowserTab, css }
import server/scenarios { TestClient }
import ../../share/noises { NoiseKind }

pub fn run_address(id: Str, number: Int = 1) -> Text { "/sculptures/{id}/runs/{number}" }

pub fn open_run(person: TestClient, id: Str) -> BrowserTab { person.open_tab(run_address(id)) }

pub fn add_part_by_form(tab: BrowserTab, name: Str, cycle: Str) {
  tab.type("New part", name)
  tab.type("Crank turns per cycle", cycle)
  tab.click("Add part")
}

// ## Reporting and correcting

pub fn report_by_form(tab: BrowserTab, turn: Str, button: Str) {
  tab.type("Turn counter", turn)
  tab.click(css("form button", text: button))
}

// Whether any unsaved reading is offered for resending.
pub fn offers_any(tab: BrowserTab) -> Bool { tab.screen().contains("Resend") }

pub fn log_rows(tab: BrowserTab) -> List<Text> {
  tab.texts(css("#log td:not(:last-child)")).chunks(3).map(cells => Text(cells.join(" ").trim()))
}

pub fn turn_field() -> Text { css("dialog [name=turn]") }

pub fn kind_choice(kind: NoiseKind) -> Text { css("dialog [value={kind.name}]") }

pub fn save_as(tab: BrowserTab, turn: Str, kind: NoiseKind? = none) {
  tab.type(turn_field(), turn)
  if kind is some(chosen) { tab.click(kind_choice(chosen)) }
  tab.click("Save")
}

// ## The verdict and the dials

pub fn verdict(tab: BrowserTab) -> List<Text> {
  tab.texts(css(".verdict small, .verdict h2, .verdict p"))
}

// The verdict, without its figures and forecasts.
pub fn named(tab: BrowserTab) -> List<Text> { tab.texts(css(".verdict :is(small, h2, h3, li)")) }

pub fn forecast(tab: BrowserTab) -> List<Text> { tab.texts(css(".verdict strong")) }

pub fn of_dials(tab: BrowserTab, selector: Str) -> List<Text> { tab.texts(css(".dial {selector}")) }

// The first-ranked dial's name and figures.
pub fn leader(tab: BrowserTab) -> Text {
  tab.texts(css(".dial:first-child :is(h3, .score strong, .score small)")).join(". ")
}
