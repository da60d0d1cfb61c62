import test_tabs { BrowserTab, css }
import server/scenarios { TestClient, becomes_true, wait }
import ../share/cycles { Turn }
import ../share/noises { NoiseKind }
import ./account { joined }
import ./crew { new_helper }
import ./main { play }
import ./parts { add_heron }
import ./runs

with scenarios

// Returns Ann, her helper Bo, and the id of her heron, whose first run is in progress.
pub fn first_run() -> (TestClient, TestClient, Text) {
  ann = joined("ann")
  id = add_heron(ann)
  ann.send(Server.runs.start(id, 1, ""))
  (copy ann, new_helper("bo", ann, id), copy id)
}

pub fn report(person: TestClient, id: Str, number: Int, kind: NoiseKind, turns: [Turn]) {
  for turn in turns {
    _ = person.send(Server.reports.add(id, number, Noise { turn, kind }))
  }
}

pub fn report_by_form(tab: BrowserTab, turn: Str, button: Str) {
  tab.type("Turn counter", turn)
  tab.click(css("form button", text: button))
}

fn turns_in(person: TestClient, id: Str, number: Int) -> List<Turn> {
  person.send(Server.reports.list(id, number)).map(logged => logged.heard.noise.turn).sorted()
}

fn log_rows(tab: BrowserTab) -> List<Text> {
  tab.texts(css("#log td")).chunks(4).map(cells => Text(cells.join(" ").trim()))
}

test "the same noise at the same turn is logged once, with all who heard it" with test_tabs {
  play(() => {
    (ann, bo, id) = first_run()
    report(ann, id, 1, :click, [17])
    tab = bo.open_tab("/sculptures/{id}/runs/1")
    report_by_form(tab, "17", "Click")
    expect tab.is_visible("Someone else heard the click at turn 17 too. It counts once.")
    report_by_form(tab, "017", "Click")
    expect tab.is_visible("You've already reported the click at turn 17. It counts once.")
    report_by_form(tab, "9", "Click")
    report_by_form(tab, "17", "Scrape")
    expect tab.is_visible("Noted a scrape at turn 17.")
    expect tab.value("Turn counter") == "" and tab.is_focused("Turn counter")

    expect log_rows(tab) == ["17 Click ann and bo", "17 Scrape bo", "9 Click bo"]
    expect tab.is_visible("3 noises from 4 reports")
  })
}

test "a reading that the counter can't show is refused" with test_tabs {
  play(() => {
    (_, bo, id) = first_run()
    tab = bo.open_tab("/sculptures/{id}/runs/1")
    for reading in ["", "2.5", "ten", "1000000", "-1"] { report_by_form(tab, reading, "Click") }
    expect tab.is_visible("Enter the counter's reading, from 0 to 999999.")
    expect turns_in(bo, id, 1).is_empty()
  })
}

test "a report that's typed as the next run starts stays with its own run" with test_tabs {
  play(() => {
    (ann, bo, id) = first_run()
    report(ann, id, 1, :click, [29])
    tab = bo.open_tab("/sculptures/{id}/runs/1")
    tab.type("Turn counter", "41")
    ann.send(Server.runs.start(id, 2, ""))
    expect becomes_true(2s, () => tab.is_visible("Late report for run 1"))
    wait(1s)
    tab.click(css("form button", text: "Click"))
    report_by_form(tab, "29", "Click")
    expect log_rows(tab) == ["41 Click bo Late", "29 Click ann and bo"]

    tab.click("Go to run 2")
    report_by_form(tab, "5", "Click")
    expect turns_in(ann, id, 1) == [29, 41] and turns_in(ann, id, 2) == [5]
  })
}

test "a report for a run that hasn't started is refused" {
  play(() => {
    (_, bo, id) = first_run()
    too_soon = Server.reports.add(id, each(0, 2), Noise { turn: 5, kind: :click })
    expect bo.send(too_soon) fails e and e.message == "That run hasn't been started."
  })
}

test "a helper takes back only their own report" with test_tabs {
  play(() => {
    (ann, bo, id) = first_run()
    report(ann, id, 1, :click, [17])
    tab = bo.open_tab("/sculptures/{id}/runs/1")
    report_by_form(tab, "17", "Click")
    report_by_form(tab, "71", "Click")
    tab.click("Undo")
    tab.click("Take back my click at turn 17")
    expect log_rows(tab) == ["17 Click ann"] and tab.count(css("#log td button")) == 0

    heard = copy bo.send(Server.reports.list(id, 1))[0].heard
    expect bo.send(Server.reports.take_back(id, 1, heard.noise)) fails e and e.kind is :not_found
    expect bo.send(Server.reports.strike(id, 1, Seen.of(heard))) fails e and e.kind is :forbidden
  })
}

test "the sculptor strikes a noise from one run, once they've seen all who heard it"
    with test_tabs {
  play(() => {
    (ann, bo, id) = first_run()
    report(ann, id, 1, :click, [17, 29])
    stale = Seen.of(ann.send(Server.reports.list(id, 1))[0].heard)
    ann.send(Server.runs.start(id, 2, ""))
    for number in 1..=2 { report(bo, id, number, :click, [17]) }
    expect ann.send(Server.reports.strike(id, 1, stale)) fails e and e.code == "changed_elsewhere"

    tab = ann.open_tab("/sculptures/{id}/runs/1")
    tab.click("Strike the click at turn 17")
    tab.click("Strike it")
    expect turns_in(bo, id, 1) == [29] and turns_in(bo, id, 2) == [17]
  })
}
