// The choices that a run's findings are worked out with: its allowance, noises and parts.
import test_tabs { BrowserTab, css }
import server/scenarios { TestClient, becomes_true, kill, start, wait }
import ../share/cycles { Allowance, Turn }
import ../share/noises { NoiseKind }
import ./findings
import ./helpers/screens {
  forecast, leader, named, of_dials, open_run, report_by_form, run_address, verdict,
}
import ./helpers/studio { add_part, report, run_with, three_wheels, turns_in }
import ./main { play }
import ./runs

with scenarios, test_tabs

// ## Allowances

fn marked_remainders(tab: BrowserTab, name: Str) -> List<Text> {
  tab.click(css(".dial button", text: name))
  marked = tab.texts(css("dialog .in-bunch"))
  tab.click("Close")
  marked
}

fn suggests_more(tab: BrowserTab) -> Bool { tab.screen().contains("try a larger allowance") }

test "with an allowance, a forecast narrows as late readings come" {
  play(() => {
    (ann, id) = run_with(["7", "12"], allowance: 2)
    report(ann, id, 1, :click, [5, 17, 29, 41, 53, 65])
    tab = open_run(ann, id)
    expect verdict(tab) == [
      "A likely culprit",
      "Wheel 12",
      "It comes round every 12 turns, and 6 clicks came in the same 3-turn stretch of that cycle.",
      "It should sound again at turns 75 to 77, 87 to 89, and 99 to 101. Its readings may be up to 2 turns later.",
    ]

    report(ann, id, 1, :click, [78])
    expect becomes_true(2s, () => forecast(tab) == ["88 or 89, 100 or 101, and 112 or 113"])
    report(ann, id, 1, :click, [91])
    expect becomes_true(2s, () => forecast(tab) == ["101, 113, and 125"])
  })
}

test "noises within the allowance are all logged and scored, but are no extra evidence" {
  play(() => {
    (ann, id) = run_with(["7", "45"], allowance: 2)
    report(ann, id, 1, :click, [17, 18, 19, 62, 63, 64])
    tab = open_run(ann, id)
    expect tab.is_visible("6 noises from 6 reports")
    expect leader(tab) == "Wheel 45. +93.3. Bunch: 6 of 6, or 100.0%. Even spread: 6.7%"
    expect verdict(tab) == [
      "Nothing stands out yet",
      "Luck could explain every bunch so far, taking noises up to 2 turns apart for one sound. If more noises don't change that, a part may be missing, or its cycle may be wrong. A part whose cycle is 3 turns or less can't be named with this allowance.",
    ]

    report(ann, id, 1, :click, [107])
    expect becomes_true(2s, () => named(tab) == ["A possible culprit", "Wheel 45"])
    expect verdict(tab)[2].contains("and 7 clicks came") and forecast(tab) == ["152, 197, and 242"]
  })
}

test "a larger allowance makes a short cycle too fast to tell" {
  play(() => {
    (ann, id) = run_with(["3", "7"], allowance: 1)
    report(ann, id, 1, :click, List.filled_by(20, lap => Turn(1 + lap * 3)))
    tab = open_run(ann, id)
    expect named(tab) == ["A likely culprit", "Wheel 3"]
      and leader(tab).starts_with("Wheel 3. +33.3.")

    tab.click("Set the allowance to 2")
    expect named(tab) == ["Nothing stands out yet"] and not suggests_more(tab)
    expect leader(tab).starts_with("Wheel 7. +2.1.") and of_dials(tab, ".rank") == ["1", "2"]
    expect tab.is_visible("It comes round too fast to tell with an allowance of 2 turns.")
    expect tab.count(css(".dial:nth-child(2) .bunch")) == 0
  })
}

test "an allowance widens a fractional cycle's bunch over the top of its dial" {
  play(() => {
    (ann, id) = run_with(["7.5", "11"], allowance: 1)
    report(ann, id, 1, :click, [7, 16, 22, 31, 38, 45, 53, 60, 67])
    tab = open_run(ann, id)
    expect named(tab) == ["A likely culprit", "Wheel 7.5"] and forecast(tab) == ["75, 82, and 90"]
    expect leader(tab) == "Wheel 7.5. +73.3. Bunch: 9 of 9, or 100.0%. Even spread: 26.7%"
    expect marked_remainders(tab, "Wheel 7.5") == ["0", "0.5", "1", "7"]

    // The slice is from 324° to 60°.
    expect tab.attribute(css(".dial:first-child .bunch"), "d")
      == "M0 0 L-43.5 -59.9 A74 74 0 0 1 64.1 -37.0Z"
  })
}

test "an allowance can bring back a part of nearly the same cycle" {
  play(() => {
    (ann, id) = run_with(["6", "12", "12.1"])
    report(ann, id, 1, :click, List.filled_by(11, lap => Turn(5 + lap * 12)))
    tab = open_run(ann, id)
    expect named(tab) == ["A likely culprit", "Wheel 12"]
    tab.click("Set the allowance to 1")
    expect named(tab) == ["A likely culprit", "Wheel 12", "Could also be", "Wheel 12.1"]
    expect forecast(tab) == ["136 or 137, 148 or 149, and 160 or 161"]
  })
}

// A 12 made these, and they were read up to two turns late.
const late_clicks: List<Turn> = [5, 18, 31, 42, 53, 67, 78, 89, 103]

fn trial_notice(tab: BrowserTab) -> List<Text> { tab.texts(css(".trial [role=status]")) }

test "a helper tries other allowances on their own screen, until the sculptor sets one" {
  set_time_limit(2m)
  play(() => {
    (ann, bo, id) = three_wheels(bos_clicks: late_clicks)
    address = run_address(id)
    (anns, bos, list) =
      (ann.open_tab(address), bo.open_tab(address), bo.open_tab("/sculptures/{id}"))
    expect named(bos) == ["Nothing stands out yet"] and suggests_more(bos)
    expect trial_notice(bos).is_empty() and not bos.is_visible("Set the allowance to 1")

    bos.click("Try an allowance of 1")
    expect named(bos) == ["A possible culprit", "Wheel 12"] and not suggests_more(bos)
    expect leader(bos).starts_with("Wheel 12. +50.0.")

    bos.click("Try an allowance of 2")
    expect named(bos) == ["A likely culprit", "Wheel 12"] and forecast(bos) == ["113, 125, and 137"]
    expect leader(bos) == "Wheel 12. +75.0. Bunch: 9 of 9, or 100.0%. Even spread: 25.0%"
    expect marked_remainders(bos, "Wheel 12") == ["5", "6", "7"]
    expect trial_notice(bos)
      == ["This is a trial of 2 turns, on your screen alone. The run's own allowance is 0 turns."]

    wait(5s)
    expect named(anns) == ["Nothing stands out yet"] and trial_notice(anns).is_empty()
    expect list.count(css("#runs .suspect")) == 0

    anns.click("Set the allowance to 2")
    expect named(anns) == ["A likely culprit", "Wheel 12"]
    expect becomes_true(2s, () => list.texts(css("#runs .suspect")) == ["Wheel 12 (likely)"])
    expect becomes_true(2s, () => trial_notice(bos).is_empty() and bos.address() == address)

    // Bo's trial is over, so his screen follows. Ann's own ends when she sets the allowance.
    anns.click("Try an allowance of 0")
    anns.click("Set the allowance to 1")
    for tab in [copy anns, copy bos] {
      expect becomes_true(2s, () => named(tab) == ["A possible culprit", "Wheel 12"])
      expect trial_notice(tab).is_empty() and tab.is_visible("Allowance: 1 turn")
    }
  })
}

test "a run that has ended keeps its allowance, for a late report and after a restart" {
  set_time_limit(2m)
  play(() => {
    (ann, bo, id) = three_wheels(allowance: 2, bos_clicks: late_clicks[..8])
    stale = ann.open_tab(run_address(id), browser: "phone")
    stale.set_network(:offline)

    tab = ann.open_tab("/sculptures/{id}")
    expect tab.value("Allowance for late readings") == "2"
    tab.type("Allowance for late readings", "0")
    tab.click("Start run 2")
    stale.click("Set the allowance to 1")
    stale.set_network(:ok)
    expect becomes_true(
      30s,
      () => stale.screen().contains("Run 1 has ended, so it keeps its allowance."),
    )

    report(bo, id, 1, :click, [103])
    kill()
    start([])
    expect ann.send(Server.runs.list(id)).map(run => Int(run.allowance)) == [0, 2]
    tab.visit(run_address(id))
    expect tab.is_visible("Allowance: 2 turns") and named(tab) == ["A likely culprit", "Wheel 12"]
    expect leader(tab).starts_with("Wheel 12. +75.0. Bunch: 9 of 9,")
    tab.click("Try an allowance of 0")
    expect named(tab) == ["Nothing stands out yet"]
      and trial_notice(tab)[0].ends_with("is 2 turns.")
  })
}

test "an allowance can be tried on an ended run, with one kind of noise and today's parts" {
  play(() => {
    (ann, id) = run_with(["7", "19"])
    report(ann, id, 1, :click, late_clicks)
    report(ann, id, 1, :scrape, [10])
    ann.send(Server.runs.end(id, 1))
    add_part(ann, id, "Wheel 12", "12")
    tab = open_run(ann, id)
    tab.click("Try an allowance of 1")
    expect named(tab) == ["Nothing stands out yet"] and suggests_more(tab)

    tab.click("Try an allowance of 2")
    tab.click(css("[role=switch]"))
    tab.click("Clicks (9)")
    tab.reload()
    expect named(tab) == ["A likely culprit", "Wheel 12"] and trial_notice(tab).size == 1
    expect leader(tab).starts_with("Wheel 12. +75.0. Bunch: 9 of 9,")

    tab.click("Try an allowance of 0")
    expect trial_notice(tab).is_empty() and not tab.address().contains("trial")
    tab.click("Orrery")
    expect tab.count(css("#runs .suspect")) == 0 and tab.texts(css("#runs .badge")) == ["Ended"]
  })
}

// ## Choices that are made in an outage

fn selected_tab(tab: BrowserTab) -> Text {
  copy tab.texts(css("[role=tab][aria-selected=true]"))[0]
}

test "a tab isn't selected over the other kind's verdict" {
  set_time_limit(2m)
  play(() => {
    (ann, bo, id) = three_wheels(bos_clicks: [5, 17, 29, 41, 53])
    report(bo, id, 1, :scrape, [13, 32, 70, 108])
    tab = open_run(bo, id)
    tab.click("Clicks (5)")
    tab.set_network(:offline)
    tab.click("Scrapes (4)")
    for pause in [0s, 10s] {
      wait(pause)
      expect selected_tab(tab) == "Clicks (5)" and named(tab) == ["A likely culprit", "Wheel 12"]
    }

    report_by_form(tab, "65", "Click")
    tab.set_network(:ok)
    expect becomes_true(20s, () => selected_tab(tab) == "Scrapes (4)")
    expect named(tab) == ["A likely culprit", "Wheel 19"] and turns_in(ann, id, 1).has(65)
  })
}

test "the switch for today's parts isn't on over the old parts' dials" {
  set_time_limit(2m)
  play(() => {
    (ann, bo, id) = three_wheels()
    ann.send(Server.runs.end(id, 1))
    add_part(ann, id, "Wheel 5", "5")
    (tab, switch) = (open_run(bo, id), css("[role=switch]"))
    tab.set_network(:offline)
    tab.click(switch)
    for pause in [0s, 10s] {
      wait(pause)
      expect not tab.is_checked(switch) and of_dials(tab, "h3").size == 3
    }

    tab.set_network(:ok)
    expect becomes_true(20s, () => tab.is_checked(switch))
    expect of_dials(tab, "h3").size == 4
  })
}

test "in an outage, only an allowance's press is canceled by pressing what's still shown" {
  set_time_limit(2m)
  play(() => {
    (ann, bo, id) = three_wheels(bos_clicks: [5])
    ann.send(Server.runs.end(id, 1))
    add_part(ann, id, "Wheel 5", "5")
    (tab, switch) = (open_run(bo, id), css("[role=switch]"))
    (first, second, query) = each(
      ("Clicks (1)", "All (1)", "?show=clicks"),
      (switch[..], switch[..], "?todays_parts=true"),
      ("Try an allowance of 1", "Try an allowance of 0", ""),
    )
    tab.set_network(:offline)
    tab.click(first)
    wait(1s)
    tab.click(second)
    tab.set_network(:ok)
    wait(20s)
    expect tab.address() == run_address(id) + query
    expect_dials_as_chosen(tab, bo, id)
  })
}

test "whatever is pressed in an outage, the dials are for the choices that are shown" {
  set_time_limit(3m)
  play(() => {
    (ann, bo, id) = three_wheels(bos_clicks: late_clicks)
    ann.send(Server.runs.end(id, 1))
    add_part(ann, id, "Wheel 5", "5")
    tab = bo.open_tab("{run_address(id)}?show=scrapes&todays_parts=true&trial=1")
    controls: List<Text> = [
      "Clicks (9)",
      css("[role=switch]"),
      "Try an allowance of 2",
      "Scrapes (0)",
      "All (9)",
      "Try an allowance of 0",
    ]

    // Each outage has one press that's on its way, and one that's made while the first is.
    for i, control in controls {
      tab.set_network(:offline)
      for pressed in [copy control, copy controls[(i + 2) % controls.size]] {
        tab.click(pressed)
        expect_dials_as_chosen(tab, bo, id)
      }

      tab.set_network(:ok)
      wait(5s)
      expect_dials_as_chosen(tab, bo, id)
    }
  })
}

// Asks the server for whatever the screen shows as chosen, and compares the screen with that.
fn expect_dials_as_chosen(tab: BrowserTab, person: TestClient, id: Str) {
  only = NoiseKind.all.first_where(kind => selected_tab(tab).starts_with(kind.label))
  allowance = Allowance(tab.texts(css(".trial [aria-pressed=true]"))[0].to_int() else never)
  is_switched_on = tab.is_checked(css("[role=switch]"))
  found = person.send(Server.findings.of_run(id, 1, only, is_switched_on, allowance))
  expect of_dials(tab, "h3") == found.ranking.map(dial => copy dial.name)
  if found.noises.is_empty() {
    expect named(tab) == ["No scrapes"] and of_dials(tab, ".score").is_empty()
  } else {
    expect leader(tab).contains("Bunch: {found.ranking[0].bunch_size} of {found.noises.size},")
    expect tab.texts(css(".verdict.has-suspect h2")) == found.suspects.map(it => copy it.names[0])
  }
}
