import test_tabs { BrowserTab, css }
import server/scenarios { TestClient, becomes_true, kill, start, wait }
import ../share/cycles { Allowance }
import ./helpers/screens {
  forecast, leader, named, of_dials, open_run, report_by_form, run_address, verdict,
}
import ./helpers/studio { add_part, first_run, report, run_with, set_cycle, three_wheels, turns_in }
import ./main { play }
import ./parts
import ./runs

with scenarios, test_tabs

test "the sculptor watches the parts fall into rank as the reports come" {
  play(() => {
    (ann, bo, id) = first_run()
    tab = open_run(ann, id)
    expect verdict(tab)[0] == "All quiet so far" and of_dials(tab, ".rank").is_empty()
    report(ann, id, 1, :click, [5, 17])
    expect becomes_true(2s, () => verdict(tab)[0] == "Nothing stands out yet")

    report(bo, id, 1, :click, [5, 17, 53, 29, 41, 30])
    expect becomes_true(2s, () => tab.is_visible("6 noises from 8 reports"))
    expect verdict(tab) == [
      "A likely culprit",
      "Wing",
      "It comes round every 12 turns, and 5 clicks came at the same point of that cycle.",
      "It should sound again at turns 65, 77, and 89.",
    ]

    expect of_dials(tab, "h3") == ["Wing", "Neck", "Beak"]
      and of_dials(tab, ".rank") == ["1", "2", "3"]
    expect tab.texts(css(".dial.suspect h3")) == ["Wing"]
    expect tab.texts(css(".dial:nth-child(2) .echo"))
      == ["It echoes Wing, whose cycle is a multiple of its own."]
    expect of_dials(tab, ".echo").size == 1
    expect of_dials(tab, ".score strong") == ["+75.0", "+66.7", "+13.3"]
    expect of_dials(tab, ".score small").chunks(2).map(lines => lines.join(". ")) == [
      "Bunch: 5 of 6, or 83.3%. Even spread: 8.3%",
      "Bunch: 5 of 6, or 83.3%. Even spread: 16.7%",
      "Bunch: 2 of 6, or 33.3%. Even spread: 20.0%",
    ]
  })
}

test "beads are drawn at their remainders, and pile up from the rim" {
  play(() => {
    (_, bo, id) = first_run()
    report(bo, id, 1, :click, [3, 15, 27, 8])
    report(bo, id, 1, :scrape, [39])
    tab = open_run(bo, id)
    (wing, pile) = (".dial:first-child", ".dial:first-child .pile:first-of-type")

    // On a dial of 12, a remainder of 3 is a quarter of the way round, and 8 is two thirds.
    expect tab.count(css("{wing} .pile")) == 2
    expect tab.attribute(css(pile), "transform") == "rotate(90.0)"
    expect tab.attribute(css("{wing} .pile:last-of-type"), "transform") == "rotate(240.0)"
    expect tab.attribute(css("{wing} .bunch"), "d") == "M0 0 L71.5 -19.2 A74 74 0 0 1 71.5 19.2Z"
    expect tab.texts(css("{wing} text")).join(" ") == "0 1 2 3 4 5 6 7 8 9 10 11"

    // The beads are 9.5 apart, so three clicks reach from 67 to 48, and the scrape is at 38.5.
    expect tab.attribute(css("{pile} .beads-click"), "y1") == "-67.0"
    expect tab.attribute(css("{pile} .beads-click"), "y2") == "-47.8"
    expect tab.attribute(css("{pile} .beads-scrape"), "y1") == "-38.5"
  })
}

test "clicks and scrapes can point to different parts, and be shown apart" {
  play(() => {
    (ann, bo, id) = first_run()
    add_part(ann, id, "Tail", "19")
    report(bo, id, 1, :click, [5, 17, 29, 41, 53, 65, 77, 89])
    report(bo, id, 1, :scrape, [2, 21, 40, 59])
    ann.send(Server.runs.end(id, 1))
    tab = open_run(bo, id)
    expect tab.texts(css(".verdict h2")) == ["Wing", "Tail"]
      and not tab.screen().contains("sound again")
    expect tab.texts(css("[role=tab]")) == ["All (12)", "Clicks (8)", "Scrapes (4)"]
    tab.click("Scrapes (4)")
    expect tab.texts(css(".verdict h2")) == ["Tail"]
      and of_dials(tab, ".score strong")[0] == "+94.7"
  })
}

test "a forecast names no turn that has gone by, whichever noises are shown" {
  play(() => {
    (ann, bo, id) = first_run()
    add_part(ann, id, "Tail", "19")
    report(bo, id, 1, :scrape, [2, 21, 40, 59])
    report(bo, id, 1, :click, [125])
    tab = open_run(bo, id)
    expect verdict(tab)[3] == "It should sound again at turns 135, 154, and 173."
    tab.click("Scrapes (4)")
    expect verdict(tab)[3] == "It should sound again at turns 135, 154, and 173."
  })
}

test "the verdict owns up to twins, and to a part that outranks its suspect" {
  play(() => {
    (ann, bo, id) = first_run()
    add_part(ann, id, "Tail", "12")
    add_part(ann, id, "Crank", "1")
    report(bo, id, 1, :click, [5, 17, 29, 41, 53, 65, 77, 89, 11])
    tab = open_run(bo, id)
    expect of_dials(tab, "h3") == ["Neck", "Wing", "Tail", "Beak", "Crank"]
    expect of_dials(tab, ".rank") == ["1", "2", "2", "4", "5"]
    expect verdict(tab)[1] == "Wing or Tail"
      and verdict(tab)[3].starts_with("These parts have the same cycle.")
    expect verdict(tab)[4] == "Neck ranks higher, but its bunch is easier to put down to luck."
    expect tab.is_visible("It comes round too fast for the counter to tell.")
  })
}

test "each run has its own noises, and keeps the parts that it ended with" {
  play(() => {
    (ann, bo, id) = first_run()
    report(bo, id, 1, :click, [17])
    ann.send(Server.runs.start(id, 2, ""))
    set_cycle(ann, id, ann.send(Server.parts.list(id))[2], "13", :follow(2))
    report(bo, id, 2, :click, [17, 20])
    report(bo, id, 1, :click, [30])

    (number, expected) = each((1, [5, 6]), (2, [4, 7]))
    ranking = bo.send(Server.findings.of_run(id, number, none)).ranking
    expect ranking.any(dial => dial.name == "Wing" and dial.positions == expected)
  })
}

test "a dial opens to show each turn's exact remainder" {
  play(() => {
    (ann, bo, id) = first_run()
    add_part(ann, id, "Eye", "40/12")
    report(bo, id, 1, :click, [999_991, 1, 4, 3])
    tab = open_run(bo, id)
    tab.click("Eye")
    expect tab.texts(css("dialog td:first-child")) == ["2/3", "1", "3"]
    expect tab.texts(css("dialog .bead")) == ["4", "1", "999991", "3"]
    expect tab.texts(css("dialog .in-bunch")) == ["2/3", "1"]
    tab.click("Close")
    expect tab.count(css("dialog")) == 0
  })
}

test "the list of runs gives each its own result, and doesn't pool them" {
  play(() => {
    (ann, bo, id) = first_run()
    for person in [copy ann, copy bo] { report(person, id, 1, :click, [5, 17, 29]) }
    ann.send(Server.runs.start(id, 2, ""))
    report(bo, id, 2, :click, [41, 53])
    tab = bo.open_tab("/sculptures/{id}")
    expect tab.texts(css("#runs .card small")).map(text => Text(text.cut_text(" ·").0))
      == ["2 noises", "3 noises"]
    expect tab.count(css("#runs .card:first-child .suspect")) == 0
    expect tab.texts(css("#runs .suspect")) == ["Wing (possible)"]
  })
}

test "a part that was forgotten can be tried against a run that has ended" {
  play(() => {
    (ann, bo, id) = first_run()
    report(bo, id, 1, :scrape, [2, 21, 40, 59])
    ann.send(Server.runs.end(id, 1))
    expect open_run(ann, id).count(css("[role=switch]")) == 0

    add_part(ann, id, "Tail", "19")
    tab = open_run(bo, id)
    expect verdict(tab)[0] == "Nothing stands out yet" and of_dials(tab, "h3").size == 3
    tab.click(css("[role=switch]"))
    expect verdict(tab)[1] == "Tail" and of_dials(tab, "h3").size == 4
  })
}

test "an open dial stays open as its rank changes, and a filter with no noises says so" {
  play(() => {
    (ann, bo, id) = first_run()
    tab = open_run(ann, id)
    tab.click("Beak")
    report(bo, id, 1, :click, [5, 17])
    expect becomes_true(2s, () => tab.texts(css("dialog td:first-child")) == ["0", "2"])
    tab.press("escape")
    wait(1s)
    tab.click("Scrapes (0)")
    expect verdict(tab) == ["No scrapes", "Nobody has reported a scrape in this run."]
  })
}

test "a fractional dial is labeled in turns, and its bar and ring show an even spread" {
  play(() => {
    (ann, bo, id) = first_run()
    add_part(ann, id, "Eye", "7.5")
    report(bo, id, 1, :click, [2, 9, 17, 24, 32, 39, 50, 51])
    tab = open_run(bo, id)
    eye = ".dial:first-child"
    expect tab.texts(css("{eye} text")).join(" ") == "0 1 2 3 4 5 6 7"
    expect verdict(tab)[3] == "It should sound again at turns 54, 62, and 69."

    // The bunch has 75% of the noises, and an even spread would give it 1 in 7.5.
    expect tab.attribute(css("{eye} .bar .even"), "style")?.contains("13.3%") == true
    expect tab.attribute(css("{eye} .bar .excess"), "style")?.contains("61.7%") == true

    // Each position would get 8/15 of a bead, which is 5.1 in from the pile's edge at 71.75.
    expect tab.attribute(css("{eye} circle.even"), "r") == "66.7"
  })
}

// ## Parts whose cycles are related

test "a part of nearly the same cycle is offered too, until a noise rules it out" {
  play(() => {
    (ann, id) = run_with(["6", "12", "12.1"])
    report(ann, id, 1, :click, [5, 17, 29, 41, 53])
    tab = open_run(ann, id)
    expect named(tab) == ["A likely culprit", "Wheel 12", "Could also be", "Wheel 12.1"]

    report(ann, id, 1, :click, [65, 77, 89, 101, 113])
    expect becomes_true(2s, () => tab.is_visible("10 noises from 10 reports"))
    expect named(tab) == ["A likely culprit", "Wheel 12", "Could also be", "Wheel 12.1"]

    report(ann, id, 1, :click, [125])
    expect becomes_true(2s, () => named(tab) == ["A likely culprit", "Wheel 12"])
  })
}

test "two slower parts are offered together, until a noise is in neither's bunch" {
  play(() => {
    (ann, id) = run_with(["4", "8", "12"])
    report(ann, id, 1, :click, [1, 5, 9, 17, 25, 29, 33, 41, 49, 53, 57])
    tab = open_run(ann, id)
    expect named(tab)
      == ["A likely culprit", "Wheel 4", "Could also be", "Wheel 8 and Wheel 12 together"]

    report(ann, id, 1, :click, [13])
    expect becomes_true(2s, () => named(tab) == ["A likely culprit", "Wheel 4"])
  })
}

test "a run that has ended still offers its near parts, and then its pairs" {
  play(() => {
    (ann, id) = run_with(["12", "8", "4.05", "4"])
    report(ann, id, 1, :click, [1, 5, 9, 17, 25, 29, 33, 41, 49, 53, 57])
    ann.send(Server.runs.end(id, 1))
    expect named(open_run(ann, id))[1..]
      == ["Wheel 4", "Could also be", "Wheel 4.05", "Wheel 8 and Wheel 12 together"]
  })
}

// ## Forecasts

test "a fractional cycle's forecast gives both turns of a lap, until a noise settles it" {
  play(() => {
    (ann, id) = run_with(["7", "12.1"])
    report(ann, id, 1, :click, [5, 17, 29, 41, 53])
    tab = open_run(ann, id)
    expect forecast(tab) == ["65 or 66, 77 or 78, and 89 or 90"]
    report(ann, id, 1, :click, [66])
    expect becomes_true(2s, () => forecast(tab) == ["78, 90, and 102"])
  })
}

test "a lap that only one turn fits has just that turn in the forecast" {
  play(() => {
    (ann, id) = run_with(["7", "12.1"])
    report(ann, id, 1, :click, [5, 17, 29, 41, 53, 65, 77, 89])
    expect forecast(open_run(ann, id)) == ["101 or 102, 113 or 114, and 126"]
  })
}

// ## Shading

test "a second suspect's dial shades the bunch that it's blamed for, and not the first's echo" {
  set_time_limit(2m)
  play(() => {
    (ann, id) = run_with(["6", "24"])
    report(ann, id, 1, :click, List.filled_by(40, lap => Turn(1 + lap * 6)))
    report(ann, id, 1, :scrape, [10, 34, 58, 82, 130, 154, 178, 202, 226])
    tab = open_run(ann, id)
    expect named(tab) == ["A likely culprit", "Wheel 6", "Another likely culprit", "Wheel 24"]
    expect of_dials(tab, "h3") == ["Wheel 6", "Wheel 24"] and of_dials(tab, ".rank") == ["1", "2"]
    expect of_dials(tab, ".score strong")[1] == "+16.2"
    expect of_dials(tab, ".score small")[2] == "Bunch: 10 of 49, or 20.4%"

    // The slices are from 30° to 90° for 1 of 6, and from 142.5° to 157.5° for 10 of 24.
    for (place, name, remainder, slice) in [
      (1, "Wheel 6", "1", "M0 0 L37.0 -64.1 A74 74 0 0 1 74.0 -0.0Z"),
      (2, "Wheel 24", "10", "M0 0 L45.0 58.7 A74 74 0 0 1 28.3 68.4Z"),
    ] {
      expect tab.attribute(css(".dial:nth-child({place}) .bunch"), "d") == slice
      tab.click(css(".dial button", text: name))
      expect tab.attribute(css("dialog .bunch"), "d") == slice
      expect tab.texts(css("dialog .in-bunch")) == [remainder]
      tab.click("Close")
    }

    expect tab.count(css(".dial:nth-child(1) .blamed")) == 0
    expect of_dials(tab, ".blamed") == [
      "It's blamed for the shaded bunch. Its rank and figures come from its busiest, which starts at remainder 1.",
    ]
  })
}

test "a first suspect's dial shades its own bunch too, if clicks and scrapes make another busier" {
  play(() => {
    (ann, id) = run_with(["7.5"])
    report(ann, id, 1, :click, [2, 9, 17, 24, 32, 39, 47, 5, 12, 20, 27])
    report(ann, id, 1, :scrape, [5, 12, 20, 27])
    tab = open_run(ann, id)
    expect of_dials(tab, ".score small")[0] == "Bunch: 8 of 15, or 53.3%"
    expect of_dials(tab, ".blamed")[0].ends_with("which starts at remainder 4.5.")
    tab.click("Wheel 7.5")
    expect tab.texts(css("dialog .in-bunch")) == ["1.5", "2"]
  })
}

// ## Allowances

fn marked_remainders(tab: BrowserTab, name: Str) -> List<Text> {
  tab.click(css(".dial button", text: name))
  marked = tab.texts(css("dialog .in-bunch"))
  tab.click("Close")
  marked
}

fn suggests_more(tab: BrowserTab) -> Bool { tab.screen().contains("try a larger allowance") }

test "with an allowance, a forecast narrows as late readings come" {
  play(() => {
    (ann, id) = run_with(["7", "12"], allowance: 2)
    report(ann, id, 1, :click, [5, 17, 29, 41, 53, 65])
    tab = open_run(ann, id)
    expect verdict(tab) == [
      "A likely culprit",
      "Wheel 12",
      "It comes round every 12 turns, and 6 clicks came in the same 3-turn stretch of that cycle.",
      "It should sound again at turns 75 to 77, 87 to 89, and 99 to 101. Its readings may be up to 2 turns later.",
    ]

    report(ann, id, 1, :click, [78])
    expect becomes_true(2s, () => forecast(tab) == ["88 or 89, 100 or 101, and 112 or 113"])
    report(ann, id, 1, :click, [91])
    expect becomes_true(2s, () => forecast(tab) == ["101, 113, and 125"])
  })
}

test "noises within the allowance are all logged and scored, but are no extra evidence" {
  play(() => {
    (ann, id) = run_with(["7", "45"], allowance: 2)
    report(ann, id, 1, :click, [17, 18, 19, 62, 63, 64])
    tab = open_run(ann, id)
    expect tab.is_visible("6 noises from 6 reports")
    expect leader(tab) == "Wheel 45. +93.3. Bunch: 6 of 6, or 100.0%. Even spread: 6.7%"
    expect verdict(tab) == [
      "Nothing stands out yet",
      "Luck could explain every bunch so far, taking noises up to 2 turns apart for one sound. If more noises don't change that, a part may be missing, or its cycle may be wrong. A part whose cycle is 3 turns or less can't be named with this allowance.",
    ]

    report(ann, id, 1, :click, [107])
    expect becomes_true(2s, () => named(tab) == ["A possible culprit", "Wheel 45"])
    expect verdict(tab)[2].contains("and 7 clicks came") and forecast(tab) == ["152, 197, and 242"]
  })
}

test "a larger allowance makes a short cycle too fast to tell" {
  play(() => {
    (ann, id) = run_with(["3", "7"], allowance: 1)
    report(ann, id, 1, :click, List.filled_by(20, lap => Turn(1 + lap * 3)))
    tab = open_run(ann, id)
    expect named(tab) == ["A likely culprit", "Wheel 3"]
      and leader(tab).starts_with("Wheel 3. +33.3.")

    tab.click("Set the allowance to 2")
    expect named(tab) == ["Nothing stands out yet"] and not suggests_more(tab)
    expect leader(tab).starts_with("Wheel 7. +2.1.") and of_dials(tab, ".rank") == ["1", "2"]
    expect tab.is_visible("It comes round too fast to tell with an allowance of 2 turns.")
    expect tab.count(css(".dial:nth-child(2) .bunch")) == 0
  })
}

test "an allowance widens a fractional cycle's bunch over the top of its dial" {
  play(() => {
    (ann, id) = run_with(["7.5", "11"], allowance: 1)
    report(ann, id, 1, :click, [7, 16, 22, 31, 38, 45, 53, 60, 67])
    tab = open_run(ann, id)
    expect named(tab) == ["A likely culprit", "Wheel 7.5"] and forecast(tab) == ["75, 82, and 90"]
    expect leader(tab) == "Wheel 7.5. +73.3. Bunch: 9 of 9, or 100.0%. Even spread: 26.7%"
    expect marked_remainders(tab, "Wheel 7.5") == ["0", "0.5", "1", "7"]

    // The slice is from 324° to 60°.
    expect tab.attribute(css(".dial:first-child .bunch"), "d")
      == "M0 0 L-43.5 -59.9 A74 74 0 0 1 64.1 -37.0Z"
  })
}

test "an allowance can bring back a part of nearly the same cycle" {
  play(() => {
    (ann, id) = run_with(["6", "12", "12.1"])
    report(ann, id, 1, :click, List.filled_by(11, lap => Turn(5 + lap * 12)))
    tab = open_run(ann, id)
    expect named(tab) == ["A likely culprit", "Wheel 12"]
    tab.click("Set the allowance to 1")
    expect named(tab) == ["A likely culprit", "Wheel 12", "Could also be", "Wheel 12.1"]
    expect forecast(tab) == ["136 or 137, 148 or 149, and 160 or 161"]
  })
}

// A 12 made these, and they were read up to two turns late.
const late_clicks: List<Turn> = [5, 18, 31, 42, 53, 67, 78, 89, 103]

fn trial_notice(tab: BrowserTab) -> List<Text> { tab.texts(css(".trial [role=status]")) }

test "a helper tries other allowances on their own screen, until the sculptor sets one" {
  set_time_limit(2m)
  play(() => {
    (ann, bo, id) = three_wheels(bos_clicks: late_clicks)
    address = run_address(id)
    (anns, bos, list) =
      (ann.open_tab(address), bo.open_tab(address), bo.open_tab("/sculptures/{id}"))
    expect named(bos) == ["Nothing stands out yet"] and suggests_more(bos)
    expect trial_notice(bos).is_empty() and not bos.is_visible("Set the allowance to 1")

    bos.click("Try an allowance of 1")
    expect named(bos) == ["A possible culprit", "Wheel 12"] and not suggests_more(bos)
    expect leader(bos).starts_with("Wheel 12. +50.0.")

    bos.click("Try an allowance of 2")
    expect named(bos) == ["A likely culprit", "Wheel 12"] and forecast(bos) == ["113, 125, and 137"]
    expect leader(bos) == "Wheel 12. +75.0. Bunch: 9 of 9, or 100.0%. Even spread: 25.0%"
    expect marked_remainders(bos, "Wheel 12") == ["5", "6", "7"]
    expect trial_notice(bos)
      == ["This is a trial of 2 turns, on your screen alone. The run's own allowance is 0 turns."]

    wait(5s)
    expect named(anns) == ["Nothing stands out yet"] and trial_notice(anns).is_empty()
    expect list.count(css("#runs .suspect")) == 0

    anns.click("Set the allowance to 2")
    expect named(anns) == ["A likely culprit", "Wheel 12"]
    expect becomes_true(2s, () => list.texts(css("#runs .suspect")) == ["Wheel 12 (likely)"])
    expect becomes_true(2s, () => trial_notice(bos).is_empty() and bos.address() == address)

    // Bo's trial is over, so his screen follows. Ann's own ends when she sets the allowance.
    anns.click("Try an allowance of 0")
    anns.click("Set the allowance to 1")
    for tab in [copy anns, copy bos] {
      expect becomes_true(2s, () => named(tab) == ["A possible culprit", "Wheel 12"])
      expect trial_notice(tab).is_empty() and tab.is_visible("Allowance: 1 turn")
    }
  })
}

test "a run that has ended keeps its allowance, for a late report and after a restart" {
  set_time_limit(2m)
  play(() => {
    (ann, bo, id) = three_wheels(allowance: 2, bos_clicks: late_clicks[..8])
    stale = ann.open_tab(run_address(id), browser: "phone")
    stale.set_network(:offline)

    tab = ann.open_tab("/sculptures/{id}")
    expect tab.value("Allowance for late readings") == "2"
    tab.type("Allowance for late readings", "0")
    tab.click("Start run 2")
    stale.click("Set the allowance to 1")
    stale.set_network(:ok)
    expect becomes_true(
      30s,
      () => stale.screen().contains("Run 1 has ended, so it keeps its allowance."),
    )

    report(bo, id, 1, :click, [103])
    kill()
    start([])
    expect ann.send(Server.runs.list(id)).map(run => Int(run.allowance)) == [0, 2]
    tab.visit(run_address(id))
    expect tab.is_visible("Allowance: 2 turns") and named(tab) == ["A likely culprit", "Wheel 12"]
    expect leader(tab).starts_with("Wheel 12. +75.0. Bunch: 9 of 9,")
    tab.click("Try an allowance of 0")
    expect named(tab) == ["Nothing stands out yet"]
      and trial_notice(tab)[0].ends_with("is 2 turns.")
  })
}

test "an allowance can be tried on an ended run, with one kind of noise and today's parts" {
  play(() => {
    (ann, id) = run_with(["7", "19"])
    report(ann, id, 1, :click, late_clicks)
    report(ann, id, 1, :scrape, [10])
    ann.send(Server.runs.end(id, 1))
    add_part(ann, id, "Wheel 12", "12")
    tab = open_run(ann, id)
    tab.click("Try an allowance of 1")
    expect named(tab) == ["Nothing stands out yet"] and suggests_more(tab)

    tab.click("Try an allowance of 2")
    tab.click(css("[role=switch]"))
    tab.click("Clicks (9)")
    tab.reload()
    expect named(tab) == ["A likely culprit", "Wheel 12"] and trial_notice(tab).size == 1
    expect leader(tab).starts_with("Wheel 12. +75.0. Bunch: 9 of 9,")

    tab.click("Try an allowance of 0")
    expect trial_notice(tab).is_empty() and not tab.address().contains("trial")
    tab.click("Orrery")
    expect tab.count(css("#runs .suspect")) == 0 and tab.texts(css("#runs .badge")) == ["Ended"]
  })
}

// ## Choices that are made in an outage

fn selected_tab(tab: BrowserTab) -> Text {
  copy tab.texts(css("[role=tab][aria-selected=true]"))[0]
}

test "a tab isn't selected over the other kind's verdict" {
  set_time_limit(2m)
  play(() => {
    (ann, bo, id) = three_wheels(bos_clicks: [5, 17, 29, 41, 53])
    report(bo, id, 1, :scrape, [13, 32, 70, 108])
    tab = open_run(bo, id)
    tab.click("Clicks (5)")
    tab.set_network(:offline)
    tab.click("Scrapes (4)")
    for pause in [0s, 10s] {
      wait(pause)
      expect selected_tab(tab) == "Clicks (5)" and named(tab) == ["A likely culprit", "Wheel 12"]
    }

    report_by_form(tab, "65", "Click")
    tab.set_network(:ok)
    expect becomes_true(20s, () => selected_tab(tab) == "Scrapes (4)")
    expect named(tab) == ["A likely culprit", "Wheel 19"] and turns_in(ann, id, 1).has(65)
  })
}

test "the switch for today's parts isn't on over the old parts' dials" {
  set_time_limit(2m)
  play(() => {
    (ann, bo, id) = three_wheels()
    ann.send(Server.runs.end(id, 1))
    add_part(ann, id, "Wheel 5", "5")
    (tab, switch) = (open_run(bo, id), css("[role=switch]"))
    tab.set_network(:offline)
    tab.click(switch)
    for pause in [0s, 10s] {
      wait(pause)
      expect not tab.is_checked(switch) and of_dials(tab, "h3").size == 3
    }

    tab.set_network(:ok)
    expect becomes_true(20s, () => tab.is_checked(switch))
    expect of_dials(tab, "h3").size == 4
  })
}

test "whatever is pressed in an outage, the dials are for the choices that are shown" {
  set_time_limit(3m)
  play(() => {
    (ann, bo, id) = three_wheels(bos_clicks: late_clicks)
    ann.send(Server.runs.end(id, 1))
    add_part(ann, id, "Wheel 5", "5")
    tab = bo.open_tab("{run_address(id)}?show=scrapes&todays_parts=true&trial=1")
    controls: List<Text> = [
      "Clicks (9)",
      css("[role=switch]"),
      "Try an allowance of 2",
      "Scrapes (0)",
      "All (9)",
      "Try an allowance of 0",
    ]

    // Each outage has one press that's on its way, and one that's made while the first is.
    for i, control in controls {
      tab.set_network(:offline)
      for pressed in [copy control, copy controls[(i + 2) % controls.size]] {
        tab.click(pressed)
        expect_dials_as_chosen(tab, bo, id)
      }

      tab.set_network(:ok)
      wait(5s)
      expect_dials_as_chosen(tab, bo, id)
    }
  })
}

// Asks the server for whatever the screen shows as chosen, and compares the screen with that.
fn expect_dials_as_chosen(tab: BrowserTab, person: TestClient, id: Str) {
  only = NoiseKind.all.first_where(kind => selected_tab(tab).starts_with(kind.label))
  allowance = Allowance(tab.texts(css(".trial [aria-pressed=true]"))[0].to_int() else never)
  is_switched_on = tab.is_checked(css("[role=switch]"))
  found = person.send(Server.findings.of_run(id, 1, only, is_switched_on, allowance))
  expect of_dials(tab, "h3") == found.ranking.map(dial => copy dial.name)
  if found.noises.is_empty() {
    expect named(tab) == ["No scrapes"] and of_dials(tab, ".score").is_empty()
  } else {
    expect leader(tab).contains("Bunch: {found.ranking[0].bunch_size} of {found.noises.size},")
    expect tab.texts(css(".verdict.has-suspect h2")) == found.suspects.map(it => copy it.names[0])
  }
}
