// A run's verdict and dials. Allowances and other choices are in run_choices.tests.
import test_tabs { css }
import server/scenarios { becomes_true, wait }
import ./helpers/screens { forecast, named, of_dials, open_run, verdict }
import ./helpers/studio { add_part, first_run, report, run_with, set_cycle, three_wheels }
import ./main { play }
import ./parts
import ./runs

with scenarios, test_tabs

test "the sculptor watches the parts fall into rank as the reports come" {
  play(() => {
    (ann, bo, id) = first_run()
    tab = open_run(ann, id)
    expect verdict(tab)[0] == "All quiet so far" and of_dials(tab, ".rank").is_empty()
    report(ann, id, 1, :click, [5, 17])
    expect becomes_true(2s, () => verdict(tab)[0] == "Nothing stands out yet")

    report(bo, id, 1, :click, [5, 17, 53, 29, 41, 30])
    expect becomes_true(2s, () => tab.is_visible("6 noises from 8 reports"))
    expect verdict(tab) == [
      "A likely culprit",
      "Wing",
      "It comes round every 12 turns, and 5 clicks came at the same point of that cycle.",
      "It should sound again at turns 65, 77, and 89.",
    ]

    expect of_dials(tab, "h3") == ["Wing", "Neck", "Beak"]
      and of_dials(tab, ".rank") == ["1", "2", "3"]
    expect tab.texts(css(".dial.suspect h3")) == ["Wing"]
    expect tab.texts(css(".dial:nth-child(2) .echo"))
      == ["It echoes Wing, whose cycle is a multiple of its own."]
    expect of_dials(tab, ".echo").size == 1
    expect of_dials(tab, ".score strong") == ["+75.0", "+66.7", "+13.3"]
    expect of_dials(tab, ".score small").chunks(2).map(lines => lines.join(". ")) == [
      "Bunch: 5 of 6, or 83.3%. Even spread: 8.3%",
      "Bunch: 5 of 6, or 83.3%. Even spread: 16.7%",
      "Bunch: 2 of 6, or 33.3%. Even spread: 20.0%",
    ]
  })
}

test "beads are drawn at their remainders, and pile up from the rim" {
  play(() => {
    (_, bo, id) = first_run()
    report(bo, id, 1, :click, [3, 15, 27, 8])
    report(bo, id, 1, :scrape, [39])
    tab = open_run(bo, id)
    (wing, pile) = (".dial:first-child", ".dial:first-child .pile:first-of-type")

    // On a dial of 12, a remainder of 3 is a quarter of the way round, and 8 is two thirds.
    expect tab.count(css("{wing} .pile")) == 2
    expect tab.attribute(css(pile), "transform") == "rotate(90.0)"
    expect tab.attribute(css("{wing} .pile:last-of-type"), "transform") == "rotate(240.0)"
    expect tab.attribute(css("{wing} .bunch"), "d") == "M0 0 L71.5 -19.2 A74 74 0 0 1 71.5 19.2Z"
    expect tab.texts(css("{wing} text")).join(" ") == "0 1 2 3 4 5 6 7 8 9 10 11"

    // The beads are 9.5 apart, so three clicks reach from 67 to 48, and the scrape is at 38.5.
    expect tab.attribute(css("{pile} .beads-click"), "y1") == "-67.0"
    expect tab.attribute(css("{pile} .beads-click"), "y2") == "-47.8"
    expect tab.attribute(css("{pile} .beads-scrape"), "y1") == "-38.5"
  })
}

test "clicks and scrapes can point to different parts, and be shown apart" {
  play(() => {
    (ann, bo, id) = first_run()
    add_part(ann, id, "Tail", "19")
    report(bo, id, 1, :click, [5, 17, 29, 41, 53, 65, 77, 89])
    report(bo, id, 1, :scrape, [2, 21, 40, 59])
    ann.send(Server.runs.end(id, 1))
    tab = open_run(bo, id)
    expect tab.texts(css(".verdict h2")) == ["Wing", "Tail"]
      and not tab.screen().contains("sound again")
    expect tab.texts(css("[role=tab]")) == ["All (12)", "Clicks (8)", "Scrapes (4)"]
    tab.click("Scrapes (4)")
    expect tab.texts(css(".verdict h2")) == ["Tail"]
      and of_dials(tab, ".score strong")[0] == "+94.7"
  })
}

test "a forecast names no turn that has gone by, whichever noises are shown" {
  play(() => {
    (ann, bo, id) = first_run()
    add_part(ann, id, "Tail", "19")
    report(bo, id, 1, :scrape, [2, 21, 40, 59])
    report(bo, id, 1, :click, [125])
    tab = open_run(bo, id)
    expect verdict(tab)[3] == "It should sound again at turns 135, 154, and 173."
    tab.click("Scrapes (4)")
    expect verdict(tab)[3] == "It should sound again at turns 135, 154, and 173."
  })
}

test "the verdict owns up to twins, and to a part that outranks its suspect" {
  play(() => {
    (ann, bo, id) = first_run()
    add_part(ann, id, "Tail", "12")
    add_part(ann, id, "Crank", "1")
    report(bo, id, 1, :click, [5, 17, 29, 41, 53, 65, 77, 89, 11])
    tab = open_run(bo, id)
    expect of_dials(tab, "h3") == ["Neck", "Wing", "Tail", "Beak", "Crank"]
    expect of_dials(tab, ".rank") == ["1", "2", "2", "4", "5"]
    expect verdict(tab)[1] == "Wing or Tail"
      and verdict(tab)[3].starts_with("These parts have the same cycle.")
    expect verdict(tab)[4] == "Neck ranks higher, but its bunch is easier to put down to luck."
    expect tab.is_visible("It comes round too fast for the counter to tell.")
  })
}

test "each run has its own noises, and keeps the parts that it ended with" {
  play(() => {
    (ann, bo, id) = first_run()
    report(bo, id, 1, :click, [17])
    ann.send(Server.runs.start(id, 2, ""))
    set_cycle(ann, id, ann.send(Server.parts.list(id))[2], "13", :follow(2))
    report(bo, id, 2, :click, [17, 20])
    report(bo, id, 1, :click, [30])

    (number, expected) = each((1, [5, 6]), (2, [4, 7]))
    ranking = bo.send(Server.findings.of_run(id, number, none)).ranking
    expect ranking.any(dial => dial.name == "Wing" and dial.positions == expected)
  })
}

test "a dial opens to show each turn's exact remainder" {
  play(() => {
    (ann, bo, id) = first_run()
    add_part(ann, id, "Eye", "40/12")
    report(bo, id, 1, :click, [999_991, 1, 4, 3])
    tab = open_run(bo, id)
    tab.click("Eye")
    expect tab.texts(css("dialog td:first-child")) == ["2/3", "1", "3"]
    expect tab.texts(css("dialog .bead")) == ["4", "1", "999991", "3"]
    expect tab.texts(css("dialog .in-bunch")) == ["2/3", "1"]
    tab.click("Close")
    expect tab.count(css("dialog")) == 0
  })
}

test "the list of runs gives each its own result, and doesn't pool them" {
  play(() => {
    (ann, bo, id) = first_run()
    for person in [copy ann, copy bo] { report(person, id, 1, :click, [5, 17, 29]) }
    ann.send(Server.runs.start(id, 2, ""))
    report(bo, id, 2, :click, [41, 53])
    tab = bo.open_tab("/sculptures/{id}")
    expect tab.texts(css("#runs .card small")).map(text => Text(text.cut_text(" ·").0))
      == ["2 noises", "3 noises"]
    expect tab.count(css("#runs .card:first-child .suspect")) == 0
    expect tab.texts(css("#runs .suspect")) == ["Wing (possible)"]
  })
}

test "a part that was forgotten can be tried against a run that has ended" {
  play(() => {
    (ann, bo, id) = first_run()
    report(bo, id, 1, :scrape, [2, 21, 40, 59])
    ann.send(Server.runs.end(id, 1))
    expect open_run(ann, id).count(css("[role=switch]")) == 0

    add_part(ann, id, "Tail", "19")
    tab = open_run(bo, id)
    expect verdict(tab)[0] == "Nothing stands out yet" and of_dials(tab, "h3").size == 3
    tab.click(css("[role=switch]"))
    expect verdict(tab)[1] == "Tail" and of_dials(tab, "h3").size == 4
  })
}

test "an open dial stays open as its rank changes, and a filter with no noises says so" {
  play(() => {
    (ann, bo, id) = first_run()
    tab = open_run(ann, id)
    tab.click("Beak")
    report(bo, id, 1, :click, [5, 17])
    expect becomes_true(2s, () => tab.texts(css("dialog td:first-child")) == ["0", "2"])
    tab.press("escape")
    wait(1s)
    tab.click("Scrapes (0)")
    expect verdict(tab) == ["No scrapes", "Nobody has reported a scrape in this run."]
  })
}

test "a fractional dial is labeled in turns, and its bar and ring show an even spread" {
  play(() => {
    (ann, bo, id) = first_run()
    add_part(ann, id, "Eye", "7.5")
    report(bo, id, 1, :click, [2, 9, 17, 24, 32, 39, 50, 51])
    tab = open_run(bo, id)
    eye = ".dial:first-child"
    expect tab.texts(css("{eye} text")).join(" ") == "0 1 2 3 4 5 6 7"
    expect verdict(tab)[3] == "It should sound again at turns 54, 62, and 69."

    // The bunch has 75% of the noises, and an even spread would give it 1 in 7.5.
    expect tab.attribute(css("{eye} .bar .even"), "style")?.contains("13.3%") == true
    expect tab.attribute(css("{eye} .bar .excess"), "style")?.contains("61.7%") == true

    // Each position would get 8/15 of a bead, which is 5.1 in from the pile's edge at 71.75.
    expect tab.attribute(css("{eye} circle.even"), "r") == "66.7"
  })
}

// ## Several faults

test "a scrape in the first suspect's bunch isn't held against the second" {
  play(() => {
    (_, bo, id) = three_wheels(bos_clicks: [5, 17, 29, 41, 53])
    report(bo, id, 1, :scrape, [13, 32, 51, 65, 70])
    expect verdict(open_run(bo, id)) == [
      "A likely culprit",
      "Wheel 12",
      "It comes round every 12 turns, and 5 clicks and 1 scrape came at the same point of that cycle.",
      "It should sound again at turns 77, 89, and 101.",
      "Another likely culprit",
      "Wheel 19",
      "It comes round every 19 turns. Of the other noises, 4 scrapes came at the same point of that cycle.",
      "It should sound again at turns 89, 108, and 127.",
    ]
  })
}

test "of five faulty parts, four are named, and the fifth still has its dial" {
  set_time_limit(2m)
  play(() => {
    turns = List
      .filled_by(300, i => Turn(i + 1))
      .filter(turn => [7, 11, 12, 13, 19].any(cycle => turn % cycle == 0))
    (ann, bo, id) = three_wheels(bos_clicks: turns)
    add_part(ann, id, "Wheel 11", "11")
    add_part(ann, id, "Wheel 13", "13")
    tab = open_run(bo, id)
    expect tab.is_visible("113 noises from 113 reports")
    expect tab.texts(css(".verdict h2")) == ["Wheel 7", "Wheel 11", "Wheel 12", "Wheel 13"]
    expect tab.texts(css(".verdict small"))
      == ["A likely culprit"] + List.filled(3, Text("Another likely culprit"))
    expect tab.texts(css(".dial:not(.suspect) h3")) == ["Wheel 19"]
  })
}

// ## Parts whose cycles are related

test "a part of nearly the same cycle is offered too, until a noise rules it out" {
  play(() => {
    (ann, id) = run_with(["6", "12", "12.1"])
    report(ann, id, 1, :click, [5, 17, 29, 41, 53])
    tab = open_run(ann, id)
    expect named(tab) == ["A likely culprit", "Wheel 12", "Could also be", "Wheel 12.1"]

    report(ann, id, 1, :click, [65, 77, 89, 101, 113])
    expect becomes_true(2s, () => tab.is_visible("10 noises from 10 reports"))
    expect named(tab) == ["A likely culprit", "Wheel 12", "Could also be", "Wheel 12.1"]

    report(ann, id, 1, :click, [125])
    expect becomes_true(2s, () => named(tab) == ["A likely culprit", "Wheel 12"])
  })
}

test "two slower parts are offered together, until a noise is in neither's bunch" {
  play(() => {
    (ann, id) = run_with(["4", "8", "12"])
    report(ann, id, 1, :click, [1, 5, 9, 17, 25, 29, 33, 41, 49, 53, 57])
    tab = open_run(ann, id)
    expect named(tab)
      == ["A likely culprit", "Wheel 4", "Could also be", "Wheel 8 and Wheel 12 together"]

    report(ann, id, 1, :click, [13])
    expect becomes_true(2s, () => named(tab) == ["A likely culprit", "Wheel 4"])
  })
}

test "a run that has ended still offers its near parts, and then its pairs" {
  play(() => {
    (ann, id) = run_with(["12", "8", "4.05", "4"])
    report(ann, id, 1, :click, [1, 5, 9, 17, 25, 29, 33, 41, 49, 53, 57])
    ann.send(Server.runs.end(id, 1))
    expect named(open_run(ann, id))[1..]
      == ["Wheel 4", "Could also be", "Wheel 4.05", "Wheel 8 and Wheel 12 together"]
  })
}

// ## Forecasts

test "a fractional cycle's forecast gives both turns of a lap, until a noise settles it" {
  play(() => {
    (ann, id) = run_with(["7", "12.1"])
    report(ann, id, 1, :click, [5, 17, 29, 41, 53])
    tab = open_run(ann, id)
    expect forecast(tab) == ["65 or 66, 77 or 78, and 89 or 90"]
    report(ann, id, 1, :click, [66])
    expect becomes_true(2s, () => forecast(tab) == ["78, 90, and 102"])
  })
}

test "a lap that only one turn fits has just that turn in the forecast" {
  play(() => {
    (ann, id) = run_with(["7", "12.1"])
    report(ann, id, 1, :click, [5, 17, 29, 41, 53, 65, 77, 89])
    expect forecast(open_run(ann, id)) == ["101 or 102, 113 or 114, and 126"]
  })
}

// ## Shading

test "a second suspect's dial shades the bunch that it's blamed for, and not the first's echo" {
  set_time_limit(2m)
  play(() => {
    (ann, id) = run_with(["6", "24"])
    report(ann, id, 1, :click, List.filled_by(40, lap => Turn(1 + lap * 6)))
    report(ann, id, 1, :scrape, [10, 34, 58, 82, 130, 154, 178, 202, 226])
    tab = open_run(ann, id)
    expect named(tab) == ["A likely culprit", "Wheel 6", "Another likely culprit", "Wheel 24"]
    expect of_dials(tab, "h3") == ["Wheel 6", "Wheel 24"] and of_dials(tab, ".rank") == ["1", "2"]
    expect of_dials(tab, ".score strong")[1] == "+16.2"
    expect of_dials(tab, ".score small")[2] == "Bunch: 10 of 49, or 20.4%"

    // The slices are from 30° to 90° for 1 of 6, and from 142.5° to 157.5° for 10 of 24.
    for (place, name, remainder, slice) in [
      (1, "Wheel 6", "1", "M0 0 L37.0 -64.1 A74 74 0 0 1 74.0 -0.0Z"),
      (2, "Wheel 24", "10", "M0 0 L45.0 58.7 A74 74 0 0 1 28.3 68.4Z"),
    ] {
      expect tab.attribute(css(".dial:nth-child({place}) .bunch"), "d") == slice
      tab.click(css(".dial button", text: name))
      expect tab.attribute(css("dialog .bunch"), "d") == slice
      expect tab.texts(css("dialog .in-bunch")) == [remainder]
      tab.click("Close")
    }

    expect tab.count(css(".dial:nth-child(1) .blamed")) == 0
    expect of_dials(tab, ".blamed") == [
      "It's blamed for the shaded bunch. Its rank and figures come from its busiest, which starts at remainder 1.",
    ]
  })
}

test "a first suspect's dial shades its own bunch too, if clicks and scrapes make another busier" {
  play(() => {
    (ann, id) = run_with(["7.5"])
    report(ann, id, 1, :click, [2, 9, 17, 24, 32, 39, 47, 5, 12, 20, 27])
    report(ann, id, 1, :scrape, [5, 12, 20, 27])
    tab = open_run(ann, id)
    expect of_dials(tab, ".score small")[0] == "Bunch: 8 of 15, or 53.3%"
    expect of_dials(tab, ".blamed")[0].ends_with("which starts at remainder 4.5.")
    tab.click("Wheel 7.5")
    expect tab.texts(css("dialog .in-bunch")) == ["1.5", "2"]
  })
}
