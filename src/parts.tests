import json
import sim
import tasks
import test_tabs { BrowserTab, css }
import server/scenarios { becomes_true, wait }
import ./account { joined }
import ./findings
import ./helpers/screens { add_part_by_form, forecast, leader, named, open_run, run_address }
import ./helpers/studio { add_heron, add_part, set_cycle, three_wheels }
import ./main { play }
import ./runs
import ./sculptures

with scenarios

fn cells(tab: BrowserTab) -> List<Text> {
  tab.texts(css("#parts td")).filter(text => not text.is_empty())
}

test "a sculptor adds, edits and removes parts" with test_tabs {
  play(() => {
    tab = joined("ann").open_tab("/")
    tab.type("Title", "Heron")
    tab.click("Add sculpture")
    add_part_by_form(tab, "Wing", "12")
    add_part_by_form(tab, "Eye", "40/12")
    expect cells(tab) == ["Wing", "12", "Eye", "3 1/3"]

    tab.click("Edit Eye")
    tab.type("Its turns per cycle", "15/2")
    tab.click("Save")
    tab.click("Remove Wing")
    tab.click("Remove")
    expect cells(tab) == ["Eye", "7.5"]
  })
}

test "a mistake in a part is explained, and what was typed stays" with test_tabs {
  play(() => {
    ann = joined("ann")
    tab = ann.open_tab("/sculptures/{add_heron(ann)}")
    add_part_by_form(tab, "Tail", "0")
    expect tab.is_visible("Enter a number of turns, such as 12, 7.5 or 40/12.")
    add_part_by_form(tab, "wing ", "9")
    expect tab.is_visible("Another part has that name.") and tab.value("New part") == "wing "
    expect cells(tab) == ["Beak", "5", "Neck", "6", "Wing", "12"]
  })
}

test "a part isn't edited or removed from a screen that's out of date" {
  play(() => {
    ann = joined("ann")
    id = add_heron(ann)
    beak = copy ann.send(Server.parts.list(id))[0]
    set_cycle(ann, id, beak, "7")
    expect set_cycle(ann, id, beak, "8") fails calls.CallError { code: "changed_elsewhere", .. }
    expect ann.send(Server.parts.remove(id, Seen.of(beak))) fails e
      and e.code == "changed_elsewhere"
  })
}

test "a sculpture has up to 50 parts" {
  play(() => {
    ann = joined("ann")
    id = add_heron(ann)
    for n in 4..=50 {
      add_part(ann, id, PartName.of("Feather {n}") else never, "9")
    }

    one_more = Server.parts.add(id, PartDetails { name: "Tail", cycle: "9" })
    expect ann.send(one_more) fails e and e.message == "A sculpture can have up to 50 parts."
  })
}

test "a part can't be renamed to another's name, but can change the case of its own" {
  play(() => {
    ann = joined("ann")
    id = add_heron(ann)
    beak = copy ann.send(Server.parts.list(id))[0]
    (name, expected) = each(("WING", "Beak"), ("BEAK", "BEAK"))
    change =
      Edit.of(beak.details, PartDetails { ..beak.details, name: PartName.of(name) else never })
    reply = ann.post_call(Server.parts.update(id, beak.id, change))
    expect reply.contains("Another part has that name.") == (name == "WING")
    expect ann.send(Server.parts.list(id))[0].details.name == expected
  })
}

test "a name that differs from another's only in its spacing is refused" with test_tabs {
  play(() => {
    ann = joined("ann")
    id = add_heron(ann)
    add_part(ann, id, "Wing wheel", "9")
    tab = ann.open_tab("/sculptures/{id}")
    name = each("wing  wheel", "Wing\u{a0}wheel")
    add_part_by_form(tab, name, "9")
    expect tab.is_visible("Another part has that name.")
    add_part_by_form(tab, "Wingwheel", "9")
    expect not tab.is_visible("Another part has that name.")

    tab.click("Edit Beak")
    tab.type("Its name", name)
    tab.click("Save")
    expect tab.is_visible("Another part has that name.")
    expect ann.send(Server.parts.list(id)).map(part => Text(part.details.name))
      == ["Beak", "Neck", "Wing", "Wing wheel", "Wingwheel"]
  })
}

type Word = wing | wheel

// These are all of Unicode's white space.
const spaces: [Char] = [
  '\t', '\n', '\u{b}', '\u{c}', '\r', ' ', '\u{85}', '\u{a0}', '\u{1680}', '\u{2000}', '\u{2001}',
  '\u{2002}', '\u{2003}', '\u{2004}', '\u{2005}', '\u{2006}', '\u{2007}', '\u{2008}', '\u{2009}',
  '\u{200a}', '\u{2028}', '\u{2029}', '\u{202f}', '\u{205f}', '\u{3000}',
]

// Types the words in either case, with any runs of white space between and around them.
fn typed(words: [Word]) -> PartName {
  var name = ""
  for i in 0..=words.size {
    for _ in 0..Sim.below(3) + if 0 < i < words.size { 1 } else { 0 } {
      name.push_char(spaces[Sim.below(spaces.size)])
    }

    word = words.get(i) else break
    name.add(if Sim.below(2) == 0 { Text(word.name) } else { unicode.upper(word.name) })
  }

  PartName.of(name) else never
}

fn wheel(id: Str, name: PartName) -> Part { Part { id, name, cycle: cycles.Cycle { steps: 9 } } }

type Words = List<Word> where 1 <= it.size <= 3

test "two names clash just if they have the same words" (saved: Words, entered: Words) {
  sculpture = Sculpture { title: "Heron", parts: [wheel("a", typed(saved)), wheel("b", "Beak")] }
  (id, details) = (each("b", "new"), PartDetails { name: typed(entered), cycle: "9" })
  if saved == entered {
    expect checked_part(sculpture, id, details) fails e
      and e.message == "Another part has that name."
  } else {
    expect checked_part(sculpture, id, details).name == details.name
  }
}

test "parts that already clash can have their cycles changed, but can't take each other's names" {
  parts = [wheel("a", "Wing wheel"), wheel("b", "Wing  wheel")]
  sculpture = Sculpture { title: "Heron", parts }
  (own, other) = each((0, 1), (1, 0))
  changed =
    checked_part(sculpture, parts[own].id, PartDetails { name: parts[own].name, cycle: "7" })
  expect changed == Part { ..parts[own], cycle: cycles.Cycle { steps: 7 } }

  renamed = PartDetails { name: parts[other].name, cycle: "9" }
  expect checked_part(sculpture, parts[own].id, renamed) fails e
    and e.message == "Another part has that name."
}

const limits_message =
  "A cycle can be at most 100,000 turns, with a denominator of at most 1,000 in lowest terms."

test "a cycle that's too long or too fine is told the limits" with test_tabs {
  set_time_limit(2m)
  play(() => {
    ann = joined("ann")
    tab = ann.open_tab("/sculptures/{add_heron(ann)}")
    for (refused, accepted) in [
      ("3.3333", "3.333"), ("100001", "100000"), ("3127/1081", "2002/2000"),
    ] {
      add_part_by_form(tab, "Wheel {accepted}", refused)
      expect tab.texts(css(".field-error")) == [limits_message]
      add_part_by_form(tab, "Wheel {accepted}", accepted)
      expect tab.count(css(".field-error")) == 0
    }

    expect cells(tab)[6..].chunks(2).map(row => copy row[1]) == ["3.333", "100000", "1.001"]
    tab.click("Edit Beak")
    tab.type("Its turns per cycle", "3.3333")
    tab.click("Save")
    expect tab.texts(css("dialog .field-error")) == [limits_message]
  })
}

// Gives the cycle as it would be listed, or else the words that refuse it.
fn answer_to(cycle: Str) -> Text {
  text = json.decode<CycleText>(json.encode(cycle)) catch error { return "{error}" }
  listed(checked_part(Sculpture { title: "Heron" }, "", PartDetails {
    name: "Wing",
    cycle: text,
  })).details.cycle
}

fn expect_right_answer(written: Str, above: i128, below: i128) {
  answer = answer_to(written)
  for denominator in 1..=1_000 {
    if above <= 100_000 * below and above * denominator % below == 0 {
      expect answer == answer_to("{above * denominator / below}/{denominator}")
      expect cycles.parse(answer) is some(cycle)
        and cycle.steps * below == above * cycle.steps_per_turn
      return
    }
  }

  expect answer.contains(limits_message)
}

type Factor = Int where 1 <= it <= 999_999_999
type Places = Int where 0 <= it <= 18

test "any number of turns is accepted or told the limits, however it's written" (
  above: Factor,
  below: Factor,
  common: Factor,
  places: Places,
  zeros: Places,
) {
  expect_right_answer("{above * common}/{below * common}", above, below)
  expect_right_answer("{common} {above}/{below}", common * below + above, below)
  expect_right_answer("{above}{"0".repeat(zeros)}", i128(above) * 10.pow(zeros), 1)

  digits = "{above}".pad_start(places + 1, '0')
  point = digits.size - places
  expect_right_answer(
    "{digits[..point]}.{digits[point..]}{"0".repeat(zeros)}",
    above,
    10.pow(places),
  )
}

// ## While a run is in progress

fn edit_by_form(tab: BrowserTab, name: Str, field: Str, text: Str) {
  tab.click("Edit {name}")
  tab.type(field, text)
  tab.click("Save")
}

fn question(tab: BrowserTab) -> List<Text> { tab.texts(css("[role=alertdialog] h2")) }

fn run_card(tab: BrowserTab) -> List<Text> { tab.texts(css("#runs :is(.badge, .suspect)")) }

fn dial_cycles(tab: BrowserTab) -> List<Int> {
  labels = tab.texts(css(".dial .heading small"))  // Each is like "Every 12 turns".
  labels.map(label => label.words().list()[1].to_int() else never).sorted()
}

test "a run that's ended for a new gear, or for a part's removal, keeps its verdict"
    with test_tabs {
  set_time_limit(2m)
  play(() => {
    (ann, _, id) = three_wheels(bos_clicks: [5, 17, 29, 41, 53])
    tab = ann.open_tab("/sculptures/{id}")
    is_removed = each(false, true)
    if is_removed {
      tab.click("Remove Wheel 12")
      expect question(tab) == ["Remove Wheel 12 during run 1?"]
    } else {
      edit_by_form(tab, "Wheel 12", "Its turns per cycle", "13")
      expect question(tab) == ["Change the cycle of Wheel 12 during run 1?"]
    }

    tab.click("End run 1 first")
    expect tab.count(css("dialog")) == 0 and tab.texts(css("#runs .badge")) == ["Ended"]
    wait(1s)
    tab.click("Start run 2")
    expect dial_cycles(tab) == if is_removed { [7, 19] } else { [7, 13, 19] }

    tab.visit(run_address(id))
    expect named(tab) == ["A likely culprit", "Wheel 12"]
    expect leader(tab).starts_with("Wheel 12. +91.7.")
    expect dial_cycles(tab) == [7, 12, 19]
    expect tab.count(css("[role=switch]")) == 1
  })
}

test "a run goes on through a rename, a cancel and a refusal, and follows a change if it's told to"
    with test_tabs {
  set_time_limit(2m)
  play(() => {
    (ann, _, id) = three_wheels(bos_clicks: [5, 17, 29, 41, 53])
    tab = ann.open_tab("/sculptures/{id}")
    edit_by_form(tab, "Wheel 7", "Its name", "Cam")
    edit_by_form(tab, "Wheel 12", "Its turns per cycle", "24/2")
    add_part_by_form(tab, "Spare", "50")
    expect tab.count(css("dialog")) == 0 and run_card(tab) == ["In progress", "Wheel 12 (likely)"]

    tab.click("Remove Wheel 12")
    tab.click("Cancel")
    edit_by_form(tab, "Wheel 12", "Its turns per cycle", "13")
    tab.click(css("[role=alertdialog] button", text: "Cancel"))
    expect question(tab).is_empty() and tab.value("Its turns per cycle") == "13"
    tab.type("Its turns per cycle", "0")
    tab.click("Save")
    expect tab.is_visible("Enter a number of turns, such as 12, 7.5 or 40/12.")

    // Only the server knows that this one is wrong.
    tab.type("Its turns per cycle", "13")
    tab.type("Its name", "cam")
    tab.click("Save")
    tab.click("End run 1 first")
    expect tab.is_visible("Another part has that name.")
    tab.click("Cancel")
    expect run_card(tab) == ["In progress", "Wheel 12 (likely)"]
    expect cells(tab) == ["Cam", "7", "Wheel 12", "12", "Wheel 19", "19", "Spare", "50"]

    edit_by_form(tab, "Wheel 12", "Its turns per cycle", "13")
    tab.click("Have run 1 follow")
    tab.click("Remove Spare")
    tab.click("Have run 1 follow")
    expect run_card(tab) == ["In progress"]
    tab.visit(run_address(id))
    expect named(tab) == ["Nothing stands out yet"] and dial_cycles(tab) == [7, 13, 19]

    tab.click("End run")
    tab.click("End it")
    tab.click("Orrery")
    edit_by_form(tab, "Wheel 12", "Its turns per cycle", "12")
    expect tab.count(css("dialog")) == 0 and cells(tab)[3] == "12"
  })
}

test "a run that follows the removal of every part keeps its noises for a new one" with test_tabs {
  set_time_limit(2m)
  play(() => {
    (ann, bo, id) = three_wheels(bos_clicks: [5, 17, 29, 41, 53])
    tab = ann.open_tab("/sculptures/{id}")
    for turns in [7, 12, 19] {
      tab.click("Remove Wheel {turns}")
      tab.click("Have run 1 follow")
    }

    run = open_run(bo, id)
    expect named(run) == ["No parts to compare"] and run.count(css(".dial")) == 0
    expect run.is_visible("5 noises from 5 reports")

    add_part_by_form(tab, "Cam", "12")
    expect becomes_true(2s, () => named(run) == ["A likely culprit", "Cam"])
    expect leader(run).starts_with("Cam. +91.7.") and forecast(run) == ["65, 77, and 89"]
  })
}

test "a run that ends while its question is open keeps its parts, and the change is saved"
    with test_tabs {
  set_time_limit(2m)
  play(() => {
    (ann, _, id) = three_wheels(bos_clicks: [5, 17, 29, 41, 53])
    (tab, run) = (ann.open_tab("/sculptures/{id}"), open_run(ann, id))
    edit_by_form(tab, "Wheel 12", "Its turns per cycle", "13")
    run.click("End run")
    run.click("End it")
    expect becomes_true(2s, () => run_card(tab) == ["Ended", "Wheel 12 (likely)"])
    expect question(tab) == ["Change the cycle of Wheel 12 during run 1?"]
    wait(1s)
    tab.click("Have run 1 follow")
    expect cells(tab) == ["Wheel 7", "7", "Wheel 12", "13", "Wheel 19", "19"]

    tab.visit(run_address(id))
    expect named(tab) == ["A likely culprit", "Wheel 12"]
    expect leader(tab).starts_with("Wheel 12. +91.7.")
    tab.click(css("[role=switch]"))
    expect named(tab) == ["Nothing stands out yet"]
  })
}

test "a screen that hasn't heard of the run in progress can't change it, and then asks"
    with test_tabs {
  set_time_limit(2m)
  play(() => {
    (ann, _, id) = three_wheels()
    knows_of_a_run = each(false, true)
    if not knows_of_a_run { ann.send(Server.runs.end(id, 1)) }
    tab = ann.open_tab("/sculptures/{id}")
    tab.set_network(:offline)
    ann.send(Server.runs.start(id, 2, ""))
    is_removed = each(false, true)
    if is_removed {
      tab.click("Remove Wheel 12")
      if not knows_of_a_run { tab.click("Remove") }
    } else {
      edit_by_form(tab, "Wheel 12", "Its turns per cycle", "13")
    }

    if knows_of_a_run { tab.click("End run 1 first") }
    tab.set_network(:ok)
    refusal = "Run 2 has started. Try again, and choose whether to end it first."
    expect becomes_true(20s, () => tab.is_visible(refusal))
    expect cells(tab)[3] == "12" and ann.send(Server.sculptures.one(id)).run_in_progress == 2

    wait(1s)
    tab.click(if is_removed { "Remove Wheel 12" } else { "Save" })
    tab.click("End run 2 first")
    expect cells(tab)[3] == if is_removed { "19" } else { "13" }
    expect ann.send(Server.runs.one(id, 2)).have_parts_changed
  })
}

test "a part that's changed as the next run starts spoils neither run" {
  play(() => {
    (ann, _, id) = three_wheels()
    removing = Server.parts.remove(id, Seen.of(ann.send(Server.parts.list(id))[1]), :end_first(1))
    replies = simulate(only: [], () => tasks.map_index(2, i => match i {
      0 => ann.post_call(removing)
      else => ann.post_call(Server.runs.start(id, 2, ""))
    }))

    expect replies[0].status() is 200 | 400 and replies[1].status() == 200
    expect ann.send(Server.sculptures.one(id)).run_in_progress == 2
    expect [1, 2].map(number => ann.send(Server.findings.of_run(id, number)).ranking.size)
      == [3, if replies[0].status() == 200 { 2 } else { 3 }]
  })
}

test "on a phone, the question fits the screen" with test_tabs {
  play(() => {
    (ann, _, id) = three_wheels(bos_clicks: [5, 17, 29, 41, 53])
    tab = ann.open_tab("/sculptures/{id}")
    tab.resize(360, 640)
    tab.click("Remove Wheel 12")
    expect not tab.overflows_horizontally(css("[role=alertdialog]"))
  })
}
