import test_tabs { css, open_tab }
import server/scenarios
import ./account { join_by_form, joined }
import ./example
import ./helpers/screens { add_part_by_form, run_address }
import ./helpers/studio { add_heron, first_run, new_helper, report, three_wheels }
import ./main { play }
import ./reports
import ./parts
import ./runs

with scenarios

test "a sculptor sees only their own sculptures, with the newest first" with test_tabs {
  play(() => {
    _ = joined("bo").send(Server.sculptures.add("Whale"))
    tab = open_tab("/")
    join_by_form(tab, "ann")
    expect tab.is_visible("Nothing on the bench yet")
    for title in ["Heron", "Tide"] {
      tab.type("Title", title)
      tab.click("Add sculpture")
      tab.visit("/")
    }

    expect tab.texts(css(".cards h2")) == ["Tide", "Heron"]
  })
}

test "each card says whose sculpture it is, and whether a run is in progress" with test_tabs {
  play(() => {
    ann = joined("ann")
    heron = add_heron(ann)
    for number in 1..=2 { ann.send(Server.runs.start(heron, number, "")) }
    bo = new_helper("bo", ann, heron)
    whale = bo.send(Server.sculptures.add("Whale"))
    bo.send(Server.runs.start(whale, 1, ""))
    bo.send(Server.runs.end(whale, 1))

    tab = bo.open_tab("/")
    expect tab.texts(css(".cards p")) == ["0 parts · 1 run", "3 parts · 2 runs"]
    expect tab.texts(css(".cards .badge")) == ["Yours", "You're helping", "Run 2 in progress"]
  })
}

test "the sculptor renames a sculpture, and deletes it without touching another" with test_tabs {
  play(() => {
    (ann, bo, id) = first_run()
    report(bo, id, 1, :click, [5])
    other = ann.send(Server.example.add())
    tab = ann.open_tab("/sculptures/{id}")
    tab.click("Rename or delete")
    tab.click("Rename")
    tab.type("Title", "Stork")
    tab.click("Save")
    expect tab.texts(css("h1")) == ["Stork"]

    tab.click("Rename or delete")
    tab.click("Delete")
    tab.click("Delete it")
    expect tab.address() == "/" and tab.texts(css(".cards h2")) == ["Night Heron (example)"]
    expect bo.send(Server.sculptures.mine()).is_empty()
    expect ann.send(Server.reports.list(other, 1)).size == 13
  })
}

test "a sculpture isn't deleted by a helper, or from a screen that hasn't seen its newest run" {
  play(() => {
    (ann, bo, id) = first_run()
    deleting = Server.sculptures.delete(Seen.of(ann.send(Server.sculptures.one(id))))
    expect bo.send(deleting) fails e and e.message == "Only the sculptor can delete a sculpture."
    ann.send(Server.runs.start(id, 2, ""))
    expect ann.send(deleting) fails e and e.code == "changed_elsewhere"
  })
}

test "a sculptor keeps up to 200 sculptures, besides those that they help with" {
  set_time_limit(2m)
  play(() => {
    (_, bo, _) = first_run()
    for _ in 0..200 { _ = bo.send(Server.sculptures.add("Study")) }
    expect bo.send(Server.sculptures.add("Whale")) fails e
      and e.message == "You can keep up to 200 sculptures. Delete one to make room."

    bo.send(Server.sculptures.delete(Seen.of(bo.send(Server.sculptures.mine())[0])))
    _ = bo.send(Server.sculptures.add("Whale"))
    expect bo.send(Server.sculptures.mine()).size == 201
  })
}

test "a part's name, a run's note and a title are refused one letter past their limits"
    with test_tabs {
  set_time_limit(2m)
  play(() => {
    (ann, _, id) = three_wheels()
    tab = ann.open_tab("/sculptures/{id}")
    add_part_by_form(tab, "a".repeat(61), "5")
    expect tab.is_visible("Name the part in up to 60 characters.")
    add_part_by_form(tab, "a".repeat(60), "5")
    expect ann.send(Server.parts.list(id))[3..].map(part => part.details.name.size) == [60]

    note = "What's different this time? (optional)"
    tab.type(note, "b".repeat(201))
    tab.click("Start run 2")
    expect tab.is_visible("Keep the note to 200 characters.")
    expect ann.send(Server.sculptures.one(id)).run_in_progress == 1
    tab.type(note, "b".repeat(200))
    tab.click("Start run 2")
    expect tab.address() == run_address(id, 2) and tab.is_visible("b".repeat(200))

    tab.visit("/")
    tab.type("Title", "c".repeat(81))
    tab.click("Add sculpture")
    expect tab.is_visible("Enter a title of up to 80 characters.")
    tab.type("Title", "c".repeat(80))
    tab.click("Add sculpture")
    expect tab.texts(css("h1")) == ["c".repeat(80)]
  })
}
