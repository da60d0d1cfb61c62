import test_tabs { css, open_tab }
import server/scenarios
import ./account { join_by_form, joined }
import ./crew { new_helper }
import ./main { play }
import ./parts { add_heron }
import ./runs

with scenarios

test "a sculptor sees only their own sculptures, with the newest first" with test_tabs {
  play(() => {
    _ = joined("bo").send(Server.sculptures.add("Whale"))
    tab = open_tab("/")
    join_by_form(tab, "ann")
    expect tab.is_visible("Nothing on the bench yet")
    for title in ["Heron", "Tide"] {
      tab.type("Title", title)
      tab.click("Add sculpture")
      tab.visit("/")
    }

    expect tab.texts(css(".cards h2")) == ["Tide", "Heron"]
  })
}

test "each card says whose sculpture it is, and whether a run is in progress" with test_tabs {
  play(() => {
    ann = joined("ann")
    heron = add_heron(ann)
    for number in 1..=2 { ann.send(Server.runs.start(heron, number, "")) }
    bo = new_helper("bo", ann, heron)
    whale = bo.send(Server.sculptures.add("Whale"))
    bo.send(Server.runs.start(whale, 1, ""))
    bo.send(Server.runs.end(whale, 1))

    tab = bo.open_tab("/")
    expect tab.texts(css(".cards p")) == ["0 parts · 1 run", "3 parts · 2 runs"]
    expect tab.texts(css(".cards .badge")) == ["Yours", "You're helping", "Run 2 in progress"]
  })
}
