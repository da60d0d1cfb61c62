import test_tabs { css, open_tab }
import server/scenarios
import ./account { join_by_form, joined }
import ./main { play }

with scenarios

test "a sculptor sees only their own sculptures, with the newest first" with test_tabs {
  play(() => {
    _ = joined("bo").send(Server.sculptures.add("Whale"))
    tab = open_tab("/")
    join_by_form(tab, "ann")
    expect tab.is_visible("Nothing on the bench yet")
    for title in ["Heron", "Tide"] {
      tab.type("Title", title)
      tab.click("Add sculpture")
      tab.visit("/")
    }

    expect tab.texts(css(".sculptures h2")) == ["Tide", "Heron"]
  })
}
