import test_tabs { css }
import server/scenarios
import ./account { joined }
import ./main { play }

test "the example opens on a run that has two culprits" with scenarios, test_tabs {
  play(() => {
    tab = joined("ann").open_tab("/")
    tab.click("Try an example")
    expect tab.texts(css(".verdict h2")) == ["Wing wheel", "Tail ratchet"]
    expect tab.is_visible("13 noises from 13 reports")
  })
}
