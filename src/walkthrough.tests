// README.md's example, press by press. Change the two together.
import test_tabs { css, open_tab }
import server/scenarios { becomes_true }
import ./account { join_by_form }
import ./helpers/screens { add_part_by_form, forecast, leader, named, report_by_form }
import ./main { play }

test "two new accounts get from a list of parts to a named one" with scenarios, test_tabs {
  set_time_limit(2m)
  play(() => {
    ann = open_tab("/")
    join_by_form(ann, "ann")
    ann.type("Title", "Orrery")
    ann.click("Add sculpture")
    for turns in ["7", "12", "19"] { add_part_by_form(ann, "Wheel {turns}", turns) }
    code = copy ann.texts(css(".crew-code"))[0]
    ann.click("Start run 1")

    bo = open_tab("/", browser: "phone")
    join_by_form(bo, "bo")
    bo.type("Crew code", code)
    bo.click("Join the crew")
    bo.click(css("#runs a"))
    for turn in ["5", "17", "29"] { report_by_form(bo, turn, "Click") }
    for tab in [copy bo, copy ann] {
      expect becomes_true(2s, () => named(tab) == ["A possible culprit", "Wheel 12"])
      expect forecast(tab) == ["41, 53, and 65"]
    }

    report_by_form(bo, "41", "Click")
    for tab in [copy bo, copy ann] {
      expect becomes_true(2s, () => named(tab) == ["A likely culprit", "Wheel 12"])
      expect forecast(tab) == ["53, 65, and 77"]
      expect leader(tab) == "Wheel 12. +91.7. Bunch: 4 of 4, or 100.0%. Even spread: 8.3%"
    }

    expect bo.texts(css(".dial :is(h3, .score strong)"))
      == ["Wheel 12", "+91.7", "Wheel 19", "+19.7", "Wheel 7", "+10.7"]
    bo.click(css(".dial button", text: "Wheel 7"))
    expect bo.texts(css("dialog td:first-child")) == ["1", "3", "5", "6"]
  })
}
