import tasks
import test_tabs { BrowserTab, css }
import server/scenarios { TestClient, becomes_true, kill, start, wait }
import ../share/cycles { Allowance, Turn }
import ../share/noises { NoiseKind }
import ./account { joined, sign_in_by_form }
import ./crew
import ./findings
import ./helpers/screens {
  forecast, kind_choice, leader, log_rows, named, offers_any, open_run, report_by_form, run_address,
  save_as, turn_field,
}
import ./helpers/studio {
  add_heron, code_of, correction, first_run, member_id, new_helper, report, saved_log, three_wheels,
  turns_in,
}
import ./main { play }
import ./people { invited }
import ./runs

with scenarios

test "the same noise at the same turn is logged once, with all who heard it" with test_tabs {
  play(() => {
    (ann, bo, id) = first_run()
    report(ann, id, 1, :click, [17])
    tab = open_run(bo, id)
    report_by_form(tab, "17", "Click")
    expect tab.is_visible("Someone else heard the click at turn 17 too. It counts once.")
    report_by_form(tab, "017", "Click")
    expect tab.is_visible("You've already reported the click at turn 17. It counts once.")
    report_by_form(tab, "9", "Click")
    report_by_form(tab, "17", "Scrape")
    expect tab.is_visible("Noted a scrape at turn 17.")
    expect tab.value("Turn counter") == "" and tab.is_focused("Turn counter")

    expect log_rows(tab) == ["17 Click ann and bo", "17 Scrape bo", "9 Click bo"]
    expect tab.is_visible("3 noises from 4 reports")
  })
}

test "a reading that the counter can't show is refused" with test_tabs {
  play(() => {
    (_, bo, id) = first_run()
    tab = open_run(bo, id)
    for reading in ["", "2.5", "ten", "1000000", "-1"] { report_by_form(tab, reading, "Click") }
    expect tab.is_visible("Enter the counter's reading, from 0 to 999999.")
    expect turns_in(bo, id, 1).is_empty()
  })
}

test "the field is only marked as wrong after a reading that's refused" with test_tabs {
  play(() => {
    (_, bo, id) = first_run()
    tab = open_run(bo, id)
    marked = css("#turn:user-invalid, #turn[aria-invalid=true]")
    report_by_form(tab, "ten", "Click")
    expect tab.count(marked) == 1 and tab.value("Turn counter") == "ten"
    report_by_form(tab, "10", "Click")
    expect tab.is_visible("Noted a click at turn 10.") and tab.count(marked) == 0
  })
}

test "a report that's typed as the next run starts stays with its own run" with test_tabs {
  play(() => {
    (ann, bo, id) = first_run()
    report(ann, id, 1, :click, [29])
    tab = open_run(bo, id)
    tab.type("Turn counter", "41")
    ann.send(Server.runs.start(id, 2, ""))
    expect becomes_true(2s, () => tab.is_visible("Late report for run 1"))
    wait(1s)
    tab.click(css("form button", text: "Click"))
    report_by_form(tab, "29", "Click")
    expect log_rows(tab) == ["41 Click bo Late", "29 Click ann and bo"]

    tab.click("Go to run 2")
    report_by_form(tab, "5", "Click")
    expect turns_in(ann, id, 1) == [29, 41] and turns_in(ann, id, 2) == [5]
  })
}

test "a report for a run that hasn't started is refused" {
  play(() => {
    (_, bo, id) = first_run()
    too_soon = Server.reports.add(id, each(0, 2), Noise { turn: 5, kind: :click })
    expect bo.send(too_soon) fails e and e.message == "That run hasn't been started."
  })
}

test "a helper takes back only their own report" with test_tabs {
  play(() => {
    (ann, bo, id) = first_run()
    report(ann, id, 1, :click, [17])
    tab = open_run(bo, id)
    report_by_form(tab, "17", "Click")
    report_by_form(tab, "71", "Click")
    tab.click("Undo")
    tab.click("Take back my click at turn 17")
    expect log_rows(tab) == ["17 Click ann"] and tab.count(css("#log td button")) == 0

    heard = copy bo.send(Server.reports.list(id, 1))[0].heard
    expect bo.send(Server.reports.take_back(id, 1, heard.noise)) fails e and e.kind is :not_found
    expect bo.send(Server.reports.strike(id, 1, Seen.of(heard))) fails e and e.kind is :forbidden
  })
}

test "the sculptor strikes a noise from one run, once they've seen all who heard it"
    with test_tabs {
  play(() => {
    (ann, bo, id) = first_run()
    report(ann, id, 1, :click, [17, 29])
    stale = Seen.of(ann.send(Server.reports.list(id, 1))[0].heard)
    ann.send(Server.runs.start(id, 2, ""))
    for number in 1..=2 { report(bo, id, number, :click, [17]) }
    expect ann.send(Server.reports.strike(id, 1, stale)) fails e and e.code == "changed_elsewhere"

    tab = open_run(ann, id)
    tab.click("Strike the click at turn 17")
    tab.click("Strike it")
    expect turns_in(bo, id, 1) == [29] and turns_in(bo, id, 2) == [17]
  })
}

// ## Corrections

test "a helper corrects only their own report, and the sculptor corrects everyone's" {
  play(() => {
    (ann, bo, id) = first_run()
    cy = new_helper("cy", ann, id)
    for person in [copy ann, copy bo, copy cy] { report(person, id, 1, :click, [71]) }
    bo.send(correction(bo, id, 1, 71, 17))
    expect saved_log(ann, id) == ["17 bo", "71 ann cy"]

    stolen = correction(cy, id, 1, 17, 18)
    expect cy.send(stolen) fails e and e.kind is :not_found
    mal = joined("mal")
    expect mal.send(stolen) fails e and mal.send(Server.runs.end(id, 1)) fails usual and e == usual

    ann.send(correction(ann, id, 1, 71, 29))
    ann.send(correction(ann, id, 1, 17, 5))
    expect saved_log(ann, id) == ["5 ann", "29 ann"]
  })
}

test "after the end, a corrected noise is late unless somebody reported it in time" {
  play(() => {
    (ann, bo, id) = first_run()
    report(ann, id, 1, :click, [17])
    report(bo, id, 1, :click, [5, 14, 41, 50, 71, 92])
    ann.send(Server.runs.end(id, 1))
    for (wrong, right) in [(71, 17), (92, 29), (50, 5)] {
      bo.send(correction(bo, id, 1, Turn(wrong), Turn(right)))
    }

    ann.send(correction(ann, id, 1, 14, 53))
    ann.send(correction(ann, id, 1, 41, 41))
    expect saved_log(ann, id) == ["5 bo", "17 ann bo", "29 bo late", "41 bo", "53 ann late"]
  })
}

test "a correction is refused once its report has gone, even if the noise is still logged" {
  play(() => {
    (ann, bo, id) = first_run()
    for person in [copy ann, copy bo] { report(person, id, 1, :click, [71]) }
    stale = correction(bo, id, 1, 71, 17)
    bo.send(Server.reports.take_back(id, 1, Noise { turn: 71, kind: :click }))
    expect bo.send(stale) fails e and e.kind is :not_found

    report(bo, id, 1, :click, [71])
    expect bo.send(stale) fails e and e.kind is :not_found
    expect saved_log(ann, id) == ["71 ann bo"]
  })
}

test "the sculptor's correction is stopped by a new report from a helper of the same name" {
  play(() => {
    (ann, bo, id) = first_run()
    (cy, namesake) = (new_helper("cy", ann, id), invited("other-cy", shown_as: "cy").0)
    _ = namesake.send(Server.crew.join(code_of(ann, id)))
    for person in [copy bo, copy cy] { report(person, id, 1, :click, [71]) }
    stale = correction(ann, id, 1, 71, 17)
    cy.send(Server.reports.take_back(id, 1, Noise { turn: 71, kind: :click }))
    report(namesake, id, 1, :click, [71])
    expect ann.send(stale) fails e and e.message.starts_with("Someone else has reported")
    expect saved_log(ann, id) == ["71 bo cy"]
  })
}

test "a correction isn't stopped by other changes to who heard the noise" {
  play(() => {
    (ann, bo, id) = first_run()
    cy = new_helper("cy", ann, id)
    report(bo, id, 1, :click, [71, 92])
    report(cy, id, 1, :click, [71])
    (anns, bos) = (correction(ann, id, 1, 71, 17), correction(bo, id, 1, 92, 29))
    cy.send(Server.reports.take_back(id, 1, Noise { turn: 71, kind: :click }))
    report(ann, id, 1, :click, [71, 92])
    ann.send(anns)
    bo.send(bos)
    expect saved_log(ann, id) == ["17 ann", "29 bo", "92 ann"]
  })
}

// ## The form for a correction

fn is_form_open(tab: BrowserTab) -> Bool { tab.count(css("dialog form")) == 1 }

fn form_errors(tab: BrowserTab) -> List<Text> {
  tab.texts(css("dialog :is(.field-error, .form-error)"))
}

test "a helper corrects a mistyped turn, and everyone's screens follow" with test_tabs {
  set_time_limit(2m)
  play(() => {
    (ann, bo, id) = three_wheels(bos_clicks: [5, 17, 29, 41, 530])
    (anns, bos) = (open_run(ann, id), open_run(bo, id))
    expect leader(bos).starts_with("Wheel 12. +71.7. Bunch: 4 of 5,")
    expect forecast(bos) == ["533, 545, and 557"]

    bos.click("Correct the click at turn 530")
    expect bos.value(turn_field()) == "530" and bos.is_checked(kind_choice(:click))
    save_as(bos, "53")
    expect not is_form_open(bos) and bos.is_visible("Corrected to a click at turn 53.")
    for tab in [copy bos, copy anns] {
      expect becomes_true(2s, () => forecast(tab) == ["65, 77, and 89"])
      expect log_rows(tab)
        == ["53 Click bo", "41 Click bo", "29 Click bo", "17 Click bo", "5 Click bo"]
      expect tab.is_visible("5 noises from 5 reports")
      expect named(tab) == ["A likely culprit", "Wheel 12"]
      expect leader(tab).starts_with("Wheel 12. +91.7. Bunch: 5 of 5,")
    }
  })
}

test "a correction can change a noise's kind, with or without its turn" with test_tabs {
  play(() => {
    (ann, _, id) = three_wheels()
    report(ann, id, 1, :click, [5, 17, 41, 53])
    report(ann, id, 1, :scrape, [92])
    tab = open_run(ann, id)
    tab.click("Correct the scrape at turn 92")
    expect tab.is_checked(kind_choice(:scrape))
    save_as(tab, "29", :click)
    expect tab.texts(css("[role=tab]")) == ["All (5)", "Clicks (5)", "Scrapes (0)"]

    tab.click("Correct the click at turn 5")
    tab.click(kind_choice(:scrape))
    tab.click("Save")
    expect tab.texts(css("[role=tab]")) == ["All (5)", "Clicks (4)", "Scrapes (1)"]
    expect log_rows(tab)[2..] == ["29 Click ann", "17 Click ann", "5 Scrape ann"]
  })
}

test "the form says what becomes of other people's reports, and is only offered to those who may use it"
    with test_tabs {
  set_time_limit(2m)
  play(() => {
    (ann, bo, id) = three_wheels()
    cy = new_helper("cy", ann, id)
    for person in [copy bo, copy cy] { report(person, id, 1, :click, [71]) }
    bos = open_run(bo, id)
    bos.click("Correct the click at turn 71")
    expect bos.is_visible("Someone else heard it too, so it will stay in the log for them.")
    save_as(bos, "17")

    cys = open_run(cy, id)
    expect log_rows(cys) == ["71 Click cy", "17 Click bo"]
    expect cys.texts(css("#log td:last-child")) == ["Correct", ""]

    anns = open_run(ann, id)
    anns.click("Correct the click at turn 71")
    expect anns.is_visible(
      "It was heard by cy. Everyone's reports of it will go, and the right noise will be in your name."
    )
    save_as(anns, "17")
    expect log_rows(anns) == ["17 Click ann and bo"]
  })
}

test "a corrected turn has the limits and messages of any reading, and can be canceled"
    with test_tabs {
  set_time_limit(2m)
  play(() => {
    (_, bo, id) = three_wheels(bos_clicks: [71])
    tab = open_run(bo, id)
    for reading in ["1000000", "-1", "5.5", ""] {
      report_by_form(tab, reading, "Click")
      usual = tab.texts(css(".report .field-error"))
      tab.click("Correct the click at turn 71")
      save_as(tab, reading)
      expect usual.size == 1 and form_errors(tab) == usual
      tab.click("Cancel")
    }

    tab.click("Correct the click at turn 71")
    tab.type(turn_field(), "17")
    tab.click("Cancel")
    expect not is_form_open(tab) and saved_log(bo, id) == ["71 bo"]

    tab.click("Correct the click at turn 71")
    expect tab.value(turn_field()) == "71"
    save_as(tab, "999999")
    tab.click("Correct the click at turn 999999")
    save_as(tab, "0")
    expect log_rows(tab) == ["0 Click bo"]
  })
}

test "a correction to a run that has ended is late, and stays with that run" with test_tabs {
  set_time_limit(2m)
  play(() => {
    (ann, bo, id) = three_wheels(allowance: 1, bos_clicks: [5, 18, 29, 42, 35])
    (tab, list) = (open_run(bo, id), ann.open_tab("/sculptures/{id}"))
    expect named(tab) == ["Nothing stands out yet"]
    ann.send(Server.runs.start(id, 2, ""))
    expect becomes_true(2s, () => tab.is_visible("Late report for run 1"))
    wait(1s)

    tab.click("Correct the click at turn 18")
    tab.click("Save")
    expect not is_form_open(tab) and not tab.screen().contains("Corrected")
    tab.click("Correct the click at turn 35")
    save_as(tab, "53")

    if each(false, true) {
      kill()
      start([])
      tab.reload()
      list.reload()
    }

    expect log_rows(tab)
      == ["53 Click bo Late", "42 Click bo", "29 Click bo", "18 Click bo", "5 Click bo"]
    expect named(tab) == ["A likely culprit", "Wheel 12"]
    expect leader(tab).starts_with("Wheel 12. +83.3. Bunch: 5 of 5,")
    expect becomes_true(
      2s,
      () => list.texts(css("#runs [href$='/1'] .suspect")) == ["Wheel 12 (likely)"],
    )
    expect turns_in(ann, id, 2).is_empty()
  })
}

test "the form says so if its noise has been struck" with test_tabs {
  play(() => {
    (ann, bo, id) = three_wheels(bos_clicks: [71])
    tab = open_run(bo, id)
    tab.click("Correct the click at turn 71")
    ann.send(Server.reports.strike(id, 1, Seen.of(ann.send(Server.reports.list(id, 1))[0].heard)))
    expect becomes_true(2s, () => tab.count(css("#log .bead:not(dialog *)")) == 0)
    wait(1s)
    save_as(tab, "17")
    expect form_errors(tab) == [
      "The click at turn 71 that you were correcting has gone. It was struck, taken back or corrected after you opened this.",
    ]

    tab.click("Cancel")
    expect tab.is_visible("0 noises from 0 reports") and saved_log(ann, id).is_empty()
  })
}

test "the sculptor's form is refused if someone else has heard its noise, until it's opened afresh"
    with test_tabs {
  play(() => {
    (ann, bo, id) = three_wheels()
    report(ann, id, 1, :click, [71])
    tab = open_run(ann, id)
    tab.click("Correct the click at turn 71")
    report(bo, id, 1, :click, [71])
    for _ in 0..2 {
      wait(2s)
      save_as(tab, "17")
      expect form_errors(tab) == [
        "Someone else has reported the click at turn 71 since you opened this, so it may be right. Cancel, and look at the log again.",
      ]
    }

    tab.click("Cancel")
    expect log_rows(tab) == ["71 Click ann and bo"]
    tab.click("Correct the click at turn 71")
    save_as(tab, "17")
    expect log_rows(tab) == ["17 Click ann"]
  })
}

test "on a phone, the log and the form fit the screen" with test_tabs {
  set_time_limit(2m)
  play(() => {
    (ann, _, id) = three_wheels()
    long_named = new_helper("featherstonehaugh", ann, id)
    for person in [copy ann, copy long_named] { report(person, id, 1, :scrape, [999_999]) }
    tab = open_run(ann, id)
    tab.resize(360, 640)
    expect tab.bounding_boxes(css("#log td, #log td button"))
      .all(box => box.x >= 0 and box.x + box.width <= 360)
    tab.click("Correct the scrape at turn 999999")
    controls = tab.bounding_boxes(css("dialog :is([name=turn], .kinds label, button)"))
    expect controls.size == 5 and controls.all(box => box.height >= 40 and box.x + box.width <= 360)
  })
}

// ## When things go wrong

test "a report that's held up until the next run has started stays with its own" with test_tabs {
  play(() => {
    (ann, bo, id) = first_run()
    tab = open_run(bo, id)
    tab.set_network(:offline)
    report_by_form(tab, "41", "Scrape")
    ann.send(Server.runs.start(id, 2, ""))
    tab.set_network(:ok)
    wait(20s)
    expect log_rows(tab) == ["41 Scrape bo Late"] and turns_in(ann, id, 2).is_empty()
  })
}

test "a report is saved once, whatever the network does" with test_tabs {
  set_time_limit(2m)
  play(() => {
    (_, bo, id) = first_run()
    tab = open_run(bo, id)
    tab.set_network(each(:lost_request(1), :lost_reply(1), :repeat(5s)))
    report_by_form(tab, "17", "Click")
    wait(15s)
    expect tab.is_visible("Noted a click at turn 17.") and tab.is_visible("1 noise from 1 report")
  })
}

test "noises that come faster than a slow network are all saved" with test_tabs {
  play(() => {
    (_, bo, id) = first_run()
    tab = open_run(bo, id)
    tab.set_network(:late_reply(1900ms))
    report_by_form(tab, "17", "Click")
    wait(1s)
    report_by_form(tab, "19", "Scrape")
    tab.type("Turn counter", "2")
    wait(5s)
    expect turns_in(bo, id, 1) == [17, 19] and tab.value("Turn counter") == "2"
  })
}

test "reports that are still waiting aren't lost by going on to the next run" with test_tabs {
  play(() => {
    (ann, bo, id) = first_run()
    ann.send(Server.runs.start(id, 2, ""))
    tab = open_run(bo, id)
    tab.set_network(:late_reply(1900ms))
    for turn in ["17", "19", "21", "23"] { report_by_form(tab, turn, "Click") }
    tab.click("Go to run 2")
    wait(10s)
    expect tab.address() == run_address(id, 2) and not tab.is_visible("Undo")
    expect not offers_any(tab)
    expect turns_in(bo, id, 1) == [17, 19, 21, 23] and turns_in(bo, id, 2).is_empty()
  })
}

test "readings that a long outage kept from being saved can be sent again" with test_tabs {
  set_time_limit(2m)
  play(() => {
    (_, bo, id) = first_run()
    tab = open_run(bo, id)
    tab.set_network(:offline)
    report_by_form(tab, "17", "Click")
    report_by_form(tab, "19", "Scrape")
    wait(80s)  // Each is tried for 30 seconds, in its turn.
    tab.set_network(:ok)
    wait(10s)
    tab.click("Resend the click at turn 17")
    wait(1s)
    tab.click("Resend the scrape at turn 19")
    expect log_rows(tab) == ["19 Scrape bo", "17 Click bo"] and not offers_any(tab)
  })
}

test "a reading that wasn't saved can be sent to its own run from the next one" with test_tabs {
  set_time_limit(2m)
  play(() => {
    (ann, bo, id) = first_run()
    tab = open_run(bo, id)
    tab.set_network(:offline)
    report_by_form(tab, "17", "Click")
    ann.send(Server.runs.start(id, 2, ""))
    wait(40s)
    tab.set_network(:ok)
    wait(20s)
    tab.click("Go to run 2")
    wait(1s)
    tab.click("Resend run 1's click at turn 17")
    expect turns_in(bo, id, 1) == [17] and turns_in(bo, id, 2).is_empty()
    wait(1s)
    tab.click("Undo")
    expect turns_in(bo, id, 1).is_empty()
  })
}

test "an unsaved reading isn't offered on another sculpture, and can be discarded" with test_tabs {
  set_time_limit(2m)
  play(() => {
    (_, bo, id) = first_run()
    other = add_heron(bo)
    bo.send(Server.runs.start(other, 1, ""))
    tab = open_run(bo, id)
    tab.set_network(:offline)
    report_by_form(tab, "71", "Click")
    expect not offers_any(tab)  // The page is still trying.
    wait(40s)
    tab.set_network(:ok)
    wait(20s)
    tab.visit(run_address(other))
    expect tab.is_visible("Heard something?") and not offers_any(tab)

    tab.visit(run_address(id))
    tab.click("Discard the click at turn 71")
    tab.click("Discard it")
    tab.reload()
    expect not offers_any(tab) and turns_in(bo, id, 1).is_empty()
  })
}

test "an unsaved reading outlasts a sign-out, and is only offered to whoever typed it"
    with test_tabs {
  set_time_limit(2m)
  play(() => {
    (ann, bo, id) = first_run()
    _ = new_helper("cy", ann, id)
    address = run_address(id)
    tab = bo.open_tab(address)
    tab.set_network(:offline)
    report_by_form(tab, "17", "Click")
    wait(40s)
    tab.set_network(:ok)
    wait(20s)
    expect tab.is_visible("Resend the click at turn 17")

    hand_over(tab, "cy", address)
    expect tab.is_visible("Heard something?") and not offers_any(tab)
    expect turns_in(ann, id, 1).is_empty()

    hand_over(tab, "bo", address)
    tab.click("Resend the click at turn 17")
    expect log_rows(tab) == ["17 Click bo"] and tab.is_visible("1 noise from 1 report")
    expect not offers_any(tab)
  })
}

// Signs out of a shared browser, and opens that address as someone else.
fn hand_over(tab: BrowserTab, name: Str, address: Str) {
  tab.click("Sign out")
  sign_in_by_form(tab, name, "a-password")
  tab.visit(address)
  wait(5s)  // What the device has kept can come a moment after the page.
  expect tab.has_text(css(".account .wide-only"), name)
}

test "a reading is sent even if the device has no room to keep it" with test_tabs {
  play(() => {
    (_, bo, id) = first_run()
    tab = open_run(bo, id)
    tab.set_storage_full(true)
    report_by_form(tab, "17", "Click")
    expect turns_in(bo, id, 1) == [17]
  })
}

type WayOut = reload | link | close_tab

test "each reading is saved or offered again, whenever and however its screen is left"
    with test_tabs {
  set_time_limit(5m)
  play(() => {
    (_, bo, id) = first_run()
    address = run_address(id)
    var tab = bo.open_tab(address)
    report_by_form(tab, "5", "Click")
    tab.set_network(:offline)
    for turn in ["17", "29"] { report_by_form(tab, turn, "Click") }
    wait(each(2s, 40s, 80s))  // By then the page has given up on neither, one or both.
    match each(WayOut.reload, WayOut.link, WayOut.close_tab) {
      :reload => {
        tab.reload()
        tab.set_network(:ok)
      }
      :link => {
        tab.set_network(:ok)
        tab.click("Heron")
        expect becomes_true(1m, () => tab.address() != address)
        tab.back()
      }
      :close_tab => {
        tab.set_network(:ok)
        tab.close()
        tab = bo.open_tab(address)
      }
    }

    wait(20s)
    for turn in [17, 29] {
      button: Text = "Resend the click at turn {turn}"
      if tab.is_visible(button) { tab.click(button) }
      wait(1s)
    }

    expect turns_in(bo, id, 1) == [5, 17, 29] and not offers_any(tab)
  })
}

test "helpers who report one click at once, as the next run starts, make one noise" {
  set_time_limit(2m)
  play(() => {
    (ann, bo, id) = first_run()
    helpers = [copy bo, bo, new_helper("cy", ann, id), new_helper("di", ann, id)]
    reporting = Server.reports.add(id, 1, Noise { turn: 17, kind: :click })
    replies = simulate(only: [], () => tasks.map_index(helpers.size + 1, i => {
      if helpers.get(i) is some(helper) {
        helper.post_call(reporting)
      } else {
        ann.post_call(Server.runs.start(id, 2, ""))
      }
    }))

    expect replies.all(reply => reply.status() == 200)
    expect ann.send(Server.reports.list(id, 1)).map(logged => logged.heard.names.join(" "))
      == ["bo cy di"]
    expect ann.send(Server.findings.of_each_run(id)).map(run => run.noise_count) == [1, 0]
  })
}

test "a report is saved once, even if the server crashes or its disk fails" {
  set_time_limit(2m)
  play(() => {
    (ann, bo, id) = first_run()
    report(ann, id, 1, :click, [5])
    reporting = Server.reports.add(id, 1, Noise { turn: 17, kind: :click })
    _ = simulate(() => bo.post_call(reporting))
    _ = bo.send(reporting)
    expect ann.send(Server.reports.list(id, 1)).map(logged => logged.heard.names.join(" "))
      == ["ann", "bo"]
  })
}

const still_trying = "The server can't be reached, so this may not be saved yet. Still trying…"

test "a correction that an outage stops stays in its form, and can be saved afterward"
    with test_tabs {
  set_time_limit(5m)
  play(() => {
    (_, bo, id) = three_wheels(bos_clicks: [71])
    tab = open_run(bo, id)
    tab.click("Correct the click at turn 71")
    is_server_down = each(false, true)
    if is_server_down { kill() } else { tab.set_network(:offline) }
    save_as(tab, "17")
    wait(5s)
    expect tab.texts(css("dialog .alert")) == [still_trying]

    // Only a device that's offline knows that nothing has reached the server.
    wait(35s)
    expect tab.texts(css("dialog :is(.alert, .form-error)")) == [
      if is_server_down { still_trying } else { "The server can't be reached. Please try again." },
    ]

    if is_server_down { start([]) } else { tab.set_network(:ok) }
    wait(20s)
    expect form_errors(tab).size == 1 and tab.count(css("dialog .alert")) == 0
    expect tab.value(turn_field()) == "17" and saved_log(bo, id) == ["71 bo"]
    tab.click("Save")
    expect log_rows(tab) == ["17 Click bo"] and tab.is_visible("1 noise from 1 report")
  })
}

test "a correction that's waiting for the server can be closed, to go on reporting" with test_tabs {
  set_time_limit(2m)
  play(() => {
    (_, bo, id) = three_wheels(bos_clicks: [71, 92])
    tab = open_run(bo, id)
    tab.click("Correct the click at turn 71")
    kill()
    save_as(tab, "17")
    wait(5s)
    tab.click("Close, and check later")
    report_by_form(tab, "41", "Click")

    // The first correction's reply doesn't close the second one's form.
    tab.click("Correct the click at turn 92")
    start([])
    wait(20s)
    save_as(tab, "29")
    expect log_rows(tab) == ["41 Click bo", "29 Click bo", "17 Click bo"]
  })
}

test "a correction that wasn't saved isn't kept on the device" with test_tabs {
  set_time_limit(2m)
  play(() => {
    (_, bo, id) = three_wheels(bos_clicks: [71])
    tab = open_run(bo, id)
    tab.click("Correct the click at turn 71")
    tab.set_network(:offline)
    save_as(tab, "987654")
    wait(40s)
    tab.set_network(:ok)
    tab.reload()
    wait(20s)
    expect not tab.screen().contains("987654") and saved_log(bo, id) == ["71 bo"]
    tab.click("Correct the click at turn 71")
    expect tab.value(turn_field()) == "71"
  })
}

test "a correction is saved once, whatever the network does" with test_tabs {
  set_time_limit(2m)
  play(() => {
    (_, bo, id) = three_wheels(bos_clicks: [71])
    tab = open_run(bo, id)
    tab.click("Correct the click at turn 71")
    tab.set_network(each(:lost_request(1), :lost_reply(1), :repeat(5s)))
    save_as(tab, "17")
    wait(15s)
    expect not is_form_open(tab) and log_rows(tab) == ["17 Click bo"]
  })
}

test "a correction is saved whole or not at all, even if the server crashes or its disk fails" {
  set_time_limit(5m)
  play(() => {
    (ann, bo, id) = first_run()
    for person in [copy ann, copy bo] { report(person, id, 1, :click, [71]) }
    is_sculptors = each(true, false)
    corrector = if is_sculptors { copy ann } else { copy bo }
    corrected: List<Text> = if is_sculptors { ["17 ann"] } else { ["17 bo", "71 ann"] }
    correcting = correction(corrector, id, 1, 71, 17)
    reply = simulate(() => corrector.post_call(correcting))
    saved = saved_log(ann, id)
    expect saved == corrected or (saved == ["71 ann bo"] and reply.end != :status(200))

    _ = corrector.post_call(correcting)
    expect saved_log(ann, id) == corrected
  })
}

test "when three people act on one noise at once, the log agrees with their replies" {
  set_time_limit(2m)
  play(() => {
    (ann, bo, id) = first_run()
    cy = new_helper("cy", ann, id)
    report(bo, id, 1, :click, [71])
    (anns, bos) = (correction(ann, id, 1, 71, 29), correction(bo, id, 1, 71, 17))
    cys = Server.reports.add(id, 1, Noise { turn: 71, kind: :click })
    replies = simulate(only: [], () => tasks.map_index(3, i => match i {
      0 => ann.post_call(anns)
      1 => bo.post_call(bos)
      else => cy.post_call(cys)
    }))

    // Just one correction is saved, and neither can remove Cy's report.
    statuses = replies.map(reply => reply.status())
    if statuses[0] == 200 {
      expect statuses == [200, 404, 200] and saved_log(ann, id) == ["29 ann", "71 cy"]
    } else {
      expect statuses == [400, 200, 200] or statuses == [404, 200, 200]
      expect saved_log(ann, id) == ["17 bo", "71 cy"]
    }
  })
}

test "a run that ended days ago has the same dials after a restart, and takes a late report" {
  play(() => {
    (ann, bo, id) = first_run()
    report(bo, id, 1, :click, [5, 17, 29])
    ann.send(Server.runs.end(id, 1))
    found = bo.send(Server.findings.of_run(id, 1))
    kill()
    wait(72h)
    start([])
    expect bo.send(Server.findings.of_run(id, 1)) == found
    report(bo, id, 1, :click, [41])
    expect bo.send(Server.reports.list(id, 1)).map(logged => logged.is_late)
      == [false, false, false, true]
  })
}

test "a removed helper's reports stay, but they can't add to them, take them back or correct them" {
  play(() => {
    (ann, bo, id) = first_run()
    report(bo, id, 1, :click, [5])
    ann.send(Server.crew.remove(id, member_id(ann, id, "bo")))
    noise = Noise { turn: 5, kind: :click }
    expect bo.send(Server.reports.add(id, 1, noise)) fails e and e.kind is :not_found
    expect bo.send(Server.reports.take_back(id, 1, noise)) fails e and e.kind is :not_found
    expect bo.send(correction(ann, id, 1, 5, 6)) fails e and e.kind is :not_found
    expect turns_in(ann, id, 1) == [5]
  })
}
