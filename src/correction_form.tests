// The form that corrects a reading.
import calls { Seen }
import test_tabs { BrowserTab, css }
import server/scenarios { becomes_true, kill, start, wait }
import ./crew
import ./helpers/screens {
  forecast, kind_choice, leader, log_rows, named, open_run, report_by_form, save_as, turn_field,
}
import ./helpers/studio { code_of, new_helper, report, saved_log, three_wheels, turns_in }
import ./main { play }
import ./reports
import ./runs

with scenarios, test_tabs

fn is_form_open(tab: BrowserTab) -> Bool { tab.count(css("dialog form")) == 1 }

fn form_errors(tab: BrowserTab) -> List<Text> {
  tab.texts(css("dialog :is(.field-error, .form-error)"))
}

test "a helper corrects a mistyped turn, and everyone's screens follow" {
  set_time_limit(2m)
  play(() => {
    (ann, bo, id) = three_wheels(bos_clicks: [5, 17, 29, 41, 530])
    (anns, bos) = (open_run(ann, id), open_run(bo, id))
    expect leader(bos).starts_with("Wheel 12. +71.7. Bunch: 4 of 5,")
    expect forecast(bos) == ["533, 545, and 557"]

    bos.click("Correct the click at turn 530")
    expect bos.value(turn_field()) == "530" and bos.is_checked(kind_choice(:click))
    save_as(bos, "53")
    expect not is_form_open(bos) and bos.is_visible("Corrected to a click at turn 53.")
    for tab in [copy bos, copy anns] {
      expect becomes_true(2s, () => forecast(tab) == ["65, 77, and 89"])
      expect log_rows(tab)
        == ["53 Click bo", "41 Click bo", "29 Click bo", "17 Click bo", "5 Click bo"]
      expect tab.is_visible("5 noises from 5 reports")
      expect named(tab) == ["A likely culprit", "Wheel 12"]
      expect leader(tab).starts_with("Wheel 12. +91.7. Bunch: 5 of 5,")
    }
  })
}

test "a helper who leaves and joins again can correct what they had reported" {
  set_time_limit(2m)
  play(() => {
    (ann, bo, id) = three_wheels(bos_clicks: [5, 17, 29, 41])
    code = code_of(ann, id)
    bo.send(Server.crew.leave(id))
    expect saved_log(ann, id) == ["5 bo", "17 bo", "29 bo", "41 bo"]

    _ = bo.send(Server.crew.join(code))
    tab = open_run(bo, id)
    tab.click("Correct the click at turn 41")
    save_as(tab, "53")
    expect log_rows(tab) == ["53 Click bo", "29 Click bo", "17 Click bo", "5 Click bo"]
    expect forecast(tab) == ["65, 77, and 89"]
  })
}

test "a correction can change a noise's kind, with or without its turn" {
  play(() => {
    (ann, _, id) = three_wheels()
    report(ann, id, 1, :click, [5, 17, 41, 53])
    report(ann, id, 1, :scrape, [92])
    tab = open_run(ann, id)
    tab.click("Correct the scrape at turn 92")
    expect tab.is_checked(kind_choice(:scrape))
    save_as(tab, "29", :click)
    expect tab.texts(css("[role=tab]")) == ["All (5)", "Clicks (5)", "Scrapes (0)"]

    tab.click("Correct the click at turn 5")
    tab.click(kind_choice(:scrape))
    tab.click("Save")
    expect tab.texts(css("[role=tab]")) == ["All (5)", "Clicks (4)", "Scrapes (1)"]
    expect log_rows(tab)[2..] == ["29 Click ann", "17 Click ann", "5 Scrape ann"]
  })
}

test "the form says what becomes of other people's reports, and is only offered to those who may use it" {
  set_time_limit(2m)
  play(() => {
    (ann, bo, id) = three_wheels()
    cy = new_helper("cy", ann, id)
    for person in [copy bo, copy cy] { report(person, id, 1, :click, [71]) }
    bos = open_run(bo, id)
    bos.click("Correct the click at turn 71")
    expect bos.is_visible("Someone else heard it too, so it will stay in the log for them.")
    save_as(bos, "17")

    cys = open_run(cy, id)
    expect log_rows(cys) == ["71 Click cy", "17 Click bo"]
    expect cys.texts(css("#log td:last-child")) == ["Correct", ""]

    anns = open_run(ann, id)
    anns.click("Correct the click at turn 71")
    expect anns.is_visible(
      "It was heard by cy. Everyone's reports of it will go, and the right noise will be in your name."
    )
    save_as(anns, "17")
    expect log_rows(anns) == ["17 Click ann and bo"]
  })
}

test "a corrected turn has the limits and messages of any reading, and can be canceled" {
  set_time_limit(2m)
  play(() => {
    (_, bo, id) = three_wheels(bos_clicks: [71])
    tab = open_run(bo, id)
    for reading in ["1000000", "-1", "5.5", ""] {
      report_by_form(tab, reading, "Click")
      usual = tab.texts(css(".report .field-error"))
      tab.click("Correct the click at turn 71")
      save_as(tab, reading)
      expect usual.size == 1 and form_errors(tab) == usual
      tab.click("Cancel")
    }

    tab.click("Correct the click at turn 71")
    tab.type(turn_field(), "17")
    tab.click("Cancel")
    expect not is_form_open(tab) and saved_log(bo, id) == ["71 bo"]

    tab.click("Correct the click at turn 71")
    expect tab.value(turn_field()) == "71"
    save_as(tab, "999999")
    tab.click("Correct the click at turn 999999")
    save_as(tab, "0")
    expect log_rows(tab) == ["0 Click bo"]
  })
}

test "a correction to a run that has ended is late, and stays with that run" {
  set_time_limit(2m)
  play(() => {
    (ann, bo, id) = three_wheels(allowance: 1, bos_clicks: [5, 18, 29, 42, 35])
    (tab, list) = (open_run(bo, id), ann.open_tab("/sculptures/{id}"))
    expect named(tab) == ["Nothing stands out yet"]
    ann.send(Server.runs.start(id, 2, ""))
    expect becomes_true(2s, () => tab.is_visible("Late report for run 1"))
    wait(1s)

    tab.click("Correct the click at turn 18")
    tab.click("Save")
    expect not is_form_open(tab) and not tab.screen().contains("Corrected")
    tab.click("Correct the click at turn 35")
    save_as(tab, "53")

    if each(false, true) {
      kill()
      start([])
      tab.reload()
      list.reload()
    }

    expect log_rows(tab)
      == ["53 Click bo Late", "42 Click bo", "29 Click bo", "18 Click bo", "5 Click bo"]
    expect named(tab) == ["A likely culprit", "Wheel 12"]
    expect leader(tab).starts_with("Wheel 12. +83.3. Bunch: 5 of 5,")
    expect becomes_true(
      2s,
      () => list.texts(css("#runs [href$='/1'] .suspect")) == ["Wheel 12 (likely)"],
    )
    expect turns_in(ann, id, 2).is_empty()
  })
}

test "the form says so if its noise has been struck" {
  play(() => {
    (ann, bo, id) = three_wheels(bos_clicks: [71])
    tab = open_run(bo, id)
    tab.click("Correct the click at turn 71")
    ann.send(Server.reports.strike(id, 1, Seen.of(ann.send(Server.reports.list(id, 1))[0].heard)))
    expect becomes_true(2s, () => tab.count(css("#log .bead:not(dialog *)")) == 0)
    wait(1s)
    save_as(tab, "17")
    expect form_errors(tab) == [
      "The click at turn 71 that you were correcting has gone. It was struck, taken back or corrected after you opened this.",
    ]

    tab.click("Cancel")
    expect tab.is_visible("0 noises from 0 reports") and saved_log(ann, id).is_empty()
  })
}

test "the sculptor's form is refused if someone else has heard its noise, until it's opened afresh" {
  play(() => {
    (ann, bo, id) = three_wheels()
    report(ann, id, 1, :click, [71])
    tab = open_run(ann, id)
    tab.click("Correct the click at turn 71")
    report(bo, id, 1, :click, [71])
    for _ in 0..2 {
      wait(2s)
      save_as(tab, "17")
      expect form_errors(tab) == [
        "Someone else has reported the click at turn 71 since you opened this, so it may be right. Cancel, and look at the log again.",
      ]
    }

    tab.click("Cancel")
    expect log_rows(tab) == ["71 Click ann and bo"]
    tab.click("Correct the click at turn 71")
    save_as(tab, "17")
    expect log_rows(tab) == ["17 Click ann"]
  })
}

test "on a phone, the log and the form fit the screen" {
  set_time_limit(2m)
  play(() => {
    (ann, _, id) = three_wheels()
    long_named = new_helper("featherstonehaugh", ann, id)
    for person in [copy ann, copy long_named] { report(person, id, 1, :scrape, [999_999]) }
    tab = open_run(ann, id)
    tab.resize(360, 640)
    expect tab.bounding_boxes(css("#log td, #log td button"))
      .all(box => box.x >= 0 and box.x + box.width <= 360)
    tab.click("Correct the scrape at turn 999999")
    controls = tab.bounding_boxes(css("dialog :is([name=turn], .kinds label, button)"))
    expect controls.size == 5 and controls.all(box => box.height >= 40 and box.x + box.width <= 360)
  })
}

// ## On a bad network

const still_trying = "The server can't be reached, so this may not be saved yet. Still trying…"

test "a correction that an outage stops stays in its form, and can be saved afterward" {
  set_time_limit(5m)
  play(() => {
    (_, bo, id) = three_wheels(bos_clicks: [71])
    tab = open_run(bo, id)
    tab.click("Correct the click at turn 71")
    is_server_down = each(false, true)
    if is_server_down { kill() } else { tab.set_network(:offline) }
    save_as(tab, "17")
    wait(5s)
    expect tab.texts(css("dialog .alert")) == [still_trying]

    // Only a device that's offline knows that nothing has reached the server.
    wait(35s)
    expect tab.texts(css("dialog :is(.alert, .form-error)")) == [
      if is_server_down { still_trying } else { "The server can't be reached. Please try again." },
    ]

    if is_server_down { start([]) } else { tab.set_network(:ok) }
    wait(20s)
    expect form_errors(tab).size == 1 and tab.count(css("dialog .alert")) == 0
    expect tab.value(turn_field()) == "17" and saved_log(bo, id) == ["71 bo"]
    tab.click("Save")
    expect log_rows(tab) == ["17 Click bo"] and tab.is_visible("1 noise from 1 report")
  })
}

test "a correction that's waiting for the server can be closed, to go on reporting" {
  set_time_limit(2m)
  play(() => {
    (_, bo, id) = three_wheels(bos_clicks: [71, 92])
    tab = open_run(bo, id)
    tab.click("Correct the click at turn 71")
    kill()
    save_as(tab, "17")
    wait(5s)
    tab.click("Close, and check later")
    report_by_form(tab, "41", "Click")

    // The first correction's reply doesn't close the second one's form.
    tab.click("Correct the click at turn 92")
    start([])
    wait(20s)
    save_as(tab, "29")
    expect log_rows(tab) == ["41 Click bo", "29 Click bo", "17 Click bo"]
  })
}

test "a correction that wasn't saved isn't kept on the device" {
  set_time_limit(2m)
  play(() => {
    (_, bo, id) = three_wheels(bos_clicks: [71])
    tab = open_run(bo, id)
    tab.click("Correct the click at turn 71")
    tab.set_network(:offline)
    save_as(tab, "987654")
    wait(40s)
    tab.set_network(:ok)
    tab.reload()
    wait(20s)
    expect not tab.screen().contains("987654") and saved_log(bo, id) == ["71 bo"]
    tab.click("Correct the click at turn 71")
    expect tab.value(turn_field()) == "71"
  })
}

test "a correction is saved once, whatever the network does" {
  set_time_limit(2m)
  play(() => {
    (_, bo, id) = three_wheels(bos_clicks: [71])
    tab = open_run(bo, id)
    tab.click("Correct the click at turn 71")
    tab.set_network(each(:lost_request(1), :lost_reply(1), :repeat(5s)))
    save_as(tab, "17")
    wait(15s)
    expect not is_form_open(tab) and log_rows(tab) == ["17 Click bo"]
  })
}
