// Readings that the server may not have: keeping, resending and discarding them.
import test_server
import test_tabs { BrowserTab, css }
import server/scenarios { becomes_true, wait }
import ./account { sign_in_by_form }
import ./helpers/screens {
  forecast, log_rows, offers_any, open_run, report_by_form, run_address, save_as,
}
import ./helpers/studio { add_heron, first_run, new_helper, report, strike, three_wheels, turns_in }
import ./main { play }
import ./runs

with scenarios, test_tabs

// ## Keeping and resending

test "readings that a long outage kept from being saved can be sent again" {
  set_time_limit(2m)
  play(() => {
    (_, bo, id) = first_run()
    tab = open_run(bo, id)
    tab.set_network(:offline)
    report_by_form(tab, "17", "Click")
    report_by_form(tab, "19", "Scrape")
    wait(80s)  // Each is tried for 30 seconds, in its turn.
    tab.set_network(:ok)
    wait(10s)
    tab.click("Resend the click at turn 17")
    wait(1s)
    tab.click("Resend the scrape at turn 19")
    expect log_rows(tab) == ["19 Scrape bo", "17 Click bo"] and not offers_any(tab)
  })
}

test "a reading that wasn't saved can be sent to its own run from the next one" {
  set_time_limit(2m)
  play(() => {
    (ann, bo, id) = first_run()
    tab = open_run(bo, id)
    tab.set_network(:offline)
    report_by_form(tab, "17", "Click")
    ann.send(Server.runs.start(id, 2, ""))
    wait(40s)
    tab.set_network(:ok)
    wait(20s)
    tab.click("Go to run 2")
    wait(1s)
    tab.click("Resend run 1's click at turn 17")
    expect turns_in(bo, id, 1) == [17] and turns_in(bo, id, 2).is_empty()
    wait(1s)
    tab.click("Undo")
    expect turns_in(bo, id, 1).is_empty()
  })
}

test "an unsaved reading isn't offered on another sculpture, and can be discarded" {
  set_time_limit(2m)
  play(() => {
    (_, bo, id) = first_run()
    other = add_heron(bo)
    bo.send(Server.runs.start(other, 1, ""))
    tab = open_run(bo, id)
    tab.set_network(:offline)
    report_by_form(tab, "71", "Click")
    expect not offers_any(tab)  // The page is still trying.
    wait(40s)
    tab.set_network(:ok)
    wait(20s)
    tab.visit(run_address(other))
    expect tab.is_visible("Heard something?") and not offers_any(tab)

    tab.visit(run_address(id))
    tab.click("Discard the click at turn 71")
    tab.click("Discard it")
    tab.reload()
    expect not offers_any(tab) and turns_in(bo, id, 1).is_empty()
  })
}

test "an unsaved reading outlasts a sign-out, and is only offered to whoever typed it" {
  set_time_limit(2m)
  play(() => {
    (ann, bo, id) = first_run()
    _ = new_helper("cy", ann, id)
    address = run_address(id)
    tab = bo.open_tab(address)
    tab.set_network(:offline)
    report_by_form(tab, "17", "Click")
    wait(40s)
    tab.set_network(:ok)
    wait(20s)
    expect tab.is_visible("Resend the click at turn 17")

    hand_over(tab, "cy", address)
    expect tab.is_visible("Heard something?") and not offers_any(tab)
    expect turns_in(ann, id, 1).is_empty()

    hand_over(tab, "bo", address)
    tab.click("Resend the click at turn 17")
    expect log_rows(tab) == ["17 Click bo"] and tab.is_visible("1 noise from 1 report")
    expect not offers_any(tab)
  })
}

// Signs out of a shared browser, and opens that address as someone else.
fn hand_over(tab: BrowserTab, name: Str, address: Str) {
  tab.click("Sign out")
  sign_in_by_form(tab, name, "a-password")
  tab.visit(address)
  wait(5s)  // What the device has kept can come a moment after the page.
  expect tab.has_text(css(".account .wide-only"), name)
}

test "a reading and an attempt that an earlier release left on the device still open" {
  set_time_limit(2m)
  play(() => {
    (_, bo, id) = three_wheels()
    tab = open_run(bo, id)
    reading = `{"sculpture_id":"` + id + `","run":1,"noise":{"turn":53,"kind":"click"}}`
    attempt = `{"id":"a","entry":` + reading + `,"expires_at":"2027-03-01T09:00:30Z"}`
    tab.store(:unsent, "unsaved-readings", "[{reading}]")
    tab.store(:unsent, "reading-attempts", "[{attempt}]")
    tab.reload()
    expect offers_any(tab) and not tab.is_visible("Discard the click at turn 53")
    expect becomes_true(45s, () => tab.is_visible("Discard the click at turn 53"))
    tab.click("Resend the click at turn 53")
    expect turns_in(bo, id, 1) == [53] and not offers_any(tab)
  })
}

test "a reading is sent even if the device has no room to keep it" {
  play(() => {
    (_, bo, id) = first_run()
    tab = open_run(bo, id)
    tab.set_storage_full(true)
    report_by_form(tab, "17", "Click")
    expect turns_in(bo, id, 1) == [17]
  })
}

type WayOut = reload | link | close_tab

test "each reading is saved or offered again, whenever and however its screen is left" {
  set_time_limit(5m)
  play(() => {
    (_, bo, id) = first_run()
    address = run_address(id)
    var tab = bo.open_tab(address)
    report_by_form(tab, "5", "Click")
    tab.set_network(:offline)
    for turn in ["17", "29"] { report_by_form(tab, turn, "Click") }
    wait(each(2s, 40s, 80s))  // By then the page has given up on neither, one or both.
    match each(WayOut.reload, WayOut.link, WayOut.close_tab) {
      :reload => {
        tab.reload()
        tab.set_network(:ok)
      }
      :link => {
        tab.set_network(:ok)
        tab.click("Heron")
        expect becomes_true(1m, () => tab.address() != address)
        tab.back()
      }
      :close_tab => {
        tab.set_network(:ok)
        tab.close()
        tab = bo.open_tab(address)
      }
    }

    wait(20s)
    for turn in [17, 29] {
      button: Text = "Resend the click at turn {turn}"
      if tab.is_visible(button) { tab.click(button) }
      wait(1s)
    }

    expect turns_in(bo, id, 1) == [5, 17, 29] and not offers_any(tab)
  })
}

// ## Discarding

test "a discarded reading isn't sent, if it was entered twice or is discarded in another tab" {
  set_time_limit(2m)
  play(() => {
    (_, bo, id) = three_wheels(bos_clicks: [5, 17, 29, 41])
    first = open_run(bo, id)
    is_entered_twice = each(true, false)
    tab = if is_entered_twice { copy first } else { bo.open_tab(first.address()) }
    first.set_network(:offline)
    report_by_form(first, "530", "Click")
    if is_entered_twice { report_by_form(first, "530", "Click") }
    expect becomes_true(65s, () => tab.is_visible("Discard the click at turn 530"))
    tab.click("Discard the click at turn 530")
    tab.click("Discard it")
    wait(2s)
    first.set_network(:ok)
    wait(1m)
    expect turns_in(bo, id, 1) == [5, 17, 29, 41] and forecast(tab) == ["53, 65, and 77"]
    expect not offers_any(first) and not offers_any(tab)

    report_by_form(first, "530", "Click")
    expect turns_in(bo, id, 1) == [5, 17, 29, 41, 530]
  })
}

type Side = left | right

test "after any outage, every reading but the discarded one is saved or offered" {
  set_time_limit(2m)
  play(() => {
    (_, bo, id) = three_wheels()
    tabs = Side.all.map(_ => open_run(bo, id))
    tabs[0].set_network(:offline)

    // 530 is a slip. The first reading is either still being tried at the next, or given up on.
    first = (each(Side.all), each(530, 53), each(10s, 35s))
    for (side, turn, pause) in [first, (Side.left, 530, 1s), (Side.right, 53, 1s)] {
      tab = copy tabs[Int(side)]
      if not resend_if_offered(tab, turn) { report_by_form(tab, "{turn}", "Click") }
      wait(pause)
    }

    discarder = copy tabs[Int(each(Side.all))]
    expect becomes_true(3m, () => discarder.is_visible("Discard the click at turn 530"))
    discarder.click("Discard the click at turn 530")
    discarder.click("Discard it")
    discarder.set_network(:ok)
    wait(20s)
    for tab in tabs {
      _ = resend_if_offered(tab, 53)
      expect not offers_any(tab)
    }

    expect turns_in(bo, id, 1) == [53]
  })
}

fn resend_if_offered(tab: BrowserTab, turn: Int) -> Bool {
  is_offered = tab.is_visible("Resend the click at turn {turn}")
  if is_offered { tab.click("Resend the click at turn {turn}") }
  is_offered
}

test "a question about discarding is withdrawn if another tab resends the reading" {
  set_time_limit(2m)
  play(() => {
    (_, bo, id) = three_wheels(bos_clicks: [5, 17, 29, 41])
    first = open_run(bo, id)
    second = bo.open_tab(first.address())
    first.set_network(:offline)
    report_by_form(first, "530", "Click")
    wait(35s)
    second.click("Discard the click at turn 530")
    expect second.is_visible("Discard it")
    first.click("Resend the click at turn 530")
    expect becomes_true(1s, () => not second.is_visible("Discard it"))
    first.set_network(:ok)
    wait(20s)
    expect turns_in(bo, id, 1) == [5, 17, 29, 41, 530] and not offers_any(second)
  })
}

test "a reading is offered at once if its tab is reloaded or killed, and can then be discarded" {
  set_time_limit(2m)
  play(() => {
    (_, bo, id) = three_wheels(bos_clicks: [5, 17, 29, 41])
    first = open_run(bo, id)
    second = bo.open_tab(first.address())
    first.set_network(:offline)
    report_by_form(first, "530", "Click")
    is_killed = each(false, true)
    if is_killed { first.close() } else { first.reload() }  // A test's tab closes with no warning.
    wait(1s)
    expect offers_any(second) and second.is_visible("Discard the click at turn 530") != is_killed
    expect becomes_true(45s, () => second.is_visible("Discard the click at turn 530"))
  })
}

test "a tab that was frozen doesn't send what was discarded from its queue meanwhile" {
  set_time_limit(2m)
  play(() => {
    (_, bo, id) = three_wheels(bos_clicks: [5, 17, 29, 41])
    tab = open_run(bo, id)
    tab.set_network(:offline)
    for turn in ["53", "530"] { report_by_form(tab, turn, "Click") }

    // Another tab would leave these, and a frozen one doesn't hear of that.
    kept = `[{"sculpture_id":"` + id + `","run":1,"noise":{"turn":53,"kind":"click"}}]`
    tab.store(:unsent, "reading-attempts", "[]", is_heard: false)
    tab.store(:unsent, "unsaved-readings", kept, is_heard: false)
    tab.set_network(:ok)
    wait(20s)
    expect turns_in(bo, id, 1) == [5, 17, 29, 41, 53] and not offers_any(tab)
  })
}

// ## Readings that were saved after all

test "a reading whose reply was lost isn't offered once the log has shown it" {
  set_time_limit(2m)
  play(() => {
    (ann, bo, id) = three_wheels(bos_clicks: [5, 17, 29, 41])
    tab = open_run(bo, id)
    tab.set_network(:lost_reply(1))
    report_by_form(tab, "530", "Click")
    tab.reload()
    expect tab.is_visible("Take back my click at turn 530") and not offers_any(tab)

    tab.click("Correct the click at turn 530")
    save_as(tab, "53")
    tab.reload()
    expect not offers_any(tab)
    ann.send(Server.runs.start(id, 2, ""))
    tab.visit(run_address(id, 2))
    expect not offers_any(tab) and turns_in(bo, id, 1) == [5, 17, 29, 41, 53]
  })
}

// What else is true of Bo's click at 17, for which his page gets no reply.
table Story                 | is_saved: Bool {
  every_reply_is_lost       | true
  he_had_reported_it        | true
  his_phone_reports_it      | true
  ann_reports_it            | false
  his_earlier_one_is_struck | false
  he_has_only_ones_like_it  | false
}

test "an unanswered reading is offered just if an up-to-date log doesn't have it as his" {
  set_time_limit(3m)
  play(() => {
    (ann, bo, id) = three_wheels()
    ann.send(Server.runs.start(id, 2, ""))
    story = each(Story.all)
    if story is :he_had_reported_it | :his_earlier_one_is_struck { report(bo, id, 1, :click, [17]) }
    tabs = Side.all.map(_ => open_run(bo, id))
    tabs[0].set_network(
      if story == :every_reply_is_lost { :lost_reply(test_server.every_time) } else { :offline }
    )

    match story {
      :every_reply_is_lost | :he_had_reported_it => {}
      :his_phone_reports_it => report(bo, id, 1, :click, [17])
      :ann_reports_it => report(ann, id, 1, :click, [17])
      :his_earlier_one_is_struck => strike(ann, id, 17)
      :he_has_only_ones_like_it => {
        report(bo, id, 1, :scrape, [17])
        report(bo, id, 2, :click, [17])
      }
    }

    report_by_form(tabs[0], "17", "Click")
    wait(45s)
    if not story.is_saved { expect tabs.all(tab => offers_any(tab)) }
    tabs[0].set_network(:ok)
    wait(15s)
    for tab in tabs { expect offers_any(tab) != story.is_saved }

    // What he has been shown still counts once the report has gone.
    if story.is_saved { strike(ann, id, 17) }
    for number in [2, 1] {
      tabs[0].visit(run_address(id, number))
      expect offers_any(tabs[0]) != story.is_saved
    }

    if story == :ann_reports_it {
      tabs[0].click("Resend the click at turn 17")
      expect tabs[0].is_visible("1 noise from 2 reports") and not offers_any(tabs[0])
    }
  })
}

test "the log that's shown is enough, even if the server can't be asked again" {
  set_time_limit(2m)
  play(() => {
    (ann, bo, id) = three_wheels(bos_clicks: [5, 17, 29, 41])
    first = open_run(bo, id)
    second = bo.open_tab(first.address())
    first.set_network(:lost_reply(test_server.every_time))
    report_by_form(first, "530", "Click")
    expect becomes_true(2s, () => second.is_visible("Take back my click at turn 530"))
    first.set_network(:offline)
    strike(ann, id, 530)
    wait(40s)
    expect not offers_any(first) and not offers_any(second)
    first.set_network(:ok)
    wait(20s)
    expect not offers_any(first) and turns_in(bo, id, 1) == [5, 17, 29, 41]
  })
}
