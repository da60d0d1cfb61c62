// What the server saves and lists of a run's reports. Corrections are in corrections.tests.
import tasks
import test_tabs { css }
import server/scenarios { kill, start, wait }
import ./crew
import ./findings
import ./helpers/screens { log_rows, open_run, report_by_form }
import ./helpers/studio {
  correction, first_run, member_id, new_helper, report, three_wheels, turns_in,
}
import ./main { play }
import ./runs

with scenarios

test "the same noise at the same turn is logged once, with all who heard it" with test_tabs {
  play(() => {
    (ann, bo, id) = first_run()
    report(ann, id, 1, :click, [17])
    tab = open_run(bo, id)
    report_by_form(tab, "17", "Click")
    expect tab.is_visible("Someone else heard the click at turn 17 too. It counts once.")
    report_by_form(tab, "017", "Click")
    expect tab.is_visible("You've already reported the click at turn 17. It counts once.")
    report_by_form(tab, "9", "Click")
    report_by_form(tab, "17", "Scrape")
    expect tab.is_visible("Noted a scrape at turn 17.")
    expect tab.value("Turn counter") == "" and tab.is_focused("Turn counter")

    expect log_rows(tab) == ["17 Click ann and bo", "17 Scrape bo", "9 Click bo"]
    expect tab.is_visible("3 noises from 4 reports")
  })
}

test "a report for a run that hasn't started is refused" {
  play(() => {
    (_, bo, id) = first_run()
    too_soon = Server.reports.add(id, each(0, 2), Noise { turn: 5, kind: :click })
    expect bo.send(too_soon) fails e and e.message == "That run hasn't been started."
  })
}

test "a helper takes back only their own report" with test_tabs {
  play(() => {
    (ann, bo, id) = first_run()
    report(ann, id, 1, :click, [17])
    tab = open_run(bo, id)
    report_by_form(tab, "17", "Click")
    report_by_form(tab, "71", "Click")
    tab.click("Undo")
    tab.click("Take back my click at turn 17")
    expect log_rows(tab) == ["17 Click ann"] and tab.count(css("#log td button")) == 0

    heard = copy bo.send(Server.reports.list(id, 1))[0].heard
    expect bo.send(Server.reports.take_back(id, 1, heard.noise)) fails e and e.kind is :not_found
    expect bo.send(Server.reports.strike(id, 1, Seen.of(heard))) fails e and e.kind is :forbidden
  })
}

test "a noise turns late once the report that was made in time is taken back" with test_tabs {
  play(() => {
    (ann, bo, id) = three_wheels()
    report(ann, id, 1, :click, [17])
    ann.send(Server.runs.end(id, 1))
    report(bo, id, 1, :click, [17])
    tab = open_run(ann, id)
    expect log_rows(tab) == ["17 Click ann and bo"]
    tab.click("Take back my click at turn 17")
    expect log_rows(tab) == ["17 Click bo Late"] and tab.is_visible("1 noise from 1 report")
  })
}

test "the sculptor strikes a noise from one run, once they've seen all who heard it"
    with test_tabs {
  play(() => {
    (ann, bo, id) = first_run()
    report(ann, id, 1, :click, [17, 29])
    stale = Seen.of(ann.send(Server.reports.list(id, 1))[0].heard)
    ann.send(Server.runs.start(id, 2, ""))
    for number in 1..=2 { report(bo, id, number, :click, [17]) }
    expect ann.send(Server.reports.strike(id, 1, stale)) fails e and e.code == "changed_elsewhere"

    tab = open_run(ann, id)
    tab.click("Strike the click at turn 17")
    tab.click("Strike it")
    expect turns_in(bo, id, 1) == [29] and turns_in(bo, id, 2) == [17]
  })
}

test "a removed helper's reports stay, but they can't add to them, take them back or correct them" {
  play(() => {
    (ann, bo, id) = first_run()
    report(bo, id, 1, :click, [5])
    ann.send(Server.crew.remove(id, member_id(ann, id, "bo")))
    noise = Noise { turn: 5, kind: :click }
    expect bo.send(Server.reports.add(id, 1, noise)) fails e and e.kind is :not_found
    expect bo.send(Server.reports.take_back(id, 1, noise)) fails e and e.kind is :not_found
    expect bo.send(correction(ann, id, 1, 5, 6)) fails e and e.kind is :not_found
    expect turns_in(ann, id, 1) == [5]
  })
}

// ## Crashes and races

test "helpers who report one click at once, as the next run starts, make one noise" {
  set_time_limit(2m)
  play(() => {
    (ann, bo, id) = first_run()
    helpers = [copy bo, bo, new_helper("cy", ann, id), new_helper("di", ann, id)]
    reporting = Server.reports.add(id, 1, Noise { turn: 17, kind: :click })
    replies = simulate(only: [], () => tasks.map_index(helpers.size + 1, i => {
      if helpers.get(i) is some(helper) {
        helper.post_call(reporting)
      } else {
        ann.post_call(Server.runs.start(id, 2, ""))
      }
    }))

    expect replies.all(reply => reply.status() == 200)
    expect ann.send(Server.reports.list(id, 1)).map(logged => logged.heard.names.join(" "))
      == ["bo cy di"]
    expect ann.send(Server.findings.of_each_run(id)).map(run => run.noise_count) == [1, 0]
  })
}

test "a report is saved once, even if the server crashes or its disk fails" {
  set_time_limit(2m)
  play(() => {
    (ann, bo, id) = first_run()
    report(ann, id, 1, :click, [5])
    reporting = Server.reports.add(id, 1, Noise { turn: 17, kind: :click })
    _ = simulate(() => bo.post_call(reporting))
    _ = bo.send(reporting)
    expect ann.send(Server.reports.list(id, 1)).map(logged => logged.heard.names.join(" "))
      == ["ann", "bo"]
  })
}

test "a run that ended days ago has the same dials after a restart, and takes a late report" {
  play(() => {
    (ann, bo, id) = first_run()
    report(bo, id, 1, :click, [5, 17, 29])
    ann.send(Server.runs.end(id, 1))
    found = bo.send(Server.findings.of_run(id, 1))
    kill()
    wait(72h)
    start([])
    expect bo.send(Server.findings.of_run(id, 1)) == found
    report(bo, id, 1, :click, [41])
    expect bo.send(Server.reports.list(id, 1)).map(logged => logged.is_late)
      == [false, false, false, true]
  })
}
