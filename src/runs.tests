import calls { Seen }
import tasks
import test_tabs { css }
import server/scenarios { Reply, becomes_true, wait }
import ./account { joined }
import ./crew
import ./helpers/screens { open_run, run_address }
import ./helpers/studio { add_heron, code_of, first_run, new_helper, report }
import ./main { play }
import ./sculptures

with scenarios

test "a sculptor starts a run, starts another, and ends that" with test_tabs {
  play(() => {
    ann = joined("ann")
    id = add_heron(ann)
    tab = ann.open_tab("/sculptures/{id}")
    tab.click("Start run 1")
    tab.click("Heron")
    tab.type("What's different this time? (optional)", "Oiled the neck")
    tab.click("Start run 2")
    expect tab.address() == run_address(id, 2) and tab.is_visible("Oiled the neck")

    tab.click("Heron")
    expect tab.texts(css("#runs h3, #runs .badge")) == ["Run 2", "In progress", "Run 1", "Ended"]
    tab.back()
    tab.click("End run")
    tab.click("End it")
    expect tab.is_visible("Ended") and not tab.is_visible("End run")
    expect tab.is_visible("A quiet run")
    tab.click("Start run 3")
    expect tab.address() == run_address(id, 3)
  })
}

test "a helper isn't offered the start or the end of a run, and is refused both" with test_tabs {
  play(() => {
    ann = joined("ann")
    id = add_heron(ann)
    bo = new_helper("bo", ann, id)
    expect not bo.open_tab("/sculptures/{id}").is_visible("Start run 1")
    expect bo.send(Server.runs.start(id, 1, "")) fails e
      and e.message == "Only the sculptor can start a run."

    ann.send(Server.runs.start(id, 1, ""))
    expect not open_run(bo, id).is_visible("End run")
    expect bo.send(Server.runs.end(id, 1)) fails e
      and e.message == "Only the sculptor can end a run."
  })
}

test "if several screens start the same run at once, it starts once" {
  play(() => {
    ann = joined("ann")
    id = add_heron(ann)
    starting = Server.runs.start(id, 1, "")
    replies = simulate(only: [], () => tasks.map_index(3, _ => ann.post_call(starting)))
    expect replies.count(reply => reply.status() == 200) == 1
    expect replies.count(reply => reply.contains("Run 1 has already been started.")) == 2
    expect ann.send(Server.runs.list(id)).map(run => run.ended_at is none) == [true]
  })
}

test "a run can't be skipped, or ended before it starts, and ending it again changes nothing" {
  play(() => {
    ann = joined("ann")
    id = add_heron(ann)
    expect ann.send(Server.runs.start(id, each(-1, 0, 2), "")) fails e
      and e.message == "The next run is run 1."
    expect ann.send(Server.runs.end(id, 1)) fails e and e.message == "That run hasn't been started."

    ann.send(Server.runs.start(id, 1, ""))
    ann.send(Server.runs.end(id, 1))
    ended = ann.send(Server.runs.one(id, 1)).summary
    wait(1h)
    ann.send(Server.runs.end(id, 1))
    ann.send(Server.runs.start(id, 2, ""))
    expect ann.send(Server.runs.one(id, 1)).summary == ended
  })
}

test "a sculptor keeps up to 2,000 runs, which still take reports and don't count against a helper" {
  set_time_limit(5m)
  play(() => {
    ann = joined("ann")
    (older, newer) = (add_heron(ann), add_heron(ann))
    for number in 1..=1_999 { ann.send(Server.runs.start(older, number, "")) }
    ann.send(Server.runs.start(newer, 1, ""))
    expect ann.send(Server.runs.start(newer, 2, "")) fails e
      and e.message == "You can keep up to 2000 runs in all. Delete a sculpture to make room."
    expect ann.send(Server.sculptures.one(newer)).run_in_progress == 1

    bo = new_helper("bo", ann, older)
    _ = bo.send(Server.crew.join(code_of(ann, newer)))
    report(bo, newer, 1, :click, [5])
    bo.send(Server.runs.start(add_heron(bo), 1, ""))

    ann.send(Server.sculptures.delete(Seen.of(ann.send(Server.sculptures.one(older)))))
    ann.send(Server.runs.start(newer, 2, ""))
  })
}

// ## Allowances

fn expect_wrong_allowance(reply: Reply) {
  expect reply.status() == 400 and reply.contains("Choose an allowance of 0, 1 or 2 turns.")
}

test "only the sculptor changes an allowance, to 0, 1 or 2, and only until its run ends" {
  play(() => {
    (ann, bo, id) = first_run()
    ann.send(Server.runs.set_allowance(id, 1, 2))
    expect bo.send(Server.runs.set_allowance(id, 1, 1)) fails e
      and e.message == "Only the sculptor can change a run's allowance."
    expect ann.send(Server.runs.set_allowance(id, 2, 1)) fails e and e.kind is :not_found
    for allowance in ["3", "-1"] {
      fields: Text = "\"sculpture_id\":\"{id}\",\"allowance\":{allowance}"
      expect_wrong_allowance(ann.post("/_calls/runs/set_allowance", "\{{fields},\"number\":1}"))
      expect_wrong_allowance(
        ann.post("/_calls/runs/start", "\{{fields},\"number\":2,\"note\":\"\"}")
      )
    }

    ann.send(Server.runs.start(id, 2, "", 1))
    expect ann.send(Server.runs.set_allowance(id, 1, 1)) fails e
      and e.message == "Run 1 has ended, so it keeps its allowance."
    expect bo.send(Server.runs.list(id)).map(run => Int(run.allowance)) == [1, 2]
  })
}

test "an allowance that's changed as its run ends is saved just if it's accepted" {
  play(() => {
    (ann, _, id) = first_run()
    replies = simulate(only: [], () => tasks.map_index(3, i => match i {
      0 => ann.post_call(Server.runs.set_allowance(id, 1, 2))
      1 => ann.post_call(Server.runs.end(id, 1))
      else => ann.post_call(Server.runs.start(id, 2, "", 1))
    }))

    expect replies[0].status() is 200 | 400 and replies[1..].all(reply => reply.status() == 200)
    expect ann.send(Server.runs.list(id)).map(run => Int(run.allowance))
      == [1, if replies[0].status() == 200 { 2 } else { 0 }]
  })
}

test "the form offers the previous run's allowance, and one that isn't 0 is shown" with test_tabs {
  play(() => {
    ann = joined("ann")
    id = add_heron(ann)
    (tab, field) = (ann.open_tab("/sculptures/{id}"), "Allowance for late readings")
    expect tab.value(field) == "0"
    tab.type(field, "1")
    tab.click("Start run 1")
    expect tab.texts(css(".page-title .badge")) == ["In progress", "Allowance: 1 turn"]

    tab.click("Heron")
    expect tab.value(field) == "1"
    ann.send(Server.runs.set_allowance(id, 1, 2))
    expect becomes_true(2s, () => tab.value(field) == "2")
    tab.click("Start run 2")
    tab.click("End run")
    tab.click("End it")
    expect tab.value(field) == "2" and not tab.is_visible("Set the allowance to 1")
    tab.type(field, "0")
    tab.click("Start run 3")
    expect tab.texts(css(".page-title .badge")) == ["In progress"]

    tab.click("Heron")
    expect tab.texts(css("#runs .badge"))
      == ["In progress", "Ended", "Allowance: 2 turns", "Ended", "Allowance: 2 turns"]
  })
}
