// The form that reports a noise, and its receipt. What it can't save is in unsaved.tests.
import test_tabs { BrowserTab, css }
import server/scenarios { becomes_true, wait }
import ../share/noises { Noise }
import ./helpers/screens { log_rows, offers_any, open_run, report_by_form, run_address, save_as }
import ./helpers/studio { correction, first_run, report, strike, three_wheels, turns_in }
import ./main { play }
import ./reports
import ./runs

with scenarios, test_tabs

test "a reading that the counter can't show is refused" {
  play(() => {
    (_, bo, id) = first_run()
    tab = open_run(bo, id)
    for reading in ["", "2.5", "ten", "1000000", "-1"] { report_by_form(tab, reading, "Click") }
    expect tab.is_visible("Enter the counter's reading, from 0 to 999999.")
    expect turns_in(bo, id, 1).is_empty()
  })
}

test "the field is only marked as wrong after a reading that's refused" {
  play(() => {
    (_, bo, id) = first_run()
    tab = open_run(bo, id)
    marked = css("#turn:user-invalid, #turn[aria-invalid=true]")
    report_by_form(tab, "ten", "Click")
    expect tab.count(marked) == 1 and tab.value("Turn counter") == "ten"
    report_by_form(tab, "10", "Click")
    expect tab.is_visible("Noted a click at turn 10.") and tab.count(marked) == 0
  })
}

test "a report that's typed as the next run starts stays with its own run" {
  play(() => {
    (ann, bo, id) = first_run()
    report(ann, id, 1, :click, [29])
    tab = open_run(bo, id)
    tab.type("Turn counter", "41")
    ann.send(Server.runs.start(id, 2, ""))
    expect becomes_true(2s, () => tab.is_visible("Late report for run 1"))
    wait(1s)
    tab.click(css("form button", text: "Click"))
    report_by_form(tab, "29", "Click")
    expect log_rows(tab) == ["41 Click bo Late", "29 Click ann and bo"]

    tab.click("Go to run 2")
    report_by_form(tab, "5", "Click")
    expect turns_in(ann, id, 1) == [29, 41] and turns_in(ann, id, 2) == [5]
  })
}

// ## On a bad network

test "a report that's held up until the next run has started stays with its own" {
  play(() => {
    (ann, bo, id) = first_run()
    tab = open_run(bo, id)
    tab.set_network(:offline)
    report_by_form(tab, "41", "Scrape")
    ann.send(Server.runs.start(id, 2, ""))
    tab.set_network(:ok)
    wait(20s)
    expect log_rows(tab) == ["41 Scrape bo Late"] and turns_in(ann, id, 2).is_empty()
  })
}

test "a report is saved once, whatever the network does" {
  set_time_limit(2m)
  play(() => {
    (_, bo, id) = first_run()
    tab = open_run(bo, id)
    tab.set_network(each(:lost_request(1), :lost_reply(1), :repeat(5s)))
    report_by_form(tab, "17", "Click")
    wait(15s)
    expect tab.is_visible("Noted a click at turn 17.") and tab.is_visible("1 noise from 1 report")
  })
}

test "noises that come faster than a slow network are all saved" {
  play(() => {
    (_, bo, id) = first_run()
    tab = open_run(bo, id)
    tab.set_network(:late_reply(1900ms))
    report_by_form(tab, "17", "Click")
    wait(1s)
    report_by_form(tab, "19", "Scrape")
    tab.type("Turn counter", "2")
    wait(5s)
    expect turns_in(bo, id, 1) == [17, 19] and tab.value("Turn counter") == "2"
  })
}

test "reports that are still waiting aren't lost by going on to the next run" {
  play(() => {
    (ann, bo, id) = first_run()
    ann.send(Server.runs.start(id, 2, ""))
    tab = open_run(bo, id)
    tab.set_network(:late_reply(1900ms))
    for turn in ["17", "19", "21", "23"] { report_by_form(tab, turn, "Click") }
    tab.click("Go to run 2")
    wait(10s)
    expect tab.address() == run_address(id, 2) and not tab.is_visible("Undo")
    expect not offers_any(tab)
    expect turns_in(bo, id, 1) == [17, 19, 21, 23] and turns_in(bo, id, 2).is_empty()
  })
}

// ## The receipt

const no_receipt: List<Text> = ["Type the reading, then pick the noise."]

fn receipt(tab: BrowserTab) -> List<Text> { tab.texts(css(".receipt :is(p, button)")) }

test "a receipt stays while another report is corrected, and goes with its own" {
  set_time_limit(2m)
  play(() => {
    (ann, bo, id) = three_wheels()
    tab = open_run(bo, id)
    for turn in ["41", "530"] { report_by_form(tab, turn, "Click") }
    tab.click("Correct the click at turn 41")
    save_as(tab, "29")
    expect receipt(tab) == ["Noted a click at turn 530.", "Undo"]
    tab.click("Correct the click at turn 530")
    save_as(tab, "53")
    expect receipt(tab) == no_receipt

    report_by_form(tab, "65", "Click")
    expect receipt(tab) == ["Noted a click at turn 65.", "Undo"]
    strike(ann, id, 65)
    expect becomes_true(2s, () => receipt(tab) == no_receipt)
  })
}

type Arrival = first | after_anns | after_his_own | from_the_next_run | with_a_late_reply
type Removal = taken_back | struck | corrected_by_ann

test "any receipt lasts just as long as its report, however that came and went" {
  set_time_limit(2m)
  play(() => {
    (ann, bo, id) = three_wheels()
    arrival = each(Arrival.all)
    if arrival == :after_anns { report(ann, id, 1, :click, [17]) }
    if arrival == :after_his_own { report(bo, id, 1, :click, [17]) }
    tab = open_run(bo, id)
    if arrival == :from_the_next_run { tab.set_network(:lost_request(1)) }
    if arrival == :with_a_late_reply { tab.set_network(:late_reply(1900ms)) }
    report_by_form(tab, "17", "Click")
    if arrival == :from_the_next_run {
      ann.send(Server.runs.start(id, 2, ""))
      tab.visit(run_address(id, 2))
      tab.click("Resend run 1's click at turn 17")
    }

    // A late reply only comes once its report has gone.
    if arrival != :with_a_late_reply {
      report(ann, id, 1, :click, [29])
      wait(2s)
      expect receipt(tab)[0].contains("click at turn 17")
    }

    match each(Removal.all) {
      :taken_back => bo.send(Server.reports.take_back(id, 1, Noise { turn: 17, kind: :click }))
      :struck => strike(ann, id, 17)
      :corrected_by_ann => ann.send(correction(ann, id, 1, 17, 18))
    }

    expect becomes_true(3s, () => receipt(tab) == no_receipt)

    // It was for the report that has gone, and not for a later one of that noise.
    report(bo, id, 1, :click, [17])
    wait(2s)
    expect receipt(tab) == no_receipt
  })
}

test "a receipt goes if its report was struck before any log had it, but outlasts an outage" {
  set_time_limit(2m)
  play(() => {
    (ann, bo, id) = three_wheels(bos_clicks: [5, 17, 29, 41])
    tab = open_run(bo, id)
    tab.set_network(:lost_reply(1))
    report_by_form(tab, "530", "Click")
    strike(ann, id, 530)
    wait(5s)
    expect receipt(tab) == no_receipt and not offers_any(tab)

    report_by_form(tab, "53", "Click")
    tab.set_network(:offline)
    wait(40s)
    expect receipt(tab) == ["Noted a click at turn 53.", "Undo"]
  })
}
