// What the server does with a correction. Its form is in correction_form.tests.
import tasks
import server/scenarios
import ../share/cycles { Turn }
import ../share/noises { Noise }
import ./account { joined }
import ./crew
import ./helpers/studio { code_of, correction, first_run, new_helper, report, saved_log }
import ./main { play }
import ./people { invited }
import ./reports
import ./runs

with scenarios

test "a helper corrects only their own report, and the sculptor corrects everyone's" {
  play(() => {
    (ann, bo, id) = first_run()
    cy = new_helper("cy", ann, id)
    for person in [copy ann, copy bo, copy cy] { report(person, id, 1, :click, [71]) }
    bo.send(correction(bo, id, 1, 71, 17))
    expect saved_log(ann, id) == ["17 bo", "71 ann cy"]

    stolen = correction(cy, id, 1, 17, 18)
    expect cy.send(stolen) fails e and e.kind is :not_found
    mal = joined("mal")
    expect mal.send(stolen) fails e and mal.send(Server.runs.end(id, 1)) fails usual and e == usual

    ann.send(correction(ann, id, 1, 71, 29))
    ann.send(correction(ann, id, 1, 17, 5))
    expect saved_log(ann, id) == ["5 ann", "29 ann"]
  })
}

test "after the end, a corrected noise is late unless somebody reported it in time" {
  play(() => {
    (ann, bo, id) = first_run()
    report(ann, id, 1, :click, [17])
    report(bo, id, 1, :click, [5, 14, 41, 50, 71, 92])
    ann.send(Server.runs.end(id, 1))
    for (wrong, right) in [(71, 17), (92, 29), (50, 5)] {
      bo.send(correction(bo, id, 1, Turn(wrong), Turn(right)))
    }

    ann.send(correction(ann, id, 1, 14, 53))
    ann.send(correction(ann, id, 1, 41, 41))
    expect saved_log(ann, id) == ["5 bo", "17 ann bo", "29 bo late", "41 bo", "53 ann late"]
  })
}

test "a correction is refused once its report has gone, even if the noise is still logged" {
  play(() => {
    (ann, bo, id) = first_run()
    for person in [copy ann, copy bo] { report(person, id, 1, :click, [71]) }
    stale = correction(bo, id, 1, 71, 17)
    bo.send(Server.reports.take_back(id, 1, Noise { turn: 71, kind: :click }))
    expect bo.send(stale) fails e and e.kind is :not_found

    report(bo, id, 1, :click, [71])
    expect bo.send(stale) fails e and e.kind is :not_found
    expect saved_log(ann, id) == ["71 ann bo"]
  })
}

test "the sculptor's correction is stopped by a new report from a helper of the same name" {
  play(() => {
    (ann, bo, id) = first_run()
    (cy, namesake) = (new_helper("cy", ann, id), invited("other-cy", shown_as: "cy").0)
    _ = namesake.send(Server.crew.join(code_of(ann, id)))
    for person in [copy bo, copy cy] { report(person, id, 1, :click, [71]) }
    stale = correction(ann, id, 1, 71, 17)
    cy.send(Server.reports.take_back(id, 1, Noise { turn: 71, kind: :click }))
    report(namesake, id, 1, :click, [71])
    expect ann.send(stale) fails e and e.message.starts_with("Someone else has reported")
    expect saved_log(ann, id) == ["71 bo cy"]
  })
}

test "a correction isn't stopped by other changes to who heard the noise" {
  play(() => {
    (ann, bo, id) = first_run()
    cy = new_helper("cy", ann, id)
    report(bo, id, 1, :click, [71, 92])
    report(cy, id, 1, :click, [71])
    (anns, bos) = (correction(ann, id, 1, 71, 17), correction(bo, id, 1, 92, 29))
    cy.send(Server.reports.take_back(id, 1, Noise { turn: 71, kind: :click }))
    report(ann, id, 1, :click, [71, 92])
    ann.send(anns)
    bo.send(bos)
    expect saved_log(ann, id) == ["17 ann", "29 bo", "92 ann"]
  })
}

// ## Crashes and races

test "a correction is saved whole or not at all, even if the server crashes or its disk fails" {
  set_time_limit(5m)
  play(() => {
    (ann, bo, id) = first_run()
    for person in [copy ann, copy bo] { report(person, id, 1, :click, [71]) }
    is_sculptors = each(true, false)
    corrector = if is_sculptors { copy ann } else { copy bo }
    corrected: List<Text> = if is_sculptors { ["17 ann"] } else { ["17 bo", "71 ann"] }
    correcting = correction(corrector, id, 1, 71, 17)
    reply = simulate(() => corrector.post_call(correcting))
    saved = saved_log(ann, id)
    expect saved == corrected or (saved == ["71 ann bo"] and reply.end != :status(200))

    _ = corrector.post_call(correcting)
    expect saved_log(ann, id) == corrected
  })
}

test "when three people act on one noise at once, the log agrees with their replies" {
  set_time_limit(2m)
  play(() => {
    (ann, bo, id) = first_run()
    cy = new_helper("cy", ann, id)
    report(bo, id, 1, :click, [71])
    (anns, bos) = (correction(ann, id, 1, 71, 29), correction(bo, id, 1, 71, 17))
    cys = Server.reports.add(id, 1, Noise { turn: 71, kind: :click })
    replies = simulate(only: [], () => tasks.map_index(3, i => match i {
      0 => ann.post_call(anns)
      1 => bo.post_call(bos)
      else => cy.post_call(cys)
    }))

    // Just one correction is saved, and neither can remove Cy's report.
    statuses = replies.map(reply => reply.status())
    if statuses[0] == 200 {
      expect statuses == [200, 404, 200] and saved_log(ann, id) == ["29 ann", "71 cy"]
    } else {
      expect statuses == [400, 200, 200] or statuses == [404, 200, 200]
      expect saved_log(ann, id) == ["17 bo", "71 cy"]
    }
  })
}
