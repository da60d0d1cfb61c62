import calls { Edit, Seen }
import server/access_test { Customer }
import server/request_search
import server/scenarios { TestClient, anonymous, checkpoint }
import server/two_worlds
import ../share/noises { Noise }
import ./account { joined, mailed_code, signed_in }
import ./crew
import ./helpers/studio {
  add_part, code_of, correction, first_run, member_id, new_helper, report, set_cycle,
}
import ./main { play }
import ./parts { ListedPart, PartDetails, PartName }
import ./people { id_of, invited }
import ./reports { Heard }
import ./reset
import ./runs { RunNote }
import ./sculptures { Title }

// This fails if a user can see or change what's another's, or use what's only for staff. It finds
// each export by itself. Anyone may join or reset a password, so those are listed as shared.
test "each route keeps users apart" with scenarios {
  set_time_limit(5m)
  access_test.run(play, set_up_users, [
    :shared("/_calls/account/join"),
    :shared("/_calls/reset/*"),
    // The next test covers these. Staff are kept out of it, since they may disable its sculptor.
    :untested("/_calls/crew/*"),
    :untested("/_calls/findings/*"),
    :untested("/_calls/parts/*"),
    :untested("/_calls/reports/*"),
    :untested("/_calls/runs/*"),
  ])
}

test "each route keeps crews apart, and keeps a helper from the sculptor's jobs" with scenarios {
  set_time_limit(5m)
  access_test.run(play, set_up_crew, [
    :shared_input("POST /_calls/crew/join", "code"),  // A code works for whoever has it.
    :untested("/_calls/account/*"),
    :untested("/_calls/people/*"),
    :untested("/_calls/reset/*"),
  ])
}

// The tests above let a `:shared` route send anything. Each of the next three plays a scene twice,
// changing only a secret, and fails if any route then sends an outsider something different.
test "only staff can tell what a member's email address is" with scenarios {
  set_time_limit(5m)
  two_worlds.run(play, worlds => {
    (admin, (bo, _)) = (signed_in("admin"), invited("bo"))
    _ = worlds.secretly_either(
      owner: admin,
      outsiders: [bo, anonymous()],
      () => admin.post_call(Server.people.invite("Ann", "ann@example.com", :member)),
      () => admin.post_call(Server.people.invite("Ann", "amy@example.com", :member)),
    )

    // The test can't make up arguments for these writes.
    ann = admin.send(Server.people.list()).first_where(person => person.name == "Ann") else never
    id = set_up_sculpture("bo", bo)
    wing = copy bo.send(Server.parts.list(id))[0]
    for outsider in [copy bo, anonymous()] {
      _ = outsider.post_call(Server.people.withdraw(ann.id))
      try_writes(outsider, id, wing)
    }
  })
}

test "nobody outside the crew can tell what's been heard, not even an admin" with scenarios {
  set_time_limit(5m)
  two_worlds.run(play, worlds => {
    ann = joined("ann")
    id = set_up_sculpture("ann", ann)
    secret = Noise { turn: 77, kind: :scrape }
    outsiders = [joined("mal"), signed_in("admin"), anonymous()]
    _ = worlds.secretly(
      owner: ann,
      outsiders: outsiders,
      () => ann.post_call(Server.reports.add(id, 1, secret)),
    )

    // The test mightn't guess the noise.
    wing = copy ann.send(Server.parts.list(id))[0]
    for outsider in outsiders {
      try_writes(outsider, id, wing)
      _ = outsider.post_call(Server.reports.take_back(id, 1, secret))
      _ = outsider.post_call(Server.reports.strike(id, 1, Seen.of(Heard {
        noise: secret,
        names: ["ann"],
      })))

      _ = outsider.post_call(Server.reports.add(id, 1, secret))
    }

    use_mailed_links(outsiders)
  })
}

test "a helper can't tell that the crew's code has changed, except by trying it" with scenarios {
  set_time_limit(5m)
  two_worlds.run(
    play,
    worlds => {
      ann = joined("ann")
      id = set_up_sculpture("ann", ann)
      bo = new_helper("bo", ann, id)
      _ = worlds.secretly(
        owner: ann,
        outsiders: [bo],
        () => ann.post_call(Server.crew.renew_code(id)),
      )
      try_writes(bo, id, bo.send(Server.parts.list(id))[0])
      use_mailed_links([bo])
    },
    except: ["POST /_calls/crew/join"],
  )
}

// A test of two worlds can't make up a link.
fn use_mailed_links(people: [TestClient]) {
  for i, person in people {
    since = checkpoint()
    signed_in("admin").send(Server.people.invite("New", "new-{i}@example.com", :member))
    person.send(Server.reset.set_password(mailed_code("new-{i}", since), "a-password"))
  }
}

// Their arguments have to agree with what `set_up_sculpture` saved.
fn try_writes(person: TestClient, id: Str, part: ListedPart) {
  change = Edit.of(part.details, PartDetails { ..part.details, cycle: "8" })
  _ = person.post_call(Server.parts.update(id, part.id, change, :follow(2)))
  _ = person.post_call(Server.runs.set_allowance(id, 2, 2))
  _ = person.post_call(Server.runs.start(id, 3, ""))
}

test "an admin is a stranger to a sculpture, and a helper isn't given its code" with scenarios {
  play(() => {
    ((_, bo, id), admin) = (first_run(), signed_in("admin"))
    expect admin.send(Server.sculptures.one(id)) fails e and e.kind is :not_found
    expect admin.send(Server.runs.start(id, 2, "")) fails e and e.kind is :not_found
    expect bo.send(Server.crew.list(id)).code is none
  })
}

test "no request breaks a rule or panics" (seed: request_search.Seed) with scenarios {
  set_time_limit(10m)
  request_search.run(play, seed, set_up_busy_crew, except: account_writes)
}

// An admin would soon disable the crew in the search above, so these have one of their own.
const account_writes: [Str] = [
  "POST /_calls/people/invite",
  "POST /_calls/people/withdraw",
  "POST /_calls/people/set_role",
  "POST /_calls/people/set_disabled",
  "POST /_calls/reset/set_password",
]

test "no request by an admin breaks a rule or panics" (seed: request_search.Seed) with scenarios {
  set_time_limit(10m)

  // A search can't read mail, so reset.tests tries the links.
  request_search.run(play, seed, set_up_busy_admin, except: ["POST /_calls/reset/set_password"])
}

// A search copies its set-up's requests, so these send the ones that it can't make up.
fn set_up_busy_crew(name: Str) -> Customer {
  customer = set_up_crew(name)
  sculptor = copy customer.people[0]
  id = copy sculptor.send(Server.sculptures.mine())[0].id
  add_part(sculptor, id, "Spare", "7.5")
  spare = Seen.of(sculptor.send(Server.parts.list(id))[1])
  sculptor.send(Server.parts.remove(id, spare, :follow(2)))
  report(sculptor, id, 2, :click, [8, 9])
  sculptor.send(Server.reports.take_back(id, 2, Noise { turn: 9, kind: :click }))
  sculptor.send(
    Server.reports.strike(id, 2, Seen.of(sculptor.send(Server.reports.list(id, 2))[0].heard))
  )
  _ = new_helper("guest-{name}", sculptor, id)
  sculptor.send(Server.crew.remove(id, member_id(sculptor, id, "guest-{name}")))
  sketch_id = sculptor.send(Server.sculptures.add("Sketch"))
  sculptor.send(Server.sculptures.delete(Seen.of(sculptor.send(Server.sculptures.one(sketch_id)))))
  customer
}

fn set_up_busy_admin(name: Str) -> Customer {
  admin = signed_in("admin")
  admin.send(Server.people.invite("Unasked", "unasked-{name}@example.com", :member))
  admin.send(Server.people.withdraw(id_of(admin, "unasked-{name}")))
  for i in 0..4 {
    admin.send(Server.people.invite("Asked", "asked-{i}-{name}@example.com", :member))
  }

  (_, clerk_id) = invited("clerk-{name}")
  admin.send(Server.people.set_role(clerk_id, :staff))
  admin.send(Server.people.set_disabled(clerk_id, true))
  Customer { people: [admin] + set_up_busy_crew(name).people }
}

// List what a lower role may use after `except`, so that a route that's added later is refused too.
const only_for_admins = """
  /_calls/people/* except /_calls/people/list /_calls/people/invite /_calls/people/withdraw
  /_calls/people/set_disabled
  """

// This is called for each of two users, on one server. If the test can't make an export work, it
// prints a line to add here, and a release waits for that.
fn set_up_users(name: Str) -> Customer {
  (user, signed_out, admin) = (joined(name), joined("old-{name}"), signed_in("admin"))
  expect signed_out.post("/_calls/sign_out", "").status() == 204
  ((clerk, _), (leaver, leaver_id)) =
    (invited("clerk-{name}", :staff), invited("left-{name}", :staff))
  _ = leaver.send(Server.crew.join(code_of(user, set_up_sculpture(name, user))))
  Customer {
    people: [user],
    staff: [copy admin, copy clerk],  // They may see every user's account.
    staff_only: ["/_calls/people/*"],
    refused: [(signed_out, "/_calls/account/my_name"), (clerk, only_for_admins)],
    leavers: [(leaver, admin.new_call(Server.people.set_disabled(leaver_id, true)))],
  }
}

const only_for_sculptors = """
  /_calls/parts/* /_calls/crew/* /_calls/runs/* /_calls/reports/strike
  /_calls/sculptures/rename /_calls/sculptures/delete
  except /_calls/parts/list /_calls/crew/list /_calls/crew/join /_calls/crew/leave
  /_calls/runs/list /_calls/runs/one
  """

fn set_up_crew(name: Str) -> Customer {
  sculptor = joined(name)
  id = set_up_sculpture(name, sculptor)
  (helper, leaver) =
    (new_helper("helper-{name}", sculptor, id), new_helper("left-{name}", sculptor, id))
  removal = sculptor.new_call(Server.crew.remove(id, member_id(sculptor, id, "left-{name}")))
  report(sculptor, id, 1, :click, [230])
  sculptor.send(correction(sculptor, id, 1, 230, 32))
  Customer {
    people: [sculptor, copy helper],
    refused: [(helper, only_for_sculptors)],
    leavers: [(leaver, removal)],
  }
}

// The test knows a leak by the name that's in these texts.
fn set_up_sculpture(name: Str, sculptor: TestClient) -> Text {
  id = sculptor.send(Server.sculptures.add(Title.of("Heron by {name}") else never))
  add_part(sculptor, id, PartName.of("Wing by {name}") else never, "12")
  set_cycle(sculptor, id, sculptor.send(Server.parts.list(id))[0], "9")
  for number in 1..=2 {
    sculptor.send(Server.runs.start(id, number, RunNote.of("Oiled by {name}") else never))
  }

  sculptor.send(Server.runs.set_allowance(id, 2, 1))
  report(sculptor, id, 1, :click, [5, 14, 23])
  report(sculptor, id, 1, :scrape, [5])
  id
}
