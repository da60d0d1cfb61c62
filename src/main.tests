// Scenes run the real main on a simulated network, disk and clock.
import calls { Edit, Seen }
import server/scenarios { TestClient, kill, start }
import ../share/cycles { Allowance, Turn }
import ../share/noises { Noise, NoiseKind }
import ./account { joined }  // so that stet eval has it
import ./findings { Findings }
import ./helpers/studio { first_run }
import ./parts { CycleText, PartDetails, RunChoice }
import ./reports
import ./runs

// Starts the server, with an admin and a mail relay, and runs a scene.
pub fn play(scene: fn()) {
  settings: [Str] = [
    "ADMIN_EMAIL=admin@example.com",
    "ADMIN_PASSWORD=a-password",
    "SMTP={scenarios.mail_relay_address("smtp")}",
    "MAIL_FROM=app@example.com",
    "SITE_URL=https://app.example",
  ]

  scenarios.run(main, settings: settings, scene)
}

// ## The server against a notebook
// This covers what lies outside the claims: who is signed in, what's sent, and what's on the disk.

type Person = ann | bo
type RunNumber = Int where 1 <= it <= 3

// There are few of these, so that they're often repeated.
table Sound | turn: Turn | kind: NoiseKind {
  early     | 17         | :click
  rough     | 17         | :scrape
  last      | 999_999    | :click
}

// What the sculptor says of a run as she changes a cycle. A stale screen names the wrong one.
type Answer = nothing | end_newest | follow_newest | end_stale | follow_stale

type Action =
  | report(Person, RunNumber, Sound)
  | take_back(Person, RunNumber, Sound)
  | strike_oldest(Person, RunNumber)
  | open_form(Person, RunNumber, Sound)
  | save_form(Person, Sound)
  | start_next(Person, Allowance)
  | set_allowance(Person, RunNumber, Allowance)
  | try_allowance(Person, RunNumber, Allowance)
  | end_newest(Person)
  | change_wing(Answer)
  | crash

type Actions = List<Action> where it.size <= 24

// A step is an action's place in the test.
data Entry { person: Person, sound: Sound, is_late: Bool, step: Int }

// The form for a correction. It stays open after a save, so it's often out of date.
data Form { number: Int, sound: Sound, step: Int, seen_ids: List<Text> }

data NotebookPage {
  wing: Int,
  allowance: Allowance = 0,
  has_ended: Bool = false,
  entries: List<Entry> = [],
}

fn Sound.noise(self) -> Noise { Noise { turn: @turn, kind: @kind } }

test "the server agrees with a notebook that has a page for each run" (actions: Actions)
    with scenarios {
  set_time_limit(2m)
  opening: List<Action> = [
    :report(:ann, 1, :early), :report(:bo, 1, :early), :start_next(:ann, 1),
    :report(:bo, 2, :early), :open_form(:ann, 2, :early), :open_form(:bo, 1, :early),
  ]
  play(() => {
    (ann, bo, id) = first_run()
    people = [copy ann, copy bo]
    var wing = 12, pages: List<NotebookPage> = [NotebookPage { wing: 12 }]
    var forms: List<Form?> = [none, none]
    for step, action in opening + actions {
      newest = pages.size
      match action {
        :report(person, number, sound) => {
          reply = people[Int(person)].post_call(Server.reports.add(id, number, sound.noise()))
          expect reply.status() == if number <= newest { 200 } else { 404 }
          if edit pages.get(number - 1) is some(page) and not page.has(person, sound) {
            page.entries.push(Entry { person, sound, is_late: page.has_ended, step })
          }
        }
        :take_back(person, number, sound) => {
          is_theirs = number <= newest and pages[number - 1].has(person, sound)
          reply = people[Int(person)].post_call(Server.reports.take_back(id, number, sound.noise()))
          expect reply.status() == if is_theirs { 200 } else { 404 }
          if is_theirs {
            pages[number - 1].entries.retain(
              entry => (entry.person, entry.sound) != (person, sound)
            )
          }
        }
        :strike_oldest(person, number) => if number <= newest
            and pages[number - 1].entries.first()?.sound is some(sound) {
          logged = ann.send(Server.reports.list(id, number))
              .first_where(it => it.heard.noise == sound.noise())
            else never
          reply =
            people[Int(person)].post_call(Server.reports.strike(id, number, Seen.of(logged.heard)))
          expect reply.status() == sculptors_status(person)
          if person == :ann {
            pages[number - 1].entries.retain(entry => entry.sound != sound)
          }
        }
        :open_form(person, number, sound) => if number <= newest {
          log = people[Int(person)].send(Server.reports.list(id, number))
          if log.first_where(it => it.heard.noise == sound.noise()) is some(logged) {
            forms[Int(person)] = Form { number, sound, step, seen_ids: logged.report_ids }
          }
        }
        :save_form(person, right) => if forms[Int(person)] is some(form) {
          reply = people[Int(person)].post_call(
            Server.reports.correct(
              id,
              form.number,
              form.sound.noise(),
              form.seen_ids,
              right.noise(),
            )
          )
          expect reply.status() == pages[form.number - 1].correct(person, form, right, step)
        }
        :start_next(person, allowance) => {
          reply = people[Int(person)].post_call(Server.runs.start(id, newest + 1, "", allowance))
          expect reply.status() == sculptors_status(person)
          if person == :ann {
            pages[newest - 1].has_ended = true
            pages.push(NotebookPage { wing, allowance })
          }
        }
        :set_allowance(person, number, allowance) => {
          reply = people[Int(person)].post_call(Server.runs.set_allowance(id, number, allowance))
          expect reply.status()
            == if person == :bo {
              403
            } else if number > newest {
              404
            } else if pages[number - 1].has_ended {
              400
            } else {
              200
            }

          if reply.status() == 200 { pages[number - 1].allowance = allowance }
        }
        :try_allowance(person, number, allowance) => if number <= newest {
          tried = people[Int(person)].send(Server.findings.of_run(id, number, trial: allowance))
          expect_dial(tried, NotebookPage { ..pages[number - 1], allowance })
        }
        :end_newest(person) => {
          reply = people[Int(person)].post_call(Server.runs.end(id, newest))
          expect reply.status() == sculptors_status(person)
          if person == :ann { pages[newest - 1].has_ended = true }
        }
        :change_wing(answer) => {
          part = copy ann.send(Server.parts.list(id))[2]
          details = PartDetails { ..part.details, cycle: CycleText.of("{wing + 1}") else never }
          reply = ann.post_call(
            Server.parts.update(id, part.id, Edit.of(part.details, details), answer.choice(newest))
          )
          edit page = pages[newest - 1]
          is_accepted = page.has_ended or answer is :end_newest | :follow_newest
          expect reply.status() == if is_accepted { 200 } else { 400 }
          if is_accepted { wing += 1 }
          if answer == :end_newest { page.has_ended = true }
          if not page.has_ended { page.wing = wing }
        }
        :crash => {
          kill()
          start([])
        }
      }

      for i, page in pages { expect_page(bo, id, i + 1, page) }
      expect bo.send(Server.runs.list(id)).reversed().map(run => run.ended_at is not none)
        == pages.map(page => page.has_ended)
      expect bo.send(Server.findings.of_each_run(id)).map(run => run.noise_count)
        == pages.map(page => page.sounds().size)
    }
  })
}

fn Answer.choice(self, newest: Int) -> RunChoice? {
  match self {
    :nothing => none
    :end_newest => :end_first(newest)
    :follow_newest => :follow(newest)
    :end_stale => :end_first(newest - 1)
    :follow_stale => :follow(newest - 1)
  }
}

fn sculptors_status(person: Person) -> Int {
  if person == :ann { 200 } else { 403 }
}

fn NotebookPage.has(self, person: Person, sound: Sound) -> Bool {
  @entries.any(entry => entry.person == person and entry.sound == sound)
}

// Returns the status that the server should give.
fn NotebookPage.correct(edit self, person: Person, form: Form, right: Sound, step: Int) -> Int {
  wrong = @entries.filter(it => it.sound == form.sound and (person == :ann or it.person == :bo))
  if wrong.all(it => it.step > form.step) { return 404 }
  if right == form.sound { return 200 }
  if person == :ann and wrong.any(it => it.person == :bo and it.step > form.step) { return 400 }

  @entries.retain(it => not wrong.has(it))
  if not @has(person, right) {
    @entries.push(Entry { person, sound: right, is_late: @has_ended, step })
  }

  200
}

fn NotebookPage.sounds(self) -> List<Sound> {
  Sound.all.filter(sound => @entries.any(entry => entry.sound == sound))
}

fn expect_page(bo: TestClient, id: Str, number: Int, page: NotebookPage) {
  (found, log) =
    (bo.send(Server.findings.of_run(id, number)), bo.send(Server.reports.list(id, number)))
  expect_dial(found, page)
  expect log.size == page.sounds().size
  for sound in page.sounds() {
    logged = log.first_where(it => it.heard.noise == sound.noise()) else panic("it isn't logged")
    entries = page.entries.filter(entry => entry.sound == sound)
    expect logged.heard.names.sorted() == entries.map(entry => Text(entry.person.name)).sorted()
    expect logged.is_late == entries.all(entry => entry.is_late)
    expect logged.is_mine == page.has(:bo, sound)
  }
}

fn expect_dial(found: Findings, page: NotebookPage) {
  expect found.noises.size == page.sounds().size and found.allowance == page.allowance
  dial = found.ranking.first_where(it => it.name == "Wing") else panic("the wing has no dial")
  for sound in page.sounds() {
    at = found.noises.find(sound.noise()) else panic("a noise isn't on the dials")
    expect dial.positions[at] == sound.turn % page.wing
  }

  held = List.filled_by(page.wing, start => {
    page.sounds().count(sound => (sound.turn - start).floor_mod(page.wing) <= page.allowance)
  })

  expect held.max() == dial.bunch_size
}
