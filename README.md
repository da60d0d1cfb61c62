# Which Wheel Is Clicking

A web app that finds the noisy part of a hand-cranked sculpture. The sculptor lists its parts and their cycles, gives helpers a code, and starts a test run. Helpers report the turn counter at each click or scrape. Everyone watches those readings wrap round a dial for each part, and pile up on the culprit's. The app ranks the parts, names one once luck can't explain its bunch, and says at which turns it should sound next.

    stet run --watch    # serves it at http://127.0.0.1:8081, and needs Node 22.15 or later
    stet test           # add --scripts to try the built server too. Page tests need Chromium
    stet prove

Create an account, with the code that `stet run` prints in place of mailing it, and press **Try an example**. No settings are needed, since anyone can add a sculpture and be its sculptor. Staff and admins only look after accounts, and any admin can demote or disable another. NOTES.md has the rules.

## Changing a part during a run
The app can't tell a new gear from a mistyped cycle. So while a run is in progress, it asks the sculptor before it changes a cycle or removes a part.
- **End the run first** if the mechanism has changed. The run keeps its parts and its verdict, and the next one has the new list.
- **Have the run follow** if the list was wrong. Its dials are worked out again, and its verdict may change.

A change that's canceled or refused doesn't end the run. Adding a part, or only renaming one, doesn't ask.

## Correcting a reading
Find the noise in the run's **Noise log**, and press **Correct**. Change its turn, its kind or both, and press **Save**. Everyone's screens follow.
- **A helper** corrects their own report. If someone else heard the old noise too, it stays in the log for them.
- **The sculptor** can correct any noise. Everyone's reports of it go, and the right noise is logged in the sculptor's name.
- **After a run has ended,** the right noise is marked late, unless a report of it from before the end still stands.
- **It's refused** if what you're correcting has gone since you opened the form. So is the sculptor's, if someone else has reported the old noise since then. Cancel, and look at the log again.
- **In an outage,** the form says so and keeps what you typed. If it gives up, press Save again once the server is back. Unlike an unsaved reading, a correction isn't kept on the device, so a reload loses it.

## Choosing an allowance
By the time a helper looks at the counter, it may have moved on. A run's **allowance** is how many turns late a reading may be: 0, 1 or 2. The sculptor chooses it on starting a run, and can change it until the run ends. Each bunch is one turn wider than the allowance, and a forecast gives the turns at which the part should really sound.

Choose the smallest that covers your slowest helper. That's 0 if you crank slowly or stop at each noise, 1 if the counter often moves on once before it's read, and 2 if you crank fast. If nobody is named, anyone on the crew can try a larger one on their own screen, even on a run that has ended. It has limits:
- **Early readings aren't allowed for,** and nor are those later than the allowance. One of them in a suspect's bunch can make its forecast wrong, and many can get a related part blamed.
- **Close sounds are taken for one.** Noises within the allowance of each other all stay in the log, the dials and the scores, but they're one piece of evidence in naming a part.
- **Too large an allowance needs a longer run,** since luck fills a wider bunch more easily. Its forecasts are vaguer too.
- **A part whose cycle is no longer than a bunch is too fast to tell.** With 2, that's any of 3 turns or less, and its noises can be put on a slower part that's geared to it.
- The odds are for one allowance. Trying all three gives luck more chances, so check a "possible" that only one of them gives.

## Other limits
- **A discarded reading may still arrive** if it had already left the device. A reading that couldn't be saved is offered under the form, to resend or discard. Discard waits until none of the browser's tabs is trying it, and takes a tab that has been silent for 40 seconds to have given up.
- **A saved reading may still be offered** if it's struck before its page learns that it was saved.
- **A part that sounds more than once a lap** may go unnamed, get half a forecast, or have another blamed.
- **The Late mark goes by the reports that still stand.** A noise turns late if those that were made in time are removed.
- **While a sculptor's account is disabled,** nobody can end their runs or change their codes.

## What's proved and what's tested
These are proved of every call that saves anything, and checked again as each change is saved:
- Only the sculptor starts or ends a run, changes the sculpture or its parts, or changes the crew's code. Whoever adds a sculpture stays its only sculptor.
- A run starts only once the one before it has ended. A run's note and times, and the parts that it ended with, never change while the sculpture exists.
- Only the sculptor sets a run's allowance, and it never changes once the run has ended.
- A report is made by someone on the crew, in their own name, for a run that has started. It's never edited or moved to another run, and only its reporter or the sculptor can remove it. A correction replaces reports within one run.
- Nobody is put on a crew by someone else, or taken off by anyone but themselves or the sculptor.
- None of a deleted sculpture's rows is left.

These are proved of the server's calls, from the saved rows to the reply:
- **Reports.** A report by anyone on the crew, for any run that has started, is accepted. It's saved once, with the noise that was sent and under the run that was named, and as late just if that run had ended. Taking it back removes only that report, and striking a noise removes just that run's reports of it. The log lists each of a run's noises once. Its names and Late marks are only tested, and so is that a strike is refused if the names beside the noise have changed.
- **Corrections.** A helper's removes their own report of the old noise, and never touches anyone else's. The sculptor's removes everyone's reports of it. Whoever made it then has a report of the right noise in that run, and no other noise is touched. If that report is new, it's late just if the run had ended. A correction that's refused, or has nothing changed, leaves every report as it was. That it's saved whole through a crash or a dropped connection is only tested.
- **Refusing a correction.** The form sends a list of the old noise's reports. The crew are refused in just two cases: none of those is left for them to replace, or the sculptor's change would remove someone else's report that isn't on the list. That the list is what the log had when the form was opened is only tested.
- **Allowances.** The sculptor's change is accepted just if the run is in progress. It, or starting a run, saves the allowance that was sent, for that run alone, and leaves every report as it was. A run's dials and suspects use its own allowance, which is 0 if none was saved, or else the one that's being tried.
- **Changing the parts.** Adding, editing and removing a part all save through one function. It never takes a part from the newest run, or changes a cycle there, unless it's given the choice that this run is to follow. It only ends the run if it's given that choice and isn't refused, and the run then has just the parts that it had. It accepts either choice. That the calls pass on the choice that was sent, that choosing to end the run does end it, and that a rename needs no choice are only tested.
- **Dials.** Whatever the allowance, a run's dials have all the noises that were reported for it, or all of the chosen kind, and no others. Each is on every dial once, at its exact remainder. Each of that run's parts has exactly one dial, or each of today's if they're asked for. The reply says truly which noises and parts it's for. Starting or ending a run leaves each of that sculpture's runs with the reports and parts that it had.
- **Ranking.** A dial's bunch is its busiest stretch that's one turn wider than the allowance. No dial is listed below one with a lower score, which is the bunch's share of the noises less an even spread's share, as an exact fraction. If a part's cycle is longer than that stretch and its bunch has every noise, it outranks any part with a shorter cycle.
- **Suspects.** A suspect names just the listed parts that have its cycle, which is longer than a stretch. Its noises are the run's own, lie in its bunch, and include three turns that are more than the allowance apart. The first suspect is blamed for every noise in its bunch. No cycle is blamed twice, and no noise is held against two suspects. Whether to name anyone, whom, for which bunch and how confidently rests on odds that are only tested.
- **Leaving.** A helper who leaves or is removed is off the crew, nobody else is, and every report stays.
- **The list of runs** gives each run the same count and suspects as its own screen.
- **Privacy.** Someone who isn't on a sculpture's crew, even an admin, gets one fixed refusal from each call that names it, and doesn't find it in their list. That covers the calls in src/privacy.stet, where a new one has to be added by hand. No call can read its saved title, parts, code, runs or reports without a check that someone is on its crew. Who is on the crew has no such guard, so that no other call gives it away is only tested.
- **The crew's code.** The list of the crew gives the code only to the sculptor. Joining takes a code that matches the saved one. How codes are made and matched is only tested, and so is that no other reply gives one away.

These are proved of functions that the page calls:
- **Ranks.** A rank is one more than the number of dials with a higher score, so ties share one.
- **Shading.** The stretch to shade on a suspect's dial is the bunch that it's blamed for, and on any other it's the busiest. Drawing it is only tested.
- **"Could also be"** lists just the parts and pairs that fit its rule in NOTES.md, in ranking order.
- **Forecasts.** A forecast has the suspect's next three laps, with just the turns that come first in some stretch that holds all of its noises. With an allowance of 0, a whole cycle has one turn a lap. If the named part sounds at one point of its cycle, and all of the suspect's noises are readings of that, none early and none later than the allowance, those laps skip no turn at which it will sound. The server has it go on from the run's highest reading, whichever kind is shown.

Two rules are checked on every change, but not proved: the code changes when a helper is removed, and only staff can set someone else's name.

The rest is only tested:
- All of the page, including which run it names, the percentages that it shows, the words of a forecast, which allowance it offers or tries, the form for a correction, the question before a part is changed, and that the choices shown are those of the dials. So are receipts, and keeping, offering and discarding unsaved readings for the account that typed them.
- Reading and writing a cycle such as 40/12, comparing parts' names, that a part is saved as it was entered, and the limits on parts, sculptures and runs.
- That an allowance other than 0, 1 or 2 is refused, that data from before allowances still opens, and that 0 names the same suspects as it did then.
- That the other valid calls, such as listing the runs or joining with the right code, aren't refused.
- Accounts, races, lost replies, crashes and restarts. Generated actions compare the server with a plain notebook of runs, and two searches look for a request that breaks a rule. They can't follow a mailed link, so links have a test of their own.

The proofs take the word of Stet's store, and of its sign-in for who is calling. They say nothing of a call that panics, or of how long one takes. A call that's proved to be accepted can still be turned away if the server is full, its disk fails, or the caller has sent too many.

The odds suppose that stray noises fall at random, and that a misread counter is at most one turn beyond the allowance. They say that a bunch isn't luck, and not that no other part made it. So a faulty part, listed or not, can get the blame put on one whose cycle is related to its own.

"Could also be" covers two of the ways in which that happens: a part whose cycle is less than a turn from the suspect's, and two whose cycles are whole multiples of it. It has limits, so an empty list doesn't show that the suspect is guilty.
- It can't offer a part that isn't listed, three parts together, or a part that's related in any other way. The noises of an unlisted 12 can still be put on a 6.
- It allows for no mistakes. One stray or misread noise in the suspect's bunch can take the real culprit off the list.
- It only looks at each part's busiest bunch, which needs noises at three turns that are more than the allowance apart. So it misses a part that has sounded just twice, or whose busiest bunch is an echo of another fault.
- It gives no odds, and doesn't change who is named, how confidently, or the ranking. The forecast and the list of runs are for the named suspects alone.

## The code
- share/ has the arithmetic: cycles, noises, dials, suspects, alternatives and forecasts, in that order. Their lemmas are in share/proofs/.
- src/ is the server. Start at state.stet for the data, rules.stet for its rules, and access.stet for who may do what. on_record.stet and privacy.stet are only for proofs.
- site/ is the page, which starts in site/src/app.stet. unsaved.stet there keeps the readings that the server may not have.

The page uses Stet's look, data tables, dialogs, menus, tabs, toasts, tooltips and icons. There's no part for charts, so it draws the dials itself. It leaves out extra/zoomable, since an open dial lists its exact remainders; extra/sortable, since the ranking orders the parts; and widgets/shortcuts, since a helper's focus stays in a field, where plain keys don't work as shortcuts.

## Putting it online
Stet's pages are experimental, and `stet doc KNOWN.pages` lists their known bugs.

**Strangers can fill a public server.** Anyone who can reach it can create accounts, there's no limit on accounts or reports, and an admin can't delete what they save. Once it's full, no crew can report. To make joining need an invitation, set `anyone_may_join` to false in share/joining.stet before you make the release. Staff and admins then invite people at /people, which takes the admin and mail settings below. Accounts that already exist still work, unless they're disabled there.

For a hosting service, run `stet release --verify --target x86_64-linux-gnu` and then `stet deploy docker`, which adds a Dockerfile and out/backup. Ship everything in out/, and give it these settings. `stet doc DEPLOY BACKUPS` has the rest.
- HOST=0.0.0.0 serves other machines, and PORT is 8080 by default. HOSTS lists the names that people call it by, separated by commas, such as notes.example.com or a router's nas.lan or nas.fritz.box. The server refuses any other, apart from an address or a local name such as localhost.
- STET_BEHIND_PROXY=https says that a proxy in front of it handles TLS. With no proxy, as on a local network, set it to `none`. Passwords and cookies then travel unencrypted.
- DATA is the folder that it saves in, which has to be on a disk that lasts. After the first start, set DATA_THERE=1, so that it won't start empty if that disk is missing. Back it up with `out/backup --from FOLDER --to NEW_FOLDER`, and never with cp.
- ADMIN_EMAIL and ADMIN_PASSWORD add an admin. Use an address that's yours, since its mail can reset the password. If no admin can sign in, a new address adds another.
- SMTP is the mail relay's HOST:PORT, and SMTP_LOGIN is user:password@HOST if it needs a login. MAIL_FROM is the sender's address, and SITE_URL is where a mail's links lead.
