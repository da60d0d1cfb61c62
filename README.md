# Which Wheel Is Clicking

This web app finds the noisy part of a hand-cranked sculpture. The sculptor lists the moving parts, and how many turns of the crank each takes to come round, which is its *cycle*. During a test run, helpers report the turn counter at each click or scrape. The app names the part whose cycle matches those noises, and says at which turns it should sound next.

## From a new account to a named part
Start the app with this command, which needs Node 22.15 or later and no settings. Then open http://127.0.0.1:8081.

    stet run --watch

In this example, Ann is the sculptor and Bo is her helper. Use a private window for Bo.

1. As Ann, press **Create an account**, fill in the form and press **Join**. Enter the code that `stet run` prints in place of mailing it, and press **Join** again.
2. Type "Orrery" as the title, and press **Add sculpture**.
3. Add three parts: "Wheel 7" with 7 crank turns per cycle, "Wheel 12" with 12, and "Wheel 19" with 19.
4. Note the code under **Crew**, and press **Start run 1**.
5. As Bo, create an account too. Enter the crew's code, press **Join the crew**, and open **Run 1**.
6. Type 5 under **Turn counter**, and press **Click**. Do the same for 17 and 29. Both screens now call Wheel 12 "a possible culprit", and say that it should sound again at turns 41, 53 and 65.
7. Report a click at 41. Wheel 12 is now "a likely culprit", with a score of +91.7, and its forecast is 53, 65 and 77.

To see a run with two faults, press **Try an example** on a new account's first screen.

## Reading a dial
Each part has a dial, which goes round once in its cycle. A noise is a bead at the remainder of its turn, divided by that cycle. Bo's clicks all leave 5 when they're divided by 12, so they pile up on Wheel 12's dial. On Wheel 7's, they scatter to 5, 3, 1 and 6. Press a dial to list its remainders.

A dial's *bunch* is its busiest stretch of one turn. The **score** is the bunch's share of the noises, less the share that an even spread would put there. Wheel 12's bunch has 100% of the clicks, and an even spread would give it 8.3%, so it scores +91.7. Wheel 19 scores +19.7, and Wheel 7 scores +10.7. The dials are ranked by score, and ties share a rank.

Some dial always comes first, so a part is only named, as a *suspect*, once luck can hardly explain its bunch. It's "possible" if random noises would bunch so much in at most 1 run in 10, and "likely" at 1 in 100. "Could also be" lists related parts that fit the same noises.

## When a run doesn't go so smoothly
**If a reading was mistyped,** press **Correct** beside it in the **Noise log**, and change its turn, its kind or both. A helper corrects their own report, and the sculptor corrects everyone's. After a run has ended, a new or corrected noise is marked late, unless a report of it that was made in time still stands.

**If a reading couldn't be saved,** it's offered under the form, to resend or discard.

**If the counter moves on before it's read,** give the run an *allowance* of 1 or 2 turns. Each bunch is then that much wider, and the forecast still gives the turns at which the part should really sound. Choose the smallest that covers your slowest helper, which is 0 if you crank slowly. The sculptor sets it on starting a run, and can change it until the run ends. Anyone on the crew can try another on their own screen, even afterward.

**If you change a cycle or remove a part during a run,** the app asks what to do, since it can't tell a new gear from a typing mistake. End the run first if the mechanism has changed, and it keeps its parts and its verdict. Have the run follow if the list was wrong, and its verdict may change.

## Limits
NOTES.md has the exact rules, and the limits on sizes.

**Naming a part**
- The odds suppose that stray noises fall at random, and that a misread counter is at most one turn beyond the allowance.
- They say that a bunch isn't luck, and not that no other part made it. A faulty part, listed or not, can get a related one blamed, as when an unlisted 12 is taken for a 6.
- A part that sounds more than once a lap may go unnamed, get half a forecast, or have another blamed.
- The forecast and the list of runs are for the named suspects alone.

**"Could also be"**
- An empty list doesn't show that the suspect is guilty. It only offers a listed part whose cycle is less than a turn from the suspect's, or two whose cycles are whole multiples of it.
- One stray or misread noise in the suspect's bunch can take the real culprit off the list.
- It only looks at each part's busiest bunch, which needs noises at three turns that are more than the allowance apart. So it misses a part that has sounded just twice, or whose busiest bunch echoes another fault.
- It gives no odds, and doesn't change who is named, how confidently, or the ranking.

**Allowances**
- Readings that are early, or later than the allowance, aren't allowed for. One in a suspect's bunch can make its forecast wrong, and many can get a related part blamed.
- Noises within the allowance of each other all stay in the log, the dials and the scores, but they count as one sound in naming a part.
- Too large an allowance needs a longer run, and gives vaguer forecasts.
- A part whose cycle is no longer than a bunch is too fast to tell. With an allowance of 2, that's any of 3 turns or less, and its noises can be put on a slower part that's geared to it.
- The odds are for one allowance. Trying all three gives luck more chances, so check a "possible" that only one of them gives.

**Readings**
- A discarded reading may still arrive if it had already left the device. Discard waits until none of the browser's tabs is trying it, and takes a tab that has been silent for 40 seconds to have given up.
- A saved reading may still be offered if it's struck before its page learns that it was saved.
- A noise turns late if the reports that were made in time are removed.
- A correction is refused if what you're correcting has gone since you opened the form. So is the sculptor's, if someone else has reported that noise since. Cancel, and look at the log again.
- In an outage, a correction stays in its form, to be saved again if the page gives up. It isn't kept on the device, so a reload loses it.

**Accounts and the server**
- Strangers can fill a public server, and then no crew can report. Anyone can create an account, there's no limit on accounts or reports, and an admin can't delete what they save.
- Staff and admins only look after accounts, and any admin can demote or disable another.
- While a sculptor's account is disabled, nobody can end their runs or change their codes.
- Stet's pages are experimental, and have known bugs.

## What's proved and what's tested
These are proved for every input, and the claims in the code give the details:
- **Who may change what.** Only the sculptor changes a sculpture, its parts, its code, its runs or their allowances. People join a crew by themselves, with a matching code. A report is made in its reporter's own name, and only they or the sculptor can remove it.
- **History.** A run starts only once the one before has ended, and an ended run keeps its parts and allowance. A report is never edited or moved to another run, and stays if its reporter leaves. A deleted sculpture leaves no rows.
- **Privacy.** Someone who isn't on a crew, even an admin, doesn't find its sculpture in their list, and gets one fixed refusal from each call that's listed in src/privacy.stet. The list of the crew gives its code only to the sculptor.
- **Reports.** A report by the crew, for a run that has started, is accepted and saved once, as it was sent. Taking it back removes only that report, and striking a noise removes only that run's reports of it. A helper's correction never touches anyone else's report, and a refused one changes nothing.
- **Changing the parts.** The function that saves them never takes a part from the newest run or changes a cycle there, and never ends the run, unless it's given that choice.
- **Dials.** Each part has one dial, which has each of that run's chosen noises once, at its exact remainder, and no others. Its bunch is its busiest stretch, and the dials are in order of score.
- **Suspects.** A suspect is a listed part, and its noises are the run's own, lie in its bunch, and include three separate sounds. No noise is held against two suspects. "Could also be" lists just what fits its rule in NOTES.md.
- **Forecasts.** From the run's highest reading to its own last turn, a forecast skips no turn at which the part will sound. That supposes that the part sounds at one point of its cycle, and that the suspect's noises are all readings of that, none early and none later than the allowance.

Two rules are checked on every change, but aren't proved: the code changes when a helper is removed, and only staff can set someone else's name.

Take the rest to be only tested. That includes:
- The odds, and so whether anyone is named, who is, for which bunch and how confidently.
- The page itself, including its words and percentages, what its forms send, and unsaved readings.
- The log's names and Late marks, and that a strike is refused if those names have changed.
- That the calls pass on the sculptor's choice about a run, that choosing to end it does end it, and that a rename needs no choice.
- Reading a cycle such as 40/12, comparing parts' names, saving a part as it was entered, and the limits on sizes and allowances.
- How codes are made and matched, and that no other reply gives away a code or who is on a crew.
- That other valid calls aren't refused, and that older data still opens and names the same suspects.
- Accounts, races, lost replies, crashes and restarts.

The proofs trust Stet's store and its sign-in. They say nothing of a call that panics, or of how long one takes. Any call can still be turned away if the server is full, its disk fails, or the caller has sent too many.

## The code
The arithmetic is in share/, the server is in src/, and the page is in site/. AGENTS.md is a guide to them.

    stet test     # Page tests need Chromium. Add --scripts to try the built server too.
    stet prove

The page uses Stet's look, data tables, dialogs, menus, tabs, toasts, tooltips and icons. There's no part for charts, so it draws the dials itself. It leaves out extra/zoomable, since an open dial lists its exact remainders; extra/sortable, since the ranking orders the parts; and widgets/shortcuts, since a helper's focus stays in a field, where plain keys don't work as shortcuts.

## Putting it online
To keep strangers from filling the server, set `anyone_may_join` to false in share/joining.stet before you make the release. Staff and admins then invite people at /people, which takes the admin and mail settings below. Accounts that already exist still work, unless they're disabled there.

For a hosting service, run `stet release --verify --target x86_64-linux-gnu` and then `stet deploy docker`, which adds a Dockerfile and out/backup. `stet help deploy` lists the other targets. Ship everything in out/, and give it these settings:
- HOST=0.0.0.0 serves other machines, and PORT is 8080 by default. HOSTS lists the names that people call it by, separated by commas, such as notes.example.com or nas.lan. The server refuses any other, apart from an address or a local name such as localhost.
- STET_BEHIND_PROXY=https says that a proxy in front of it handles TLS. With no proxy, as on a local network, set it to `none`. Passwords and cookies then travel unencrypted.
- DATA is the folder that it saves in, which has to be on a disk that lasts. After the first start, set DATA_THERE=1, so that it won't start empty if that disk is missing. Back it up with `out/backup --from FOLDER --to NEW_FOLDER`, and never with cp.
- ADMIN_EMAIL and ADMIN_PASSWORD add an admin. Use an address that's yours, since its mail can reset the password. If no admin can sign in, a new address adds another.
- SMTP is the mail relay's HOST:PORT, and SMTP_LOGIN is user:password@HOST if it needs a login. MAIL_FROM is the sender's address, and SITE_URL is where a mail's links lead.
