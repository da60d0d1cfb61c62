# Which Wheel Is Clicking

A web app that finds the noisy part of a hand-cranked sculpture. The sculptor lists its parts and their cycles, gives helpers a code, and starts a test run. Helpers report the turn counter at each click or scrape. Everyone watches those readings wrap round a dial for each part, and pile up on the culprit's. The app ranks the parts, names one once luck can't explain its bunch, and says at which turns it should sound next.

    stet run --watch    # serves it at http://127.0.0.1:8081, and needs Node 22.15 or later
    stet test           # add --scripts to try the built server too. Page tests need Chromium
    stet prove

Create an account, with the code that `stet run` prints in place of mailing it, and press **Try an example**. No settings are needed, since anyone can add a sculpture and be its sculptor. Staff and admins only look after accounts, and any admin can demote or disable another. NOTES.md has the rules, and our questions about the brief.

## What's proved and what's tested
These are proved of every mutation, and checked again as each change is saved:
- Only the sculptor starts or ends a run, changes the sculpture or its parts, or changes the crew's code. Whoever adds a sculpture stays its only sculptor.
- A run starts only once the one before it has ended. A run, and the parts that it ended with, never change while the sculpture exists.
- A report is made by someone on the crew, in their own name, for a run that has started. It's never edited or moved to another run, and only its reporter or the sculptor can remove it.
- Nobody is put on a crew by someone else, or taken off by anyone but themselves or the sculptor. That joining takes the right code is only tested.

These are proved of the functions that do the job:
- A report is never saved under a run other than the one that its call names, and reading a run's reports never gives another run's. That the page names the right run, and that no report is missed, are only tested.
- Of the reports that are examined, each noise is on every dial exactly once, at its exact remainder. Reading and writing a cycle such as 40/12 are only tested.
- No dial is listed below one that it outscores. Among whole cycles, a part whose bunch has every noise outscores any part with a shorter cycle. Finding the busiest bunch, and the score's formula, are only tested.
- Only someone on a sculpture's crew gets the Viewer that opens its private rows, which are its title, parts, code, runs and reports. A helper's Viewer isn't given the code. That no reply leaks anything is only tested, and the table of who is on each crew isn't private.

Two rules are checked on every change, but not proved: the code changes when a helper is removed, and nothing is left of a deleted sculpture. The naming of suspects, its odds, and all of the page are only tested. So are races, lost replies, crashes and restarts. The proofs take the word of Stet's store.

The odds suppose that stray noises fall at random. A part that isn't listed can get the blame put on one whose cycle is related to its own.

## The code
- share/ has the arithmetic: cycles, noises, dials and suspects, in that order.
- src/ is the server. Start at state.stet for the data, rules.stet for its rules, and access.stet for who may do what.
- site/ is the page, which starts in site/src/app.stet.

The page uses Stet's look, data tables, dialogs, menus, tabs, toasts, tooltips and icons. There's no part for charts, so it draws the dials itself. It leaves out extra/zoomable, since an open dial lists its exact remainders; extra/sortable, since the ranking orders the parts; and widgets/shortcuts, since a helper's focus stays in a field, where plain keys don't work as shortcuts.

## Putting it online
Stet's pages are experimental, and `stet doc KNOWN.pages` lists their known bugs.

For a hosting service, run `stet release --verify --target x86_64-linux-gnu` and then `stet deploy docker`, which adds a Dockerfile and out/backup. Ship everything in out/, and give it these settings. `stet doc DEPLOY BACKUPS` has the rest.
- HOST=0.0.0.0 serves other machines, and PORT is 8080 by default. HOSTS lists the names that people call it by, separated by commas, such as notes.example.com or a router's nas.lan or nas.fritz.box. The server refuses any other, apart from an address or a local name such as localhost.
- STET_BEHIND_PROXY=https says that a proxy in front of it handles TLS. With no proxy, as on a local network, set it to `none`. Passwords and cookies then travel unencrypted.
- DATA is the folder that it saves in, which has to be on a disk that lasts. After the first start, set DATA_THERE=1, so that it won't start empty if that disk is missing. Back it up with `out/backup --from FOLDER --to NEW_FOLDER`, and never with cp.
- ADMIN_EMAIL and ADMIN_PASSWORD add an admin. Use an address that's yours, since its mail can reset the password. If no admin can sign in, a new address adds another.
- SMTP is the mail relay's HOST:PORT, and SMTP_LOGIN is user:password@HOST if it needs a login. MAIL_FROM is the sender's address, and SITE_URL is where a mail's links lead.
