# Reviews

## 2027-01-08, at ec0a082
One small bug. No reading was lost, no correction was half saved, and no dial was wrong.

### Bug: a reading that was saved is offered as unsaved, and resending it brings back a corrected slip
- **Input.** The parts are 7, 12 and 19. Bo has reported clicks at 5, 17, 29 and 41, and types a click at 530. The server saves it, but the reply is lost, and he reloads before the page tries again. In a scene, that's `tab.set_network(:lost_reply(1))`, the report, and `tab.reload()`. His log shows 530 as his, so he corrects it to 53.
- **Right answer.** Nothing is offered for resending, at least once he has corrected it. NOTES.md keeps a reading on the device "until it's saved or discarded", and lists one "that couldn't be saved". This one was saved, and the same screen shows that.
- **What it did.** The red "Resend the click at turn 530" is there beside the log's 530. It stays after the correction, and after an hour and another reload. Pressing it leaves both 53 and 530 in the log, and the forecast goes from 65, 77 and 89 back to 533, 545 and 557. If Ann strikes 530 instead, the button stays too, and brings it back.

### For the owner to decide
Each was tried, and is either a known limit or could be meant.
1. **The wrong part can be called "likely", with no "Could also be".** With parts of 5, 6, 7.5, 12, 19 and 45, clicks from the 12 (at 6, 42, 54, 66 and 90) and the 45 (at 27 and 72) name only the 6. That was the one wrong name in 1,600 runs with known faults. An unlisted 12 is also put on a 6 as "likely", and with an allowance of 2, a 3 is put on a 6 as "possible". README.md warns of this, but the verdict doesn't. Should it?
2. **One early reading can spoil a forecast.** With an allowance of 1, a 12 that's read at 5, 16, 29, 41, 53 and 65 is forecast for 76, 88 and 100. It will sound at 77, 89 and 101, and the screen shows no doubt. After a counter rolls over, the forecast is for turns such as 1000001.
3. **A run that has ended can lose its verdict with no trace.** Bo took back three of his five clicks after the end, and the likely 12 became "Nothing stands out yet". Additions are marked late, but removals leave no mark.
4. **A noise that was reported in time can turn late.** After the end, Bo corrects 71 to 17 and back, and 71 is marked late. Or he corrects 71 to a 17 that Cy reported in time, and it turns late when she corrects hers. NOTES.md says "only if nobody reported it before the run ended". Does a report that has since gone count?
5. **A failed correction doesn't say which it was, once its form is closed.** Offline, change a click to a scrape, save, and press "Close, and check later". The notice is just "The server can't be reached. Please try again.", as it is for a reading.
6. **The receipt outlives a correction.** After 71 is corrected to 53, it still says "Noted a click at turn 71", and its Undo is refused and leaves 53.
7. **A helper can dodge removal** by leaving first, and then rejoin with the same code. The sculptor's Remove is refused, so the code doesn't change.
8. **Anyone can join, and reports have no limit.** One account saved 99,000 in about two minutes before the server library held it off. That didn't fill a 64 MB server, and several accounts weren't tried.

### What else was tried
- **The correction form, in scenes:** odd digits and separators in four languages, double presses, canceling and reopening, two tabs, a row that changes page, a run that ends, a helper who's removed, and a session that ends. Also outages, lost and repeated requests, restarts, a full or failing disk, bad addresses, and pictures at a phone's size.
- **The built server:** six callers raced over 3,263 saved corrections, through 12 kills. The log always had its 20 noises.
- **The arithmetic,** against a separate model in exact fractions: the server's remainders, bunches and order for 1,920 random runs at each allowance, and the page's ranks and scores for 58 runs, with 14 forecasts. Random noises were called "likely" in 2 of those 5,760 tries, and "possible" in 60.
- **Size:** listing 1,960 runs of 50 parts and about 50 noises each took 1.3 s. Deleting a sculpture with 60,000 reports took 0.5 s.
- **Not tried:** a stranger's calls, which are proved, and mailed links. Every call that names a sculpture is in src/privacy.stet.

## 2027-01-08, at 2e85d5f
A second look, where the first didn't go. It found two small bugs, both in the page and on a bad network. No reading was lost, and no stranger got in. The code hasn't changed, so the bug and questions above still stand.

### Bug: a discarded reading is sent anyway
- **Input.** The parts are 7, 12 and 19, and Bo has reported clicks at 5, 17, 29 and 41. Offline, he enters a click at 530, gets no receipt, and enters it again. 35 seconds later, he presses "Discard the click at turn 530" and confirms. Two seconds after that, the network comes back.
- **Right answer.** 530 isn't saved, and the forecast stays at 53, 65 and 77. The dialog said "It won't be sent again", and NOTES.md keeps a reading only "until it's saved or discarded". That's what happens if he enters it once.
- **What it did.** It saved 530 in his name, and the forecast became 533, 545 and 557. One entry is enough if the run is also open in a second tab. That tab offers Resend and Discard while the first is still sending, and discarding there doesn't stop it.

### Bug: a tab shows the other kind's verdict and dials until the server answers
- **Input.** The parts are 7, 12 and 19, with clicks at 5, 17, 29, 41 and 53. Open the Scrapes tab, go offline, and press "Clicks (5)".
- **Right answer.** The clicks' dials, or a screen that still says that it's showing scrapes. The allowance's buttons do stay with what's shown.
- **What it did.** With "Clicks (5)" selected, the dials are empty, and the verdict is "No clicks. Nobody has reported a click in this run." That lasts as long as the outage, and its notice says only that the page is out of date. On a slow network it lasts until the reply comes, with just the loading bar.
- **The same elsewhere.** With scrapes at 13, 32, 70 and 108 too, going from Clicks to "Scrapes (4)" goes on naming the 12 for its clicks, though the scrapes are the 19's. The switch for today's parts also turns on over the old parts' dials.

### For the owner to decide
Each was tried, and is either a known limit or could be meant. The numbers go on from those above.

9. **Editing a part for the next run changes the one in progress, for good.** Run 1 named the 12 as likely. Ann changed that cycle to 13, as after fitting a new gear, and pressed "Start run 2". Run 1 now names nobody, and keeps the 13. A muted line above the parts says to end the run first, but neither the editor nor Start warns her.
10. **A part that sounds more than once a lap is poorly served.** These have the example's parts. A 12 that scrapes at turns 2 to 5 of five laps in a row gets "Luck could explain every bunch", with the advice that a part may be missing or its cycle wrong. One that clicks at 2 and 5 of eight laps is named, but its forecast of 98, 110 and 122 skips 101 and 113. At 2 and 8, the 6 is "likely", with no "Could also be".
11. **Take back doesn't ask, and has no undo.** On a touch screen, two taps 0.45 s apart took back 530 and then 41, whose row had moved under the finger. Faster taps, and a mouse's double click, took just one.
12. **Enter in the turn field reports a click,** though the form says "Type the reading, then pick the noise". Someone who heard a scrape is only told by the receipt.
13. **A sculpture is stuck if its sculptor's account is disabled.** Nobody can end its run or change its code. That code still let a new account join and read the log.
14. **Two helpers with one name can't be told apart.** The crew list has "cy" twice, so the sculptor has to guess whom to remove, and nobody can change their own name. A strike also goes by names. While Ann was offline, one Cy took back a click and the other reported it, and her strike removed that report without being refused.
15. **An invitation that has expired blocks its address,** though anyone may join. Both "Create an account" and "Forgot your password?" are then no use, until staff send another or delete it.
16. **A fifth fault is left out with no hint.** With five faulty parts, four are "likely", and nothing says that the search stopped there.

### What else was tried
- **Mailed links and codes:** expiry, a restart, a changed password, a lost reply, an address that's taken or invited, and staff inviting over an admin.
- **Strangers, on the built server:** 16 of the calls that name a sculpture gave an outsider the same refusal for a real id and a false one. Another site's page couldn't end a run.
- **The data folder:** a journal that was cut short, emptied, removed or had a bit flipped stopped the server with a clear message, with DATA_THERE set. A linked folder worked, and a second server waited.
- **Parts and runs, in scenes:** odd cycles and names, two editors at once, lost replies, and a log that changes under a strike's dialog. Also Undo and then a new report on a bad network, and a session that ends or changes hands with readings waiting.
- **The page's proved rules, in Chromium,** against a separate model in exact fractions: ranks, forecasts and "Could also be" agreed in 120 runs with related or extreme cycles. Those had 113 suspects, 68 of them with alternatives.
- **The page's size:** 50 parts and 1,500 noises opened in 0.6 s with whole cycles. With finely divided ones they took 12 s, and 3 s for each report. Scrolling reached every part, and every turn of an open dial.
- **Not tried:** a release, Docker, backups, and a real mail relay. README.md's `stet doc DEPLOY BACKUPS` isn't in this copy of Stet.
