# Reviews

## 2027-01-08, at ec0a082
One small bug. No reading was lost, no correction was half saved, and no dial was wrong.

### Bug: a reading that was saved is offered as unsaved, and resending it brings back a corrected slip
- **Input.** The parts are 7, 12 and 19. Bo has reported clicks at 5, 17, 29 and 41, and types a click at 530. The server saves it, but the reply is lost, and he reloads before the page tries again. In a scene, that's `tab.set_network(:lost_reply(1))`, the report, and `tab.reload()`. His log shows 530 as his, so he corrects it to 53.
- **Right answer.** Nothing is offered for resending, at least once he has corrected it. NOTES.md keeps a reading on the device "until it's saved or discarded", and lists one "that couldn't be saved". This one was saved, and the same screen shows that.
- **What it did.** The red "Resend the click at turn 530" is there beside the log's 530. It stays after the correction, and after an hour and another reload. Pressing it leaves both 53 and 530 in the log, and the forecast goes from 65, 77 and 89 back to 533, 545 and 557. If Ann strikes 530 instead, the button stays too, and brings it back.

### For the owner to decide
Each was tried, and is either a known limit or could be meant.
1. **The wrong part can be called "likely", with no "Could also be".** With parts of 5, 6, 7.5, 12, 19 and 45, clicks from the 12 (at 6, 42, 54, 66 and 90) and the 45 (at 27 and 72) name only the 6. That was the one wrong name in 1,600 runs with known faults. An unlisted 12 is also put on a 6 as "likely", and with an allowance of 2, a 3 is put on a 6 as "possible". README.md warns of this, but the verdict doesn't. Should it?
2. **One early reading can spoil a forecast.** With an allowance of 1, a 12 that's read at 5, 16, 29, 41, 53 and 65 is forecast for 76, 88 and 100. It will sound at 77, 89 and 101, and the screen shows no doubt. After a counter rolls over, the forecast is for turns such as 1000001.
3. **A run that has ended can lose its verdict with no trace.** Bo took back three of his five clicks after the end, and the likely 12 became "Nothing stands out yet". Additions are marked late, but removals leave no mark.
4. **A noise that was reported in time can turn late.** After the end, Bo corrects 71 to 17 and back, and 71 is marked late. Or he corrects 71 to a 17 that Cy reported in time, and it turns late when she corrects hers. NOTES.md says "only if nobody reported it before the run ended". Does a report that has since gone count?
5. **A failed correction doesn't say which it was, once its form is closed.** Offline, change a click to a scrape, save, and press "Close, and check later". The notice is just "The server can't be reached. Please try again.", as it is for a reading.
6. **The receipt outlives a correction.** After 71 is corrected to 53, it still says "Noted a click at turn 71", and its Undo is refused and leaves 53.
7. **A helper can dodge removal** by leaving first, and then rejoin with the same code. The sculptor's Remove is refused, so the code doesn't change.
8. **Anyone can join, and reports have no limit.** One account saved 99,000 in about two minutes before the server library held it off. That didn't fill a 64 MB server, and several accounts weren't tried.

### What else was tried
- **The correction form, in scenes:** odd digits and separators in four languages, double presses, canceling and reopening, two tabs, a row that changes page, a run that ends, a helper who's removed, and a session that ends. Also outages, lost and repeated requests, restarts, a full or failing disk, bad addresses, and pictures at a phone's size.
- **The built server:** six callers raced over 3,263 saved corrections, through 12 kills. The log always had its 20 noises.
- **The arithmetic,** against a separate model in exact fractions: the server's remainders, bunches and order for 1,920 random runs at each allowance, and the page's ranks and scores for 58 runs, with 14 forecasts. Random noises were called "likely" in 2 of those 5,760 tries, and "possible" in 60.
- **Size:** listing 1,960 runs of 50 parts and about 50 noises each took 1.3 s. Deleting a sculpture with 60,000 reports took 0.5 s.
- **Not tried:** a stranger's calls, which are proved, and mailed links. Every call that names a sculpture is in src/privacy.stet.
