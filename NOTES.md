# Notes

## Rules that always hold
Who may see and do what:
- Only a sculpture's crew, which is its sculptor and its helpers, can see anything of it. Staff and admins see no more of sculptures than anyone else.
- Whoever adds a sculpture is its only sculptor, for as long as it exists. So one person can be the sculptor of one piece and a helper on another, and an admin has no say in either.
- Only the sculptor renames or deletes a sculpture, changes its parts, starts or ends a run, sets its allowance, or sees or changes the crew's code.
- A helper joins by entering the code, and nobody is put on a crew by someone else. A helper may leave, and the sculptor may remove one, who then can't come back with the code that they had.
- Anyone on the crew can report a noise, but only in their own name. Only its reporter or the sculptor can remove a report.

Runs and reports:
- Runs are numbered in order, and only the newest can be in progress.
- A run in progress never has a cycle changed or a part removed unless the sculptor chose that for that run, and a change that's canceled or refused doesn't end it. So if a run that she wasn't asked about has started meanwhile, the change is refused, and asks when it's tried again. If hers has just ended, the change is saved, and the run keeps its parts. Adding a part, renaming one or writing the same cycle another way doesn't ask, and the run follows.
- A run that has ended never changes, and keeps the parts and the allowance that it ended with, also for late reports.
- A report stays with the run whose screen it was typed on, however late it comes. There's no deadline, and a late noise counts like any other.
- The same noise reported at the same turn of a run counts once, however many people report it. A click and a scrape at one turn are two noises.
- A correction is saved whole or not at all, even if the connection drops or the server crashes. A helper's replaces only their own report, and the sculptor's replaces everyone's reports of that noise, her own included. The right noise is a report like any other, made at that moment by whoever corrected it. If they had already reported it, that report stands and none is added. Saving with nothing changed does nothing.

Unsaved readings:
- A reading stays on the device until it's saved or discarded, even through a sign-out. Until then it's being tried, or is offered again to the account that typed it and to no other. It's listed under the form of each of that sculpture's runs, to be resent to its own.
- Once Discard is confirmed, that browser doesn't send the reading again, unless it's entered afresh. So Discard isn't offered while any of its tabs is trying the reading, and its question is withdrawn if one begins to. The other tabs still offer Resend. If the tab that was trying is killed or frozen, Discard comes within 45 seconds of that, or of the page's next opening.
- Once an up-to-date log has shown someone a reading as their own, no screen offers it again. Someone else's report of that noise doesn't count. The page asks the server about each reading that it has given up on, and drops any that was saved after all.

Dials:
- A noise's place on a dial is the exact remainder of its turn, divided by the part's cycle. An allowance never adds, drops or moves a noise, and with 0, every dial, suspect and forecast is what it would be with no allowance at all.
- A dial shows one run. Noises are never pooled across runs.
- Parts are ranked by how far the bunching on their dials exceeds an even spread.
- The verdict and dials on a screen are always for the noises, parts and allowance that it shows as chosen. So a tab, the switch for today's parts or a trial's allowance only shows as chosen once its dials have come.
- If a suspect's part sounds at one point of its cycle, and all of the suspect's noises are readings of that, none early and none later than the allowance, its forecast skips no turn at which it will sound.
- "Could also be", under each suspect on a run's screen, lists just the following, in ranking order, and says nothing if none fits. It only considers parts that aren't suspects, that aren't too fast to tell, and whose bunch has noises at three turns that are more than the allowance apart.
  - First comes each part whose cycle is less than a turn from the suspect's, if its bunch holds all of the suspect's noises.
  - Then comes each pair whose cycles are both whole multiples of the suspect's, if their bunches hold all of those noises between them, and neither does alone. Pairs go by their higher-ranked part, and then by the other.

## Other rules
Sculptures and crews:
- A sculptor keeps up to 200 sculptures, and up to 2,000 runs among them. Deleting a sculpture makes room.
- A sculpture has up to 50 parts. Its title has up to 80 characters, a part's name up to 60, and a run's note up to 200.
- A part can't be given another's name, whatever its case, and any run of white space counts as one space. Parts that were saved with such a clash can keep their names, and have their cycles changed.
- A cycle may be a fraction, such as 7.5 or 10/3, and is kept exactly. It's at most 100,000 turns, with a denominator of at most 1,000 in lowest terms. Any other is refused in words that give those limits, and never rounded. So is a fraction with a number of 2^63 or more in it, which is too long to reduce.
- A helper's reports stay when they leave or are removed. Leaving doesn't change the code, and a code doesn't expire. So one who leaves just before being removed can come back, until the sculptor presses "Change the code".

Runs and reports:
- Starting a run ends the one in progress. A run's screen never moves to a newer run by itself, but it says that one has started.
- A reading is a whole number from 0 to 999,999. The counter needn't start a run at 0, but it mustn't be reset or roll over during one. A forecast doesn't roll over either, so it can go past 999,999.
- The form's receipt and its Undo go once an up-to-date log no longer has that person's report, even if it was resent to another run. They don't come back if the noise does.
- A correction goes by the reports that its form was opened on. So it's refused once all those that it was to replace have gone, even if the same noise has been reported again, but not because just one of several was taken back. A refusal stands until the form is opened afresh.
- The page tries a correction for 30 seconds, and its form says if it can't be saved. If it may have arrived, the form then waits until the server can say whether it did. Closing a form that's waiting doesn't cancel its correction, and a notice says if that fails.

Choices on a run's screen:
- An allowance other than 0, 1 or 2 is refused. The form that starts a run offers the previous run's allowance, or 0 for the first. A run that was saved without one has 0. When the sculptor changes it, everyone's screens follow. A run's screen and its card show one that isn't 0.
- A trial of another allowance can be combined with the choice of noises and of today's parts. The screen says that it's a trial, and gives the run's own. Nothing is saved. The trial is in the address, and ends if the run's own allowance becomes the one that's being tried, or is set from that screen.
- A choice that's pressed in an outage takes effect when the server is back, unless another has replaced it. Pressing the tab that's still selected does nothing, so it doesn't cancel an earlier press. Nor does pressing the switch again. Pressing the allowance that's still shown does cancel one.
- If there are parts, and noises of the kind that's shown, but no suspect, the verdict suggests a larger allowance, unless the one that's shown is 2.

Suspects and forecasts:
- A part that's too fast to tell scores 0, and is never named or offered.
- The suspect is the part whose bunch is the least likely to be luck. That's nearly always the first-ranked part, and the page says why when it isn't. Parts with the same cycle are named together.
- In deciding whom to name, and how confidently, the app counts sounds. It goes up through the turns of the unexplained noises, and skips each that's within the allowance of the last one counted.
- A part is only named if its bunch has three or more sounds. Its odds are those of such a bunch on any of the dials, so more parts take more evidence.
- A suspect's bunch is found among the sounds, and it's blamed for every unexplained noise in that bunch, counted or not. Its dial shades that bunch, and marks its remainders. Its rank and figures come from its busiest bunch, and its card says so where the two differ.
- Once a suspect is named, the other noises are searched for another, up to four in all, among the twelve strongest bunches. A fifth fault isn't mentioned.
- A later suspect's odds allow for the turns that earlier bunches have taken, for their noises having been read a turn outside those bunches, and for the skipping, which favors some of the turns just after one. So a second fault on a part that's geared to the first needs a longer run to show.
- A forecast covers the suspect's next three laps. For each, it gives every turn that comes first in some stretch, as wide as a bunch, that holds all of the suspect's noises. It writes "65 or 66", and three or more in a row as "75 to 77". On a short dial the noises may fit either way round, so a lap can have a gap, as in "75 or 77". It only gives turns after the run's highest reading of either kind, and a lap that has one of those left counts as the first.
