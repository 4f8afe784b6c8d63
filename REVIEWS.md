# Reviews

## 2027-01-08, of commit 3407354
I read all of the code, and ran the built server, both by its calls and in Chromium. I tried:
- a stranger, odd names, dates and numbers, double clicks, Back, signing out, and twelve picks and runs at once
- kills and outages, and data that the first release had saved
- what the organizer's open page is sent while others wish or make offers, which is nothing
- the largest input: 12 people and 100 jobs with the longest names, 200 trades of up to 100 jobs, and 2,389 cleanups on one home screen, whose call took 0.3 s

No job was drafted twice, no turn went to the wrong person, and nothing that was saved was lost. Below, "the finished draft" is Ann's, with Oven 60, Fridge 30, Floor 20, Sink 10, Bins 10 and Tiles 35. Bo's list in it was Tiles, Oven, Sink, and Cy's was Fridge, Floor.

### Bugs, worst first
**1. A wish that's made during an outage keeps last time's list from coming back.**
- Input: Bo plans the next one from the finished draft. Cy opens it, loses the connection, and presses "My wish list". After 20 seconds, while it says "Bringing back last time's list…", Cy wishes for Bins. The connection returns 15 seconds later. It's the same if the server is down instead.
- Right answer: Fridge, Floor, Bins, as after an outage of 6 seconds. NOTES.md says that the list comes back when its owner goes to that tab, and Cy hasn't changed or emptied it.
- What it did: the list is just Bins, even after a reload, with no button to bring the old one back. A notice says "That didn't get through, and wasn't saved. Please try again.", but not what, and Bins was saved. The only way back is to take off every new wish, which nothing tells Cy.

**2. A character that turns text round (U+202E) gets past the rules on names, and reverses the figures beside it.**
- Input, where ⟨ is U+202E and ⟩ is U+202C:
  - a. Bo wishes for "Flat 12". Ann renames it "Flat ⟨12⟩", opens the draft, picks, and runs Bo's turn.
  - b. Ann adds "⟨kniS⟩" to a kitchen that has "Sink".
  - c. A job "Bins⟨" of 51 minutes is offered in a trade. Or someone who joined as "Ed⟨" offers Ann a job that takes her from 75 to 105 minutes.
- Right answer: by NOTES.md, a wish is on hold while its job has another name, two jobs in a room can't have the same name, and an offer's card gives each job's minutes and both totals. Refusing these names would do too.
- What it did:
  - a. The page shows "Flat 21", with no hold, and the run gives it to Bo "by wish list".
  - b. The kitchen has two jobs that both show as "Sink".
  - c. The cards read "Bins(nim 15 ,nehctiK)" and "Ed.nim 501 ot 57 morf nnA…". The replay is garbled too, and nobody can change a person's name. Even a plain Hebrew name moves a figure there: the pick's minutes are drawn before the name, apart from their "min".

**3. "Has a list" gives a wish away in more cases than the one that NOTES.md allows.**
- Input: Ann, Bo and Cy draft Oven, Sink and Bins. Ann takes Oven and Bo takes Sink. Cy, who has no list, wishes for Bins, the only job that the page offers. Or, while planning, Ann lists Oven and Sink and removes Sink, and Bo then wishes for Oven.
- Right answer: nobody else can tell. NOTES.md says that "the one exception" is a cleanup that has only ever had one job. The harm is small, so the owner may prefer to widen the exception.
- What it did: Ann is at once shown that they have a list, which can only be for that job.

### For the owner to decide
I saw each of these. README.md or NOTES.md allows them, but they could hurt someone.
1. **Should any housemate be able to read another's old list, by running it in a spare cleanup?** Cy planned one from the finished draft, and Bo only opened a link to its wish list tab. Cy removed Ann, added a job of 600 minutes, took it, and ran Bo's turns, which gave Tiles, Oven, Sink. Cy then deleted the cleanup, so no replay names him. Bo gets that same list in the real next cleanup. Before lists came back, this took the real draft's organizer, in front of everyone.
2. **Should a list outlast a cleanup in which its owner never went to it?** Bo was away for the second cleanup, so its runs ignored his list, and in the third he had none. Someone who's away is whom a list is for. Cy's was also gone when Ann deleted the first cleanup before Cy had looked, which NOTES.md already asks about.
3. **Should taking off every wish that shows count as emptying a list?** Cy's list came back, Bo picked Fridge, and Cy took Floor off. The tab showed an empty list, with no button to bring it back. But Cy still showed as having one, and got Fridge in the next cleanup.
4. **Should a wish from before there were holds go on hold?** One for Sink, 10 minutes, came back in the next cleanup. The job was changed to Drains, 600 minutes, and a run gave it to Bo "by wish list". NOTES.md asks this too.
5. **Should someone be able to leave a cleanup that they never joined?** Cy planned one from the finished draft and opened it at once, and Ann could neither leave it nor delete it. Each housemate can put 200 on her home screen.
6. **Should a trade's confirmation follow other trades?** While Ann's said "Bo from 70 to 50 min", Bo accepted another offer. The card behind it changed, but the confirmation didn't, and the trade took Bo from 105 to 85.

## 2027-01-08, a second review, of commit 98a56bd
The code is as it was for the review above, so its findings stand, and I didn't repeat them. On the built server, by its calls and in Chromium, I tried:
- accounts: wrong and reused codes, a taken address, resetting and changing a password, and two people at one browser
- phones of 320 to 390 pixels, dragging by touch and by keys, the print styles, far time zones and odd addresses
- slow networks: typing ahead, pressing before the page is ready, a lost reply to "Plan the next one", and signing out, reloading or closing with wishes unsent
- a job edited in two places, being removed with the page open, and a plan that changes behind a confirmation
- each data file cut short, emptied, damaged or missing, the folder reached by a link, and two servers on one folder

Nobody saw what wasn't theirs. Where typing, a wish or the end of a data file was lost, the page or the log said so. I couldn't try backups, since this machine lacks the tool that `stet deploy docker` needs. Both bugs are small. Unless it says otherwise, each input has Ann, Bo and Cy, and the six jobs above.

### Bugs, worst first
**1. The replay says that a run took someone's top free job when it didn't.**
- Input: Bo wishes for Sink and then Tiles. Ann makes Sink 15 minutes, opens the draft, picks Oven, and runs Bo's turn, which rightly takes Tiles.
- Right answer: a true account, since SPEC.md promises a replay of how each job was chosen. The run's own confirmation gives one, "its top job that's still free and isn't on hold". By NOTES.md it has to read the same whether or not a wish was skipped.
- What it did: the replay tells everyone that Tiles was "The top free job on their wish list, which Ann ran." Bo's own tab shows Sink, still free, as his first wish. So the record says that he preferred 35 minutes of Tiles to the Sink.

**2. On a phone, a long name makes the home screen's card unreadable.**
- Input: "Alexandra Montgomery-Richardson", which is 31 of the 100 characters allowed, has a list and the turn in "Spring clean". Ann opens her home screen, and then the draft, at a width of 360 pixels.
- Right answer: the cleanup's name can be read, and the button's words stay in the button.
- What it did: the card's name and figures run down the screen one letter to a line. At 390 pixels the name is "Spri / ng / clea / n". In the draft, "Run Alexandra Montgomery-Richardson's wish list" spills out of its button and off both edges of the screen. Nobody can shorten their name afterwards.

### For the owner to decide
I saw each of these. No rule clearly forbids them, but they could hurt someone.
1. **Should removing a job ask first, or be undoable?** One press on the × beside Oven's pencil removed it. Ann listed Oven again exactly as it was, but Bo's first wish had gone, with no mark on his list, and his run took Sink while Oven was free. Editing a job warns of holds, and removing a housemate asks.
2. **Should moving a wish also move it past drafted ones, which its owner can't see?** Cy's list was Tiles, Fridge, Oven, and Ann picked Fridge. Cy moved Tiles down one and back up, so the tab was as before. In the next cleanup the list came back as Fridge, Tiles, Oven.
3. **Should the offer form name the jobs that Suggest chose?** Ann and Bo listed jobs with the twelve common names and lengths, longest first, and always picked the shortest. On a phone of 390 by 800, Suggest ticked "Vacuum the sofa" below the part of the list that shows. The form gave new totals with no tick in sight, and "Send the offer" sent it without naming the job.
4. **Should a stranger be able to slow every household's saves?** Two new accounts drafted 100 jobs and made 199 trades of the same 99, which took a script about a second. An offer that listed the other job 500,000 times was then refused, but only after 3 seconds in which nothing else could be saved. Twenty at once kept that up for 30 seconds, and a pick in another household took 2.6 seconds. The page can't send such an offer.
5. **Is "Bathtub" the same name as "Bath tub"?** NOTES.md and the form that edits a job say that spacing makes no difference. But that rename put Bo's wish on hold, and one room can list both. A test expects the latter, so it may be the words that should change. "Işık" and "IŞIK" can both be listed too, while two names that differ only in an English or a Scottish flag can't.
