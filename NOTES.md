# Notes

## Open questions
- Should last time's list outlive the earlier cleanup for someone who hasn't yet asked for it? For now it doesn't, since deleting a cleanup promises that its lists go for everyone.
- Should a wish from before there were holds be able to go on hold once it comes back? For now it can't, since nothing says what its owner saw. It could go by the job as it was when the earlier draft finished.

## Rules that always hold
Anyone can create an account. Whoever starts a cleanup is its *organizer*, and its *housemates* are the organizer and those who have joined it. Nobody is in charge of the whole site.

### The draft
- A job is drafted only once.
- Each pick goes to whoever has the fewest minutes so far. Of those who tie, it goes to the earliest in the order.
- The jobs, their lengths, the housemates and their order can't change while the draft is open, or after its first pick.
- A pick is final.
- You make your own picks. Only the organizer can pick for you, and only by a run. They may run anyone's turn, with no wait or consent, and the replay names who ran it.
- A run takes the highest-ranked free job on the list of whoever has the turn, skipping any wish that's on hold, and records how it was chosen.
- A wish is for the job as its owner saw it. It's *on hold* while the job has another name (beyond case and extra spaces), another room, or more minutes than it had then. Moving it doesn't lift the hold.
- Wishes saved before there were holds aside, a pick is called someone's wish only if they asked for that job, by that name, in that room, and at that length or longer.
- With no usable wish, a run takes the longest free job that leaves them at or under an *even share*, which is all the jobs' minutes divided by the number of housemates, unrounded. If there's none, it takes the shortest. Ties go to the first listed. This looks at every free job, whether or not a wish for it is on hold.
- A run that takes no wish puts you over an even share only if every free job would.
- Moving or removing one wish keeps the others in their order, and no job is on a list twice.
- The picks leave nobody ahead of a housemate by more than the longest job. Trades may go beyond that.

### Last time's list
- Nobody else can learn anything of last time's list from a new cleanup in which its owner hasn't asked for it.
- Bringing it back adds only jobs that were on it, in their old order. It never removes, moves or changes a wish that's already there, and lists no job twice.
- Nothing done in the new cleanup changes the finished one, or its lists.

### Trades
- After the draft, every job is on exactly one checklist, which is its *holder's*. It changes hands only while unticked, and only by a trade whose exact jobs both people agreed to.
- Accepting an offer moves all of its jobs at once. They can be traded again.
- An offer lapses for good when any of its jobs is ticked off or changes hands. One that has ended can't be answered, even if the same trade has been offered again.
- No offer or trade changes a pick, or shows anything of a wish list.

### Names
- A name never changes how the words and figures beside it read.

### Who may see what
- Nobody else can read your wish list, not even the organizer. But each run shows everyone what it took, so many runs can show a whole list.
- Nobody else can tell whether you wished for a job, or whether a wish is on hold, except from what a run takes.
- Everyone sees who has a list. That's the one exception: it gives the wish away whenever there's only one job to wish for.
- Nobody but its two people, not even the organizer, can tell that an offer was made, unless it's accepted. Every housemate sees every trade.
- Only its housemates can see a cleanup. Someone who has its invitation link sees its name, its day, its organizer, and how many jobs and housemates it has.
- Only the organizer is shown the invitation link.
- Nobody sees another person's email address.

### Who may do what
- Only the organizer can change the jobs, the order, the name or the day, open the draft, replace the link, remove a housemate, hand over the role, or delete the cleanup.
- The organizer is always one of the housemates, and nobody is in the order twice.
- An organizer who's leaving hands over the role first, since nobody else can run a turn.
- Nobody leaves a draft that has opened, and any of its housemates can plan another from it once it has finished.
- Nobody is in the order unless they started the cleanup, joined it by its link, or were in the finished one that it was planned from.
- Removing a housemate replaces the link, so that they can't come back by it.
- Until the draft opens, the organizer can replace the link whenever they like, after confirming. The old one stops working, and nobody is removed.
- One account can start up to 200 cleanups. Each counts against whoever started it until it's deleted, even if they hand it over. Those that were saved without a starter don't count.
- Only you can change your wish list, and you lose it if you leave or are removed.
- A job is ticked or unticked only by its holder, or by the organizer, and only once the draft has finished.
- Only its recipient can accept or decline an offer, and only its sender can withdraw it. The organizer has no extra power here.

## Other rules
- A draft needs two housemates and one job. It finishes when the last job is taken.
- A cleanup has up to 12 housemates and 100 jobs, and a job takes 1 to 600 minutes. Two jobs in one room can't have the same name, whatever its case or extra spaces. Other spaces count, so "Bathtub" isn't "Bath tub".
- Characters that don't show, such as a zero-width space, don't make the name of a job, a cleanup or a person non-empty or different. A name is saved as it was typed, and one that's already saved can be kept through other edits.
- Unicode's invisible direction controls have no effect wherever the name of a job, a cleanup or a person is shown, even a saved one, outside a box for typing it. A Hebrew or Arabic name reads in its own direction, which is that of its first letter.
- If a job, or a cleanup's name or day, is changed elsewhere while its form is open, the form says what's now saved.
- A half-typed job stays in its form during a visit to the wish list tab, unless the page is reloaded there.
- People join by the link, at the end of the order, and can leave, until the draft opens. Until the first pick, the organizer can go back to planning.
- A wish list can rank any of the jobs, and can be changed until the draft finishes. A wish that's moved in front of one that has since left the list goes last, and one that has itself left can't be moved.
- Its owner sees a wish that's on hold in its place, marked, with what the job was. They can remove it or press Keep, which makes it a wish for the job as it now is.
- Wish and Keep are refused if the job has changed in any way since that screen was drawn.
- A wish that was saved before there were holds is never on hold, whatever happens to its job, since nothing says what its owner saw. Taking it off and wishing again makes it an ordinary wish.
- Someone still shows as having a list when all of its jobs have been taken or removed, since the organizer could otherwise sound it out by removing jobs.
- A pick, a run or the opening of a draft is refused if the jobs, the order or the picks have changed since that screen was drawn.
- The replay says whether a run took a wish, the longest job within an even share, or the shortest left. A pick from before runs went by an even share keeps its explanation. Every run that took a wish took "the top usable wish on their list", so it never says whether one was on hold.
- The bars give an even share to the nearest minute, though a run doesn't round it.
- Two housemates may have the same name. Wherever a cleanup names housemates whose names differ at most in case or extra spaces, it adds their places in the order: "Sam (2)" and "Sam (3)". An invitation leaves the place out for someone who hasn't joined, since it would tell them a housemate's name. Nobody can change their name.
- Someone whose own name is "Sam (2)" is shown as that, even if it matches what's shown for one of two Sams.
- The organizer can delete a cleanup at any stage, for everyone.
- A cleanup's day is only a reminder. Nothing closes when it has passed.
- Whoever plans a cleanup from a finished one organizes it. It has the same jobs and housemates, with whoever was first now last, and no offers or trades. It starts with no wish lists.
- Each person can sort the free jobs as listed, by room (in the order that the job form offers rooms) or by length (shortest first). Ties stay as listed. The choice is kept in their page's address, and covers both the draft and the wish list tab.
- Every screen stays readable from 320 pixels up, with any name that's allowed. A long name wraps, and the narrowest phones leave out the rooms' icons and the draft order's initials to make room.
- On a phone, the draft's totals come before the free jobs.

### Bringing lists along
- In a cleanup that was planned from a finished one, last time's list comes back only when its owner presses the button for it, at the top of their wish list tab there. Until then it counts for nothing, in a run or in the next cleanup. Beside the button, the page says who organizes this cleanup, that they can run the list, and that everyone sees what a run takes.
- Until the draft finishes, someone who had a list last time is offered the button whenever they have none here, or the old one has a job that's still listed and isn't on theirs, even a drafted one. Pressing it adds those jobs after the wishes that they have, so a second press adds nothing.
- Last time's list is theirs as it stood when that draft finished, drafted jobs included. A removed job drops out, and a new one isn't added. Each wish still goes by the job as they saw it when they made it, so it may come back on hold.
- Once they've pressed it, they show as having a list, even if all of its jobs have been removed.
- Once it's back, it's an ordinary list, and stays if the earlier cleanup is deleted. If that's deleted first, nothing comes back.
- Only the cleanup that this one was planned from counts, even if it finished before lists could come back. One that was planned before then gets no lists.
- Someone who leaves and joins again has to ask for it again.

### Offers and trades
- Once the draft has finished, even if that was before there were trades, any housemate can offer another any of their own unticked jobs for any of the other's. One side may be empty, but not both. The recipient confirms before accepting.
- An offer's card and its confirmation give each job's minutes. Until a job is chosen, the form gives the two totals and asks for one.
- Both see each one's total now and after the trade, ticked jobs included. An offer stays open if other trades change those totals.
- You can have one open offer to each housemate, who can also have one to you. A job may be in several offers.
- If a job is ticked off or traded while it's chosen in the form, it stays there, marked, and the offer can't be sent until it's taken out.
- Suggest fills in the trade that leaves the two totals closest, out of one job for one, or one for nothing either way. Ties go to fewer jobs, then the sender's first-listed job, then the other's, going by the plan's list. If none narrows the gap, it says so and leaves the form as it was.
- An offer that's waiting for you shows above the checklists, and marks that cleanup on your home screen. Offers are left off a printout.
- A sender sees that theirs was declined or lapsed, until they dismiss it or make that person another. For its recipient, an offer that has ended just goes.
- The checklists, their totals and "min to go" follow each job's holder. A job that isn't with its drafter says who drafted it, and comes after those that its holder drafted.
- The replay shows the draft as it happened, and then each trade in order: who, what, when and the new totals.
- A cleanup can have 200 trades. Then open offers lapse, and new ones are refused.
