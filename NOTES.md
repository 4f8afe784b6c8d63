# Notes

Whoever starts a cleanup is its *organizer*, and its *housemates* are the organizer and those who have joined it. A *run* is a pick that the organizer makes for whoever has the turn. A drafted job's *holder* is whoever has it now.

## Rules that always hold

### The draft
- A job is drafted only once, and a pick is final.
- Each pick goes to whoever has the fewest minutes so far, and a tie to the earliest in the order. So the picks leave nobody ahead of a housemate by more than the longest job.
- The jobs, their lengths, the housemates and their order can't change while the draft is open, or after its first pick.
- You make your own picks. Only the organizer can pick for you, and only by a run, which records who ran it and how it chose.
- A run takes your highest-ranked wish that's free and not on hold. Failing that, it takes the longest of all the free jobs that leaves you at or under an *even share*, which is all the jobs' minutes divided by the number of housemates, unrounded. Only if every free job would put you over that does it take the shortest. Ties go to the first listed.

### Wish lists
- Only you can change your list, and you lose it if you leave or are removed. No job is on it twice, and moving or removing one wish keeps the others in their order.
- A wish is for the job as its owner saw it. It's *on hold* while the job has another name, another room or more minutes than it had then, wherever the wish is moved. So a pick is called your wish only if you asked for that job, by that name, in that room, and at that length or longer. The exception is a wish that was saved before there were holds, which is never on hold, even when it's brought back.
- Nobody else, not even the organizer, can read your list, or tell whether you wished for a job or a wish is on hold. They see only what each run takes, and whether you have a list.
- Last time's list shows nothing to anyone else in a new cleanup until its owner brings it back there. That adds only jobs that were on it, in their old order, and never removes, moves or changes a wish that's already there.
- Nothing done in a new cleanup changes the one that it was planned from, or its lists.

### Checklists and trades
- After the draft, every job is on exactly one checklist, which is its holder's. Only then can it be ticked or unticked, and only by them or the organizer.
- A job changes hands only while unticked, and only by a trade whose exact jobs both people agreed to. Those all move at once, and can be traded again.
- Only its recipient can accept or decline an offer, and only its sender can withdraw it. Nobody else, not even the organizer, can tell that it was made, unless it's accepted. Every housemate sees every trade.
- An offer lapses for good when any of its jobs is ticked off or changes hands. One that has ended can't be answered, even if the same trade has been offered again.
- No offer or trade changes a pick, or shows anything of a wish list.

### Cleanups and their people
- Anyone can create an account, and nobody is in charge of the whole site. Nobody sees another person's email address.
- Only its housemates can see a cleanup. Someone who has its invitation link sees its name, its day, its organizer, and how many jobs and housemates it has.
- Only the organizer can change the jobs, the order, the name or the day, open the draft, see or replace the link, remove a housemate, hand over the role, or delete the cleanup.
- The organizer is always one of the housemates. Nobody is in the order twice, or unless they started the cleanup, joined it by its link, or were in the finished one that it was planned from.
- Removing a housemate replaces the link, and a link that has been replaced stops working.
- One account can start up to 200 cleanups. Each counts against its starter until it's deleted, even if they hand it over. Those that were saved without a starter don't count.
- A name never changes how the words and figures beside it read.

## Other rules

### Planning and drafting
- A draft needs two housemates and one job, and a job takes 1 to 600 minutes. Two jobs in one room can't have the same name.
- Until the draft opens, people can leave, or join at the end of the order, and the organizer can replace the link, after confirming, which removes nobody. Until the first pick, the organizer can go back to planning.
- The organizer can delete a cleanup at any stage, for everyone. Its day is only a reminder, and nothing closes when that has passed.
- Whoever plans a cleanup from a finished one organizes it. It has the same jobs and housemates, with whoever was first now last, and starts with no wish lists, offers or trades.
- If a job, or a cleanup's name or day, is changed elsewhere while its form is open, the form says what's now saved. A half-typed job stays in its form during a visit to the wish list tab, unless the page is reloaded there.
- Each person can sort the free jobs as listed, by room (in the job form's order) or by length (shortest first), and ties stay as listed. The choice is kept in their page's address, and covers the wish list tab too.
- The bars give an even share to the nearest minute. On a phone, they come before the free jobs.
- The replay says whether a run took a wish, the longest job within an even share, or the shortest left. Every wish is "the top usable wish on their list", so it never gives a hold away. A pick from before runs went by an even share keeps its explanation.

### Wishing
- A list can rank any of the jobs until the draft finishes. A wish that's moved in front of one that has since left the list goes last, and one that has itself left can't be moved.
- Its owner sees a wish that's on hold in its place, marked, with what the job was. They can remove it, or press Keep to wish for the job as it now is. Wishing afresh also makes an ordinary wish of one from before there were holds.
- Someone shows as having a list even when all of its jobs have been taken or removed, and even if it was brought back with none left, since the organizer could otherwise sound it out by removing jobs.

### Last time's list
- Last time's list is someone's list in the cleanup that this one was planned from, as it stood when that draft finished, drafted jobs included. A cleanup that was planned before lists could be brought back has none.
- Until the draft finishes, its owner is offered a button for it, at the top of their wish list tab, whenever they have no list here, or the old one has a job that's still listed and isn't on theirs, even a drafted one. Beside it, the page says who organizes this cleanup, that they can run the list, and that everyone sees what a run takes.
- A press adds those jobs after the wishes that are there, so a second adds nothing. Each wish still goes by the job as they saw it when they made it, so it may be on hold.
- Once it's brought back it's an ordinary list, and stays if the earlier cleanup is deleted. Someone who leaves and joins again has to bring it back again.

### Trading
- In any finished draft, a housemate can offer another any of their own unticked jobs for any of the other's. One side may be empty, but not both, and a job may be in several offers.
- An offer's card, and the confirmation before it's accepted, give each job's minutes and both totals now and after the trade, ticked jobs included. It stays open if other trades change those totals.
- Until a job is chosen, the form gives the two totals and asks for one. A chosen job that's ticked off or traded stays there, marked, and the offer can't be sent until it's taken out.
- Suggest settles a tie by fewer jobs, then the sender's first-listed job, then the other's, going by the plan's list. If no trade narrows the gap, it says so and leaves the form as it was.
- An offer that's waiting for you shows above the checklists, though not on a printout, and marks that cleanup on your home screen. It just goes when it ends, but its sender sees that it was declined or lapsed, until they dismiss it or make you another.
- The checklists, their totals and "min to go" follow each job's holder. A job that isn't with its drafter says who drafted it, and comes after those that its holder drafted.
- After the picks, the replay shows each trade in order: who, what, when and the new totals.

### Names
- A name is saved as it was typed, and one that's already saved can be kept through other edits. Characters that don't show, such as a zero-width space, don't make one non-empty. A person's name can't be changed.
- An invitation leaves out the place after the organizer's name for someone who hasn't joined, since it would tell them what a housemate is called.
- Unicode's direction controls have no effect where a name is shown. A Hebrew or Arabic name reads in the direction of its first letter.
- Every screen stays readable from 320 pixels up, with any name that's allowed. A long name wraps, and the narrowest phones leave out the rooms' icons and the draft order's initials.
