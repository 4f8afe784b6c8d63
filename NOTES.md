# Notes

## Open questions
The first three let an organizer wrong a housemate, so settle them before a release.
- **How much may runs give away?** The brief says that nobody else can read a wish list, and also that the organizer can run it. Each run shows everyone the top free wish, or that none is left. So an organizer who takes one long job can run a housemate's list again and again, learn all of it in order, and then delete the cleanup. For now that's allowed. Not saying whether a run took a wish or the shortest job would hide where a list ends, but not its order, and the replay would say less. Everyone also sees who has saved a list, so that the organizer knows whom to wait for.
- **Should a wish survive a change to its job?** For now it does, and its owner isn't told. So the organizer can turn "Sink, 10 min" into "Drains, 600 min", run the list of someone who wished for the sink, and have the replay call that their top wish. The wish could be dropped instead, but then mending a typo would cost someone who's away their first choice.
- **What if someone's wish list is empty or used up?** The brief doesn't say, and if they're away, the draft would wait for ever. For now, running their list gives them the shortest job that's left (the first listed, if several tie), and the replay says so. Nothing checks that they're away, so the organizer can make every pick before anyone else has looked. A run could instead have to wait a while, or need their consent.
- **What if the organizer is the one who's away?** Only the organizer can run a list, so they have to hand the role to a housemate before they go. Otherwise the draft stops at their turn.
- **Should someone who has moved out be able to drop an old cleanup?** For now nobody leaves once a draft has opened, so they still see it, and they're in any cleanup that's planned from it. They can leave that one only until it opens. So a former housemate can put up to 200 cleanups on their home screen for good. They could be allowed to hide a cleanup, and be left out of those planned from it.
- **Should the organizer be able to replace the link at any time?** For now only a removal does. Someone unwanted who leaves before they're removed can come back by it.
- **May two housemates have the same name?** For now they may, and only their colors and places in the order tell them apart. Nobody can change their name.

## Rules that always hold
Anyone can create an account. Whoever starts a cleanup is its *organizer*, and its *housemates* are the organizer and those who have joined it. Nobody is in charge of the whole site.

### The draft
- A job is drafted only once.
- Each pick goes to whoever has the fewest minutes so far. Of those who tie, it goes to the earliest in the order.
- The jobs, their lengths, the housemates and their order can't change while the draft is open, or after its first pick.
- A pick is final.
- You make your own picks. Only the organizer can pick for you, and only by running your wish list.
- A run takes the highest-ranked free job on the list of whoever has the turn, and records how it was chosen.
- Moving or removing one wish keeps the others in their order, and no job is on a list twice.
- Nobody ends up ahead of a housemate by more than the longest job.

### Who may see what
- Nobody else can read your wish list, not even the organizer, though everyone sees what each run of it chooses.
- Only its housemates can see a cleanup. Someone who has its invitation link sees its name, its day, its organizer, and how many jobs and housemates it has.
- Only the organizer is shown the invitation link.
- Nobody sees another person's email address.

### Who may do what
- Only the organizer can change the jobs, the order, the name or the day, open the draft, remove a housemate, hand over the role, or delete the cleanup.
- The organizer is always one of the housemates, and nobody is in the order twice.
- Nobody is in the order unless they started the cleanup, joined it by its link, or were in the finished one that it was planned from.
- Removing a housemate replaces the link, so that they can't come back by it.
- One account can start up to 200 cleanups. Each counts against whoever started it until it's deleted, even if they hand it over. Those that were saved without a starter don't count.
- Only you can change your wish list, and you lose it if you leave or are removed.
- A job is ticked off only by whoever drafted it, or by the organizer, and only once the draft has finished.

## Other rules
- A draft needs two housemates and one job. It finishes when the last job is taken.
- A cleanup has up to 12 housemates and 100 jobs, and a job takes 1 to 600 minutes. Two jobs in one room can't have the same name, whatever its case or spacing.
- People join by the link, at the end of the order, and can leave, until the draft opens. Until the first pick, the organizer can go back to planning.
- A wish list can rank any of the jobs, and can be changed until the draft finishes. A wish that's moved in front of one that has since left the list goes last.
- Someone still shows as having a list when all of its jobs have been taken or removed, since the organizer could otherwise sound it out by removing jobs.
- A pick, a run or the opening of a draft is refused if the jobs, the order or the picks have changed since that screen was drawn.
- The organizer can delete a cleanup at any stage, for everyone.
- A cleanup's day is only a reminder. Nothing closes when it has passed.
- Once a draft has finished, any of its housemates can plan another from it, and organizes that one. It has the same jobs and housemates, with whoever was first now last, and no wish lists.
