# The Chore Draft

A household divides a big cleanup by taking turns picking jobs. One housemate lists the jobs and sends the others a link. Whoever has the fewest minutes picks next, and a private wish list picks for anyone who is away. The finished draft becomes everyone's checklist, with a replay of how each job was chosen, and housemates can then trade jobs. The next cleanup starts from the same jobs, and each person can bring their wish list back. NOTES.md has the rules, and REVIEWS.md records what past reviews found.

    stet run     # serves it, and prints its address and the sign-up codes that it would mail
    stet test    # needs Node 22.15 or later, and Chromium
    stet prove

Start reading at src/draft.stet, which is the draft itself, and then src/offers.stet, for trades, and src/last_time.stet, for lists that come back. src/state.stet and src/rules/ hold every save to the rules, and src/access.stet says who may see and do what. The page is in site/, and share/ has what both sides use.

## Limits
- Each run shows everyone what it took, so many runs can show a whole wish list, in order. Any housemate can do that to last time's list, in a cleanup that they plan for the purpose, but only if its owner presses the button to bring it back there. The organizer can change after that press.
- Everyone sees who has a list. That gives a wish away whenever there's only one job to wish for.
- Someone whose own name is "Sam (2)" is shown as that, which could match one of two Sams. Their colors still differ.
- The organizer may run anyone's turn, with no wait or consent. The replay names who ran it.
- Only the organizer can run a turn, so one who's leaving has to hand over the role first.
- Nobody leaves a draft that has opened. Once it has finished, any of its housemates can plan another from it, with all of them in it. If they open that at once, the others can neither leave it nor delete it, and it stays on their home screens.
- An account can start 200 cleanups. Deleting one makes room for another.
- A cleanup can have 200 trades, and you can have one open offer to each housemate.
- Trades can leave someone ahead by more than the longest job. Suggest tries only one job for one, or one for nothing, between two people.
- On a phone, Suggest can tick a job that's scrolled out of sight, and the form doesn't name it. The offer's card does, once it's sent.
- A trade's confirmation gives the totals as they were when it opened. Another trade can change them before you answer.
- Anyone with two accounts can craft an offer that holds up every household's saves for about 3 seconds before it's refused, and can do so again and again.
- Removing a job takes one press, with no question. Its wishes are lost, even if it's listed again.
- Nobody is mailed about an offer. They see it when they next open the app.
- A wish is put on hold if its job gets another name, another room or more minutes. One that was saved before there were holds stays in force, whatever happens to its job, and still does if it comes back in the next cleanup.
- Last time's list comes back only when its owner presses the button for it, and only while the earlier cleanup exists. Runs ignore it until then. Someone who misses a whole cleanup without pressing it has no old list in the one after.
- The wish list tab hides wishes for drafted jobs, but they're still on the list. So someone who takes off every wish that shows may still have a list, and pressing the button may add nothing that shows. Moving a wish down and back up can leave it behind a hidden one, which changes the order that comes back next time.
- Case and extra spaces make no difference to a name, but other spaces do, so "Bathtub" isn't "Bath tub", and that rename puts wishes on hold. "Işık" and "IŞIK" count as different too, while names that differ only in an English or a Scottish flag count as the same.
- A name's direction controls still act in a box for typing it, and in a notice that quotes your own unsaved typing.

## What's proved
### Of every save
These are proved for every mutation, even one that's added later, and checked again on every save.
- A job is drafted only once, and a pick never changes while its cleanup exists.
- Each pick goes to whoever has the fewest minutes, and a tie to the earliest in the order.
- In every saved cleanup, the picks leave nobody ahead of a housemate by more than its longest job. A new release also checks that of the cleanups that it finds, and doesn't start if one breaks it.
- An open draft keeps its jobs and its order, and can't be closed after its first pick.
- A pick in person is made by whoever gets the job, and any other pick by the organizer.
- Only the organizer changes the plan, though others can join it and leave it.
- Nobody can put anyone else in the order, except by starting a cleanup with housemates from a finished draft of their own.
- A new cleanup counts against whoever started it, for as long as it exists, and never takes them past 200.
- Only its owner changes a wish list. It's deleted when they leave or are removed, or with the cleanup. No other change to that cleanup touches it, not even their own pick.
- Once a draft has finished, its wish lists never change, until they're deleted with it.
- A cleanup can only be planned from a finished draft that its starter was in, and which one never changes.
- Only whoever holds a job, or the organizer, ticks or unticks it, and only after the draft.
- A new offer is made by its sender, after the draft, to another housemate, of unticked jobs that those two hold. Its jobs never change. Only its recipient accepts or declines it, and only its sender withdraws or dismisses it. It's deleted with its cleanup.
- A trade has exactly the jobs of an open offer, and is made by that offer's recipient. It never changes afterwards. A cleanup starts with none, and has at most 200.

These two follow from those rules, as src/trade_proofs.stet proves.
- A job changes hands only while it's unticked, and only if both people agree: one has an open offer that moves it that way, and the other accepts.
- An offer lapses when one of its jobs is ticked off or changes hands, and no later change to the cleanup reopens it.

These are also proved for every mutation, but a save doesn't check them in full, since it opens nobody's wish list.
- A run records the top free job on the saved list of whoever has the turn, skipping wishes that are on hold. Failing that, it records the longest free job that leaves them at or under an even share, or else the shortest, and the first listed if several tie. It says which of the three it was.
- A pick is called a wish only if its owner's list asked for that job, by that name, in that room, and at that length or longer, or has a wish for it from before there were holds.
- A new wish records its job as it's listed then, unless it's an exact copy from last time's list, for a job that wasn't on this one.
- A run that takes no wish puts someone over an even share only if every free job would.
- No job comes to be on a wish list twice.
- Nothing done in a new cleanup changes the one that it was planned from. What's proved of that is that no save touches two cleanups, counting their lists and offers. It isn't proved of every call that it changes the right one: renaming, deleting, handing over and ticking off have no such claim.

It's also proved that each job of a finished draft was picked exactly once, and that a housemate holds it. A new release checks that of the cleanups that it finds. That the page puts a job on its holder's checklist is only tested.

### Of particular calls
- A pick, a run or an opening says what jobs, order and number of picks its sender saw, and is refused unless the draft is still like that. If it is:
  - A pick is accepted just when the draft is under way, it's your turn and the job is free, and it saves that job.
  - A run is accepted just when the draft is under way and you're the organizer.
  - A draft that's being planned opens just when you're the organizer, and it has two housemates and a job.
- Wish and Keep are accepted just when you're a housemate, the draft hasn't finished, and the job is exactly as you saw it. They record that job, in its place if it was on your list and otherwise last, and change no other wish.
- Moving or removing a wish puts it where you asked, and keeps the others in their order. It never adds a wish or changes what one asked for, so it can't lift a hold.
- A call to bring back last time's list is accepted just when you're a housemate, the draft hasn't finished, and you had a list in the cleanup that this one was planned from. The page is told to offer the button just when it would be, and you either have no list here or lack a job of the old one that's still listed.
- Bringing it back keeps the wishes that you have, exactly as they are. It adds your old wishes for the other jobs that are still listed, each as it was, after those and in their old order, and adds no job twice. If an old list had a job twice, which no call can save, the order of what's added is only tested.
- An offer is made just when its trade could be made now, and you have no open offer to that housemate. It's then open, with the jobs that you gave.
- Accepting works just when you're the recipient, that very offer is open, and its trade could still be made. It moves all of the offer's jobs and no others, and changes no pick, tick or wish list.
- Declining works just when you're the recipient and that very offer is open, and withdrawing just when you're its sender. Dismissing works just when it's yours, and was declined or has lapsed. Like making one, these change nothing but that offer.
- You're sent just the open offers to you, and your own that are open, declined or lapsed.
- Suggest finds the trade of one job for one, or one for nothing, that leaves the smallest gap, and finds none just when none narrows it. The proof trusts Suggest's own sum for the gap that its trade leaves. That sum, which jobs and totals it's given, and how it settles ties are only tested.
- A housemate is sent the list that they saved. Wishes for jobs that have been removed drop out.
- A board is sent to its housemates and nobody else. It has the saved jobs, order, picks, trades and ticks, each job's holder and the true turn, and has the invitation link only for the organizer. A housemate's name there is followed by their place just when another's reads alike. How the name itself is made safe to show is only tested.
- The home screen is sent just the cleanups that you're in, with their true turns and counts, and whether an offer is open to you.
- Only a cleanup's current link shows its invitation, or lets someone join.
- Replacing the link is accepted just when you're the organizer and the draft isn't open. It changes nothing else about the cleanup, and no wish list.

### That wish lists and offers are private
src/secrecy.stet compares each call on two servers that differ only in two secrets. One is what's on one person's lists, including which wishes are on hold. The other is what offers, if any, one person has made to another. The five calls for accounts and passwords are left out. A new call has to be added by hand, and test/secrecy_lists_every_call.sh fails until it is.
- Every query and mutation gives anyone who isn't in on a secret the same reply or refusal on both, at any stage of a draft. So the two people in an offer learn nothing of anyone else's list by it.
- Every mutation saves the same on both, even if the lists' owner makes it, except that a run records the job that the list chose, and how.
- In a cleanup where the owner hasn't called for last time's list, no call makes their list depend on what's on the old one, and a run there does the same on both. It's only tested that the page makes that call just when the button is pressed, and that they don't show as having a list before that.
- The owner's own move or removal of a wish can't be compared in that way. It's proved to change nothing but that list.
- Nor can the two people's own calls about their offer. Making, declining, withdrawing and dismissing are proved to change nothing but that offer, and accepting is meant to show.
- The compiler also checks that only two functions can open a list: one for its owner, and one for the organizer's run. That alone wouldn't stop code from comparing a list with a guess.

These proofs don't hide what a run takes, or who has a list. Both can give wishes away, as Limits says. Nothing is proved about how long a call takes.

### Where the proofs stop
- They take the word of Stet's store for what it saves, and of its sign-in for who is calling. That two jobs never share an id, so that a finished draft has given out every one, rests on the store's ids.
- Whether two names read alike is only tested, and holds and the places after names rely on it.
- The code and its claims share the functions that give a job's holder and an offer's status. A holder is proved to follow each new trade. It's only tested that it starts as the drafter, that the 200th trade lapses every offer, and that an open offer can always be accepted.
- They say nothing of a call that panics. Apart from Suggest, they end at what the server sends, before the page draws it.

## What's checked on every call
- Replacing the link, or removing a housemate, gives a different link. That's proved, but only because the code compares the new link with the old, and would panic if they matched. That a link can't be guessed, and never comes up again, rests on the store's ids.
- Nobody sets someone else's name.
- No job, cleanup or person is given a new name in which nothing shows.

## What's only tested
- That the other fair calls succeed, and that refusals are in plain words.
- The limits of 12 housemates and 100 jobs, and that no job is listed twice in a room.
- Which characters don't show, and that case, extra spaces and those characters don't make a name different.
- That a name turns nothing round, and that the longest names fit from 320 pixels up. Both tests follow src/tour.tests through the screens. The first checks the text that the browser is given, and measures the order of just one line. The second runs in Chromium, without a touch screen's larger controls.
- That wishes, job names and picks' explanations from earlier releases still work. Those tests call the functions, and don't open an old release's files.
- That a stranger can't tell whether a cleanup exists, and that nobody is sent another's email address.
- That the whole server, with its sign-in, gives away nothing of a wish list before, during or after a draft, or once it has come back. That comparison doesn't reach the last step of a password reset, which reads no list.
- That it gives the organizer no sign of an offer between two others, whether that's open, declined, lapsed or withdrawn. That comparison leaves out the same step, and five calls that a finished draft refuses.
- Accounts, old screens, lost replies, crashes and restarts.
- People acting at once. Ten races are each run in every order in which their calls could start, with a sample of about ten schedules for each order.
- The page, including its totals, bars, checklists, offers, sorting and replay, the replay's words for a run, its marks on wishes that are on hold, that it keeps a half-typed job, and that a pick, a wish or an answer to an offer is sent with what was shown.
- The largest draft and 200 trades after it, which test/full_house.mjs runs on the built server and compares with a plain model, that one account can have 200 of that size, and that its lists come back.

## Stet's parts
The page uses the starter's look, icons, avatar, data_table, sortable, dialog, menus, tabs and toasts. The checklists and the replay's steps aren't in a data_table, since they're things to press in a fixed order. Nor are the free jobs, which are tiles with three orders and no columns. The offer form has checkboxes in place of combobox's MultiSelect, so that both people's jobs and their lengths are in sight without typing. Stet has no part for charts, so the bars are plain markup. The form for a new job doesn't use drafts.Autosave, which would put up a notice at every return from the wish list tab.

## Putting it online
Stet's pages are experimental, and `stet doc KNOWN.pages` lists their known bugs.

For a hosting service, run `stet release --verify --target x86_64-linux-gnu` and then `stet deploy docker`, which adds a Dockerfile and out/backup. Ship everything in out/, and give it these settings. `stet doc DEPLOY BACKUPS` has the rest.
- HOST=0.0.0.0 serves other machines, and PORT is 8080 by default. HOSTS lists the names that people call it by, separated by commas, such as notes.example.com or a router's nas.lan or nas.fritz.box. The server refuses any other, apart from an address or a local name such as localhost.
- STET_BEHIND_PROXY=https says that a proxy in front of it handles TLS. With no proxy, as on a local network, set it to `none`. Passwords and cookies then travel unencrypted.
- DATA is the folder that it saves in, which has to be on a disk that lasts. After the first start, set DATA_THERE=1, so that it won't start empty if that disk is missing. Back it up with `out/backup --from FOLDER --to NEW_FOLDER`, and never with cp.
- SMTP is the mail relay's HOST:PORT, and SMTP_LOGIN is user:password@HOST if it needs a login. MAIL_FROM is the sender's address, and SITE_URL is where a mail's links lead. The server starts without these, but nobody can then create an account. SMTP=log prints each mail instead, so whoever reads the log could reset anyone's password.

The saved data isn't encrypted, so whoever runs the server could read the wish lists and offers from its files. Its log also says who made each call.
