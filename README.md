# The Chore Draft

A household divides a big cleanup by taking turns picking jobs. One housemate lists the jobs and sends the others a link. Whoever has the fewest minutes picks next, and a private wish list picks for anyone who is away. The finished draft becomes everyone's checklist, with a replay of how each job was chosen. NOTES.md has the rules and the open questions.

    stet run     # serves it, and prints its address and the sign-up codes that it would mail
    stet test    # needs Node 22.15 or later, and Chromium
    stet prove

Start reading at src/draft.stet, which is the draft itself. src/state.stet and src/rules.stet hold every save to the rules, and src/access.stet says who may see and do what. The page is in site/, and share/ has what both sides use.

## What's proved
These are proved for every mutation, and checked again on every save.
- A job is drafted only once, and a pick never changes while its cleanup exists.
- Each pick goes to whoever has the fewest minutes, and a tie to the earliest in the order.
- An open draft keeps its jobs and its order, and can't be closed after its first pick.
- A pick in person is made by whoever gets the job, and any other pick by the organizer.
- Only the organizer changes the plan, though others can join it and leave it.
- Only its owner changes a wish list, unless it's deleted along with their place in the cleanup.
- Only whoever drafted a job, or the organizer, ticks it off, and only after the draft.

These are proved of particular functions.
- A ranking chooses its highest job that's free, or else a shortest one. That a run passes it the right person's list is only tested.
- If nobody is ahead of a housemate by more than the longest job, that's still so after a pick.
- What's in someone else's wish list makes no difference to the board or the wish list that you're sent. The compiler also checks that only two functions can open a list: one for its owner, and one for the organizer's run. A run does show the job that it chose.

The proofs take the word of Stet's store for what it saves, and say nothing of a call that panics.

## What's only tested
- That fair calls succeed, and that the rest are refused in plain words.
- That strangers and other households see nothing, and that the remaining calls give away nothing of a wish list. That comparison doesn't reach `checklist.set_done` or a password reset, neither of which reads a list.
- People acting at once, old screens, lost replies, crashes and restarts.
- The page, including its totals, bars, checklists and replay.
- The largest draft, which test/full_house.mjs runs on the built server and compares with a plain model.

## Stet's parts
The page uses the starter's look, icons, avatar, data_table, sortable, dialog, menus, tabs and toasts. The jobs in the draft room, the checklists and the replay's picks aren't in a data_table, since they're things to press in a fixed order, with no columns to sort. Stet has no part for charts, so the bars are plain markup.

## Putting it online
Stet's pages are experimental, and `stet doc KNOWN.pages` lists their known bugs.

For a hosting service, run `stet release --verify --target x86_64-linux-gnu` and then `stet deploy docker`, which adds a Dockerfile and out/backup. Ship everything in out/, and give it these settings. `stet doc DEPLOY BACKUPS` has the rest.
- HOST=0.0.0.0 serves other machines, and PORT is 8080 by default. HOSTS lists the names that people call it by, separated by commas, such as notes.example.com or a router's nas.lan or nas.fritz.box. The server refuses any other, apart from an address or a local name such as localhost.
- STET_BEHIND_PROXY=https says that a proxy in front of it handles TLS. With no proxy, as on a local network, set it to `none`. Passwords and cookies then travel unencrypted.
- DATA is the folder that it saves in, which has to be on a disk that lasts. After the first start, set DATA_THERE=1, so that it won't start empty if that disk is missing. Back it up with `out/backup --from FOLDER --to NEW_FOLDER`, and never with cp.
- SMTP is the mail relay's HOST:PORT, and SMTP_LOGIN is user:password@HOST if it needs a login. MAIL_FROM is the sender's address, and SITE_URL is where a mail's links lead. The server starts without these, but nobody can then create an account. SMTP=log prints each mail instead, so whoever reads the log could reset anyone's password.

The saved data isn't encrypted, so whoever runs the server could read the wish lists from its files.
