# The Chore Draft

This is a web app in which a household divides a big cleanup by taking turns picking jobs. Whoever has the fewest minutes so far picks next, and the organizer can *run* a private wish list for anyone who is away. When the last job is taken, the draft becomes everyone's checklist, with a replay of how each job was chosen. Housemates can then trade jobs, or plan the next cleanup and bring their wish lists back.

## Try it
Start the server from this folder, and leave it running. It saves in data/, and prints each mail instead of sending it.

    stet run

1. Open http://127.0.0.1:8080 and press **Create an account**. Enter `ann@example.com`, the name `Ann` and the password `a tidy house`, and press **Join**. The terminal prints a mail called "Your code to join". Enter its code, and press **Join** again.
2. Under "Start a cleanup", enter the name `Spring clean` and press **Start planning**. Under "Common jobs", press **Scrub the oven**, **Clear out the fridge** and **Wipe the cupboards**. Then press **Copy**, beside the invitation link.
3. Open that link in a private window, so that Ann stays signed in. Create an account for `bo@example.com` and `Bo` in the same way, with the new code from the terminal, and press **Count me in**.
4. As Bo, go to **My wish list** and press **Wish** beside "Wipe the cupboards".
5. As Ann, press **Open the draft** and **Open it**. She's first, so press **Pick** on "Scrub the oven", and **Take it**.
6. It's Bo's pick, but suppose that he's out. As Ann, press **Run Bo's wish list** and **Make the pick**, which gives him the cupboards.
7. Bo has 25 minutes to Ann's 60, so it's still his pick. As Bo, go to **Draft**, press **Pick** on "Clear out the fridge", and **Take it**.

Both windows now show the checklists, with 60 minutes each, and **Replay** shows that the second pick was made by wish list.

## Limits
- An account can start 200 cleanups, and deleting one makes room for another. A cleanup can have 12 housemates, 100 jobs and 200 trades, after which its open offers lapse. You can have one open offer to each housemate, and nobody is mailed about it.
- The organizer may run anyone's turn, with no wait or consent. Nobody else can, so an organizer who's leaving has to hand over the role first.
- Each run shows everyone what it took, so many runs can show a whole wish list. Any housemate can do that to last time's list in a cleanup that they plan for the purpose, if its owner brings it back there, and the organizer can change after that. Everyone also sees who has a list, which gives the wish away when there's only one job to wish for.
- A run skips a wish whose job has since been given another name, another room or more minutes, until its owner keeps it. A wish that was saved before there were such *holds* is never skipped for that. Removing a job takes one press, and loses its wishes even if it's listed again.
- Last time's list counts for nothing until its owner presses the button for it, and is lost if the earlier cleanup is deleted first. Someone who misses a whole cleanup has no old list in the one after.
- Wishes for drafted jobs are hidden, but stay on the list. So a list that looks empty may not be, and moving a wish can leave it behind a hidden one, which changes the order that's brought back next time.
- Nobody leaves a draft that has opened. Any housemate can plan another from a finished one and open it at once, and the others can then neither leave it nor delete it.
- Trades can leave someone ahead by more than the longest job. A trade's confirmation gives the totals as they were when it opened, and on a phone Suggest can tick a job that's out of sight.
- Case, extra spaces and characters that don't show make no difference to a name, but "Bathtub" isn't "Bath tub", and "Işık" isn't "IŞIK". Two housemates called Sam are shown with their places in the order, as "Sam (2)" and "Sam (3)", which someone's own name could match. Direction controls still act in a box for typing a name, and in a notice that quotes your own unsaved typing.
- Anyone with two accounts can craft an offer that holds up every household's saves for about 3 seconds, again and again.

## What's proved
These hold for every mutation, even one that's added later. All but the last follow from rules that are also checked on every save.
- A job is drafted only once, and a pick never changes. Each goes to whoever has the fewest minutes, and a tie to the earliest in the order. Only the organizer picks for someone else.
- Only the organizer changes the plan, though others can join it and leave it, and an open draft keeps its jobs and its order. Nobody puts anyone else in the order, except from a finished draft that they shared. Starting a cleanup never takes anyone past their limit.
- Only its owner changes a wish list, except that it's deleted when they're removed or the cleanup is.
- Each job of a finished draft was picked once, and a housemate holds it. Only they or the organizer tick it off. It changes hands only while unticked, by an open offer that its recipient accepts, and an offer lapses for good when one of its jobs is ticked off or traded.
- A run takes the top free wish that isn't on hold, or else goes by an even share, as NOTES.md says. No job comes to be on a list twice, and no save touches two cleanups.

These hold of particular calls.
- A pick, a run, an opening or a wish is accepted just when the rules allow it, and the draft or the job is still as the screen showed it. Moving or removing a wish keeps the others in their order. Bringing back last time's list only adds its missing jobs, after the wishes that are there.
- An offer is made or answered just when the rules allow, and accepting it moves its jobs and no others.
- A board is sent only to its housemates, with the saved picks and the true turn, and with the invitation link only for the organizer. Only the current link lets someone join.
- No call's reply or refusal tells anyone what's on another's wish list, or of an offer between two others, beyond what a run takes, who has a list and the trades that are made. Last time's list affects a new cleanup only once its owner has called for it. These proofs leave out the five calls for accounts and passwords, and say nothing of how long a call takes.
- Suggest finds the trade of one job for one, or one for nothing, that leaves two totals closest. The proof trusts Suggest's own sum for the gap that's left.

The proofs take the word of Stet's store for what it saves and for its ids, and of its sign-in for who is calling. They say nothing of a call that panics, and apart from Suggest they end at what the server sends.

Three rules are instead checked on every call: nobody sets someone else's name, no new name looks blank, and a link that's replaced differs from the old one.

## What's only tested
- Apart from Suggest, what the page shows and sends is only tested, including that it asks for last time's list only when the button is pressed. Its layout is tested in Chromium alone, from 320 pixels up.
- Whether two names read alike is only tested, and holds rely on it. So is making a name safe to show.
- The code and its claims share the functions that give a job's holder and an offer's status. It's only tested that a job starts with its drafter, that the 200th trade lapses every offer, and that an open offer can always be accepted. The same goes for Suggest's sum, its ties and the jobs that it's given.
- It's only tested that the other fair calls succeed, and change the right cleanup. So are the limits on housemates and jobs, that a stranger can't tell whether a cleanup exists, and that nobody is sent another's email address.
- Accounts, lost replies, crashes and people acting at once are tested in simulation. Wishes and picks from earlier releases are tested without opening an old release's files. test/full_house.mjs runs the largest draft on the built server, against a plain model.

## Working on it
A change has to pass `stet prove --thorough` and `stet test --thorough --scripts`, which needs Node 22.15 or later, and Chromium. NOTES.md has the rules, and AGENTS.md says how to keep them.

Start reading at src/draft.stet, which is the draft itself. The rules on every save are in src/rules/, src/access.stet says who may see and do what, and src/secrecy.stet has the proofs of privacy. The page is in site/, and share/ has what both sides use.

The page uses Stet's look, icons, avatar, data_table, sortable, dialog, menus, tabs and toasts. The checklists, the replay's steps and the free jobs aren't in a data_table, since they're things to press, with no columns. The offer form has checkboxes in place of MultiSelect, so that both people's jobs are in sight. The bars are plain markup, since Stet has no charts. The form for a new job leaves out drafts.Autosave, which would put up a notice at every return from the wish list tab.

## Putting it online
Stet's pages are experimental, and `stet doc KNOWN.pages` lists their known bugs.

For a hosting service, run `stet release --verify --target x86_64-linux-gnu` and then `stet deploy docker`, which adds a Dockerfile and out/backup. Ship everything in out/, and give it these settings. `stet doc DEPLOY BACKUPS` has the rest.
- HOST=0.0.0.0 serves other machines, and PORT is 8080 by default. HOSTS lists the names that people call it by, separated by commas, such as notes.example.com or a router's nas.lan or nas.fritz.box. The server refuses any other, apart from an address or a local name such as localhost.
- STET_BEHIND_PROXY=https says that a proxy in front of it handles TLS. With no proxy, as on a local network, set it to `none`. Passwords and cookies then travel unencrypted.
- DATA is the folder that it saves in, which has to be on a disk that lasts. After the first start, set DATA_THERE=1, so that it won't start empty if that disk is missing. Back it up with `out/backup --from FOLDER --to NEW_FOLDER`, and never with cp.
- SMTP is the mail relay's HOST:PORT, and SMTP_LOGIN is user:password@HOST if it needs a login. MAIL_FROM is the sender's address, and SITE_URL is where a mail's links lead. The server starts without these, but nobody can then create an account. SMTP=log prints each mail instead, so whoever reads the log could reset anyone's password.

The saved data isn't encrypted, so whoever runs the server could read the wish lists and offers from its files. Its log also says who made each call.
