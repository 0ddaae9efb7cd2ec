# Permission to Dig

This app helps a water crew find a leak before they cut the road. The crew clamps two listeners on a pipe, and types in how much later the hiss reached one of them. Each such *reading* gives a range along the pipe. A supervisor can approve a dig once readings from two placements share a short enough stretch, and the dig goes on hold if later changes stop allowing it. NOTES.md has the rules, and AGENTS.md is a programmer's guide to the code.

## Try it
You need Stet, and Node 22.15 or later. Run this in the project's folder:

    ADMIN_NAME=Sue ADMIN_EMAIL=sue@example.com ADMIN_PASSWORD=listen-then-dig stet run --watch

1. Open http://127.0.0.1:8081, and sign in as sue@example.com with the password `listen-then-dig`.
2. Press "Open a leak", and name any street, pipe and zero point. Enter a pipe length of 120, a sound speed of 1000, a margin of 2 and a length limit of 3, and press "Open leak".
3. Record a reading with listener A at 10 and B at 90, heard later at B by 16.46. Its range is 39.77–43.77 m, and the leak "Needs a second placement".
4. Record another with A at 20 and B at 60, heard later at A by 6.54. The two share 41.27–43.77 m, so the leak is ready for approval.
5. Press "Record a tap test", which is an optional check of the sound speed. Enter A at 10 and B at 90, heard later at B by 80, and record it. It fits.
6. Press "Approve dig", and then "Approve". The screen says "Cut between the marks: 41.20–43.80 m (2.60 m)".
7. Press "Record what you found", choose "The leak", enter 42.5 and save. The leak leaves the board, and Closed lists it at 42.50 m, with 2 readings and no dry holes.

You can then invite a crew from People. Until mail is set up, each invitation is printed in the terminal.

## What's proved
`stet prove` proves these of the server, for every call that doesn't panic. It takes Stet's store and sign-in on trust.
- A reading's range has every place where a leak would give its delay, to within the margin, even if parts of the pipe have their own speeds.
- An open leak with no dig can be approved just when its current readings include two placements and all share a stretch that's within the limit, and every current tap test fits. The approval has to be a supervisor's, and name the leak's latest revision.
- A crew is cleared only while the readings, the tests and the limit allow the approved stretch. After a hold, only a supervisor's decision clears them again.
- Only a cleared leak is sent marks, which take in the approved stretch and are never farther apart than the limit. If each current reading is good to within the margin, the leak is between them.
- A leak that's ready is sent a warning if its stretch reaches the pipe's end or overlaps a dry hole, or if a current reading is from before a find.
- A valid reading, tap test or finding is saved as it was sent. No reading or test is edited or deleted, and each change to a leak is added to its history in its maker's name.
- Only a supervisor changes a pipe or its settings, sets anything aside, withdraws a dig, or closes a leak that hasn't been found.
- The board is sent every open leak, and every request to join without an invitation is refused.

## What's only tested
`stet test` covers the rest, and needs Chromium.
- The page draws what it's sent, and warns and stops saying to cut when it loses touch with the server.
- The revision that a decision names is one that the supervisor has seen, so someone else's change stops it once.
- Visitors see no leak, the crew sees no email addresses, and accounts get the right roles. That an open invitation's sender is still a supervisor is also checked on every write.
- Edits of a pipe or its settings are saved as typed, a tap test gives the right speed, and the closed list and the wording are right.
- No request panics, and nothing is lost or saved twice when people act at once, a reply is lost or the server crashes.

## Putting it online
Run `stet release --verify --target x86_64-linux-gnu` and then `stet deploy docker`. Ship everything in out/, with these settings. `stet doc DEPLOY BACKUPS` has the rest.
- Set HOST=0.0.0.0, and list the server's names in HOSTS, with commas between them. PORT is 8080 by default.
- Set STET_BEHIND_PROXY=https if a proxy handles TLS. With `none`, passwords and cookies travel unencrypted.
- DATA is the folder that it saves in, on a disk that lasts. After the first start, set DATA_THERE=1, so that it won't start empty if that disk is missing. Back it up with `out/backup --from FOLDER --to NEW_FOLDER`, and never with cp.
- ADMIN_NAME, ADMIN_EMAIL and ADMIN_PASSWORD add the first supervisor, or another if none can sign in. Use your own address, since its mail can reset the password.
- SMTP is the mail relay's HOST:PORT, and SMTP_LOGIN is user:password@HOST if it needs one. MAIL_FROM is the sender, and SITE_URL is where a mail's links lead.

Back up before each upgrade, since an older release may refuse to start on data that a newer one has saved (`stet doc STORE-MIGRATIONS`, Going back).

## Limits
- The app assumes that there's one leak, on this pipe. It can't tell whether an untested speed is right, whether a listener was where the crew says, or whether the hiss came from beyond the pipe's end.
- A pipe can be up to 10,000 m long, with speeds from 50 to 6,000 m/s. One of 5 m or less can't be dug, since it has no room for two placements.
- A second placement counts even if its range is nearly the whole pipe, so a dig can in effect rest on one reading.
- One reading whose range is a single point is called a disagreement.
- A tap test that doesn't fit may mean a wrong speed, or an unmarked section of another material. "Use this speed" can make it fit either way, and leave the ranges in the wrong place, so test a shorter span first.
- A test that fits only checks the total time between its own listeners. If they're at most two margins apart, it fits however short its delay is, so look at the span beside "Fits".
- A screen with no signal can go on saying to cut for about 40 seconds before it warns. Back can show a screen from up to five minutes ago, even after a hold has been seen, until the server answers or the warning shows.
- A find that's reopened and then closed by hand is listed as "Not found".
- An invitation from before the app saved senders doesn't end when its sender leaves, so look for those in People.
- The proofs about changes don't cover what an earlier release saved. A new release only checks that those leaks' sections are on their pipes, and that their histories agree on which are closed.
- Stet's pages are experimental, and `stet doc KNOWN.pages` lists their known bugs.

## Stet's parts that it leaves out
A second, close-up plot takes the place of extra/zoomable, which would enlarge the labels and is hard to use in gloves. There are no tabs, so that both plots show at once. The approval question isn't `dialog.confirm`, which can't make a warning stand out. Decisions don't use `calls.deciding_on`, which lets old changes lapse.
