# Permission to Dig

A leak board for water crews. A crew clamps two listeners on a pipe, and types in where they are and how much later the hiss reached one of them. The app turns each reading into a range, draws where the ranges overlap, and lets a supervisor approve a dig only when that stretch is short enough. A supervisor can mark sections that have their own sound speed, such as a plastic repair. The crew can check the speeds with a tap test, and one that doesn't fit stops the dig. A crew that's cleared is given marks to paint on the road, moved outward to the 10 cm that a measuring wheel reads. A dig goes on hold if later changes stop allowing it, and stays there until a supervisor lifts the hold. The crew records what it found. NOTES.md has the rules, and any question that's still open.

    ADMIN_NAME=Sue ADMIN_EMAIL=sue@example.com ADMIN_PASSWORD=… stet run --watch

Open http://127.0.0.1:8081, sign in as that first supervisor, and open a leak. Invite the crew from People; `stet run` prints the mail. The server starts with no settings too, but then nobody can sign in. Supervisors can demote or disable each other, which ends any invitations of theirs that haven't been accepted. An invitation that was sent before the app began saving senders has no known sender, so it stays until someone deletes it or sends it again. Look in People for any of those when a supervisor leaves. Running it this way, or its tests, needs Node 22.15 or later, and the tests need Chromium.

## What's proved
`stet prove` proves these for every input, unless the call panics. The proofs take Stet's store and sign-in on trust. Where they say "a supervisor", they mean an account that has that role, and who is given it is only tested.

Nearly all are about what the server saves and sends. A screen can be behind that, and that it draws what it's sent is only tested.

**From readings to a stretch** (share/listening.stet, share/tapping.stet, share/survey.stet, share/marks.stet, src/leak.stet and src/warnings.stet)
- A reading's center is the place from which sound, at each part's speed, would give that delay, to the nearest centimeter with halves going up. Beyond a listener, it goes by the speed just inside. With no sections, it's just where the one-speed formula puts it.
- A reading's range has every place on the pipe where a leak would give that delay, to within the margin, and no others but for half a centimeter of rounding, whatever sections lie between.
- A tap test fits just when its center is within the margin of the listener that heard first, so one that's timed that well at the right speeds always fits. The Sound speed check says whether there's a current test and whether they all fit, or else has the worst. If they fit, it has the span of a longest one. That a tie goes to the one recorded first is only tested.
- No leak is ready or cleared while a current tap test doesn't fit, or on a pipe that the page calls too short to dig.
- The readings allow a dig just when the current ones share a stretch that's within the limit, and two of them are from placements at least 5 m apart. A reading whose range is the whole pipe isn't a placement. The count of placements agrees with that verdict.
- A leak is cleared to dig just when it's open, has an approved stretch that's within today's limit, has no hold waiting to be lifted, fits its current tap tests, and its current readings still allow a dig inside that stretch.
- A leak has marks just when it's cleared, so never on hold or after its approval has ended. They're never farther apart than today's limit.
- The marks are the approved stretch's ends, moved outward to a whole 10 cm, or to the pipe's end. If that would pass the limit, neither is moved. Either way they take in the whole approved stretch, and neither is off the pipe. That needs the stretch to be on the pipe, and no change can leave it off (src/leak_rules.stet).
- Suppose that there's one leak, it's on this pipe, and each current reading is good to within the margin at the speeds that are set. Then the leak is in any stretch that the readings allow. While the dig is cleared, it's in the approved stretch and between the marks. Being cleared doesn't show that those things are so.
- A leak that's ready or approved has the warning about the pipe's end just when the shared stretch reaches an end. A leak on the next main sounds like one at this pipe's end. If that would explain every current reading, a leak that's ready or cleared always has the warning.
- A leak has the warning about an earlier find just when it's ready and a current reading was recorded before its latest find, and the warning has that find's position.
- A leak has a warning of a dry hole just when it's ready and that hole overlaps the shared stretch. Each such stretch is named once, in the order that they were first recorded.

**For every mutation** (src/state.stet and src/leak_rules.stet), even one that's added later, and checked on every write as well
- A dig is approved only on the stretch that the readings allow, and never on top of another.
- No dig is approved, or left cleared, while a current tap test doesn't fit.
- Only a supervisor clears a crew to dig, and never by a change to the readings, the tap tests or the settings. A dig that's on hold is only cleared by lifting the hold.
- Only a supervisor opens a leak, changes its pipe, settings or sections, sets a reading or a tap test aside or brings it back, approves or withdraws a dig, reopens a leak, or closes one that hasn't been found.
- A reading or a tap test is never deleted or edited, apart from being set aside or brought back. Readings, tests and approvals are in the name of whoever made them.
- Only a dig that was approved is recorded, and only once, whether or not it was withdrawn.
- A closed leak takes no change but reopening. While a dig is approved, its pipe isn't edited, and its leak is only closed by finding it.
- No reading or tap test is added with a listener off the pipe, and no pipe is cut short of one. No change leaves a section off the pipe.
- A leak's history begins with its opening. Each change adds one entry, in the caller's name, which tells of that change and no other. No entry is ever changed.
- A leak is closed just when the last entry in its history closed it.

These cover changes. On the leaks that are already saved, a new release tests only the last one, and that no section is off the pipe.

**For each of today's mutations** (src/readings.stet, src/tap_tests.stet, src/digs.stet and src/leaks.stet)

Each change gives a leak a new *revision*, and a supervisor's decision has to name the latest. That the supervisor has really seen that revision is only tested. An open screen follows other people's changes, but names an earlier revision until the supervisor has been told of them, so the next decision is stopped once.
- A reading is accepted just when its leak is open and it has a range. It's saved as it was sent.
- A tap test is accepted just when its leak is open, its listeners are in two places on the pipe and its delay isn't zero. It's saved as it was sent.
- Setting a reading or a test aside, or bringing it back, changes the one that was named and no other.
- An approval goes through just when it's a supervisor's, names the revision that the leak is at, and the leak is open, has no approval, fits its current tap tests, and has readings that allow a dig. The leak is then cleared to dig.
- Lifting a hold goes through just when it's a supervisor's, names the revision that the leak is at, and nothing but the hold stops the dig. The leak is then cleared to dig the stretch that was approved.
- Withdrawing, setting aside, bringing back, closing and reopening each go through just when they're a supervisor's, name the revision that the leak is at, and can be done to it. Reasons are saved as they were sent.
- A finding is accepted just when its leak is open, it isn't off the pipe, and it names an approval that can still take one. That's the approval that stands, or else a withdrawn one, until there's a finding, another approval, an edit of the pipe or a close. It's saved as it was sent, against that approval's stretch, and says whether it came after a withdrawal.
- A supervisor can open any leak whose sections are on its pipe, and it has the pipe and settings that were sent. That a later edit of those is accepted, and saved as it was typed, is only tested.
- None of these changes any other leak.
- Every request to join is refused (src/account.stet). Invitations aren't proved.

**For what the page is sent** (src/details.stet and src/board.stet)
- A leak's screen is sent its saved stage, pipe, settings, approved stretch, marks, warnings and holes, whether a hold is only waiting to be lifted, any withdrawn dig that can still be recorded, and how it was closed.
- It's also sent the leak's revision, with all of that revision's readings and tap tests. Those come with each reading's range, the count of placements, the verdict, how far off each test is, and the Sound speed check.
- It's told just which changes in the history were the caller's. Given that list, the page never counts any other as one of its own saves (site/src/unseen.stet). That the others then stop a decision is only tested.
- The board is sent every open leak and no other, each with its stage, any marks, its pipe, its count of dry holes, any approved stretch with its warnings, and whether a hold is only waiting to be lifted.
- Of the page's headlines, only a cleared leak's is "Cleared to dig" (site/src/wording.stet).

## What's only checked
- On every write: only a supervisor sets someone else's name, and each open invitation's sender, if known, is a supervisor who isn't disabled.
- On every request and saved row: there are at most 10 sections, each ends after it starts, and none overlap (share/pipe.stet).
- By the compiler: of our files, only src/people.stet may call Stet's library of members, which has the email addresses (package.stet). Of the page's, only site/src/deciding.stet may say which revision a supervisor has seen.

## What's only tested
- Everything that the page shows. Tests read back its figures and lists, and measure the diagram in Chromium.
- The speed that a tap test gives, which is compared with a slow model (share/tapping.tests), and what "Use this speed" fills in and warns of.
- That the approval question gives the marks that approving then gives, and that a screen hides "Cut between the marks" while it warns that it has lost touch (src/marks.tests).
- That the warning stays until the screen is up to date, through outages and moments of signal (src/lost_touch.tests), and until a reload if the page can't read a new release (src/releases.tests). Until that warning shows, which can take about 40 seconds, a screen with no signal still says to cut. So can one that's reached by Back, even after a hold has been seen.
- That a decision names the revision that the supervisor saw, and that someone else's change stops each kind of decision once, whatever the supervisor does meanwhile (src/decisions.tests, src/dig_screens.tests and site/src/unseen.tests).
- The list of closed leaks, the board's order, a card's ranges and its stretch before approval, the history's wording, and the names beside readings and approvals.
- Who may see what: visitors and people who have left see no leak, and the crew sees no email addresses. src/access.tests looks for any reply to them that depends on those.
- The wording of refusals, which reason is given when there's no dig, the hint about the odd reading out, and accounts.
- That an invitation's sender is saved, and that it ends with their right to send it. Generated steps are compared with a plain model (src/invitations.tests).
- That no request panics, and that the exact sums don't overflow with 10 sections at the most awkward speeds.
- People acting at once, the warning on a screen that has lost touch, lost replies, crashes and restarts (src/together.tests).

A tap test that doesn't fit may mean that a speed is wrong, or that there's an unmarked section. One test can't tell those causes apart, so test a shorter span before changing the speed. "Use this speed" can make that test fit either way, and leave the ranges in the wrong place. A test that fits only checks the total time between its own listeners. A short test shows little: if its listeners are at most two margins apart, it fits however short its delay is. It counts like any other, so look at the span beside "Fits".

Nothing here can tell whether an untested speed is right for the pipe, whether a listener was where the crew says, or whether the hiss came from beyond the pipe's end.

## The code
- share/ has the sums, which both sides use. Start at listening.stet, tapping.stet, survey.stet and marks.stet. travel_times.stet says how sound travels, for the claims.
- src/ is the server. A leak is one saved row (leak.stet and leak_changes.stet), and access.stet says who may do what.
- site/ is the page, which starts in site/src/app.stet.
- `stet test` runs the .tests files, and `--scripts` also opens the built server in Chromium. After changing a saved type, run `stet accept`.

The page uses Stet's look, data tables, dialogs, toasts, icons, avatars and relative times. It leaves out extra/zoomable, which would enlarge the diagram's labels along with its ranges, and needs gestures that are hard in gloves. A second, close-up plot does that job. It leaves out tabs too, so that both plots show at once. The approval question is its own markup in Stet's AlertDialog, since `dialog.confirm` can't make a warning stand out. Decisions leave out `calls.deciding_on`, which lets old changes lapse, and takes any that come with a save for one's own. A page that has once lost touch also asks for its screen's data every 10 seconds, since Stet may not bring back a notice that was dismissed.

## Putting it online
Stet's pages are experimental, and `stet doc KNOWN.pages` lists their known bugs.

For a hosting service, run `stet release --verify --target x86_64-linux-gnu` and then `stet deploy docker`, which adds a Dockerfile and out/backup. Ship everything in out/, and give it these settings. `stet doc DEPLOY BACKUPS` has the rest.
- HOST=0.0.0.0 serves other machines, and PORT is 8080 by default. HOSTS lists the names that people call it by, separated by commas, such as notes.example.com or a router's nas.lan or nas.fritz.box. The server refuses any other, apart from an address or a local name such as localhost.
- STET_BEHIND_PROXY=https says that a proxy in front of it handles TLS. With no proxy, as on a local network, set it to `none`. Passwords and cookies then travel unencrypted.
- DATA is the folder that it saves in, which has to be on a disk that lasts. After the first start, set DATA_THERE=1, so that it won't start empty if that disk is missing. Back it up with `out/backup --from FOLDER --to NEW_FOLDER`, and never with cp.
- ADMIN_NAME, ADMIN_EMAIL and ADMIN_PASSWORD add a supervisor. Use an address that's yours, since its mail can reset the password. If no supervisor can sign in, a new address adds another.
- SMTP is the mail relay's HOST:PORT, and SMTP_LOGIN is user:password@HOST if it needs a login. MAIL_FROM is the sender's address, and SITE_URL is where a mail's links lead.
