# Reviews

## 2027-01-09, of dc6135b

I found four bugs, none of them grave. I saw no wrong range, stretch or mark, no lost data, and nobody doing what their role rules out.

Each case starts on a 120 m pipe, at 1,000 m/s, with a margin of 2 m and a limit of 3 m. A reading or a test is written as (listener A, listener B, where it's later, by how many ms). A *ready* leak has the readings (10, 90, B, 16) and (20, 60, A, 6), which share 41.00–44.00 m. Sue is a supervisor, and Ann is crew.

### Bugs, worst first
In the first two, the approval question and the approval both had the new stretch. What's missing is the refusal that tells Sue that the readings have changed.

1. **After ten minutes, another decision lets an approval through on a reading that the supervisor was never told of.**
   - Input: Sue has a ready leak's screen open. Ann records the reading (10, 90, B, 18), and then the tap test (10, 90, B, 64). Eleven minutes later, Sue sets the test aside, presses "Approve dig" and confirms.
   - Right: the approval is refused once. SPEC.md refuses it "if the readings have changed since they looked". NOTES.md says that she hasn't looked until she's been told, "even an hour later", and that decisions about the dig are stopped separately from those about tests and readings.
   - Seen, in a scene: neither decision was stopped, and 41.00–43.00 m was approved. With a wait of one minute, the approval is refused. If Sue sets a reading aside instead, that is stopped once, but after eleven minutes the approval isn't.
2. **So does a save of the supervisor's own, if someone else's reading comes while it's on its way.**
   - Input: Sue has a ready leak's screen open, and records (10, 90, B, 16) on a line that takes 300 ms (`:late_request(300ms)`). Ann's (10, 90, B, 18) reaches the server first. Sue then presses "Approve dig" and confirms.
   - Right: the approval is refused once, for the same reasons. It is if Ann's reading shows before Sue saves.
   - Seen, in a scene and with the built server in Chromium: 41.00–43.00 m was approved at the first try, with no word of the other reading. The same happened in a scene where Sue had been without signal for 20 seconds, Ann recorded meanwhile, and Sue saved as the signal came back.
3. **The approval question keeps its marks on a screen that has lost touch.**
   - Input: Sue presses "Approve dig" on a ready leak, and loses her signal for 45 seconds.
   - Right: NOTES.md says of that warning, "No marks show while it's up".
   - Seen: "Approving would give the marks: 41.00–44.00 m (3.00 m)" shows along with the warning. It doesn't say to cut, so it may be NOTES.md that should change.
4. **A figure still breaks across lines in the settings dialog, on a narrow phone.**
   - Input: at a width of 360 or 320 pixels, add a section from 100 to 130 m, and press Save.
   - Right: "100.00–130.00 m" stays on one line, as NOTES.md says of this dialog.
   - Seen: the red refusal has "The section at 100.00–" on one line, and "130.00 m would run past" on the next. At 390 pixels it's whole.

### For the owner to decide
Each of these could hurt a user, and all but the last are named in README.md or NOTES.md.
- **Back tells a crew to cut after they've seen the hold.** Open a cleared leak from the board, watch it go on hold, lose the signal and press Back. The card says "Cleared to dig" and "Cut between the marks", with no warning. That lasted 2 seconds offline, and 8 on a line that had gone silent. After that the marks went, but "Cleared to dig" stayed under the warning. NOTES.md allows this, but its rule 18 says that nobody is told to cut during a hold.
- **A screen whose line goes silent keeps its marks.** It went on saying "Cut between the marks" for 36 seconds after a hold, before it warned.
- **Near the limit, the marks are ones that a wheel can't measure.** The readings (10, 90, B, 15.98) and (20, 60, A, 6.02) give "Cut between the marks: 41.01–44.01 m", and "measure them exactly". The ticket asks for 41.00–44.10 m, so that no crew rounds inward. This is the open question in NOTES.md.
- **A dry hole can't be recorded once the dig has been approved again.** Ann is filling in "A dry hole" while Sue withdraws the dig and approves the same stretch. Ann's save is refused as too late, and the leak stays "Cleared to dig" on the dry stretch. She can only record it against the new approval.
- **Nothing warns once a doubtful speed is saved.** In the ticket's case 7, after saving 899 m/s, the leak's screen says "Fits", and no longer mentions an unmarked section. Its only advice is "Another reading may narrow it down."
- **A find drops out of the list of closed leaks.** A leak that's found at 42 m, reopened by mistake and then closed by hand is listed as "Not found".

### What else I tried
- **Sums on the page:** 144 random readings, on pipes of up to 10,000 m with up to 10 sections, had the same range or refusal in the form as in the server's code. In 12 approvals, the question's marks were the ones given.
- **Typing:** decimal commas, thousands separators, three decimals, signs and units, in English and German browsers. The longest names and figures, in pictures 390 and 1,280 pixels wide.
- **Screens left open:** through an outage, a server's restart and an hour in a hidden tab, and while their user is disabled or demoted. Canceling or double-clicking the approval question. "Use this speed" while another supervisor changes the settings.
- **The built server:** a stranger, a repeated request, 1,000 readings from 8 callers at once (1 second, and all kept), and a kill and restart.
- **Accounts:** inviting an address that's in use, and deleting someone who has already joined. Both are refused.

## 2027-01-09, second review, of e58eb9b

I looked where the first review didn't, and found six more bugs. **The first two tell a crew to cut during a hold, for as long as the screen stays open.** I saw no lost data, and nothing wrong in the ranges or marks that the server sends. The cases start as in the first review, and a *cleared* leak is a ready one that Sue has approved.

### Bugs, worst first
1. **A moment of signal ends the lost-touch warning for good, and brings back "Cut between the marks" during a hold.**
   - Input: Ann has a cleared leak's screen open, and presses "Record a tap test" or "Record what you found". Her signal goes. Sue records (60, 100, A, 0), which holds the dig. Ann presses Dismiss on "This page couldn't be brought up to date", and then Cancel. Later her signal comes back for two seconds, and goes again.
   - Right: the screen either shows the hold, or warns and has no marks. The ticket and rule 18 say that nobody is told to cut during a hold, and NOTES.md says that losing touch shows in about 40 seconds.
   - Seen, with the built server in Chromium, on all seven screens that I tried: the warning went, and a green "Cleared to dig" and "Cut between the marks: 41.00–44.00 m (3.00 m)" came back, with no notice of any kind. That was unchanged after five minutes, and after an hour in a scene. If the signal stays, the marks still come back for up to 3 seconds before the hold shows. Without the Dismiss, the screen stays warned.
   - In a scene: lose the signal by `set_network(:lost_request(every_time), only: "/_calls/")`, and wait 45 seconds before the Dismiss and 5 after the Cancel. Then set `:ok`, and `:offline` as soon as the warning has gone.
2. **After a deploy, an open screen can stop following the leak, and go on saying to cut.**
   - Input: Ann has a cleared leak's screen open. The server is restarted as a release that this page can't read. I tried going back to 6658d45, which is the one before the marks, and going on to a scratch copy with one field of `Details` renamed. Ann then records (60, 100, A, 0) from another device, which holds the dig.
   - Right: as in 1, since the screen can no longer hear of a hold.
   - Seen, in Chromium: the warning showed during the restart, and then went. The screen had a green "Cleared to dig" and the marks, with only "This page is out of date. Please reload it." at its foot. That can be dismissed, and a minute later it hadn't come back. After going back a release, the board's card was stuck too. A page of ceda574 likewise stays "Cleared to dig" when the server is upgraded to this release. A page of 6658d45 follows that upgrade properly.
3. **With two dry holes in the stretch, only the later is warned of.**
   - Input: on a cleared leak, record a dry hole at 41.00–44.00 m. Set reading 1 aside, record (10, 90, B, 8.2), approve 43.90–45.00 m, and record that as dry too. Set reading 3 aside, bring reading 1 back, and press "Approve dig".
   - Right: a warning that the hole at 41.00–44.00 m was dry, since that's the very stretch being approved. NOTES.md says that the same stretch is approved again "after a warning", and that where several warnings apply, they're all shown.
   - Seen: the screen and the question say only "Careful: the hole at 43.90–45.00 m was dry." So Sue is told that 10 cm of the stretch has been dug, when all of it has. The diagram does draw both holes.
4. **Signing in again lets an approval through on a reading that the supervisor was never told of.** This is a third case, beside the first review's 1 and 2.
   - Input: a supervisor has a ready leak's screen open, and their session ends, as when they change their password on another device. While "Sign in again" covers the screen, Ann records (10, 90, B, 18). They sign in there, press "Approve dig" and confirm.
   - Right: the approval is refused once, by SPEC.md and rule 4. It is if the reading comes just before the session ends.
   - Seen, in a scene: 41.00–43.00 m was approved at the first try. The last stretch that the screen had shown before the sign-in was 41.00–44.00 m. The question had the new one.
5. **One reading by itself can be called a disagreement.**
   - Input: on a new leak, record (0, 60, B, 64), whose center is just one margin beyond the pipe's start.
   - Right: it's accepted, so it shouldn't be said to disagree with readings that don't exist.
   - Seen: the form says "This puts the leak at 0.00–0.00 m". Once it's saved, the headline is "The readings don't agree", and the advice is that a supervisor has to set one aside.
6. **The close-up's labels can run together on a narrow phone.**
   - Input: a 10,000 m pipe with a margin of 0.1 m, and the readings (9980, 10000, A, 10.1) and (9990, 10000, A, 0.1), at a width of 320 pixels.
   - Right: the positions along the axis can be read.
   - Seen: the six labels, from 9994.8 to 9995.3, overlap into one run of digits.

### For the owner to decide
- **A second placement can check almost nothing.** With a margin of 1.5 m, (10, 90, B, 16) gives 40.50–43.50 m, and (110, 115, B, 5) gives 0.00–111.50 m. That's ready, and the question says "shared by 2 readings from 2 or more placements", with no warning. NOTES.md only rules out a range that's the whole pipe, so the dig in effect rests on one reading.
- **An invitation outlasts the supervisor who sent it.** Sam invites a second address as a supervisor, and Sue then disables Sam. The link still works, and gives a supervisor's account. People lists the invitation, but not who sent it.
- **Back counts as having looked.** Sue goes from a ready leak to the board, Ann records (10, 90, B, 18), and Sue presses Back. Her approval of the new stretch, 41.00–43.00 m, goes through at the first try.
- **The search of closed leaks misses some of what the list shows.** "Not found" gives no results, though rows say that. "42.25" finds a leak, and "42.25 m" didn't.

### What else I tried
- **Upgrading:** data saved by f3e82a7 and by ceda574, with leaks that were cleared, held, withdrawn, dry, found, reopened and closed. Ranges and history were unchanged, the cleared digs got their marks, and one with placements 1 m apart went on hold.
- **The data folder:** with its log cut in half or missing, or a second server on it, the server refuses to start.
- **Size:** 3,000 closed leaks and 200 open ones. Each list took under 0.1 seconds to fetch, and the closed one sorts by position properly. Eight tabs in one browser all followed their leaks.
- **Accounts:** two supervisors demoting each other at once, 40 times, and one was always left. Restarting with ADMIN_EMAIL naming someone who is crew or disabled gives them nothing. Double clicks on People act once. Signing out blanks the other tabs, and Back shows no leak.
- **Forms:** a reading whose reply is lost for ten minutes is saved once. One that's being typed as the leak closes is quoted. A canceled "Use this speed" leaves nothing in the next dialog. A withdrawal that fails or is refused says so, even after Escape.
