# Reviews

## 2027-01-09, of dc6135b

I found four bugs, none of them grave. I saw no wrong range, stretch or mark, no lost data, and nobody doing what their role rules out.

Each case starts on a 120 m pipe, at 1,000 m/s, with a margin of 2 m and a limit of 3 m. A reading or a test is written as (listener A, listener B, where it's later, by how many ms). A *ready* leak has the readings (10, 90, B, 16) and (20, 60, A, 6), which share 41.00–44.00 m. Sue is a supervisor, and Ann is crew.

### Bugs, worst first
In the first two, the approval question and the approval both had the new stretch. What's missing is the refusal that tells Sue that the readings have changed.

1. **After ten minutes, another decision lets an approval through on a reading that the supervisor was never told of.**
   - Input: Sue has a ready leak's screen open. Ann records the reading (10, 90, B, 18), and then the tap test (10, 90, B, 64). Eleven minutes later, Sue sets the test aside, presses "Approve dig" and confirms.
   - Right: the approval is refused once. SPEC.md refuses it "if the readings have changed since they looked". NOTES.md says that she hasn't looked until she's been told, "even an hour later", and that decisions about the dig are stopped separately from those about tests and readings.
   - Seen, in a scene: neither decision was stopped, and 41.00–43.00 m was approved. With a wait of one minute, the approval is refused. If Sue sets a reading aside instead, that is stopped once, but after eleven minutes the approval isn't.
2. **So does a save of the supervisor's own, if someone else's reading comes while it's on its way.**
   - Input: Sue has a ready leak's screen open, and records (10, 90, B, 16) on a line that takes 300 ms (`:late_request(300ms)`). Ann's (10, 90, B, 18) reaches the server first. Sue then presses "Approve dig" and confirms.
   - Right: the approval is refused once, for the same reasons. It is if Ann's reading shows before Sue saves.
   - Seen, in a scene and with the built server in Chromium: 41.00–43.00 m was approved at the first try, with no word of the other reading. The same happened in a scene where Sue had been without signal for 20 seconds, Ann recorded meanwhile, and Sue saved as the signal came back.
3. **The approval question keeps its marks on a screen that has lost touch.**
   - Input: Sue presses "Approve dig" on a ready leak, and loses her signal for 45 seconds.
   - Right: NOTES.md says of that warning, "No marks show while it's up".
   - Seen: "Approving would give the marks: 41.00–44.00 m (3.00 m)" shows along with the warning. It doesn't say to cut, so it may be NOTES.md that should change.
4. **A figure still breaks across lines in the settings dialog, on a narrow phone.**
   - Input: at a width of 360 or 320 pixels, add a section from 100 to 130 m, and press Save.
   - Right: "100.00–130.00 m" stays on one line, as NOTES.md says of this dialog.
   - Seen: the red refusal has "The section at 100.00–" on one line, and "130.00 m would run past" on the next. At 390 pixels it's whole.

### For the owner to decide
Each of these could hurt a user, and all but the last are named in README.md or NOTES.md.
- **Back tells a crew to cut after they've seen the hold.** Open a cleared leak from the board, watch it go on hold, lose the signal and press Back. The card says "Cleared to dig" and "Cut between the marks", with no warning. That lasted 2 seconds offline, and 8 on a line that had gone silent. After that the marks went, but "Cleared to dig" stayed under the warning. NOTES.md allows this, but its rule 18 says that nobody is told to cut during a hold.
- **A screen whose line goes silent keeps its marks.** It went on saying "Cut between the marks" for 36 seconds after a hold, before it warned.
- **Near the limit, the marks are ones that a wheel can't measure.** The readings (10, 90, B, 15.98) and (20, 60, A, 6.02) give "Cut between the marks: 41.01–44.01 m", and "measure them exactly". The ticket asks for 41.00–44.10 m, so that no crew rounds inward. This is the open question in NOTES.md.
- **A dry hole can't be recorded once the dig has been approved again.** Ann is filling in "A dry hole" while Sue withdraws the dig and approves the same stretch. Ann's save is refused as too late, and the leak stays "Cleared to dig" on the dry stretch. She can only record it against the new approval.
- **Nothing warns once a doubtful speed is saved.** In the ticket's case 7, after saving 899 m/s, the leak's screen says "Fits", and no longer mentions an unmarked section. Its only advice is "Another reading may narrow it down."
- **A find drops out of the list of closed leaks.** A leak that's found at 42 m, reopened by mistake and then closed by hand is listed as "Not found".

### What else I tried
- **Sums on the page:** 144 random readings, on pipes of up to 10,000 m with up to 10 sections, had the same range or refusal in the form as in the server's code. In 12 approvals, the question's marks were the ones given.
- **Typing:** decimal commas, thousands separators, three decimals, signs and units, in English and German browsers. The longest names and figures, in pictures 390 and 1,280 pixels wide.
- **Screens left open:** through an outage, a server's restart and an hour in a hidden tab, and while their user is disabled or demoted. Canceling or double-clicking the approval question. "Use this speed" while another supervisor changes the settings.
- **The built server:** a stranger, a repeated request, 1,000 readings from 8 callers at once (1 second, and all kept), and a kill and restart.
- **Accounts:** inviting an address that's in use, and deleting someone who has already joined. Both are refused.
