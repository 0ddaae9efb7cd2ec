# Notes

## Open questions
None.

## Rules that must always hold
1. Crew see every leak, record readings and tap tests, and record what a dig found. Supervisors do that too. They alone open, edit, close and reopen leaks, change their settings, set readings and tap tests aside or bring them back, approve and withdraw digs, lift holds, and manage accounts.
2. Nobody gets an account without a supervisor's invitation, which works only while its sender, if known, is a supervisor and isn't disabled. Someone who isn't signed in sees nothing of any leak, and only supervisors see email addresses.
3. No dig is approved or cleared unless all of these hold:
   - Two current readings are from different placements. That means that their lower listeners, or their higher ones, are at least 5.00 m apart, and that neither's range is the whole pipe.
   - All the current readings share a stretch. That's the one that's approved, and the approved stretch is within the length limit as it is now.
   - Every current tap test fits.
4. A decision is refused if anything about the leak has changed since the supervisor looked. So someone else's change stops their next decision once, whatever they've done on that screen since. The decisions are approving, lifting a hold, withdrawing, setting aside, bringing back, closing and reopening.
5. Once a dig is on hold, nobody is cleared until a supervisor lifts the hold or approves a new dig.
6. Nobody is told to cut during a hold or after the approval has ended. A screen that has lost touch warns, and tells nobody to cut, until what it shows is up to date again.
7. A leak has at most one approved dig at a time, and each approval has at most one finding, withdrawn or not.
8. Every change to a leak goes in its history, in an entry that says just what changed. Each entry, reading, tap test and approval is in the name of whoever made it. No entry, reading or tap test is ever edited or deleted.
9. A closed leak takes no changes until it's reopened. While a dig is approved, its leak can't be closed by hand, and its pipe can't be edited.
10. A leak has at most 10 sections, which may touch but not overlap. Its sections, and the listeners of all its readings and tap tests, lie on the pipe, which can't be shortened past them.
11. If the speeds are right and a reading's center is within the margin of the leak, its range has the leak, whatever sections lie between. With no sections, that center is halfway between the listeners, moved toward the one that heard first by speed × delay ÷ 2.
12. The marks take in the whole approved stretch. Neither is off the pipe, and they're never farther apart than today's limit.

## Other rules
### Pipes and settings
- Positions are in meters from the pipe's zero point, to the centimeter. Delays are in milliseconds, to the hundredth.
- Each leak has its own settings, which are the sound speed, the margin, the length limit and the sections. New ones apply to the readings and tap tests that are already there. A reading that they make impossible blocks the dig until it's set aside or the settings are put right.
- A section has a start, a later end, a material and its own speed, and can be given when a leak is opened. The leak's sound speed serves the unmarked pipe. Sections are listed in order along the pipe, and drawn in each plot that reaches them.
- The screen of a pipe that's too short to dig says so from the start, and gives no advice to move a listener for another reading.

### Readings
- A reading's center is the place from which sound, at each part's speed, would give its delay. If the delay is longer than the crossing between the listeners, the center is beyond the first to hear, by half the extra time at the speed just inside that listener. It's rounded to the nearest centimeter, halves up. The range is the center plus and minus the margin.
- No range runs past an end of the pipe. One that reaches a listener runs on to that end, and is marked "May be beyond a listener", since a leak anywhere beyond it gives the same delay.
- A reading is refused if both listeners are in the same place, or if its center is beyond a listener by more than the margin.
- Any two current readings can be the two placements. One whose range is the whole pipe is marked as not a placement, but still counts toward the shared stretch.
- The Placements check shows 0, 1 or "2 or more". It's 0 if every current range is the whole pipe, and the headline is then "Needs two placements".
- Ranges that only touch at a point share no stretch. A stretch that's exactly as long as the limit is within it.

### Tap tests
- A tap test has a reading's fields and its own numbers, and no range or placement. It's refused if both listeners are in one place or the delay is zero, but never for being far off.
- A test is *off by* the distance from its center, worked out as a reading's is, to the listener that heard first. It *fits* if that's at most the margin.
- A test gives a speed, to the nearest m/s, halves up. That's a section's if the test lies within one, ends included. Otherwise it's the unmarked pipe's, after taking off the length and time in sections. There's "No speed" if no length or time is left, or if the rounded speed isn't from 50 to 6,000 m/s.
- Both figures show while a test is typed, and afterward under today's settings, even if it's set aside. On a current test that gives a speed, "Use this speed" opens the settings with just that speed filled in. Nothing changes until the supervisor saves. While that test doesn't fit the saved settings, the dialog warns to test a shorter span first, but can still be saved.
- The Sound speed check shows "Not tested", "Fits", or how far off the worst current test is. Beside "Fits" is the span of the longest current test, or in a tie, of the one recorded first.
- While a current test doesn't fit, the leak's screen gives that as the reason for a hold. With no approved dig, the headline is "The sound speed doesn't fit", whatever the readings say, and the board counts the leak as in doubt.
- A test's figures stay on one line with their units, and so do those in the settings dialog's preview of a change. A refusal in that dialog can break one on a narrow phone.

### Decisions
- Setting a reading or a tap test aside, withdrawing a dig and closing a leak by hand each need a reason.
- A supervisor may approve a dig on readings that they took themselves.
- Opening a leak's screen counts as looking, even by Back. After that, a supervisor hasn't "looked" at a change until they've been told of it, even if their open screen shows it, since the page can't tell what they've read.
- When a decision is stopped, nothing is saved, the page says that the leak has changed, and deciding again goes through. Decisions about the dig, about readings, about tap tests and about closing are each stopped once, so one bad reading can stop both setting it aside and the approval or lifting after that.
- A supervisor's own changes on that screen stop nothing, once the page has heard that they were saved. Those from another tab or device stop a decision as anyone else's do.
- A button that someone else's change brought to that screen for the first time is only stopped by later changes. "Set aside" is one button for all the readings and one for all the tap tests, and so is "Bring back". A button that came with the supervisor's own change is stopped by any change that they haven't been told of.

### Holds and marks
- Readings and settings can change after an approval. The dig goes on hold if they stop allowing a dig inside the approved stretch, and so does a saved dig that a new release's rules don't allow. If the limit is lowered below the approved stretch, a supervisor can withdraw the dig, and approve any shorter stretch that the readings now share.
- A hold can be lifted only while the readings, the tap tests and the limit allow the approved dig again. The leak's screen and its card on the board then say that it's only waiting for that. Lifting keeps the approved stretch, and a later change can hold the dig again.
- A cleared leak shows its *marks* under the approved stretch, on its screen and its card. They're that stretch's start moved down to a whole 10 cm, and its end moved up to one, or to the pipe's end if that comes first. Where rounding would pass the limit, they stay exact, with the reason shown, and the approval goes through.
- The approval question gives the marks that approving would give, without telling anyone to cut, so it keeps them when the screen loses touch. Otherwise a leak that isn't cleared shows none. The diagram, the history and findings go by the approved stretch, and not by the marks.

### Findings and warnings
- What a dig found can be recorded while it's on hold, since the hole may already be open.
- After a withdrawal, anyone can record a hole that was already open, against the stretch that was withdrawn. That chance ends for good when another dig is approved, the pipe is edited or the leak is closed, and the dialogs for editing and closing say so. The finding has its usual effects, and the history says that it came after the withdrawal, even if its form was opened before. None of this is permission to dig.
- A leak can be found outside the approved stretch, but not off the pipe. Finding it closes the leak.
- A dry hole ends the approval, and the same stretch can be approved again. While the leak is ready, its screen and the approval question warn of every dry hole that overlaps the shared stretch, in the order that they were recorded. A stretch that was dry more than once is named once, in its first place.
- A found leak that's reopened keeps its readings. While any current one was recorded before the latest find, there's a warning with that find's position, when the leak is ready and in the approval question.
- A dig is allowed at either end of the pipe, since valves leak too. While the shared stretch reaches an end, there's a warning that the leak may be beyond it. That shows when the leak is ready, in the approval question, and while the dig is approved, even on hold. An approved dig's card on the board has it too.
- Where several warnings apply, they're all shown. In the approval question, each stands out by itself.

### Losing touch
- A screen has lost touch if it can't reach the server, if its save has had no answer for 4 seconds, or if its session ended while it was open. Its warning says not to start digging. That can't be dismissed, and stays until the server has confirmed all that the screen shows, whatever else was dismissed.
- Once a new release has refused any of a page's calls as out of date, or sent an answer that it can't read, that page has lost touch until it's reloaded, even if the server goes back. Its warning says to reload.

### Accounts
- Supervisors can demote or disable each other, but not themselves.
- An invitation belongs to whoever sent it last, even if someone else has changed its role since. Disabling or demoting them ends each one that hasn't been accepted, for either role, just as deleting it does, and People says so. Accepted accounts stay, and enabling or promoting the sender brings nothing back.
