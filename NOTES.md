# Notes

## Open questions
None.

## Rules that must always hold
There are two kinds of people. **Crew** see every leak, record readings and tap tests, and record what a dig found. **Supervisors** do that too, and they alone open, edit, close and reopen leaks, set readings and tap tests aside, approve and withdraw digs, lift holds, and manage accounts. Nobody gets an account unless a supervisor invites them.

1. No dig is approved or cleared without two current readings from different placements. That means that their lower listeners, or their higher ones, are at least 5.00 m apart, and that neither's range is the whole pipe.
2. No dig is approved unless all the current readings share a stretch that's within the length limit. That stretch is the one that's approved. Nobody is cleared to dig a stretch that's longer than the limit is now.
3. Only a supervisor approves a dig, in their own name, or withdraws one.
4. An approval is refused if the readings, or anything else about the leak, have changed since the supervisor looked. So is every other decision: lifting a hold, withdrawing a dig, setting a reading or a tap test aside or bringing it back, and closing or reopening a leak.
5. Only a supervisor sets a reading or a tap test aside or brings it back.
6. Only a supervisor sets the sound speed, the margin, the length limit and the sections. Each leak has its own. It has at most 10 sections, which lie on the pipe, and may touch but not overlap.
7. Nobody edits or deletes a reading or a tap test, or records one in someone else's name.
8. A leak has at most one approved dig at a time, and each approval has at most one finding, withdrawn or not.
9. Every change to a leak goes in its history, under the name of whoever made it, in an entry that says just what changed. History is never rewritten.
10. Someone who isn't signed in sees nothing of any leak. Only supervisors see email addresses.
11. A closed leak takes no changes until it's reopened. One with an approved dig can't be closed by hand.
12. A pipe can't be shortened past a section, or a listener of any of its readings or tap tests, or edited at all while a dig is approved.
13. Once a dig is on hold, nobody is cleared until a supervisor who has seen the leak as it now is lifts the hold or approves a new dig.
14. No dig is approved or cleared while a current tap test doesn't fit.
15. If the speeds are right and a reading's center is within the margin of the leak, its range has the leak, whatever sections lie between.
16. A leak with no sections or tap tests, saved or new, gets the ranges and verdicts that one speed gives: a reading's center is halfway between the listeners, moved toward the one that heard first by speed × delay ÷ 2.
17. The marks take in the whole approved stretch, and neither is off the pipe.
18. Nobody is told to cut while a dig is on hold, or after its approval has ended.
19. A screen that has lost touch warns, and tells nobody to cut, until what it shows is up to date again.
20. Someone else's change stops a supervisor's next decision once, whatever they've done on that screen since.
21. An invitation whose sender is known works only while that sender is a supervisor and isn't disabled.

## Other rules
- Positions are in meters from the pipe's zero point, to the centimeter. Delays are in milliseconds, to the hundredth.
- A section has a start, a later end, a material and its own speed. The leak's sound speed serves the unmarked pipe. Sections are settings in every way, so they can also be given when a leak is opened. They're listed in order along the pipe, and drawn in each plot that reaches them.
- A reading's center is the place from which sound, at each part's speed, would give its delay. If the delay is longer than the crossing between the listeners, the center is beyond the first to hear, by half the extra time at the speed just inside that listener. It's rounded to the nearest centimeter, halves up. The range is the center plus and minus the margin.
- A range that reaches a listener runs on to that end of the pipe, and is marked "May be beyond a listener", since a leak anywhere beyond it gives the same delay.
- The leak is taken to be somewhere on the pipe, so no range runs past either end.
- A dig is allowed at either end of the pipe, since valves leak too. While the stretch that the readings share reaches an end, there's a warning that the leak may be beyond it. That shows when the leak is ready, in the approval question, and while the dig is approved, even on hold. An approved dig's card on the board has it too.
- A reading is refused if a listener is off the pipe, if both are in the same place, or if its center is beyond a listener by more than the margin.
- Any two current readings can be the two placements. Every current reading counts toward the shared stretch, even one whose range is the whole pipe, which is marked as not a placement.
- The Placements check shows 0, 1 or "2 or more". It's 0 if every current range is the whole pipe, and the headline is then "Needs two placements".
- A pipe of 5.00 m or less can't be dug, since no two placements on it are 5 m apart. Its leak's screen says so from the start, and gives no advice to move a listener for another reading.
- A tap test has a reading's fields and its own numbers, and no range or placement. It's refused if a listener is off the pipe, both are in one place or the delay is zero, but never for being far off.
- A test is *off by* the distance from its center, worked out as a reading's is, to the listener that heard first. It *fits* if that's at most the margin.
- A test gives a speed, to the nearest m/s, halves up. That's a section's if the test lies within one, ends included. Otherwise it's the unmarked pipe's, after taking off the length and time in sections. There's "No speed" if no length or time is left, or if the rounded speed isn't from 50 to 6,000 m/s.
- Both figures show while a test is typed, and afterward under today's settings, even if it's set aside. On a current test that gives a speed, "Use this speed" opens the settings with just that speed filled in. Nothing changes until the supervisor saves. While that test doesn't fit the saved settings, the dialog opens with a warning to test a shorter span first, but can still be saved.
- The Sound speed check shows "Not tested", "Fits", or how far off the worst current test is. An untested leak can be dug.
- A short or distant tap test counts like any other. Beside "Fits" is the span of the longest current test, or in a tie, of the one recorded first.
- In the list of tap tests and the settings dialog, a figure stays on one line with its unit. What people type in a note is left as it is.
- While a current test doesn't fit, approval and lifting are refused, and an approved dig is on hold, with the reason on the leak's screen. With no approved dig, the headline is "The sound speed doesn't fit", whatever the readings say, and the board counts the leak as in doubt.
- New settings apply to the readings and tap tests that are already there. A reading that they make impossible blocks the dig until it's set aside or the settings are put right.
- Ranges that only touch at a point share no stretch. A stretch that's exactly as long as the limit is within it.
- Setting a reading or a tap test aside, withdrawing a dig and closing a leak by hand each need a reason.
- A supervisor may approve a dig on readings that they took themselves.
- Opening a leak's screen counts as looking, even by Back. After that, a supervisor hasn't "looked" at a change until they've been told of it, even if their open screen shows it, since the page can't tell what they've read. No wait, save, other decision or signing in again on that screen counts as being told. When a decision is stopped, nothing is saved, the page says that the leak has changed, and deciding again goes through. Decisions about the dig, about readings, about tap tests and about closing are each stopped once, so one bad reading can stop both setting it aside and the approval or lifting after that.
- A supervisor's own changes on that screen stop nothing, once the page has heard that they were saved. Those from another tab or device stop a decision as anyone else's do.
- A button that someone else's change brought to that screen for the first time is only stopped by later changes. "Set aside" is one button for all the readings and one for all the tap tests, and so is "Bring back". A button that came with the supervisor's own change is stopped by any change that they haven't been told of.
- Readings and settings can change after an approval. The dig goes on hold if they stop allowing a dig inside the approved stretch. So does a dig that an earlier release saved, if today's rules don't allow it. One that they allow stays cleared, even if it was on hold for a while under that release.
- If the limit is lowered below a stretch that's already approved, the dig is on hold, even if the readings now share a stretch that's short enough. A supervisor can withdraw it, and approve that shorter one.
- A hold can be lifted only while the readings and the limit allow the approved dig again, and every current tap test fits. The leak's screen and its card on the board then say that it's only waiting for that. Lifting keeps the approved stretch, and a later change can hold the dig again.
- A cleared leak shows its *marks* under the approved stretch, on its screen and its card, whenever it was approved. They're that stretch's start moved down to a whole 10 cm, and its end moved up to one, or to the pipe's end if that comes first. The marks are never farther apart than today's limit. Where rounding would pass it, they stay exact, with the reason shown, and the approval goes through.
- The approval question gives the marks that approving would give, without telling anyone to cut. So it may keep them under the warning that the screen has lost touch. Otherwise a leak that isn't cleared shows none. The diagram, the history and findings go by the approved stretch, and not by the marks.
- What a dig found can be recorded while it's on hold, since the hole may already be open.
- After a withdrawal, anyone can record a hole that was already open, against the stretch that was withdrawn. That chance ends for good when another dig is approved, the pipe is edited or the leak is closed, and the dialogs for editing and closing say so. The finding has its usual effects, and the history says that it came after the withdrawal. So does one whose form was opened before the withdrawal and saved after it. None of this is permission to dig.
- A leak can be found outside the approved stretch, but not off the pipe. Finding it closes the leak.
- A dry hole ends the approval, and leaves the readings as they were. The same stretch can be approved again. While the leak is ready, its screen and the approval question warn of every dry hole that overlaps the shared stretch, in the order that they were recorded. A stretch that was dry more than once is named once, in its first place.
- A found leak that's reopened keeps its readings. While any current one was recorded before the latest find, there's a warning with that find's position, when the leak is ready and in the approval question.
- Where several warnings apply, they're all shown. In the approval question, each stands out by itself.
- A pipe is at most 10,000 m long, and a sound speed is from 50 to 6,000 m/s.
- A screen that has lost touch with the server says not to start digging, and so does one whose save has had no answer for 4 seconds, or whose session ended while it was open. Losing touch can take about 40 seconds to show. The warning can't be dismissed, and stays until the server has confirmed all that the screen shows, whatever else was dismissed. A cleared leak's marks don't show while it's up, since the dig may have been stopped. Back can show a screen as it was up to five minutes ago, until the server answers or the warning shows.
- Once a new release has refused any of a page's calls as out of date, or sent an answer that it can't read, that page has lost touch until it's reloaded, even if the server goes back. Its warning says to reload.
- An invitation belongs to whoever sent it last, even if someone else has changed its role since. Disabling or demoting them ends each one that hasn't been accepted, for either role, just as deleting it does, and People says so. Accepted accounts stay, and enabling or promoting the sender brings nothing back.
