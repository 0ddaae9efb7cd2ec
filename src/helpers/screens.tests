// Using the page, and reading what it shows.
import test_server { every_time }
import test_tabs { BrowserTab, css }
import server/scenarios { TestClient, becomes_true, wait }

// ## Typing and pressing

// This is "10", "90", "B" and "16" for `from_40_to_44`.
pub fn type_reading(tab: BrowserTab, a: Str, b: Str, later: Str, delay: Str) {
  tab.type("Listener A at", a)
  tab.type("Listener B at", b)
  tab.click("Later at {later}")
  tab.type("Later by", delay)
}

pub fn type_test(tab: BrowserTab, a: Str, b: Str, later: Str, delay: Str) {
  for (label, text) in [("Listener A at", a), ("Listener B at", b), ("Later by", delay)] {
    tab.type(css("dialog [aria-label='{label}']"), text)
  }

  tab.click(css("dialog [aria-label='Later at {later}']"))
}

pub fn approve_on(office: BrowserTab) {
  office.click("Approve dig")
  office.click("Approve")
}

// ## The verdict

pub fn headline(tab: BrowserTab) -> Text { tab.texts(css(".verdict > hgroup h2")).join("") }

pub fn figures(tab: BrowserTab) -> List<Text> { tab.texts(css(".checks strong")) }

pub fn met(tab: BrowserTab) -> List<Text> { tab.texts(css(".checks .met strong")) }

pub const only_waiting = "It's only waiting for a supervisor to lift the hold."

pub const test_shorter_first =
  "There may be an unmarked section. Test a shorter span before changing the speed."

// ## The marks

// A leak with the `uneven` readings has these.
pub const cut_here = "Cut between the marks: 41.20–43.80 m (2.60 m)"

pub const not_rounded =
  "Rounding these out to 10 cm would pass the length limit, so measure them exactly."

// One person's tabs on a leak's screen and on the board, which stay open.
pub data Van { screen: BrowserTab, board: BrowserTab }

pub fn Van.new(crew: TestClient, leak_id: Str) -> Van {
  Van { screen: crew.open_tab("/leaks/{leak_id}"), board: crew.open_tab("/") }
}

pub fn Van.expect_to_show(self, state: Str, marks: [Text]) {
  expect becomes_true(5s, () => headline(@screen) == state and @board.is_visible(state))
  for tab in [copy @screen, copy @board] {
    expect becomes_true(5s, () => tab.texts(css(".marks > *")) == marks)
  }
}

// ## Losing touch

// The phone still thinks that it's online, so the page isn't told when the signal is back.
pub fn lose_signal(tab: BrowserTab) {
  tab.set_network(:lost_request(every_time), only: "/_calls/", optional: true)
}

// "This page couldn't be brought up to date" can only be dismissed if it comes while a dialog is
// open.
pub fn lose_signal_and_dismiss_the_notice(tab: BrowserTab) {
  tab.click("Record a tap test")
  lose_signal(tab)
  wait(45s)
  tab.click("Dismiss")
  tab.click("Cancel")
}

pub fn dismiss_all(tab: BrowserTab) {
  while tab.count("Dismiss") > 0 { tab.click(css("#notices > :first-child button")) }
}

pub fn is_warned(tab: BrowserTab) -> Bool {
  tab.count(css(".stale"), showing: "Don't start digging") == 1
}

pub fn marks_shown(tab: BrowserTab) -> List<Text> { tab.texts(css(".marks")) }

pub fn shows_hold(tab: BrowserTab) -> Bool { tab.is_visible("On hold: don't dig") }

pub fn stops_the_crew(tab: BrowserTab) -> Bool {
  marks_shown(tab).is_empty() and (is_warned(tab) or shows_hold(tab))
}
