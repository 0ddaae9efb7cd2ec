// What an open screen tells a crew once the server is a release that the page can't read.
import error
import json { Json }
import test_tabs { BrowserTab, css }
import server/backend
import server/built_page
import server/http
import server/saved_state
import server/scenarios { kill, start_build, wait }
import server/verbs { Verbs }
import ../share/examples { from_78_to_82 }
import ./account
import ./helpers/accounts { joined, signed_in }
import ./helpers/requests { cleared_leak, record_all }
import ./helpers/screens {
  dismiss_all, is_warned, lose_signal_and_dismiss_the_notice, shows_hold, stops_the_crew,
}
import ./main { play_with }
import ./readings
import ./routes
import ./state { database }

with scenarios, test_tabs

// What the other release does when it's asked for a leak or the board.
type Answer = refuses | sends_other_fields | is_broken

data OtherFields is Json { street: Text }

// It has the same accounts and readings. Stet refuses a call as out of date if its export has gone,
// just as if its fields had changed.
fn other_release(answer: Answer) {
  page = built_page.load()
  with saved_state.Store = database.open(state.store_options) {
    http.serve(
      "127.0.0.1",
      8090,
      routes.config(),
      routes.identify,
      backend.error_response,
      store: database.upkeep(),
      router => {
        account.add_routes(edit router)
        readings.add_routes(edit router)
        if answer is :sends_other_fields {
          router.read("POST /_calls/details/of_leak", other_fields)
          router.read("POST /_calls/board/open_leaks", other_fields)
        } else if answer is :is_broken {
          router.read("POST /_calls/details/of_leak", broken)
          router.read("POST /_calls/board/open_leaks", broken)
        }

        router.public_page("GET /*", page)
      },
    )
  }
}

fn other_fields(_: http.Anyone) -> OtherFields { OtherFields { street: "Mill Lane" } }

fn broken(_: http.Anyone) -> OtherFields { fail error.other("broken") }

fn either_release() -> u8 {
  answer = Answer.from_name(Env.get("ANSWER") else "") else return main.main()
  other_release(answer) catch _ { return 1 }
  0
}

fn deploy(answer: Answer) {
  kill()
  start_build(1, ["ANSWER={answer.name}"])
}

fn go_back() {
  kill()
  start_build(0, ["ANSWER="])
}

fn says_to_reload(tab: BrowserTab) -> Bool {
  stops_the_crew(tab) and tab.count(css(".stale"), showing: "reload") == 1
}

test "a page that can't read the new release warns, has no marks and says to reload" {
  set_time_limit(2m)
  play_with(either_release, () => {
    (ann, sue) = (joined("ann"), signed_in("sue"))
    id = cleared_leak(sue)
    tabs = [ann.open_tab("/leaks/{id}"), ann.open_tab("/")]
    deploy(:refuses)
    record_all(ann, id, [from_78_to_82])
    wait(1m)
    expect tabs.all(says_to_reload)

    for tab in tabs { tab.click("Dismiss") }
    wait(10m)
    expect tabs.all(says_to_reload)

    // A scene has only the one page, so the reload gets the release that goes with it.
    go_back()
    for tab in tabs {
      tab.reload()
      expect shows_hold(tab) and not is_warned(tab)
    }
  })
}

test "however a release answers, and whatever was dismissed, an old page stops the crew" {
  set_time_limit(5m)
  play_with(either_release, () => {
    (ann, sue) = (joined("ann"), signed_in("sue"))
    id = cleared_leak(sue)
    (answer, had_lost_signal) = (each(Answer.all), each(false, true))
    tabs = [ann.open_tab("/leaks/{id}"), ann.open_tab("/", browser: "phone")]
    if had_lost_signal { lose_signal_and_dismiss_the_notice(tabs[0]) }
    deploy(answer)
    tabs[0].set_network(:ok)
    record_all(ann, id, [from_78_to_82])
    for pause in [10s, 1m] {
      wait(pause)
      for tab in tabs { dismiss_all(tab) }
      expect tabs.all(stops_the_crew) and (answer is :is_broken or tabs.all(says_to_reload))
    }

    // Only a reload ends the request for one, even if the server goes back.
    go_back()
    wait(10s)
    expect tabs.all(stops_the_crew) and tabs.all(says_to_reload) == (answer is not :is_broken)
  })
}
