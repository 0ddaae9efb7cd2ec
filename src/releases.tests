// What an open screen tells a crew once the server is a release that the page can't read.
import test_tabs { BrowserTab, css }
import server/backend
import server/built_page
import server/http
import server/saved_state
import server/scenarios { kill, start_build, wait }
import ./account
import ./account { joined, signed_in }
import ./lost_touch { cleared_leak, shows_hold, stops_the_crew }
import ./main { play_with }
import ./readings
import ./readings { from_78_to_82, record_all }
import ./routes
import ./state { database }
import ./together { is_warned }

with scenarios, test_tabs

// It has the same accounts and readings, but no leak's screen or board. Stet refuses a call as out
// of date if its export has gone, just as if its fields had changed.
fn other_release() {
  page = built_page.load()
  with saved_state.Store = database.open(state.store_options) {
    http.serve(
      "127.0.0.1",
      8090,
      routes.config(),
      routes.identify,
      backend.error_response,
      store: database.upkeep(),
      router => {
        account.add_routes(edit router)
        readings.add_routes(edit router)
        router.public_page("GET /*", page)
      },
    )
  }
}

fn either_release() -> u8 {
  if Env.get("RELEASE") != "other" { return main.main() }
  other_release() catch _ { return 1 }
  0
}

fn deploy() {
  kill()
  start_build(1, ["RELEASE=other"])
}

fn says_to_reload(tab: BrowserTab) -> Bool {
  stops_the_crew(tab) and tab.count(css(".stale"), showing: "reload") == 1
}

test "a page that can't read the new release warns, has no marks and says to reload" {
  set_time_limit(2m)
  play_with(either_release, () => {
    (ann, sue) = (joined("ann"), signed_in("sue"))
    id = cleared_leak(sue)
    tabs = [ann.open_tab("/leaks/{id}"), ann.open_tab("/")]
    deploy()
    record_all(ann, id, [from_78_to_82])
    wait(1m)
    expect tabs.all(says_to_reload)

    for tab in tabs { tab.click("Dismiss") }
    wait(10m)
    expect tabs.all(says_to_reload)

    // A scene has only the one page, so the reload gets the release that goes with it.
    kill()
    start_build(2, ["RELEASE="])
    for tab in tabs {
      tab.reload()
      expect shows_hold(tab) and not is_warned(tab)
    }
  })
}
