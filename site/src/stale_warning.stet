// A van with no signal could go on showing "Cleared to dig" after a hold, so it's told not to
// start. For as long as `is_stale`, marks_line.stet leaves out "Cut between the marks" too.
import calls { CallError }
import icons { Icon }
import notices { Notice, Notices }
import tab

// These belong to the page, since Back can bring another screen that's just as old.
pub var is_stale = false
var has_been_stale = false
var needs_reload = false

live has_sign = @needs_reload or Server.session_ended or notices.all.any(is_sign_of_lost_touch)

// A sign only starts the warning, since Stet's notices can be dismissed. StayInTouch ends it.
task heed_signs {
  run while @has_sign

  @is_stale = true
  @has_been_stale = true
}

// The server has become a release that this page can't read, and so it can't hear of a hold.
task heed_new_release {
  run while notices.all.any(notice => notice.is_page_out_of_date)

  @needs_reload = true
}

// A save that's waiting counts too. It holds up every query, so none of them fails.
fn is_sign_of_lost_touch(notice: Notice) -> Bool {
  notice.kind is :out_of_date | :saved_but_out_of_date | :waiting
}

pub view StaleWarning() {
  if @is_stale {
    <div class="stale">
      <p role="alert">
        <Icon name={icons.wifi_off}/>
        "This screen may be out of date. Don't start digging until it's back, or you've asked a supervisor."
      </p>
      if @needs_reload {
        <p role="alert">"The app has changed, so reload this page."</p>
      }
      <Notices status>
        view show(notice) {
          if is_sign_of_lost_touch(notice) { <small>{notice.text}</small> }
        }
      </Notices>
    </div>
  }
}

// Each screen draws this, with what it shows and a way to ask the server for the same thing. The
// warning ends when the two agree. It goes on asking after that, since Stet may not bring back a
// notice that was dismissed, even for another outage.
pub view StayInTouch<T: Copy + Owned + Equal>(shown: T, ask: later fn() -> T fails CallError) {
  task compare {
    run while @has_been_stale and not @has_sign and tab.visible
    restart on shown

    loop {
      latest: T? = await ask() catch _ { none }
      @is_stale = latest != shown
      if @is_stale { Server.refresh() }
      await sleep(if @is_stale { 2s } else { 10s })
    }
  }
}
