// A van with no signal could go on showing "Cleared to dig" after a hold, so it's told not to
// start.
import icons { Icon }
import notices { Notice, Notices }
import ../../src/account

pub view StaleWarning() {
  live has_sign = notices.all.any(is_sign_of_lost_touch)
  var is_stale = false

  // Stet's notices can be dismissed while a dialog is open, so only the server ends the warning.
  task watch {
    restart on @has_sign

    if @has_sign {
      @is_stale = true
    } else if @is_stale {
      await hear_from_server()
      @is_stale = false
    }
  }

  if @is_stale {
    <div class="stale">
      <p role="alert">
        <Icon name={icons.wifi_off}/>
        "This screen may be out of date. Don't start digging until it's back, or you've asked a supervisor."
      </p>
      <Notices status>
        view show(notice) {
          if is_sign_of_lost_touch(notice) { <small>{notice.text}</small> }
        }
      </Notices>
    </div>
  }
}

// A save that's waiting counts too. It holds up every query, so none of them fails.
fn is_sign_of_lost_touch(notice: Notice) -> Bool {
  notice.kind is :out_of_date | :saved_but_out_of_date | :waiting
}

fn hear_from_server() {
  loop {
    _ = await Server.account.me() catch _ {
      await sleep(2s)
      continue
    }

    return
  }
}
