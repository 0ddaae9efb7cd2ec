// What someone can do next about a dig: approve it, lift its hold, withdraw it or say what it
// found.
import calls
import icons { Icon }
import widgets/dialog
import ../../share/pipe { Stretch }
import ../../src/details { Details }
import ../../src/digs
import ../../src/leak { Dig }
import ./finding_dialog { FindingDialog }
import ./reason_dialog { ReasonDialog }
import ./wording { caution }

pub view DigButtons(leak: Details) {
  live decision = calls.deciding_on(leak.version)
  live may_approve = leak.allowed.has(:approve)
  var is_withdrawing = false

  // The dialog keeps the dig that it opened with, so that it never reports on a later one.
  var reporting_on: Dig? = none

  <div class="row dig-buttons">
    if @may_approve and leak.stage is :ready and leak.verdict is :ready(stretch) {
      <button
        class="primary"
        on.click={
          // Taking this first ties the approval to the stretch that the question names.
          seen = @decision.seen
          question = "Approve a dig at {stretch.label()}?"
          if await dialog.confirm(question, approval_detail(leak, stretch), accept: "Approve") {
            await Server.digs.approve(seen)
          }
        }
      >
        <Icon name={icons.stamp}/>
        "Approve dig"
      </button>
    }
    if leak.awaits_lifting and leak.allowed.has(:lift_hold) {
      <button class="primary" on.click={await Server.digs.lift_hold(@decision.seen)}>
        "Lift the hold"
      </button>
    }
    if leak.permit is some(permit) {
      <button
        class.primary={leak.stage is :cleared}
        on.click={@reporting_on = Dig { revision: permit.revision, stretch: permit.stretch }}
      >
        <Icon name={icons.shovel}/>
        "Record what you found"
      </button>
      if @may_approve {
        <button on.click={@is_withdrawing = true}>"Withdraw approval"</button>
      }
    }
    if leak.withdrawn_dig is some(dig) {
      <button on.click={@reporting_on = dig}>"Record a hole that was already open"</button>
    }
  </div>
  if @reporting_on is some(dig) {
    <FindingDialog leak={leak} dig={dig} on.close={@reporting_on = none}/>
  }
  if @is_withdrawing {
    <ReasonDialog
      title="Withdraw this approval?"
      detail="Call the crew too. They may be digging, and not looking at the board."
      accept="Withdraw"
      on.decide={await Server.digs.withdraw(@decision.seen, value)}
      on.close={@is_withdrawing = false}
    />
  }
}

fn approval_detail(leak: Details, stretch: Stretch) -> Text {
  current = leak.readings.count(reading => reading.set_aside is none)
  detail = "That's {stretch.length()} m of {leak.pipe.street}, shared by {current} readings "
    + "from {leak.placements.label} placements."
  ([detail] + leak.warnings.map(caution)).join(" ")
}
