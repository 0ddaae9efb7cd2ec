// What someone can do next about a dig: approve it, lift its hold, withdraw it or say what it
// found.
import icons { Icon }
import widgets/dialog
import ../../share/marks { Marks }
import ../../share/pipe { Stretch }
import ../../src/details { Details }
import ../../src/digs
import ../../src/leak { Dig }
import ../../src/warnings { Warning }
import ./deciding { decide, has_button }
import ./finding_dialog { FindingDialog }
import ./marks_line { ProposedMarks }
import ./reason_dialog { ReasonDialog }
import ./wording { caution }

// What a supervisor is asked before an approval. It stays as it is, even if the leak changes.
data Question { stretch: Stretch, detail: Text, marks: Marks, warnings: List<Warning> }

pub view DigButtons(leak: Details) {
  var is_withdrawing = false
  var asking: Question? = none
  var said_yes = false

  // The dialog keeps the dig that it opened with, so that it never reports on a later one.
  var reporting_on: Dig? = none

  fn confirm_approval(stretch: Stretch) -> Bool {
    @asking = Question {
      stretch,
      detail: approval_detail(leak, stretch),
      marks: marks.around(stretch, leak.pipe.length, leak.settings.limit),
      warnings: leak.warnings,
    }

    await until @asking is none
    @said_yes
  }

  <div class="row dig-buttons">
    if has_button(:approve, leak) and leak.verdict is :ready(stretch) {
      <button
        class="primary"
        on.click={
          // Taking this first ties the approval to the stretch that the question names.
          shown = leak.version
          if await confirm_approval(stretch) {
            await decide(:approve, shown, seen => await Server.digs.approve(seen))
          }
        }
      >
        <Icon name={icons.stamp}/>
        "Approve dig"
      </button>
    }
    if has_button(:lift_hold, leak) {
      <button
        class="primary"
        on.click={await decide(:lift_hold, leak.version, seen => await Server.digs.lift_hold(seen))}
      >
        "Lift the hold"
      </button>
    }
    if leak.permit is some(permit) {
      <button
        class.primary={leak.stage is :cleared}
        on.click={@reporting_on = Dig { revision: permit.revision, stretch: permit.stretch }}
      >
        <Icon name={icons.shovel}/>
        "Record what you found"
      </button>
    }
    if has_button(:withdraw, leak) {
      <button on.click={@is_withdrawing = true}>"Withdraw approval"</button>
    }
    if leak.withdrawn_dig is some(dig) {
      <button on.click={@reporting_on = dig}>"Record a hole that was already open"</button>
    }
  </div>
  if @asking is some(question) {
    <ApprovalDialog
      question={question}
      on.answer={
        @said_yes = value
        @asking = none
      }
    />
  }
  if @reporting_on is some(dig) {
    <FindingDialog leak={leak} dig={dig} on.close={@reporting_on = none}/>
  }
  if @is_withdrawing {
    <ReasonDialog
      title="Withdraw this approval?"
      detail="Call the crew too. They may be digging, and not looking at the board."
      accept="Withdraw"
      on.decide={
        await decide(:withdraw, leak.version, seen => await Server.digs.withdraw(seen, value))
      }
      on.close={@is_withdrawing = false}
    />
  }
}

// This isn't `dialog.confirm`, which can only show a warning as more gray text.
view ApprovalDialog(question: Question, on.answer: Bool) {
  live title = "Approve a dig at {question.stretch.label()}?"

  <dialog.AlertDialog
    aria-label={@title}
    aria-describedby="approval-detail"
    on.close={on.answer(false)}
  >
    <form on.submit={on.answer(true)}>
      <div id="approval-detail" class="stack">
        <hgroup><h2>{@title}</h2><p>{question.detail}</p></hgroup>
        <ProposedMarks marks={question.marks}/>
        for i, warning in question.warnings key i {
          <p class="alert warning">
            <Icon name={icons.triangle_alert}/><strong>{caution(warning)}</strong>
          </p>
        }
      </div>
      <footer>
        <button type="button" on.click={on.answer(false)}>"Cancel"</button>
        <button class="primary">"Approve"</button>
      </footer>
    </form>
  </dialog.AlertDialog>
}

fn approval_detail(leak: Details, stretch: Stretch) -> Text {
  current = leak.readings.count(reading => reading.is_current())
  "That's {stretch.length()} m of {leak.pipe.street}, shared by {current} readings "
    + "from {leak.placements.label} placements."
}
