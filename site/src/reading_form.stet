// The form for a new reading. It shows the range as it's typed, since only a supervisor can take
// back a slip once it's saved.
import editing { Draft }
import widgets/toasts
import ../../share/listening { Measurement }
import ../../share/survey { is_too_short_to_dig }
import ../../src/details { Details }
import ../../src/readings { NewReading }
import ./fields { ReadingFields }
import ./plot { Heard, Lane, Plot }
import ./saving
import ./wording { too_short }

pub view ReadingForm(leak: Details) {
  var draft = Draft<NewReading>.blank()

  <form
    class="card reading-form"
    edits={edit @draft}
    key={leak.version.leak_id}
    on.submit={
      number = await saving.record_reading(leak.version, form)
      form.reset()
      toasts.show("Reading {number} is recorded.", kind: :success)
    }
  >
    <h2>"New reading"</h2>
    <ReadingFields reading={edit @draft}/>
    <div role="status" class="preview">
      if @draft.measurement.value() is some(typed) { <Preview leak={leak} typed={typed}/> }
    </div>
    <button class="primary">"Record reading"</button>
  </form>
}

view Preview(leak: Details, typed: Measurement) {
  if typed.problem(leak.pipe.length, leak.settings) is some(problem) {
    <p class="alert danger">{problem}</p>
  }
  if typed.range(leak.pipe.length, leak.settings) is some(range) {
    window = leak.pipe.whole()
    <Plot label="The new reading on the pipe" window={window} shared={leak.verdict.stretch()}>
      <Lane label="New"><Heard window={window} measurement={typed} range={range}/></Lane>
    </Plot>
    <p class="alert primary">
      <span>
        "This puts the leak at "
        <strong>{range.label()}</strong>
        "."
        if typed.is_open_ended(range) {
          if is_too_short_to_dig(leak.pipe.length) {
            " It may be beyond a listener. {too_short}"
          } else {
            " It may be beyond a listener, so try them farther apart."
          }
        }
        if leak.verdict.stretch() is some(shared) and not shared.overlaps(range) {
          " That misses the stretch that the other readings share."
        }
      </span>
    </p>
  }
}
