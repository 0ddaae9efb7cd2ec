// The form for a new tap test. It's in a dialog, so that it can't be taken for a reading's.
import editing { Draft }
import widgets/dialog
import widgets/toasts
import ../../share/listening { Measurement }
import ../../share/tapping
import ../../src/details { Details }
import ../../src/readings { NewReading }
import ./fields { ReadingFields }
import ./saving
import ./wording { part_tested }

pub view TapTestDialog(leak: Details, on.close) {
  var draft = Draft<NewReading>.blank()

  <dialog.Dialog aria-label="New tap test" on.close={on.close()}>
    <form
      edits={edit @draft}
      key={leak.version.leak_id}
      on.submit={
        number = await saving.record_test(leak.version, form)
        toasts.show("Tap test {number} is recorded.", kind: :success)
        await on.close()
      }
    >
      <hgroup>
        <h2>"New tap test"</h2>
        <p>"Tap the pipe at or beyond one listener, and time it at both."</p>
      </hgroup>
      <ReadingFields reading={edit @draft}/>
      <div role="status" class="preview">
        if @draft.measurement.value() is some(typed) { <Preview leak={leak} typed={typed}/> }
      </div>
      <footer>
        <button type="button" on.click={on.close()}>"Cancel"</button>
        <button class="primary">"Record test"</button>
      </footer>
    </form>
  </dialog.Dialog>
}

view Preview(leak: Details, typed: Measurement) {
  if tapping.problem(typed, leak.pipe.length) is some(problem) {
    <p class="alert danger">{problem}</p>
  } else {
    fits = tapping.fits(typed, leak.settings)
    <p class="alert" class.primary={fits} class.warning={not fits}>
      <span>
        "Off by {tapping.off_by(typed, leak.settings)} m, "
        if fits { "which fits. " } else { "which doesn't fit, and stops any dig. " }
        if tapping.speed_given(typed, leak.settings) is some(given) {
          "It gives {given.speed.with_commas()} m/s for {part_tested(given)}."
        } else {
          "No speed."
        }
      </span>
    </p>
  }
}
