// Where the crew says what was in the hole.
import editing { Draft }
import widgets/dialog
import ../../src/details { Details }
import ../../src/digs { Finding }
import ../../src/leak { Dig }
import ./fields { Field, NumberField }
import ./saving

pub view FindingDialog(leak: Details, dig: Dig, on.close) {
  var draft = Draft<Finding>.blank()

  <dialog.Dialog aria-label="What did you find?" on.close={on.close()}>
    <form
      edits={edit @draft}
      key={dig.revision}
      on.submit={
        await saving.report(leak.version, dig, form)
        await on.close()
      }
    >
      <hgroup>
        <h2>"What did you find?"</h2>
        <p>{standing(leak, dig)}</p>
      </hgroup>
      <fieldset class="choices" aria-label="Outcome">
        <label>
          <input type="radio" name="outcome" value="found" checked={edit @draft.outcome} required/>
          "The leak"
        </label>
        <label>
          <input type="radio" name="outcome" value="dry" checked={edit @draft.outcome} required/>
          "A dry hole"
        </label>
      </fieldset>
      if @draft.outcome.found.is_on() {
        <NumberField
          label="Found at"
          unit="m"
          hint="Saving this closes the leak."
          value={edit @draft.outcome.found}
        />
      }
      <Field
        label="What you saw"
        placeholder="Optional"
        autocomplete="off"
        value={edit @draft.note}
      />
      <footer>
        <button type="button" on.click={on.close()}>"Cancel"</button>
        <button class="primary">"Save"</button>
      </footer>
    </form>
  </dialog.Dialog>
}

// This follows the leak, since an approval can be withdrawn while the dialog is open.
fn standing(leak: Details, dig: Dig) -> Text {
  place = dig.stretch.label()
  if leak.permit?.revision == dig.revision {
    "The dig was approved at {place}."
  } else if leak.withdrawn_dig == dig {
    "The approval for {place} was withdrawn, so don't dig. Only record a hole that was already open."
  } else {
    "The approval for {place} has ended."
  }
}
