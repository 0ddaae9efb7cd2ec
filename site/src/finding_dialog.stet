// Where the crew says what was in the hole.
import editing { Draft }
import widgets/dialog
import ../../src/details { ShownPermit }
import ../../src/digs { Finding }
import ./fields { Field, NumberField }

pub view FindingDialog(leak_id: Text, permit: ShownPermit, on.close) {
  var draft = Draft<Finding>.blank()

  <dialog.Dialog aria-label="What did you find?" on.close={on.close()}>
    <form
      edits={edit @draft}
      key={permit.revision}
      on.submit={
        await Server.digs.report(leak_id, permit.revision, form)
        await on.close()
      }
    >
      <hgroup>
        <h2>"What did you find?"</h2>
        <p>"The dig was approved at {permit.stretch.label()}."</p>
      </hgroup>
      <fieldset class="choices" aria-label="Outcome">
        <label>
          <input type="radio" name="outcome" value="found" checked={edit @draft.outcome} required/>
          "The leak"
        </label>
        <label>
          <input type="radio" name="outcome" value="dry" checked={edit @draft.outcome} required/>
          "A dry hole"
        </label>
      </fieldset>
      if @draft.outcome.found.is_on() {
        <NumberField
          label="Found at"
          unit="m"
          hint="Saving this closes the leak."
          value={edit @draft.outcome.found}
        />
      }
      <Field
        label="What you saw"
        placeholder="Optional"
        autocomplete="off"
        value={edit @draft.note}
      />
      <footer>
        <button type="button" on.click={on.close()}>"Cancel"</button>
        <button class="primary">"Save"</button>
      </footer>
    </form>
  </dialog.Dialog>
}
