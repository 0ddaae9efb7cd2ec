// Asks a supervisor why, for a decision that goes in a leak's history.
import widgets/dialog
import ../../src/leak { Reason }
import ./fields { Field }

pub view ReasonDialog(
  title: Str,
  detail: Str,
  accept: Str,
  warning: Text? = none,
  on.decide: Reason,
  on.close,
) {
  <dialog.Dialog aria-label={title} on.close={on.close()}>
    <form
      on.submit={
        await on.decide(form)
        await on.close()
      }
    >
      <hgroup><h2>{title}</h2><p>{detail}</p></hgroup>
      if warning is some(text) { <p class="alert warning">{text}</p> }
      <Field label="Reason" name="value" required autocomplete="off" autofocus/>
      <footer>
        <button type="button" on.click={on.close()}>"Cancel"</button>
        <button class="primary">{accept}</button>
      </footer>
    </form>
  </dialog.Dialog>
}
