// A leak's settings, and the dialogs in which a supervisor changes them and the pipe.
import editing { Draft }
import icons { Icon }
import widgets/dialog
import ../../share/evidence { ShownTest }
import ../../share/pipe { Section, Settings }
import ../../share/survey { Survey }
import ../../share/tapping
import ../../src/details { Details }
import ./fields { PipeFields, SettingsFields }
import ./figures { WithFigures }
import ./saving
import ./wording { ends_chance_to_record, misfit, test_shorter_first }

pub view SetupCard(leak: Details) {
  var is_editing_settings = false
  var is_editing_pipe = false

  <div class="card stack">
    <h2>"Supervisor's settings"</h2>
    <dl class="facts">
      <div><dt>"Sound speed"</dt><dd>"{leak.settings.speed.with_commas()} m/s"</dd></div>
      <div><dt>"Margin"</dt><dd>"± {leak.settings.margin} m"</dd></div>
      <div><dt>"Length limit"</dt><dd>"{leak.settings.limit} m"</dd></div>
    </dl>
    if not leak.settings.sections.is_empty() { <SectionList sections={leak.settings.sections}/> }
    if leak.allowed.has(:edit_leak) and leak.stage is not :closed {
      <div class="row">
        <button on.click={@is_editing_settings = true}>"Change settings"</button>
        if leak.permit is none {
          <button on.click={@is_editing_pipe = true}>"Edit pipe"</button>
        }
      </div>
    }
  </div>
  if @is_editing_settings {
    <SettingsDialog leak={leak} on.close={@is_editing_settings = false}/>
  }
  if @is_editing_pipe {
    <PipeDialog leak={leak} on.close={@is_editing_pipe = false}/>
  }
}

view SectionList(sections: List<Section>) {
  <h3>"Sections with their own speed"</h3>
  <dl class="facts sections">
    for section in sections.sorted_by(it => it.from) {
      <div>
        <dt>"{section.stretch().label()}, {section.material}"</dt>
        <dd>"{section.speed.with_commas()} m/s"</dd>
      </div>
    }
  </dl>
}

// If it's opened from a tap test, it has that test's speed filled in.
pub view SettingsDialog(leak: Details, tested: ShownTest? = none, on.close) {
  var draft = Draft.of(leak.settings).preset((edit filled) => {
    if tested?.gives is some(given) { filled.set(given.applied_to(leak.settings)) }
  })

  <dialog.Dialog aria-label="Change settings" on.close={on.close()}>
    <form
      edits={edit @draft}
      key={leak.version.leak_id}
      on.submit={
        await saving.change_settings(leak.version, leak.settings, @draft.value(), form)
        await on.close()
      }
    >
      <hgroup>
        <h2>"Change settings"</h2>
        <p>"They apply to the readings and tap tests that are already here, too."</p>
      </hgroup>

      // This goes by the saved settings, since the test's own speed makes it fit whatever the
      // cause.
      if tested is some(tap) and not tapping.fits_if_off_by(tap.off_by, leak.settings) {
        <p class="alert warning">
          <Icon name={icons.triangle_alert}/><strong>{test_shorter_first}</strong>
        </p>
      }
      <SettingsFields settings={edit @draft}/>
      if @draft.value() is some(typed) {
        <p class="alert effect"><WithFigures text={effect_of(typed, leak)}/></p>
      }
      <footer>
        <button type="button" on.click={on.close()}>"Cancel"</button>
        <button class="primary">"Save"</button>
      </footer>
    </form>
  </dialog.Dialog>
}

fn effect_of(settings: Settings, leak: Details) -> Text {
  if settings.problem(leak.pipe.length) is some(problem) { return problem }
  measurements = leak.readings.filter(it => it.is_current()).map(it => it.measurement)
  taps = leak.tap_tests.filter(it => it.is_current()).map(it => it.measurement)
  proposed = Survey { length: leak.pipe.length, settings, measurements, taps }
  effect_on_dig(proposed, leak) + match proposed.speed_check() {
    :not_tested => ""
    :fits(_) => " The sound speed fits."
    :off_by(worst) => " {misfit(worst)}"
  }
}

fn effect_on_dig(proposed: Survey, leak: Details) -> Text {
  if leak.permit is some(permit) and not proposed.allows_dig_in(permit.stretch) {
    return "With these settings, the approved dig is on hold."
  }

  if leak.stage is :on_hold {
    return "These settings allow the approved dig, but it stays on hold until that's lifted."
  }

  if proposed.verdict().stretch() is some(shared) {
    "With these settings, the readings share {shared.label()}, which is {shared.length()} m long."
  } else {
    "With these settings, the readings share no stretch."
  }
}

view PipeDialog(leak: Details, on.close) {
  var draft = Draft.of(leak.pipe)

  <dialog.Dialog aria-label="Edit pipe" on.close={on.close()}>
    <form
      edits={edit @draft}
      key={leak.version.leak_id}
      on.submit={
        await saving.change_pipe(leak.version, leak.pipe, @draft.value(), form)
        await on.close()
      }
    >
      <hgroup>
        <h2>"Edit pipe"</h2>
        <p>"This is for putting a mistake right. The readings keep their positions."</p>
      </hgroup>
      <PipeFields pipe={edit @draft}/>
      if leak.withdrawn_dig is some(dig) {
        <p class="alert warning">{ends_chance_to_record("editing the pipe", dig)}</p>
      }
      <footer>
        <button type="button" on.click={on.close()}>"Cancel"</button>
        <button class="primary">"Save"</button>
      </footer>
    </form>
  </dialog.Dialog>
}
