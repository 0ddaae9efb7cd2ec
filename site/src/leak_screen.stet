// One leak: where it is, what's been heard, and whether the crew may dig.
import ../../src/details { Details }
import ../../src/leaks
import ./deciding { TrackChanges, decide, has_button }
import ./diagram { Diagram }
import ./history_card { HistoryCard }
import ./layout { Shell }
import ./reading_form { ReadingForm }
import ./readings_table { ReadingsTable }
import ./reason_dialog { ReasonDialog }
import ./setup_card { SetupCard }
import ./stale_warning { StayInTouch }
import ./tap_tests_card { TapTestsCard }
import ./verdict_panel { VerdictPanel }
import ./wording { ends_chance_to_record }

view LeakScreen(id: Text) at "/leaks/{id}" in Shell {
  live leak = await Server.details.of_leak(id)

  <title>{@leak.pipe.street}</title>
  <StayInTouch shown={@leak} ask={() => await Server.details.of_leak(id)}/>
  <TrackChanges leak={@leak}/>
  <main class="flow leak stage-{@leak.stage.name}">
    <header>
      <hgroup>
        <h1>{@leak.pipe.street}</h1>
        <p>
          "{@leak.pipe.description} · {@leak.pipe.length} m long, measured from {@leak.pipe.zero_point}"
        </p>
      </hgroup>
    </header>
    <div class="with-sidebar">
      <div class="stack">
        <VerdictPanel leak={@leak}/>
        <Diagram leak={@leak}/>
        if not @leak.readings.is_empty() {
          <div class="card"><ReadingsTable leak={@leak}/></div>
        }
        <TapTestsCard leak={@leak}/>
      </div>
      <div class="stack">
        if @leak.stage is not :closed { <ReadingForm leak={@leak}/> }
        <SetupCard leak={@leak}/>
        <HistoryCard history={@leak.history}/>
        if @leak.allowed.has(:close_leak) { <CloseButton leak={@leak}/> }
      </div>
    </div>
  </main>
}

view CloseButton(leak: Details) {
  var is_closing = false

  if has_button(:reopen, leak) {
    <button
      class="outlined"
      on.click={await decide(:reopen, leak.version, seen => await Server.leaks.reopen(seen))}
    >
      "Reopen"
    </button>
  } else if has_button(:close, leak) {
    <button class="outlined" on.click={@is_closing = true}>"Close without digging"</button>
  }
  if @is_closing {
    <ReasonDialog
      title="Close this leak?"
      detail="It leaves the board, and can be reopened later."
      accept="Close leak"
      warning={leak.withdrawn_dig.map(dig => ends_chance_to_record("closing the leak", dig))}
      on.decide={await decide(:close, leak.version, seen => await Server.leaks.close(seen, value))}
      on.close={@is_closing = false}
    />
  }
}
