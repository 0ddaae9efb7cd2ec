// One leak: where it is, what's been heard, and whether the crew may dig.
import ../../src/details
import ./diagram { Diagram }
import ./layout { Shell }
import ./reading_form { ReadingForm }
import ./readings_table { ReadingsTable }
import ./setup_card { SetupCard }
import ./verdict_panel { VerdictPanel }

view LeakScreen(id: Text) at "/leaks/{id}" in Shell {
  live leak = await Server.details.of_leak(id)

  <title>{@leak.pipe.street}</title>
  <main class="flow leak stage-{@leak.stage.name}">
    <header>
      <hgroup>
        <h1>{@leak.pipe.street}</h1>
        <p>
          "{@leak.pipe.description} · {@leak.pipe.length} m long, measured from {@leak.pipe.zero_point}"
        </p>
      </hgroup>
    </header>
    <div class="with-sidebar">
      <div class="stack">
        <VerdictPanel leak={@leak}/>
        if not @leak.readings.is_empty() {
          <Diagram leak={@leak}/>
          <div class="card"><ReadingsTable leak={@leak}/></div>
        }
      </div>
      <div class="stack">
        if @leak.stage is not :closed { <ReadingForm leak={@leak}/> }
        <SetupCard leak={@leak}/>
      </div>
    </div>
  </main>
}
