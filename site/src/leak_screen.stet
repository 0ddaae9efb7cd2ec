// One leak: where it is, what's been heard, and whether the crew may dig.
import ../../src/details { Details }
import ./diagram { Diagram }
import ./layout { Shell }
import ./reading_form { ReadingForm }
import ./readings_table { ReadingsTable }
import ./verdict_panel { VerdictPanel }

view LeakScreen(id: Text) at "/leaks/{id}" in Shell {
  live leak = await Server.details.of_leak(id)

  <title>{@leak.pipe.street}</title>
  <main class="flow leak stage-{@leak.stage.name}">
    <header>
      <hgroup>
        <h1>{@leak.pipe.street}</h1>
        <p>
          "{@leak.pipe.description} · {@leak.pipe.length} m long, measured from {@leak.pipe.zero_point}"
        </p>
      </hgroup>
    </header>
    <div class="with-sidebar">
      <div class="stack">
        <VerdictPanel leak={@leak}/>
        if not @leak.readings.is_empty() {
          <Diagram leak={@leak}/>
          <div class="card"><ReadingsTable leak={@leak}/></div>
        }
      </div>
      <div class="stack">
        if @leak.stage is not :closed { <ReadingForm leak={@leak}/> }
        <SettingsCard leak={@leak}/>
      </div>
    </div>
  </main>
}

view SettingsCard(leak: Details) {
  <div class="card stack">
    <h2>"Supervisor's settings"</h2>
    <dl class="facts">
      <div><dt>"Sound speed"</dt><dd>"{leak.settings.speed.with_commas()} m/s"</dd></div>
      <div><dt>"Margin"</dt><dd>"± {leak.settings.margin} m"</dd></div>
      <div><dt>"Length limit"</dt><dd>"{leak.settings.limit} m"</dd></div>
    </dl>
  </div>
}
