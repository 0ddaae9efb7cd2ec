// A leak's tap tests, with what each says of today's settings.
import extra/data_table
import ../../share/evidence { ShownTest }
import ../../share/pipe { Settings }
import ../../share/tapping
import ../../src/details { Details }
import ./evidence_table { EvidenceTable, HeardCell, Signature }
import ./figures { WithFigures }
import ./setup_card { SettingsDialog }
import ./tap_test_dialog { TapTestDialog }
import ./wording { part_tested }

pub view TapTestsCard(leak: Details) {
  var is_recording = false

  if leak.stage is not :closed or not leak.tap_tests.is_empty() {
    <div class="card stack tap-tests">
      <div class="row">
        <h2>"Tap tests"</h2>
        if leak.stage is not :closed {
          <button class="end" on.click={@is_recording = true}>"Record a tap test"</button>
        }
      </div>
      if leak.tap_tests.is_empty() {
        <p class="muted">"A tap at or beyond one listener shows whether the sound speed fits."</p>
      } else {
        <TestsTable leak={leak}/>
      }
    </div>
  }
  if @is_recording {
    <TapTestDialog leak={leak} on.close={@is_recording = false}/>
  }
}

const test_columns: List<data_table.Column> = [
  data_table.column("title", "Test", cell_class: "wrap", has_data: false),
  data_table.column("heard", "Heard", cell_class: "wrap", has_data: false),
  data_table.column("fit", "Fit", cell_class: "wrap", has_data: false),
  data_table.column("speed", "Gives", cell_class: "wrap", has_data: false),
]

view TestsTable(leak: Details) {
  // This is a test's number, since its speed can change while the dialog is open.
  var using: Int? = none

  <EvidenceTable leak={leak} kind={:tap_test} rows={leak.tap_tests} columns={test_columns}>
    view cell(tap, field) {
      match field {
        "title" => <div>
          <strong>"Tap test {tap.number}"</strong>
          <Signature recorded={tap.recorded} note={tap.note} set_aside={tap.set_aside}/>
        </div>
        "heard" => <HeardCell heard={tap.measurement}/>
        "fit" => <FitCell tap={tap} settings={leak.settings}/>
        else => <SpeedCell
          tap={tap}
          may_use={leak.allowed.has(:edit_leak) and leak.stage is not :closed}
          on.use={@using = tap.number}
        />
      }
    }
  </EvidenceTable>
  if @using is some(number) {
    <SettingsDialog leak={leak} tested={leak.tap_tests[number - 1]} on.close={@using = none}/>
  }
}

view FitCell(tap: ShownTest, settings: Settings) {
  <div class="result" class.aside={not tap.is_current()}>
    <strong><WithFigures text="Off by {tap.off_by} m"/></strong>
    if tapping.fits_if_off_by(tap.off_by, settings) {
      <small>"Fits"</small>
    } else {
      <small class.warning={tap.is_current()}>"Doesn't fit"</small>
    }
  </div>
}

view SpeedCell(tap: ShownTest, may_use: Bool, on.use) {
  <div class="result" class.aside={not tap.is_current()}>
    if tap.gives is some(given) {
      <strong class="quantity">"{given.speed.with_commas()} m/s"</strong>
      <small><WithFigures text="for {part_tested(given)}"/></small>
      if may_use and tap.is_current() {
        <button
          class="small"
          aria-label="Use this speed, from tap test {tap.number}"
          on.click={on.use()}
        >
          "Use this speed"
        </button>
      }
    } else {
      <strong>"No speed"</strong>
    }
  </div>
}
