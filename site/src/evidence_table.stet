// What the table of readings and the table of tap tests have in common.
import fields
import extra/data_table
import widgets/relative_time { RelativeTime }
import ../../share/evidence { Byline, Kind, Evidence }
import ../../share/listening { Measurement }
import ../../src/details { Details }
import ../../src/leak { Reason }
import ../../src/readings
import ../../src/tap_tests
import ./deciding { decide, has_button }
import ./figures { WithFigures }
import ./reason_dialog { ReasonDialog }
import ./unseen { Decision }
import ./wording { letter }

// `cell` draws the caller's columns. For a supervisor, this adds a Decision column after them.
pub view EvidenceTable<T: Evidence + fields.Fields + Owned + Copy>(
  leak: Details,
  kind: Kind,
  rows: List<T>,
  columns: List<data_table.Column>,
  cell: view(T, Text),
) {
  live may_set_aside = has_button(setting_aside(kind), leak)
  live may_restore = has_button(restoring(kind), leak)
  live all_columns = if @may_set_aside or @may_restore {
    columns + [data_table.actions_column("Decision", width: 120)]
  } else {
    columns
  }

  live table = data_table.table(rows, it => "{it.own_number()}", @all_columns, is_paged: false)
  var asking_about: Int? = none

  <data_table.Table table={@table} label="{kind.title}s" class="readings">
    view cell(row, field) {
      number = row.own_number()
      if columns.any(it => it.field == field) {
        cell(row, field)
      } else if row.is_current() and @may_set_aside {
        <button
          class="small"
          aria-label="Set aside {kind.noun} {number}"
          on.click={@asking_about = number}
        >
          "Set aside"
        </button>
      } else if not row.is_current() and @may_restore {
        <button
          class="small"
          aria-label="Bring back {kind.noun} {number}"
          on.click={await restore(leak, kind, number)}
        >
          "Bring back"
        </button>
      }
    }
  </data_table.Table>
  if @asking_about is some(number) {
    <ReasonDialog
      title="Set {kind.noun} {number} aside?"
      detail="It stays on record, but no longer {purpose(kind)}."
      accept="Set aside"
      on.decide={await set_aside(leak, kind, number, value)}
      on.close={@asking_about = none}
    />
  }
}

// ## What differs by kind

table purpose(kind: Kind) -> Str {
  :reading  => "counts toward the stretch"
  :tap_test => "checks the sound speed"
}

table setting_aside(kind: Kind) -> Decision {
  :reading  => :set_aside
  :tap_test => :set_test_aside
}

table restoring(kind: Kind) -> Decision {
  :reading  => :restore
  :tap_test => :restore_test
}

fn set_aside(leak: Details, kind: Kind, number: Int, reason: Reason) {
  await decide(setting_aside(kind), leak.version, seen => match kind {
    :reading => await Server.readings.set_aside(seen, number, reason)
    :tap_test => await Server.tap_tests.set_aside(seen, number, reason)
  })
}

fn restore(leak: Details, kind: Kind, number: Int) {
  await decide(restoring(kind), leak.version, seen => match kind {
    :reading => await Server.readings.restore(seen, number)
    :tap_test => await Server.tap_tests.restore(seen, number)
  })
}

// ## Cells that both tables have

pub view Signature(recorded: Byline, note: Str, set_aside: Text?) {
  <small>
    "{recorded.name}, "
    <RelativeTime at={recorded.at} is_past={true}/>
  </small>
  if not note.is_blank() { <small class="note">{note}</small> }
  if set_aside is some(reason) { <small class="note">"Set aside: {reason}"</small> }
}

pub view HeardCell(heard: Measurement) {
  <div>
    <WithFigures text="{heard.delay} ms later at {letter(heard.later)}"/>
    <small>
      <span class="quantity">"A {heard.a} m,"</span> " "
      <span class="quantity">"B {heard.b} m"</span>
    </small>
  </div>
}
