// What the table of readings and the table of tap tests have in common.
import fields
import extra/data_table
import widgets/relative_time { RelativeTime }
import ../../share/evidence { Byline, Kind, Evidence }
import ../../share/listening { Measurement }
import ../../src/details { Details }
import ../../src/leak { Reason, Version }
import ../../src/readings
import ../../src/tap_tests
import ./deciding { decide, has_button }
import ./figures { WithFigures }
import ./reason_dialog { ReasonDialog }
import ./unseen { Decision }
import ./wording { letter }

// `cell` draws the caller's columns. For a supervisor, this adds a Decision column after them.
pub view EvidenceTable<T: Evidence + fields.Fields + Owned + Copy>(
  leak: Details,
  kind: Kind,
  rows: List<T>,
  columns: List<data_table.Column>,
  cell: view(T, Text),
) {
  live may_set_aside = has_button(setting_aside(kind), leak)
  live may_restore = has_button(restoring(kind), leak)
  live all_columns = if @may_set_aside or @may_restore {
    columns + [data_table.actions_column("Decision", width: 120)]
  } else {
    columns
  }

  live table = data_table.table(rows, it => "{it.own_number()}", @all_columns, is_paged: false)
  var asking_about: Int? = none

  // This spells out the rows, since `stet build` won't let Table's own `cell` call the caller's.
  <data_table.Table table={@table} label="{kind.title}s" class="readings">
    view body() {
      <data_table.Rows table={@table}>
        view row(index, row) {
          <data_table.TableRow table={@table} index={index} row={row}>
            view cell(item, field) {
              if columns.any(it => it.field == field) {
                cell(item, field)
              } else {
                <DecisionButton
                  name="{kind.noun} {item.own_number()}"
                  may_set_aside={@may_set_aside and item.is_current()}
                  may_restore={@may_restore and not item.is_current()}
                  on.set_aside={@asking_about = item.own_number()}
                  on.restore={await restore(leak.version, kind, item.own_number())}
                />
              }
            }
          </data_table.TableRow>
        }
      </data_table.Rows>
    }
  </data_table.Table>
  if @asking_about is some(number) {
    <ReasonDialog
      title="Set {kind.noun} {number} aside?"
      detail="It stays on record, but no longer {purpose(kind)}."
      accept="Set aside"
      on.decide={await set_aside(leak.version, kind, number, value)}
      on.close={@asking_about = none}
    />
  }
}

view DecisionButton(name: Str, may_set_aside: Bool, may_restore: Bool, on.set_aside, on.restore) {
  if may_set_aside {
    <button class="small" aria-label="Set aside {name}" on.click={on.set_aside()}>
      "Set aside"
    </button>
  } else if may_restore {
    <button class="small" aria-label="Bring back {name}" on.click={await on.restore()}>
      "Bring back"
    </button>
  }
}

// ## What differs by kind

table purpose(kind: Kind) -> Str {
  :reading  => "counts toward the stretch"
  :tap_test => "checks the sound speed"
}

table setting_aside(kind: Kind) -> Decision {
  :reading  => :set_aside
  :tap_test => :set_test_aside
}

table restoring(kind: Kind) -> Decision {
  :reading  => :restore
  :tap_test => :restore_test
}

fn set_aside(shown: Version, kind: Kind, number: Int, reason: Reason) {
  await decide(setting_aside(kind), shown, seen => match kind {
    :reading => await Server.readings.set_aside(seen, number, reason)
    :tap_test => await Server.tap_tests.set_aside(seen, number, reason)
  })
}

fn restore(shown: Version, kind: Kind, number: Int) {
  await decide(restoring(kind), shown, seen => match kind {
    :reading => await Server.readings.restore(seen, number)
    :tap_test => await Server.tap_tests.restore(seen, number)
  })
}

// ## Cells that both tables have

pub view Signature(recorded: Byline, note: Str, set_aside: Text?) {
  <small>
    "{recorded.name}, "
    <RelativeTime at={recorded.at} is_past={true}/>
  </small>
  if not note.is_blank() { <small class="note">{note}</small> }
  if set_aside is some(reason) { <small class="note">"Set aside: {reason}"</small> }
}

pub view HeardCell(heard: Measurement) {
  <div>
    <WithFigures text="{heard.delay} ms later at {letter(heard.later)}"/>
    <small>
      <span class="quantity">"A {heard.a} m,"</span> " "
      <span class="quantity">"B {heard.b} m"</span>
    </small>
  </div>
}
