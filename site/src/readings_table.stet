// A leak's readings, in the order that they were taken.
import extra/data_table
import widgets/relative_time { RelativeTime }
import ../../share/evidence { Byline, ShownReading }
import ../../share/listening { Measurement }
import ../../share/pipe { Stretch }
import ../../src/details { Details }
import ./deciding { decide }
import ./figures { WithFigures }
import ./reason_dialog { ReasonDialog }
import ./wording { letter }
import ../../src/readings

const reading_columns: List<data_table.Column> = [
  data_table.column("title", "Reading", cell_class: "wrap", has_data: false),
  data_table.column("heard", "Heard", has_data: false),
  data_table.column("range", "Range", has_data: false),
]

pub view ReadingsTable(leak: Details) {
  live columns = if leak.allowed.has(:set_aside) and leak.stage is not :closed {
    reading_columns + [data_table.actions_column("Decision", width: 120)]
  } else {
    reading_columns
  }

  live table = data_table.table(leak.readings, it => "{it.number}", @columns, is_paged: false)
  var setting_aside: Int? = none

  <data_table.Table table={@table} label="Readings" class="readings">
    view cell(reading, field) {
      match field {
        "title" => <ReadingTitle reading={reading}/>
        "heard" => <HeardCell heard={reading.measurement}/>
        "range" => <RangeCell reading={reading} whole={leak.pipe.whole()}/>
        else => <DecisionButton
          name="reading {reading.number}"
          is_current={reading.is_current()}
          on.set_aside={@setting_aside = reading.number}
          on.restore={
            await decide(
              :restore,
              leak.version,
              seen => await Server.readings.restore(seen, reading.number),
            )
          }
        />
      }
    }
  </data_table.Table>
  if @setting_aside is some(number) {
    <ReasonDialog
      title="Set reading {number} aside?"
      detail="It stays on record, but no longer counts toward the stretch."
      accept="Set aside"
      on.decide={
        await decide(
          :set_aside,
          leak.version,
          seen => await Server.readings.set_aside(seen, number, value),
        )
      }
      on.close={@setting_aside = none}
    />
  }
}

pub view DecisionButton(name: Str, is_current: Bool, on.set_aside, on.restore) {
  if is_current {
    <button class="small" aria-label="Set aside {name}" on.click={on.set_aside()}>
      "Set aside"
    </button>
  } else {
    <button class="small" aria-label="Bring back {name}" on.click={await on.restore()}>
      "Bring back"
    </button>
  }
}

pub view HeardCell(heard: Measurement) {
  <div>
    <WithFigures text="{heard.delay} ms later at {letter(heard.later)}"/>
    <small>
      <span class="quantity">"A {heard.a} m,"</span> " "
      <span class="quantity">"B {heard.b} m"</span>
    </small>
  </div>
}

view ReadingTitle(reading: ShownReading) {
  <div>
    <strong>"Reading {reading.number}"</strong>
    if reading.is_odd_one_out { <span class="badge danger">"Odd one out"</span> }
    <Signature recorded={reading.recorded} note={reading.note} set_aside={reading.set_aside}/>
  </div>
}

pub view Signature(recorded: Byline, note: Str, set_aside: Text?) {
  <small>
    "{recorded.name}, "
    <RelativeTime at={recorded.at} is_past={true}/>
  </small>
  if not note.is_blank() { <small class="note">{note}</small> }
  if set_aside is some(reason) { <small class="note">"Set aside: {reason}"</small> }
}

view RangeCell(reading: ShownReading, whole: Stretch) {
  <div class="range" class.aside={not reading.is_current()}>
    if reading.range is some(range) {
      <strong>{range.label()}</strong>
      if range == whole {
        <small class="warning">"Whole pipe, so not a placement"</small>
      } else if reading.measurement.is_open_ended(range) {
        <small class="warning">"May be beyond a listener"</small>
      }
    } else {
      <strong class="danger">"Impossible"</strong>
      <small>"Delay too long for this speed"</small>
    }
  </div>
}
