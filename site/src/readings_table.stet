// A leak's readings, in the order that they were taken.
import extra/data_table
import widgets/relative_time { RelativeTime }
import ../../src/details { Details, ShownReading }
import ./reading_form { letter }

pub view ReadingsTable(leak: Details) {
  live columns = [
    data_table.column("number", "Reading", sortable: false, numeric: false, cell_class: "wrap"),
    data_table.column("listeners", "Listeners", has_data: false),
    data_table.column("delay", "Delay", has_data: false),
    data_table.column("range", "Range", has_data: false),
  ]
  live table = data_table.table(leak.readings, it => "{it.number}", @columns, is_paged: false)

  <data_table.Table table={@table} label="Readings" class="readings">
    view cell(reading, field) {
      heard = reading.measurement
      match field {
        "number" => <ReadingTitle reading={reading}/>
        "listeners" => "A {heard.a} m, B {heard.b} m"
        "delay" => "{heard.delay} ms later at {letter(heard.later)}"
        else => <RangeCell reading={reading}/>
      }
    }
  </data_table.Table>
}

view ReadingTitle(reading: ShownReading) {
  <div>
    <strong>"Reading {reading.number}"</strong>
    <small>
      "{reading.recorded.name}, "
      <RelativeTime at={reading.recorded.at} is_past={true}/>
    </small>
    if not reading.note.is_blank() { <small class="note">{reading.note}</small> }
  </div>
}

view RangeCell(reading: ShownReading) {
  <div class="range">
    if reading.range is some(range) {
      <strong>{range.label()}</strong>
      if reading.measurement.is_open_ended(range) {
        <small class="warning">"May be beyond a listener"</small>
      }
    } else {
      <strong class="danger">"Impossible"</strong>
      <small>"Delay too long for this speed"</small>
    }
  </div>
}
