// A leak's readings, in the order that they were taken.
import extra/data_table
import ../../share/evidence { ShownReading }
import ../../share/pipe { Stretch }
import ../../src/details { Details }
import ./evidence_table { EvidenceTable, HeardCell, Signature }

const reading_columns: List<data_table.Column> = [
  data_table.column("title", "Reading", cell_class: "wrap", has_data: false),
  data_table.column("heard", "Heard", has_data: false),
  data_table.column("range", "Range", has_data: false),
]

pub view ReadingsTable(leak: Details) {
  <EvidenceTable leak={leak} kind={:reading} rows={leak.readings} columns={reading_columns}>
    view cell(reading, field) {
      match field {
        "title" => <ReadingTitle reading={reading}/>
        "heard" => <HeardCell heard={reading.measurement}/>
        else => <RangeCell reading={reading} whole={leak.pipe.whole()}/>
      }
    }
  </EvidenceTable>
}

view ReadingTitle(reading: ShownReading) {
  <div>
    <strong>"Reading {reading.number}"</strong>
    if reading.is_odd_one_out { <span class="badge danger">"Odd one out"</span> }
    <Signature recorded={reading.recorded} note={reading.note} set_aside={reading.set_aside}/>
  </div>
}

view RangeCell(reading: ShownReading, whole: Stretch) {
  <div class="range" class.aside={not reading.is_current()}>
    if reading.range is some(range) {
      <strong>{range.label()}</strong>
      if range == whole {
        <small class="warning">"Whole pipe, so not a placement"</small>
      } else if reading.measurement.is_open_ended(range) {
        <small class="warning">"May be beyond a listener"</small>
      }
    } else {
      <strong class="danger">"Impossible"</strong>
      <small>"Delay too long for this speed"</small>
    }
  </div>
}
