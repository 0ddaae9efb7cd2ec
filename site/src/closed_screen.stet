// The leaks that are over, to look one up or to see how well the listening has worked.
import locale
import extra/data_table { DataTable }
import ../../src/board { ClosedLeak }
import ./layout { Shell }
import ./stale_warning { StayInTouch }

view ClosedScreen() at "/closed" in Shell {
  live leaks = await Server.board.closed_leaks()
  live found = @leaks.filter(it => it.found_at is not none)
  live columns = [
    data_table.column("street", "Street", cell_class: "wrap"),
    data_table.column("description", "Pipe", cell_class: "wrap"),
    data_table.column("found_at", "Found at"),
    data_table.column("reading_count", "Readings"),
    data_table.column("dry_hole_count", "Dry holes"),
    data_table.column("closed_at", "Closed"),
  ]
  live table = data_table.table(@leaks, it => it.id, @columns, default_sort: "-closed_at")

  <title>"Closed leaks"</title>
  <StayInTouch shown={@leaks} ask={() => await Server.board.closed_leaks()}/>
  <main class="flow">
    <header>
      <hgroup>
        <h1>"Closed leaks"</h1>
        if not @found.is_empty() {
          <p>
            "{@found.size} found, {@found.count(it => it.dry_hole_count == 0)} of them with no dry hole."
          </p>
        }
      </hgroup>
    </header>
    <div class="card stack">
      <DataTable table={@table} label="Closed leaks" empty="No leak has been closed yet.">
        view cell(leak, field) {
          match field {
            "street" => <a class="row-link" href="/leaks/{leak.id}">{leak.street}</a>
            "found_at" => <FoundAt leak={leak}/>
            "closed_at" => "{locale.moment_date(leak.closed_at)}"
            else => "{@table.cell_text(leak, field)}"
          }
        }
      </DataTable>
    </div>
  </main>
}

view FoundAt(leak: ClosedLeak) {
  if leak.found_at is some(position) {
    "{position} m"
  } else {
    <span class="muted">"Not found"</span>
  }
}
