// Who did what to a leak, with the newest first.
import locale
import ../../src/details { HistoryLine }

const usually_shown = 6

pub view HistoryCard(history: List<HistoryLine>) {
  var is_expanded = false
  live hidden_count = if @is_expanded { 0 } else { max(0, history.size - usually_shown) }

  <div class="card stack">
    <h2>"History"</h2>
    <ol class="history">
      for line in history[@hidden_count..].reversed() {
        <li>
          <p>{line.text}</p>
          <small>"{line.byline.name}, {locale.date_time(line.byline.at)}"</small>
        </li>
      }
    </ol>
    if @hidden_count > 0 {
      <button on.click={@is_expanded = true}>"Show {@hidden_count} earlier"</button>
    }
  </div>
}
