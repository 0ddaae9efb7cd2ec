// The first screen, which has every open leak.
import icons { Icon }
import ../../src/board
import ./layout { Shell }

view BoardScreen() at "/" in Shell {
  live today = await Server.board.open_leaks()

  <main class="flow">
    <header>
      <h1>"Leak board"</h1>
      if @today.may_open_leak {
        <a class="button primary" href="/new-leak"><Icon name={icons.plus}/>"Open a leak"</a>
      }
    </header>
    if @today.leaks.is_empty() { <p class="empty">"There are no open leaks."</p> }
    <ul class="list">
      for leak in @today.leaks { <li><a href="/leaks/{leak.id}">{leak.pipe.street}</a></li> }
    </ul>
  </main>
}
