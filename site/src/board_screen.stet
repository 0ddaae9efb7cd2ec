// The first screen, which has every open leak.
import ../../src/board
import ./layout { Shell }

view BoardScreen() at "/" in Shell {
  live leaks = await Server.board.open_leaks()

  <main class="flow">
    <h1>"Leak board"</h1>
    if @leaks.is_empty() { <p class="empty">"There are no open leaks."</p> }
    <ul class="list">
      for leak in @leaks { <li>{leak.pipe.street}</li> }
    </ul>
  </main>
}
