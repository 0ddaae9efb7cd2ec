// The first screen, which has every open leak.
import ../../src/board
import ./layout { Layout }

view BoardScreen() at "/" in Layout {
  live leaks = await Server.board.open_leaks()

  <header>
    <h1>"Leak board"</h1>
    <button on.click={Server.sign_out("/")}>"Sign out"</button>
  </header>
  if @leaks.is_empty() { <p class="empty">"There are no open leaks."</p> }
  <ul class="list">
    for leak in @leaks { <li>{leak.pipe.street}</li> }
  </ul>
}
