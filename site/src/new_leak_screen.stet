// Where a supervisor opens a leak.
import editing { Draft }
import router
import ../../src/account
import ../../src/leaks { NewLeak }
import ./fields { PipeFields, SettingsFields }
import ./layout { Shell }
import ./stale_warning { StayInTouch }

view NewLeakScreen() at "/new-leak" in Shell {
  live me = await Server.account.me()
  var draft = Draft<NewLeak>.blank()

  <title>"Open a leak"</title>
  <StayInTouch shown={@me} ask={() => await Server.account.me()}/>
  <main class="flow single-form">
    <hgroup>
      <h1>"Open a leak"</h1>
      <p>"The crew can start listening as soon as it's on the board."</p>
    </hgroup>
    <form
      edits={edit @draft}
      key={1}
      on.submit={
        id = await Server.leaks.open(form)
        form.reset()
        router.replace("/leaks/{id}")
      }
    >
      <div class="card stack">
        <h2>"Where it is"</h2>
        <PipeFields pipe={edit @draft.pipe}/>
      </div>
      <div class="card stack">
        <h2>"Supervisor's settings"</h2>
        <SettingsFields settings={edit @draft.settings}/>
      </div>
      <footer>
        <button type="button" class="outlined" on.click={router.push("/")}>"Cancel"</button>
        <button class="primary">"Open leak"</button>
      </footer>
    </form>
  </main>
}
