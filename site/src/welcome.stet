// What a visitor sees, at any address.
import icons { Icon }
import ../../share/listening { Measurement }
import ../../share/pipe { Settings, Stretch }
import ../../share/survey { Survey }
import ./plot { Bar, Heard, Lane, Plot }
import ./sign_in { SignInForm }

pub view Welcome() {
  <main class="welcome">
    <div class="stack">
      <hgroup>
        <h1><Icon name={icons.shovel}/>"Permission to Dig"</h1>
        <p>"Listen from two placements, see where the ranges overlap, and dig once."</p>
      </hgroup>
      <Illustration/>
    </div>
    <div class="stack">
      <SignInForm/>
      <p class="sign-in muted">"No account yet? Ask your supervisor to invite you."</p>
    </div>
  </main>
}

const example = Survey {
  length: 60,
  settings: Settings { speed: 1_000, margin: 5, limit: 6 },
  measurements: [
    Measurement { a: 5, b: 55, later: :b, delay: 4 },
    Measurement { a: 15, b: 45, later: :a, delay: 4 },
  ],
  taps: [],
}

view Illustration() {
  window = Stretch { from: 0, to: example.length }
  shared = example.shared_stretch()

  <Plot label="Two ranges that overlap on a pipe" window={window} shared={shared} class="whole">
    for i, heard in example.measurements key i {
      <Lane label="#{i + 1}">
        <Heard
          window={window}
          measurement={heard}
          range={heard.range(example.length, example.settings)}
        />
      </Lane>
    }
    <Lane label="Pipe" class="pipe">
      if shared is some(stretch) { <Bar window={window} stretch={stretch} class="shared"/> }
    </Lane>
  </Plot>
}
