// Says whether the readings allow a dig, and if not, what's missing.
import icons { Icon }
import ../../share/survey { Verdict }
import ../../src/details { Details }

pub view VerdictPanel(leak: Details) {
  <div class="card stack verdict">
    <hgroup>
      <h2>{headline(leak.verdict)}</h2>
      <p>{advice(leak.verdict)}</p>
    </hgroup>
    <Checks leak={leak}/>
  </div>
}

pub table headline(verdict: Verdict) -> Str {
  :no_readings       => "No readings yet"
  :no_shared_stretch => "The readings don't agree"
  :one_placement(_)  => "Needs a second placement"
  :too_long(_)       => "The stretch is too long"
  :ready(_)          => "Ready for approval"
}

table advice(verdict: Verdict) -> Str {
  :no_readings       => "Clamp a listener on each side of the leak, and record what they hear."
  :no_shared_stretch => "More readings can't mend this. A supervisor has to set one aside or change the settings."
  :one_placement(_)  => "Move at least one listener, and listen again."
  :too_long(_)       => "Another reading may narrow it down."
  :ready(_)          => "Nobody may dig until a supervisor has approved it."
}

// The three things that a dig needs.
view Checks(leak: Details) {
  live stretch = leak.verdict.stretch()
  live limit = leak.settings.limit

  <ul class="checks">
    <Check
      label="Placements"
      is_met={leak.placement_count >= 2}
      figure="{leak.placement_count}"
      need="at least 2"
    />
    <Check
      label="Shared stretch"
      is_met={@stretch is not none}
      figure={@stretch?.label() else "None"}
      need="inside every range"
    />
    <Check
      label="Length"
      is_met={@stretch is some(shared) and shared.length() <= @limit}
      figure={if @stretch is some(shared) { "{shared.length()} m" } else { "–" }}
      need="at most {@limit} m"
    />
  </ul>
}

view Check(label: Str, is_met: Bool, figure: Str, need: Str) {
  <li class.met={is_met}>
    <Icon name={if is_met { icons.circle_check } else { icons.circle_dashed }}/>
    <span>
      {label} <span class="sr-only">
        if is_met { ", met" } else { ", not met" }
      </span>
    </span>
    <strong>{figure}</strong>
    <small>{need}</small>
  </li>
}
