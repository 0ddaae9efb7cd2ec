// Says whether the crew may dig, and if not, what's missing.
import icons { Icon }
import locale
import ../../share/pipe { Stretch }
import ../../share/survey { SpeedCheck, Verdict, is_too_short_to_dig, least_move }
import ../../src/details { Details, ShownPermit }
import ../../src/leak { Hole }
import ./dig_buttons { DigButtons }
import ./figures { WithFigures }
import ./marks_line { WhereToCut }
import ./wording { caution, headline, misfit, only_waiting, test_shorter_first, too_short }

pub view VerdictPanel(leak: Details) {
  <div class="card stack verdict">
    <hgroup aria-live="polite">
      <h2>{headline(leak.stage, leak.verdict)}</h2>
      if leak.permit is some(permit) {
        <PermitSummary leak={leak} permit={permit}/>
      } else if leak.closed_by is some(:dug(hole)) {
        <HoleSummary hole={hole}/>
      } else if leak.closed_by is some(:closed(reason)) {
        <p>"A supervisor closed it: {reason}"</p>
      } else {
        <Advice leak={leak}/>
      }
      if leak.stage is not :closed and leak.speed_check is :off_by(_) {
        <p>{test_shorter_first}</p>
      }
      for i, warning in leak.warnings key i { <p class="warning">{caution(warning)}</p> }
    </hgroup>
    if leak.stage is not :closed { <Checks leak={leak}/> }
    <DigButtons leak={leak}/>
  </div>
}

view PermitSummary(leak: Details, permit: ShownPermit) {
  <p class="figure">{permit.stretch.label()}</p>
  if leak.marks is some(marks) { <WhereToCut marks={marks}/> }
  <p>
    "From {leak.pipe.zero_point}. "
    "Approved by {permit.approved.name}, {locale.date_time(permit.approved.at)}."
  </p>
  if leak.awaits_lifting {
    <p class="danger">"The readings and the limit allow this dig again. {only_waiting}"</p>
  } else if leak.stage is :on_hold {
    <p class="danger">"{why_held(permit.stretch, leak)} Wait for a supervisor."</p>
  }
}

fn why_held(approved: Stretch, leak: Details) -> Text {
  var reasons = List<Text>()
  limit = leak.settings.limit
  if approved.length() > limit {
    reasons.push("That's {approved.length()} m long, and the limit is now {limit} m.")
  } else if not leak.verdict.is_ready_inside(approved) {
    reasons.push("Since then, the readings have stopped allowing a dig there.")
  }

  if leak.speed_check is :off_by(worst) { reasons.push(misfit(worst)) }

  reasons.join(" ")
}

view HoleSummary(hole: Hole) {
  if hole.outcome is :found(position) {
    side = if hole.stretch.has(position) { "inside" } else { "outside" }
    <p class="figure">"Found at {position} m"</p>
    if hole.after_withdrawal {
      <p>"That's {side} {hole.stretch.label()}, whose approval had been withdrawn."</p>
    } else {
      <p>"That's {side} the approved stretch, {hole.stretch.label()}."</p>
    }
    if not hole.note.is_blank() { <p>"“{hole.note}”"</p> }
  }
}

view Advice(leak: Details) {
  is_too_short = is_too_short_to_dig(leak.pipe.length)
  asks_for_a_move = leak.verdict is :no_placement(_) | :one_placement(_)

  if is_too_short { <p>{too_short}</p> }
  if leak.stage is not :wrong_speed and not (is_too_short and asks_for_a_move) {
    <p>{advice(leak.verdict)}</p>
  }
}

table advice(verdict: Verdict) -> Text {
  :no_readings       => "Clamp a listener on each side of the leak, and record what they hear."
  :no_shared_stretch => "A supervisor has to set one aside or change the settings. Another reading may show which is wrong."
  :no_placement(_)   => "A range that's the whole pipe doesn't count. Put the listeners farther apart, and listen again."
  :one_placement(_)  => "Move at least one listener by {least_move} m or more, and listen again."
  :too_long(_)       => "Another reading may narrow it down."
  :ready(_)          => "Nobody may dig until a supervisor has approved it."
}

// The three things that a dig needs, and the sound speed, which only has to fit if it's tested.
view Checks(leak: Details) {
  live stretch = leak.verdict.stretch()
  live limit = leak.settings.limit

  <ul class="checks">
    <Check
      label="Placements"
      is_met={leak.placements is :several}
      figure={leak.placements.label}
      need="at least 2, {least_move} m apart"
    />
    <Check
      label="Shared stretch"
      is_met={@stretch is not none}
      figure={@stretch?.label() else "None"}
      need="inside every range"
    />
    <Check
      label="Length"
      is_met={@stretch is some(shared) and shared.length() <= @limit}
      figure={if @stretch is some(shared) { "{shared.length()} m" } else { "–" }}
      need="at most {@limit} m"
    />
    <Check
      label="Sound speed"
      is_met={leak.speed_check is :fits(_)}
      is_optional={leak.speed_check is :not_tested}
      figure={speed_figure(leak.speed_check)}
      remark={if leak.speed_check is :fits(span) { "tested {span.label()}" } else { none }}
      need="tap tests within {leak.settings.margin} m"
    />
  </ul>
}

table speed_figure(tested: SpeedCheck) -> Text {
  :not_tested    => "Not tested"
  :fits(_)       => "Fits"
  :off_by(worst) => "Off by {worst} m"
}

view Check(
  label: Str,
  is_met: Bool,
  figure: Str,
  need: Str,
  is_optional: Bool = false,
  remark: Text? = none,
) {
  <li class.met={is_met}>
    <Icon name={if is_met { icons.circle_check } else { icons.circle_dashed }}/>
    <span>
      {label} <span class="sr-only">
        if is_met { ", met" } else if is_optional { ", optional" } else { ", not met" }
      </span>
    </span>
    <div>
      <strong>{figure}</strong>
      if remark is some(words) { <span class="remark">{words}</span> }
    </div>
    <small><WithFigures text={need}/></small>
  </li>
}
