// Puts a leak's history into words.
import ../share/pipe { Pipe, Section, Settings }
import ./leak { Event, Hole }

pub fn describe(event: Event) -> Text {
  match event {
    :opened => "Opened the leak"
    :pipe_changed(was, now) => "Changed {pipe_changes(was, now).join(", and ")}"
    :settings_changed(was, now) => describe_settings(was, now)
    :recorded(number) => "Recorded reading {number}"
    :set_aside(number, reason) => "Set reading {number} aside: {reason}"
    :restored(number) => "Brought reading {number} back"
    :test_recorded(number) => "Recorded tap test {number}"
    :test_set_aside(number, reason) => "Set tap test {number} aside: {reason}"
    :test_restored(number) => "Brought tap test {number} back"
    :approved(stretch) => "Approved a dig at {stretch.label()}"
    :hold_lifted => "Lifted the hold"
    :withdrawn(reason) => "Withdrew the approval: {reason}"
    :dug(hole) => describe_hole(hole)
    :closed(reason) => "Closed the leak: {reason}"
    :reopened => "Reopened the leak"
  }
}

fn describe_hole(hole: Hole) -> Text {
  outcome = match hole.outcome {
    :found(position) => "Found the leak at {position} m"
    :dry => "Dug a dry hole at {hole.stretch.label()}"
  }

  told = if hole.after_withdrawal { "{outcome} (recorded after the withdrawal)" } else { outcome }
  if hole.note.is_blank() { told } else { "{told}: {hole.note}" }
}

fn pipe_changes(was: Pipe, now: Pipe) -> List<Text> {
  [
    change("street", was.street, now.street),
    change("pipe", was.description, now.description),
    change("zero point", was.zero_point, now.zero_point),
    change("length", "{was.length} m", "{now.length} m"),
  ].filter_map(it => it)
}

fn describe_settings(was: Settings, now: Settings) -> Text {
  var told = List<Text>()
  figures = settings_changes(was, now)
  if not figures.is_empty() { told.push("Changed {figures.join(", and ")}") }
  for section in was.sections {
    if now.sections.all(it => it.id != section.id) {
      told.push("Removed the section of {describe_section(section)}")
    }
  }

  for section in now.sections {
    match was.sections.first_where(it => it.id == section.id) {
      none => told.push("Added a section of {describe_section(section)}")
      some(earlier) if earlier != section => told.push(
        "Changed a section from {describe_section(earlier)} to {describe_section(section)}"
      )
      else => {}
    }
  }

  if told.is_empty() { "Changed the order of the sections" } else { told.join(". ") }
}

fn describe_section(section: Section) -> Text {
  "{section.material} at {section.stretch().label()} ({section.speed.with_commas()} m/s)"
}

fn settings_changes(was: Settings, now: Settings) -> List<Text> {
  [
    change("sound speed", "{was.speed.with_commas()} m/s", "{now.speed.with_commas()} m/s"),
    change("margin", "{was.margin} m", "{now.margin} m"),
    change("length limit", "{was.limit} m", "{now.limit} m"),
  ].filter_map(it => it)
}

fn change(name: Str, was: Str, now: Str) -> Text? {
  if was == now { none } else { "the {name} from {was} to {now}" }
}
