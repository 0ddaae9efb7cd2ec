// Shows where a leak's ranges overlap, along the whole pipe and then close up.
import icons { Icon }
import ../../share/pipe { Stretch }
import ../../src/details { Details }
import ./plot { Bar, Heard, Lane, Mark, Plot }
import ./scale

pub view Diagram(leak: Details) {
  <div class="card stack diagram">
    <h2>"Where the ranges overlap"</h2>
    <h3>"Whole pipe, in meters from {leak.pipe.zero_point}"</h3>
    <LeakPlot leak={leak} window={leak.pipe.whole()} class="whole"/>
    if close_up(leak) is some(window) {
      <h3>"Close up"</h3>
      <LeakPlot leak={leak} window={window} class="close-up"/>
    }
    if leak.readings.is_empty() {
      <p class="muted">"Each reading will be drawn here, as a range along the pipe."</p>
    } else {
      <Legend leak={leak}/>
    }
  </div>
}

fn close_up(leak: Details) -> Stretch? {
  (margin, length) = (leak.settings.margin, leak.pipe.length)

  // A range is two margins long, so this is room for each one that has the shared stretch.
  if leak.verdict.stretch() is some(shared) { return scale.close_up(shared, margin * 2, length) }
  current = leak.readings.filter(reading => reading.is_current())
  scale.close_up(try scale.span_of(current.filter_map(reading => reading.range)), margin, length)
}

view LeakPlot(leak: Details, window: Stretch, ...Plot) {
  live shared = leak.verdict.stretch()
  live overlap = @shared?.label() else "nothing"

  <Plot
    label="The pipe at {window.label()}. The ranges share {@overlap}."
    window={window}
    shared={@shared}
    ...
  >
    // A lane reads only fields. With `is_current`, every draw would compare each whole reading.
    for reading in leak.readings {
      <Lane
        label="#{reading.number}"
        class.aside={reading.set_aside is not none}
        class.odd={reading.is_odd_one_out}
      >
        <Heard window={window} measurement={reading.measurement} range={reading.range}/>
      </Lane>
    }
    <PipeLane leak={leak} window={window}/>
    <SectionLane leak={leak} window={window}/>
  </Plot>
}

// Sections have a lane of their own, so that a dig on the pipe can't hide one.
view SectionLane(leak: Details, window: Stretch) {
  live in_view = leak.settings.sections.filter(it => it.stretch().overlaps(window))

  if not @in_view.is_empty() {
    <Lane label="Sect.">
      for section in @in_view {
        <Bar window={window} stretch={section.stretch()} class="section">
          <span>{section.material}</span>
        </Bar>
      }
    </Lane>
  }
}

// The pipe itself, with what's been approved and dug.
view PipeLane(leak: Details, window: Stretch) {
  <Lane label="Pipe" class="pipe">
    for i, hole in leak.holes if hole.outcome is :dry key i {
      <Bar window={window} stretch={hole.stretch} class="dry"/>
    }
    if leak.verdict.stretch() is some(shared) {
      <Bar window={window} stretch={shared} class="shared"><span>"{shared.length()} m"</span></Bar>
    }
    if leak.permit is some(permit) {
      <Bar window={window} stretch={permit.stretch} class="permit"/>
    }
    for i, hole in leak.holes key i {
      if hole.outcome is :found(position) {
        <Mark window={window} position={position} class="found"><Icon name={icons.droplet}/></Mark>
      }
    }
  </Lane>
}

view Legend(leak: Details) {
  <ul class="legend">
    <li><i class="listener">"A"</i>"Listener"</li>
    <li><i class="bar"></i>"Range"</li>
    if leak.verdict.stretch() is not none { <li><i class="shared"></i>"Shared stretch"</li> }
    if leak.readings.any(it => it.is_odd_one_out) {
      <li class="odd"><i class="bar"></i>"Odd one out"</li>
    }
    if leak.readings.any(it => not it.is_current()) {
      <li class="aside"><i class="bar"></i>"Set aside"</li>
    }
    if not leak.settings.sections.is_empty() { <li><i class="section"></i>"Section"</li> }
    if leak.permit is not none { <li><i class="permit"></i>"Approved"</li> }
    if leak.holes.any(it => it.outcome is :dry) { <li><i class="dry"></i>"Dry hole"</li> }
    if leak.holes.any(it => it.outcome is :found(_)) {
      <li><span class="found"><Icon name={icons.droplet}/></span>"Leak found"</li>
    }
  </ul>
}
