// The fields that the forms share.
import editing { Draft }
import icons { Icon }
import ../../share/listening { Listener }
import ../../share/pipe { Pipe, Section, Settings, most_sections }
import ../../src/readings { NewReading }
import ./wording { letter }

// An input and its label. If what's typed is refused, Stet puts the reason after the label, inside
// the div.
pub view Field(label: Str, hint: Str = "", ...input) {
  <div>
    <label>
      {label}
      <input aria-label={label} .../>
      if not hint.is_empty() { <small>{hint}</small> }
    </label>
  </div>
}

// The same for a number, which has its unit beside it.
pub view NumberField(label: Str, unit: Str, hint: Str = "", ...input) {
  <div>
    <label>
      {label}
      <span class="input">
        <input aria-label={label} inputmode="decimal" autocomplete="off" required .../>
        <span class="muted">{unit}</span>
      </span>
      if not hint.is_empty() { <small>{hint}</small> }
    </label>
  </div>
}

// A tap test has these too.
pub view ReadingFields(edit reading: Draft<NewReading>) {
  <div class="pair">
    <NumberField label="Listener A at" unit="m" value={edit @reading.measurement.a}/>
    <NumberField label="Listener B at" unit="m" value={edit @reading.measurement.b}/>
  </div>
  <div class="pair">
    <fieldset class="choices">
      <legend>"Heard later at"</legend>
      for listener in Listener.all key listener {
        <label>
          <input
            type="radio"
            name="later"
            aria-label="Later at {letter(listener)}"
            value={listener.name}
            checked={edit @reading.measurement.later}
            required
          />
          {letter(listener)}
        </label>
      }
    </fieldset>
    <NumberField label="Later by" unit="ms" value={edit @reading.measurement.delay}/>
  </div>
  <Field label="Note" placeholder="Optional" autocomplete="off" value={edit @reading.note}/>
}

pub view PipeFields(edit pipe: Draft<Pipe>) {
  <Field label="Street" value={edit @pipe.street} required autofocus/>
  <Field
    label="Pipe"
    hint="Its size and material, such as 150 mm cast iron."
    value={edit @pipe.description}
    required
  />
  <div class="pair">
    <Field
      label="Zero point"
      hint="Where positions are measured from."
      value={edit @pipe.zero_point}
      required
    />
    <NumberField label="Pipe length" unit="m" value={edit @pipe.length}/>
  </div>
}

pub view SettingsFields(edit settings: Draft<Settings>) {
  <NumberField
    label="Sound speed"
    unit="m/s"
    hint="For the unmarked pipe. Roughly 1200 in iron or steel, and 300 to 500 in plastic."
    value={edit @settings.speed}
  />
  <div class="pair">
    <NumberField
      label="Margin"
      unit="m"
      hint="To each side of a reading's center."
      value={edit @settings.margin}
    />
    <NumberField
      label="Length limit"
      unit="m"
      hint="The longest stretch that may be dug."
      value={edit @settings.limit}
    />
  </div>
  for i, _section in @settings.sections {
    <SectionFields
      number={i + 1}
      section={edit @settings.sections[i]}
      on.remove={_ = @settings.sections.remove(i)}
    />
  }
  <div class="row">
    <button
      type="button"
      disabled={@settings.sections.size >= most_sections}
      on.click={@settings.sections.add().id.set(Random.below(1 << 50))}
    >
      <Icon name={icons.plus}/>
      "Add a section"
    </button>
    <small class="muted">"Up to {most_sections}, each with its own speed."</small>
  </div>
}

view SectionFields(number: Int, edit section: Draft<Section>, on.remove) {
  <div class="section-fields pair" role="group" aria-label="Section {number}">
    <strong>"Section {number}"</strong>
    <button type="button" class="small" aria-label="Remove section {number}" on.click={on.remove()}>
      "Remove"
    </button>
    <NumberField label="Start" unit="m" value={edit @section.from}/>
    <NumberField label="End" unit="m" value={edit @section.to}/>
    <Field label="Material" value={edit @section.material} required/>
    <NumberField label="Speed" unit="m/s" value={edit @section.speed}/>
  </div>
}
