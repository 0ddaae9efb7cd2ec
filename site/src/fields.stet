// The fields that the forms share.
import editing { Draft }
import ../../share/pipe { Pipe, Settings }

// An input and its label. If what's typed is refused, Stet puts the reason after the label, inside
// the div.
pub view Field(label: Str, hint: Str = "", ...input) {
  <div>
    <label>
      {label}
      <input aria-label={label} .../>
      if not hint.is_empty() { <small>{hint}</small> }
    </label>
  </div>
}

// The same for a number, which has its unit beside it.
pub view NumberField(label: Str, unit: Str, hint: Str = "", ...input) {
  <div>
    <label>
      {label}
      <span class="input">
        <input aria-label={label} inputmode="decimal" autocomplete="off" required .../>
        <span class="muted">{unit}</span>
      </span>
      if not hint.is_empty() { <small>{hint}</small> }
    </label>
  </div>
}

pub view PipeFields(edit pipe: Draft<Pipe>) {
  <Field label="Street" value={edit @pipe.street} required autofocus/>
  <Field
    label="Pipe"
    hint="Its size and material, such as 150 mm cast iron."
    value={edit @pipe.description}
    required
  />
  <div class="pair">
    <Field
      label="Zero point"
      hint="Where positions are measured from."
      value={edit @pipe.zero_point}
      required
    />
    <NumberField label="Pipe length" unit="m" value={edit @pipe.length}/>
  </div>
}

pub view SettingsFields(edit settings: Draft<Settings>) {
  <NumberField
    label="Sound speed"
    unit="m/s"
    hint="Roughly 1200 in iron or steel, and 300 to 500 in plastic."
    value={edit @settings.speed}
  />
  <div class="pair">
    <NumberField
      label="Margin"
      unit="m"
      hint="To each side of a reading's center."
      value={edit @settings.margin}
    />
    <NumberField
      label="Length limit"
      unit="m"
      hint="The longest stretch that may be dug."
      value={edit @settings.limit}
    />
  </div>
}
