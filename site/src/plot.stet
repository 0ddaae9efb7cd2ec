// The parts of a drawing of a pipe. They're boxes placed by percentages, and not an SVG, so that
// their labels stay readable at any width.
import ../../share/listening { Measurement }
import ../../share/pipe { Meters, Stretch }
import ./scale

// Lanes over an axis, with the shared stretch as a band through them all.
pub view Plot(label: Str, window: Stretch, shared: Stretch?, children: view(), ...div) {
  <div class="plot" role="img" aria-label={label} ...>
    <div class="backdrop">
      for tick in scale.ticks(window) key tick.units {
        <Mark window={window} position={tick} class="tick">
          <span>{tick.text().without_trailing_zeros()}</span>
        </Mark>
      }
      if shared is some(stretch) { <Bar window={window} stretch={stretch} class="band"/> }
    </div>
    children()
  </div>
}

pub view Lane(label: Str, children: view(), ...div) {
  <div class="lane" ...>
    <span class="lane-label">{label}</span>
    <div class="track">children()</div>
  </div>
}

// A reading's two listeners, the pipe between them and its range.
pub view Heard(window: Stretch, measurement: Measurement, range: Stretch?) {
  <Bar window={window} stretch={measurement.placement()} class="between"/>
  if range is some(stretch) {
    <Bar window={window} stretch={stretch} class="bar"><span>{stretch.label()}</span></Bar>
  }
  <Mark window={window} position={measurement.a} class="listener">"A"</Mark>
  <Mark window={window} position={measurement.b} class="listener">"B"</Mark>
}

pub view Bar(window: Stretch, stretch: Stretch, children: view(), ...div) {
  if stretch.to >= window.from and stretch.from <= window.to {
    (from, to) = (scale.percent(window, stretch.from), scale.percent(window, stretch.to))
    <div style.left="{from.round_to(3)}%" style.width="{(to - from).round_to(3)}%" ...>
      children()
    </div>
  }
}

pub view Mark(window: Stretch, position: Meters, children: view(), ...div) {
  if window.has(position) {
    <div style.left="{scale.percent(window, position).round_to(3)}%" ...>children()</div>
  }
}
