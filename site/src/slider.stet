// A labeled slider for a whole number.
import ./steady { Steady }

pub view Slider(label: Str, number: Int, low: Int, high: Int, on.slide: Int) {
  <label>
    <span>{label}<b aria-hidden="true"><Steady longest={["{high}"]}>"{number}"</Steady></b></span>
    <input
      type="range"
      aria-label={label}
      min={low}
      max={high}
      value={number}
      on.input={on.slide(value.clamp(low, high))}
    />
  </label>
}
