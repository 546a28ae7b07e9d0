import widgets/toasts

// A whole number from `low` to `high`. Any other is turned down, with a notice of the range.
pub view NumberField(label: Str, number: Int, low: Int, high: Int, on.set: Int) {
  fn submit(entered: Int) {
    if low <= entered <= high { on.set(entered) } else { refuse(label, "{low} to {high}") }
  }

  <label>
    {label} <input type="number" min={low} max={high} value={number} on.change={submit(value)}/>
  </label>
}

pub fn refuse(label: Str, range: Str) {
  toasts.show("{label} has to be from {range}.", kind: :warning)
}
