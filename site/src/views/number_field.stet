// Fields for whole numbers, which turn down a bad entry and say what they would take.
import widgets/toasts
import ../rules/phases
import ../rules/plan
import ../rules/street

pub table Measure | least: Int       | most: Int         | symbol: Str | units: Str {
  cycle           | phases.min_cycle | phases.max_cycle  | "s"         | "seconds"
  offset          | 0                | plan.max_offset   | "s"         | "seconds"
  green           | 1                | phases.max_cycle  | "s"         | "seconds"
  walk            | 0                | phases.max_cycle  | "s"         | "seconds"
  amber           | 0                | phases.max_amber  | "s"         | "seconds"
  travel          | 1                | street.max_travel | "s"         | "seconds"
  distance        | 1                | street.max_meters | "m"         | "meters"
  need            | 1                | street.max_need   | "s"         | "seconds"
}

// If the text isn't such a number, this says what it has to be.
pub fn Measure.read(self, label: Str, typed: Str) -> Int? {
  if typed.trim().to_int() is some(it) and @least <= it <= @most { return it }
  toasts.show("{label} has to be from {@least} to {@most} whole {@units}.", kind: :warning)
  none
}

// `caption` is shown in place of a label that's too long to fit.
pub view NumberField(label: Str, measure: Measure, number: Int, caption: Str? = none, on.set: Int) {
  <label>
    {caption else label}
    <NumberInput label={label} measure={measure} number={number} on.set={on.set(value)}/>
  </label>
}

// An input that has a `when_blank` to show may be left blank, which sends `on.clear`.
pub view NumberInput(
  label: Str,
  measure: Measure,
  number: Int?,
  when_blank: Str? = none,
  on.set: Int,
  on.clear,
) {
  live text: Text = if number is some(it) { "{it}" } else { "" }

  fn accept(typed: Str) {
    if typed.is_blank() and when_blank is not none {
      on.clear()
    } else if measure.read(label, typed) is some(it) {
      on.set(it)
    }
  }

  <span class="input">
    <input
      aria-label={label}
      inputmode="numeric"
      autocomplete="off"
      placeholder={when_blank}
      value={@text}
      on.change={accept(value)}
    />
    <span aria-hidden="true">{measure.symbol}</span>
  </span>
}
