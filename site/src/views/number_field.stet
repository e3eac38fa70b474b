// Fields for whole numbers, which turn down a bad entry and say what they would take.
import widgets/toasts
import ../rules/phases
import ../rules/plan
import ../rules/street

pub table Measure | least: Int       | most: Int         | symbol: Str | units: Str {
  cycle           | phases.min_cycle | phases.max_cycle  | "s"         | "seconds"
  offset          | 0                | plan.max_offset   | "s"         | "seconds"
  green           | 1                | phases.max_cycle  | "s"         | "seconds"
  walk            | 0                | phases.max_cycle  | "s"         | "seconds"
  amber           | 0                | phases.max_amber  | "s"         | "seconds"
  travel          | 1                | street.max_travel | "s"         | "seconds"
  distance        | 1                | street.max_meters | "m"         | "meters"
}

// `caption` is shown in place of a label that's too long to fit.
pub view NumberField(label: Str, measure: Measure, number: Int, caption: Str? = none, on.set: Int) {
  <label>
    {caption else label}
    <NumberInput label={label} measure={measure} number={number} on.set={on.set(value)}/>
  </label>
}

// An input that has a `when_blank` to show may be left blank, which sends `on.clear`.
pub view NumberInput(
  label: Str,
  measure: Measure,
  number: Int?,
  when_blank: Str? = none,
  on.set: Int,
  on.clear,
) {
  live text: Text = if number is some(it) { "{it}" } else { "" }

  fn accept(typed: Str) {
    if typed.is_blank() and when_blank is not none {
      on.clear()
    } else if typed.trim().to_int() is some(it) and measure.least <= it <= measure.most {
      on.set(it)
    } else {
      toasts.show(
        "{label} has to be from {measure.least} to {measure.most} whole {measure.units}.",
        kind: :warning,
      )
    }
  }

  <span class="input">
    <input
      aria-label={label}
      inputmode="numeric"
      autocomplete="off"
      placeholder={when_blank}
      value={@text}
      on.change={accept(value)}
    />
    <span aria-hidden="true">{measure.symbol}</span>
  </span>
}
