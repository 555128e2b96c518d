// Picks the days that the report is about. They're applied together, so that a date that's half
// typed is never counted or saved.
import ../rules/period { Period }
import ../state
import ../words

pub view PeriodForm() {
  live typed = state.typed_period
  live problem = if @typed.is_allowed(state.latest_change) { "" } else { refusal(@typed) }

  <form class="period" aria-label="Period" on.submit={state.set_period(@typed)}>
    <strong>"Period"</strong>
    <label>
      "From"
      <input
        type="date"
        max="9999-12-31"
        value={@typed.from}
        on.input={state.type_period(Period { ..@typed, from: value })}
      />
    </label>
    <label>
      "To"
      <input
        type="date"
        max="9999-12-31"
        value={@typed.to}
        on.input={state.type_period(Period { ..@typed, to: value })}
      />
    </label>
    <button class.primary={@typed != state.report_period} disabled={not @problem.is_empty()}>
      "Apply"
    </button>
    <button type="button" class="ghost" on.click={state.set_period(Period {})}>"All time"</button>
    if not @problem.is_empty() { <p class="alert danger" role="alert">{@problem}</p> }
  </form>
}

fn refusal(typed: Period) -> Text {
  if typed.to is not none { return "From can't be after To, where the report stops." }
  "From can't be after {words.date(state.latest_change)}. With To blank, the report stops at the latest change."
}
