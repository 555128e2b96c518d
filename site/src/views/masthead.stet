// The page's title, and the buttons that act on the whole workspace.
import icons { Icon }
import widgets/dialog
import ../rules/period { leads_since }
import ../state
import ../words
import ./hours_dialog { HoursDialog }
import ./paste_dialog { PasteDialog }
import ./period_form { PeriodForm }

action start_over() {
  skip if running

  detail = "Your histories and your outline will be removed from this browser."
  if await dialog.confirm(
    "Go back to the example?",
    detail: detail,
    accept: "Remove them",
    is_destructive: true,
  ) {
    state.start_over()
  }
}

fn dates_counted() -> Text {
  if state.report_period.from is none { return "as of {words.date(state.as_of)}" }
  "from {words.date(state.since)} to {words.date(state.as_of)}"
}

pub view Masthead() {
  var is_pasting = false
  var is_setting_hours = false
  live leads = leads_since(state.since, state.histories)

  <header class="masthead">
    <h1><Icon name={icons.hourglass}/>"Where Leads Sit Waiting"</h1>
    <p class="dataset">
      if state.current.is_example { <span class="badge warning">"Invented example"</span> " " }
      "{@leads.with_noun("lead", "leads")}, {dates_counted()}"
      if not state.changes.problems.is_empty() {
        " "
        <span class="badge warning">
          "{state.changes.problems.size.with_noun("row", "rows")} left out"
        </span>
      }
    </p>
    <div class="row">
      <button
        class="ghost icon"
        aria-label="Undo"
        data-tip="Undo"
        disabled={not state.past.can_undo()}
        on.click={state.step_back()}
      >
        <Icon name={icons.undo_2}/>
      </button>
      <button
        class="ghost icon"
        aria-label="Redo"
        data-tip="Redo"
        disabled={not state.past.can_redo()}
        on.click={state.step_forward()}
      >
        <Icon name={icons.redo_2}/>
      </button>
      <button
        class="ghost icon"
        aria-label="Start over"
        data-tip="Start over"
        on.click={start_over()}
      >
        <Icon name={icons.eraser}/>
      </button>
      <button class="ghost" on.click={@is_setting_hours = true}>
        <Icon name={icons.clock}/>"Working hours"
      </button>
      <button class="primary" on.click={@is_pasting = true}>
        <Icon name={icons.clipboard_paste}/>"Paste histories"
      </button>
    </div>
  </header>
  <PeriodForm/>
  if @is_setting_hours { <HoursDialog on.close={@is_setting_hours = false}/> }
  <dialog.ConfirmDialog/>
  if @is_pasting { <PasteDialog on.close={@is_pasting = false}/> }
}
