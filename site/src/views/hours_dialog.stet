// Sets which hours count.
import icons { Icon }
import time
import widgets/dialog
import ../rules/workweek { Workweek, day, hour }
import ../state
import ../words

const weekdays: List<Text> = ["Mon", "Tue", "Wed", "Thu", "Fri", "Sat", "Sun"]

pub view HoursDialog(on.close) {
  var workdays = state.week.workdays
  var opens: Int = state.week.opens
  var closes: Int = state.week.closes
  var holidays = state.week.holidays
  var holiday: time.Date? = none
  live problem = if @opens >= @closes {
    "The office has to open before it closes."
  } else if not @workdays.has(true) {
    "Pick at least one working day."
  } else {
    ""
  }

  fn add_holiday() {
    if @holiday is some(date) { @holidays.add(date.day_number()) }
    @holiday = none
  }

  fn save() {
    add_holiday()  // Someone who has typed a holiday means it, even without pressing Add.
    week = Workweek { workdays: @workdays, opens: @opens, closes: @closes, holidays: @holidays }
    state.change(it => it.week = week)
    on.close()
  }

  <dialog.AlertDialog aria-label="Working hours" on.close={on.close()}>
    <form on.submit={save()}>
      <h2>"Working hours"</h2>
      <p class="muted">"A lead's clock only runs while the office is open."</p>
      <div class="weekdays" role="group" aria-label="Working days">
        for i, name in weekdays key i {
          <label><input type="checkbox" checked={edit @workdays[i]}/>{name}</label>
        }
      </div>
      <div class="fields">
        <TimeField label="Opens" seconds={edit @opens}/>
        <TimeField label="Closes" seconds={edit @closes}/>
      </div>
      <label>"Holiday" <input type="date" value={edit @holiday}/></label>
      <div class="row">
        <button type="button" class="small" disabled={@holiday is none} on.click={add_holiday()}>
          "Add the holiday"
        </button>
        for number in @holidays.keys().sorted() {
          date = words.date(number * day)
          <button
            type="button"
            class="small ghost"
            aria-label="Remove {date}"
            on.click={@holidays.swap_remove(number)}
          >
            {date}<Icon name={icons.x}/>
          </button>
        }
      </div>
      if not @problem.is_empty() { <p class="alert danger" role="alert">{@problem}</p> }
      <footer>
        <button type="button" on.click={on.close()}>"Cancel"</button>
        <button class="primary" disabled={not @problem.is_empty()}>"Save"</button>
      </footer>
    </form>
  </dialog.AlertDialog>
}

view TimeField(label: Str, edit seconds: Int) {
  <label>
    {label}
    <select value={edit @seconds}>
      for half in 0..=48 {
        <option value="{half * hour / 2}">
          "{(half / 2).zero_pad(2)}:{(half % 2 * 30).zero_pad(2)}"
        </option>
      }
    </select>
  </label>
}
