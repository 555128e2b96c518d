// Takes pasted histories, and shows how they'll be read before they replace what's there.
import locale
import time
import uploads
import widgets/dialog
import ../input/dates { DateOrder }
import ../input/log { ChangeLog }
import ../input/picks { Picks, after_picking }
import ../input/sheet { Direction, Layout, Row }
import ../state
import ../words
import ../workspace { Source }

const placeholder =
  "Lead,Changed,Status\nAcme,2026-11-02 09:15,New\nAcme,2026-11-03 14:00,Contacted"

const lines_listed = 5
const max_statuses = 200

data Split { rows: List<Row> = [], problem: Text = "" }

fn split(text: Str) -> Split {
  rows = sheet.rows_of(text) catch e {
    return Split { problem: "That can't be split into rows: {e}" }
  }

  Split { rows }
}

// Taking the leads' column for the statuses' would make an outline too long to count or to draw.
fn column_problem(layout: Layout, found: ChangeLog) -> Text {
  taken = Set.of([layout.lead, layout.date, layout.status])
  if taken.size < 3 {
    return "The lead, the date and the status each need a column of their own."
  }

  if layout.time is some(time) and taken.has(time) {
    return "The time needs a column of its own, or else None."
  }

  if found.names.size <= max_statuses { return "" }
  "That's {found.names.size.with_commas()} different statuses, and the limit is {max_statuses}. Is the status column the right one?"
}

fn device_date() -> time.Date {
  locale.local_date(Clock.now()) else panic("the device knows its own zone")
}

pub view PasteDialog(on.close) {
  // The last line is ended, so that more rows can be pasted straight after it.
  var text: Text = if state.current.is_example {
    ""
  } else {
    "{state.source.text.strip_suffix("\n") else state.source.text}\n"
  }

  var picked: Picks? = if state.current.is_example {
    none
  } else {
    Picks(state.source.layout, state.source.text)
  }

  var file_problem = ""
  var today = device_date()
  live cells = split(@text)
  live layout: Layout = @picked?.layout else sheet.guess_layout(@cells.rows)
  live found = log.read(@cells.rows, @layout)
  live objection = column_problem(@layout, @found)
  live future_lines = @found.lines_after(@today, @cells.rows, @layout)

  fn set_text(typed: Str) {
    @text = typed
    @picked = @picked?.after_editing(typed, @cells.rows)
    @file_problem = ""
    @today = device_date()
  }

  action open(files: List<File>) {
    restart if running

    file = files.first() else return
    if await Files.read_text(file) is some(contents) {
      set_text(contents)
    } else {
      @file_problem =
        "That file isn't UTF-8 text. Save it as CSV, or copy its cells and paste them here."
    }
  }

  fn submit() {
    state.load(Source { text: @text, layout: @layout }, @found)
    on.close()
  }

  <dialog.AlertDialog class="roomy" aria-label="Paste histories" on.close={on.close()}>
    <form on.submit={submit()}>
      <h2>"Paste histories"</h2>
      <p class="muted">
        "One row for each change: the lead, the date and the status that it entered. Nothing leaves this browser."
      </p>
      <textarea
        aria-label="Status changes"
        placeholder={placeholder}
        autofocus
        value={@text}
        on.input={set_text(value)}
      ></textarea>
      <uploads.DropZone class="row" on.files={open(value)}>
        <uploads.FileButton
          class="small"
          accept=".csv,.tsv,.txt"
          multiple={false}
          on.files={open(value)}
        >
          "Open a CSV file"
        </uploads.FileButton>
        <span class="muted">"or drop one here"</span>
      </uploads.DropZone>
      for i, problem in [@file_problem, @cells.problem, @objection] key i {
        if not problem.is_empty() { <p class="alert danger" role="alert">{problem}</p> }
      }
      if @cells.rows.first() is some(top) {
        <LayoutFields
          top={top}
          layout={@layout}
          direction={@found.direction}
          on.choose={@picked = after_picking(value, @layout, @text, @cells.rows)}
        />
        <Preview found={@found}/>
        if not @future_lines.is_empty() { <FutureWarning lines={@future_lines}/> }
      }
      <footer>
        <button type="button" on.click={on.close()}>"Cancel"</button>
        <button class="primary" disabled={@found.leads.is_empty() or not @objection.is_empty()}>
          "Use these histories"
        </button>
      </footer>
    </form>
  </dialog.AlertDialog>
}

view LayoutFields(top: Row, layout: Layout, direction: Direction, on.choose: Layout) {
  <div class="fields">
    <ColumnField
      label="Lead column"
      top={top}
      column={layout.lead}
      on.choose={on.choose(Layout { ..layout, lead: value })}
    />
    <ColumnField
      label="Date column"
      top={top}
      column={layout.date}
      on.choose={on.choose(Layout { ..layout, date: value })}
    />
    <label>
      "Time column"
      <select value={layout.time} on.change={on.choose(Layout { ..layout, time: value })}>
        <option value="">"None"</option>
        <ColumnOptions top={top} chosen={layout.time else 0}/>
      </select>
    </label>
    <ColumnField
      label="Status column"
      top={top}
      column={layout.status}
      on.choose={on.choose(Layout { ..layout, status: value })}
    />
  </div>
  <div class="fields">
    <label>
      "Dates like 3/4/26"
      <select
        value={layout.order}
        on.change={on.choose(Layout { ..layout, order: value, is_order_picked: true })}
      >
        for order in DateOrder.all { <option value={order.name}>{order.label}</option> }
      </select>
    </label>
    <div>
      <label>
        "Rows run"
        <select
          aria-describedby="direction-hint"
          value={direction}
          on.change={on.choose(Layout { ..layout, direction: value })}
        >
          for way in Direction.all { <option value={way.name}>{way.label}</option> }
        </select>
      </label>
      <small id="direction-hint" class="muted">
        "This orders a lead's changes with the same time."
      </small>
    </div>
  </div>
}

view ColumnField(label: Str, top: Row, column: Int, on.choose: Int) {
  <label>
    {label}
    <select value={column} on.change={on.choose(value)}>
      <ColumnOptions top={top} chosen={column}/>
    </select>
  </label>
}

view ColumnOptions(top: Row, chosen: Int) {
  for i in 0..max(top.cells.size, chosen + 1) {
    <option value="{i}">"{i + 1}: {top.cell(i)}"</option>
  }
}

view Preview(found: ChangeLog) {
  live times = found.times()

  if @times.min() is some(first) and @times.max() is some(last) {
    <p class="alert success" role="status">
      "{@times.size.with_noun("change", "changes")} to {found.leads.size.with_noun("lead", "leads")} "
      "in {found.names.size.with_noun("status", "statuses")}, from {words.date(first)} to {words.date(last)}."
      if found.repeats > 0 {
        " {found.repeats.with_noun("repeat", "repeats")} will be ignored."
      }
    </p>
  } else {
    <p class="alert" role="status">"No row has a lead, a date and a status yet."</p>
  }
  if not found.problems.is_empty() {
    <div class="alert warning problems">
      <div>
        <strong>"{found.problems.size.with_noun("row", "rows")} will be left out"</strong>
        for problem in found.problems[..min(found.problems.size, lines_listed)] {
          <p>"Line {problem.line} {problem.reason}."</p>
        }
      </div>
    </div>
  }
}

view FutureWarning(lines: List<Int>) {
  listed = lines[..min(lines.size, lines_listed)].map(line => "{line}").join(", ")
  rest = if lines.size > lines_listed { " and others" } else { "" }

  <div class="alert warning future">
    <div>
      <strong>
        "{lines.size.with_noun("change is", "changes are")} in the future, and will still count"
      </strong>
      <p>"Check {if lines.size == 1 { "line" } else { "lines" }} {listed}{rest}."</p>
    </div>
  </div>
}
