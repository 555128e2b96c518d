// A table of visits, to search and sort.
import fields
import extra/data_table { DataTable, column }
import ../rules/visits { Visit }
import ../rules/workweek { Time }
import ../state
import ../words

pub data VisitRow {
  id: Text,
  lead: Text,
  place: Text,
  arrived: Time,
  worked: Int,
  late_by: Int,
  outcome: Text,
}

pub VisitRow is fields.Fields

pub fn row_for(branch: Str, visit: Visit, late_by: Int = 0) -> VisitRow {
  var outcome: Text = visit.outcome.label
  if visit.outcome is :onward | :back and visit.next_status is some(next) {
    outcome += " to {state.name_of(next)}"
  }

  VisitRow {
    id: "{branch}/{visit.lead}/{visit.number}",
    lead: visit.lead,
    place: state.name_of(visit.last_status),
    arrived: visit.from,
    worked: visit.worked,
    late_by,
    outcome,
  }
}

pub view VisitTable(
  rows: List<VisitRow>,
  label: Str,
  shows_lateness: Bool,
  outcome_title: Str = "Outcome",
) {
  live columns = [
    column("lead", "Lead"),
    column("arrived", "Arrived", searchable: false),
    column("worked", "Working time", numeric: true, searchable: false),
    column("late_by", "Late by", numeric: true, searchable: false),
    column("place", "Last status here"),
    column("outcome", outcome_title),
  ].filter(it => shows_lateness or it.field != "late_by")
  var query = data_table.Query { page_size: 10 }
  live table = data_table.table(
    rows,
    row => row.id,
    @columns,
    @query,
    default_sort: "-worked",
    on.query: @query = value,
  )

  <DataTable table={@table} label={label}>
    view cell(row, field) {
      match field {
        "lead" => <button class="link" on.click={state.open_lead(row.lead)}>{row.lead}</button>
        "arrived" => "{words.date_and_time(row.arrived)}"
        "worked" => "{words.hours(row.worked)}"
        "late_by" => <span class="danger">{words.hours(row.late_by)}</span>
        else => "{@table.cell_text(row, field)}"
      }
    }
  </DataTable>
}
