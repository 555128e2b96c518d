// A table of the leads that stand closed in a status, to search and sort.
import fields
import extra/data_table { DataTable, column }
import ../rules/report { closed_leads }
import ../rules/workweek { Time }
import ../state
import ../words

data ClosedRow { lead: Text, last_change: Time }
ClosedRow is fields.Fields

pub view ClosedTable(status: Text) {
  live rows = closed_leads(status, state.histories, state.since)
    .map(((lead, last_change)) => ClosedRow { lead, last_change })
  live columns = [column("lead", "Lead"), column("last_change", "Last change", searchable: false)]
  var query = data_table.Query { page_size: 10 }
  live table = data_table.table(
    @rows,
    row => row.lead,
    @columns,
    @query,
    default_sort: "-last_change",
    on.query: @query = value,
  )

  if @rows.is_empty() {
    <p class="empty">"No lead is closed here."</p>
  } else {
    <DataTable table={@table} label="Closed leads">
      view cell(row, field) {
        if field == "lead" {
          <button class="link" on.click={state.open_lead(row.lead)}>{row.lead}</button>
        } else {
          "{words.date_and_time(row.last_change)}"
        }
      }
    </DataTable>
  }
}
