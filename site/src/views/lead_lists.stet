// The leads behind the selected branch's figures.
import widgets/tabs
import ../rules/report { Branch }
import ../state
import ./closed_table { ClosedTable }
import ./visit_table { VisitRow, VisitTable, row_for }

table Listing | title: Str         | when_empty: Str {
  waiting     | "Still waiting"    | "No lead is waiting here."
  missed      | "Missed deadlines" | "No deadline was missed here. Each status can have its own."
  bounced     | "Bounced back"     | "No lead was sent back from here."
  complete    | "Complete visits"  | "No visit has ended here."
}

fn rows_of(branch: Branch, listing: Listing) -> List<VisitRow> {
  visits = match listing {
    :missed => return state.misses_in(branch.node.id)
      .map(miss => row_for(miss.status, miss.visit, miss.late_by()))
    :waiting => branch.visits.filter(visit => visit.outcome == :waiting)
    :bounced => branch.visits.filter(visit => visit.outcome == :back)
    :complete => branch.visits.filter(visit => visit.outcome.is_complete)
  }

  visits.map(visit => row_for(branch.node.id, visit))
}

fn count_of(branch: Branch, listing: Listing) -> Int {
  match listing {
    :missed => state.misses_in(branch.node.id).size
    :waiting => branch.summary.waiting
    :bounced => branch.summary.bounced
    :complete => branch.summary.complete
  }
}

pub view LeadLists(branch: Branch) {
  var listing = Listing.waiting

  <section class="lists panel stack">
    <h2>"Leads in {branch.node.name}"</h2>
    if state.endings.has(branch.node.id) {
      <ClosedTable key={branch.node.id} status={branch.node.id}/>
    } else {
      <VisitLists branch={branch} listing={edit @listing}/>
    }
  </section>
}

view VisitLists(branch: Branch, edit listing: Listing) {
  live rows = rows_of(branch, @listing)

  <tabs.Tabs
    id="lists"
    aria-label="Which leads"
    items={Listing.all}
    selected={@listing}
    on.select={@listing = value}
  >
    view label(it) { "{it.title} ({count_of(branch, it).with_commas()})" }
  </tabs.Tabs>
  <tabs.Panel id="lists">
    if @rows.is_empty() {
      <p class="empty">{@listing.when_empty}</p>
    } else {
      <VisitTable
        key={(branch.node.id, @listing)}
        rows={@rows}
        label={@listing.title}
        shows_lateness={@listing == :missed}
      />
    }
  </tabs.Panel>
}
