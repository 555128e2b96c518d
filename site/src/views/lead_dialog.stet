// One lead's history, joined into visits at each level of the outline.
import widgets/dialog
import ../rules/history { History }
import ../rules/outline { Kind, Node }
import ../rules/runs { runs_in }
import ../rules/visits { Route, visits_of }
import ../state
import ../words { date_and_time, hours }

// `start` is the working time since the lead's first change.
data Band { key start: Int, length: Int, branch: Text, label: Text }

fn bands(history: History, kind: Kind) -> List<Band> {
  route = Route(state.outline)
  state.outline.nodes.values()
    .filter(node => node.kind == kind)
    .flat_map(node => if state.endings.has(node.id) {
      closed_bands(history, node)
    } else {
      visit_bands(history, node, route)
    })
    .filter(band => band.length > 0)
    .sorted_by(band => band.start)
}

// Every visit is drawn, whatever the period, and across any hours that the lead spent closed in the
// middle of it.
fn visit_bands(history: History, node: Node, route: Route) -> List<Band> {
  visits_of(history, state.outline.statuses_in(node.id), route).map(visit => {
    length = state.week.between(visit.from, visit.to)
    aside = if length > visit.worked {
      ", apart from {hours(length - visit.worked)} closed"
    } else {
      ""
    }

    Band {
      start: visit.age,
      length,
      branch: node.id,
      label: "{node.name}, {hours(visit.worked)}{aside}",
    }
  })
}

// A closing status has no visits, but its hours are still part of the history.
fn closed_bands(history: History, node: Node) -> List<Band> {
  runs_in(history.stays, state.outline.statuses_in(node.id)).map(run => {
    start = history.stays[..run.first].sum(stay => stay.worked)
    length = history.stays[run.first..run.end].sum(stay => stay.worked)
    Band { start, length, branch: node.id, label: "{node.name}, {hours(length)}" }
  })
}

pub view LeadDialog(history: History, on.close) {
  live total = history.stays.sum(stay => stay.worked)

  <dialog.Dialog class="roomy" aria-label="History of {history.lead}" on.close={on.close()}>
    <div class="stack">
      <div class="row">
        <h2>{history.lead}</h2>
        <span class="total muted">
          "{hours(@total)} of working time, and {history.ending?.name else "still waiting"}"
        </span>
        <button class="end" on.click={on.close()}>"Close"</button>
      </div>
      <div class="lanes">
        for kind in Kind.all { <Lane history={history} kind={kind} total={@total}/> }
      </div>
      <ol class="stays">
        for i, stay in history.stays key i {
          <li class="team-{state.color_of(stay.status)}">
            <span class="muted">{date_and_time(stay.from)}</span>
            <strong>{state.name_of(stay.status)}</strong>
            if i + 1 < history.stays.size or history.ending is none {
              <span>{hours(stay.worked)}</span>
            }
          </li>
        }
      </ol>
    </div>
  </dialog.Dialog>
}

view Lane(history: History, kind: Kind, total: Int) {
  live scale = 100.0 / F64(max(total, 1))

  <span class="muted">{kind.title}</span>
  <div class="lane lane-{kind.name}">
    for band in bands(history, kind) {
      <div
        class="team-{state.color_of(band.branch)}"
        data-tip={band.label}
        style.left="{F64(band.start) * @scale}%"
        style.width="{F64(band.length) * @scale}%"
      >
        {band.label}
      </div>
    }
  </div>
}
