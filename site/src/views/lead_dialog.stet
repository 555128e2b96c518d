// One lead's history, joined into visits at each level of the outline.
import widgets/dialog
import ../rules/history { History }
import ../rules/outline { Kind, Node }
import ../rules/runs { runs_in }
import ../state
import ../words { date_and_time, hours }

data Band { key first: Size, node: Node, start: Int, worked: Int }

fn bands(history: History, kind: Kind) -> List<Band> {
  var found = List<Band>()
  for id, node in state.outline.nodes {
    if node.kind != kind { continue }
    for run in runs_in(history.stays, state.outline.statuses_in(id)) {
      start = history.stays[..run.first].sum(stay => stay.worked)
      worked = history.stays[run.first..run.end].sum(stay => stay.worked)
      if worked > 0 { found.push(Band { first: run.first, node, start, worked }) }
    }
  }

  found.sorted_by(band => band.first)
}

pub view LeadDialog(history: History, on.close) {
  live total = history.stays.sum(stay => stay.worked)

  <dialog.Dialog class="roomy" aria-label="History of {history.lead}" on.close={on.close()}>
    <div class="stack">
      <div class="row">
        <h2>{history.lead}</h2>
        <span class="total muted">
          "{hours(@total)} of working time, and {history.ending?.name else "still waiting"}"
        </span>
        <button class="end" on.click={on.close()}>"Close"</button>
      </div>
      <div class="lanes">
        for kind in Kind.all { <Lane history={history} kind={kind} total={@total}/> }
      </div>
      <ol class="stays">
        for i, stay in history.stays key i {
          <li class="team-{state.color_of(stay.status)}">
            <span class="muted">{date_and_time(stay.from)}</span>
            <strong>{state.name_of(stay.status)}</strong>
            if i + 1 < history.stays.size or history.ending is none {
              <span>{hours(stay.worked)}</span>
            }
          </li>
        }
      </ol>
    </div>
  </dialog.Dialog>
}

view Lane(history: History, kind: Kind, total: Int) {
  live scale = 100.0 / F64(max(total, 1))

  <span class="muted">{kind.title}</span>
  <div class="lane lane-{kind.name}">
    for band in bands(history, kind) {
      label = "{band.node.name}, {hours(band.worked)}"
      <div
        class="team-{state.color_of(band.node.id)}"
        data-tip={label}
        style.left="{F64(band.start) * @scale}%"
        style.width="{F64(band.worked) * @scale}%"
      >
        {label}
      </div>
    }
  </div>
}
