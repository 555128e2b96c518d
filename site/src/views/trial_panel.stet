// What a regrouping would do to the missed deadlines, until it's kept or put back.
import widgets/dialog
import ../rules/comparison { compare }
import ../rules/deadlines { Miss, misses_within }
import ../rules/outline { Outline }
import ../rules/report { measure }
import ../state
import ../words { hours_or_dash }
import ./visit_table { VisitRow, VisitTable, row_for }

fn team_name(outline: Outline, status: Str) -> Text {
  outline.holder(status, :team)?.name else "No team"
}

fn handover(baseline: Outline, status: Str) -> Text {
  "{team_name(baseline, status)} → {team_name(state.outline, status)}"
}

// A status with a deadline of its own is never asked about, since a move can't change that.
fn deadline_change(baseline: Outline, status: Str) -> Text {
  [baseline, state.outline]
    .map(outline => {
      inherited = state.current.inherited_under(outline, status) else return "No deadline"
      words.inherited(inherited.deadline, outline.nodes[inherited.from].name)
    })
    .join(" → ")
}

pub view TrialPanel(baseline: Outline) {
  var is_listing = false
  live comparison = compare(
    baseline,
    state.outline,
    state.current.deadlines_under(baseline),
    state.deadlines_in_force,
    state.branches,
    state.since,
    state.week,
  )
  live moved = @comparison.moved

  <section class="trial panel stack" aria-label="Trial regrouping">
    <h2 aria-live="polite">
      if @moved.is_empty() {
        "No missed deadline would change hands"
      } else {
        "{@moved.size.with_noun("missed deadline", "missed deadlines")} would change hands"
      }
    </h2>
    for status in Set.of(@moved.map(miss => miss.status)).keys() {
      <p>
        "{@moved.count(miss => miss.status == status).with_commas()} in {state.name_of(status)}: "
        <strong>{handover(baseline, status)}</strong>
      </p>
    }
    <Recounted baseline={baseline} misses={@comparison.dropped} fate="would no longer count"/>
    <Recounted baseline={baseline} misses={@comparison.added} fate="would be new"/>
    <TeamChanges baseline={baseline} earlier_misses={@comparison.earlier}/>
    <div class="row">
      if not @moved.is_empty() {
        <button class="small" on.click={@is_listing = true}>"See which"</button>
      }
      <button class="small ghost end" on.click={state.change(it => it.put_back())}>
        "Put back"
      </button>
      <button class="small primary" on.click={state.change(it => it.keep())}>"Keep"</button>
    </div>
  </section>
  if @is_listing {
    <MovedMisses baseline={baseline} moved={@moved} on.close={@is_listing = false}/>
  }
}

// These misses would come or go, since their statuses would be held to other deadlines.
view Recounted(baseline: Outline, misses: List<Miss>, fate: Str) {
  for status in Set.of(misses.map(miss => miss.status)).keys() {
    count = misses.count(miss => miss.status == status)
    <p>
      "{count.with_noun("miss", "misses")} in {state.name_of(status)} {fate}: "
      <strong>{deadline_change(baseline, status)}</strong>
    </p>
  }
}

view TeamChanges(baseline: Outline, earlier_misses: List<Miss>) {
  live earlier = measure(baseline, state.histories, state.since)

  <dl class="team-changes">
    for team in state.outline.children(none).filter(node => node.kind == :team) {
      missed_before = misses_within(earlier_misses, baseline, team.id).size
      missed = state.misses_in(team.id).size
      median_before = @earlier.get(team.id)?.summary.median
      median = state.branches.get(team.id)?.summary.median
      if missed != missed_before or median != median_before {
        <div class="team-{state.color_of(team.id)}">
          <dt>{team.name}</dt>
          <dd>"Missed {missed_before.with_commas()} → " <strong>{missed.with_commas()}</strong></dd>
          <dd>
            "Median {hours_or_dash(median_before)} → " <strong>{hours_or_dash(median)}</strong>
          </dd>
        </div>
      }
    }
  </dl>
}

view MovedMisses(baseline: Outline, moved: List<Miss>, on.close) {
  live rows = moved.map(miss => VisitRow {
    ..row_for(miss.status, miss.visit, miss.late_by()),
    outcome: handover(baseline, miss.status),
  })

  <dialog.Dialog
    class="roomy wide"
    aria-label="Missed deadlines that would change hands"
    on.close={on.close()}
  >
    <div class="stack">
      <div class="row">
        <h2>"Missed deadlines that would change hands"</h2>
        <button class="end" on.click={on.close()}>"Close"</button>
      </div>
      <VisitTable
        rows={@rows}
        label="Missed deadlines"
        shows_lateness={true}
        outcome_title="Whose miss"
      />
    </div>
  </dialog.Dialog>
}
