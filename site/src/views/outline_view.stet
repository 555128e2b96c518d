// The outline, with each branch's figures beside its name.
import icons { Icon }
import extra/tree_view
import extra/tree_view/movable
import extra/viewers/trees
import widgets/toasts
import ../rules/report { Branch, closed_in }
import ../rules/summary { Summary }
import ../state
import ../words { hours_or_dash, percent }

pub view OutlineView() {
  live nodes = state.outline.below(none)
    .filter(node => state.outline.holds(state.hoisted else node.id, node.id))
  live content = trees.from_records(
    @nodes,
    node => trees.Item {
      id: node.id,
      label: node.name,
      is_branch: node.kind != :status,
      starts_open: true,
    },
    node => node.parent,
  )
  live tree = tree_view.tree(
    @content,
    selected: state.selected?.node.id,
    selects_branches: true,
    on.select: state.select(value),
  )
  live scale = max(1, @nodes.filter_map(node => state.branches[node.id].summary.slow).max() else 1)

  <section class="outline panel">
    <header>
      <h2>"The outline"</h2>
      <p class="muted hint">
        "Drag a status under a stage or a team, and every figure is counted again."
      </p>
      <button class="small" on.click={state.add_group(:team, none)}>
        <Icon name={icons.plus}/>"Add a team"
      </button>
    </header>
    <ColumnTitles/>
    <movable.Movable tree={@tree} label="Teams, stages and statuses" on.move={drop(value)}>
      view text(row) {
        if state.branches.get(row.id) is some(branch) { <Line branch={branch} scale={@scale}/> }
      }
    </movable.Movable>
  </section>
}

fn drop(move: movable.Move) {
  // Beside a hoisted branch isn't the top of the whole outline, and the row would just vanish.
  if state.hoisted is not none and move.parent is none {
    return toasts.show("To move it out of the hoisted branch, use “Belongs to”.")
  }

  state.move(move.id, move.parent, move.before)
}

// Screen readers get these words in each row instead.
view ColumnTitles() {
  <div class="line titles" aria-hidden="true">
    <span class="name">"Working hours throughout"</span>
    <span class="cell minor" data-tip="Visits that have ended">"Complete visits"</span>
    <span class="cell" data-tip="The median of this row's own complete visits">"Median visit"</span>
    <span
      class="spread"
      data-tip="The bar is the median. Nine in ten visits ended within the line."
    >
      "Median, and 9 in 10"
    </span>
    <span
      class="cell minor"
      data-tip="Complete visits that went further down the outline, or were won"
    >
      "Went on"
    </span>
    <span class="cell minor" data-tip="Complete visits that were sent back up the outline">
      "Bounced back"
    </span>
    <span class="cell minor" data-tip="Visits by a lead that had been here before">"Returns"</span>
    <span class="cell" data-tip="Response deadlines missed in this row's statuses">
      "Missed deadlines"
    </span>
    <span class="cell now" data-tip="Leads that are here now. They're in no median.">
      "Still waiting"
    </span>
  </div>
}

view Line(branch: Branch, scale: Int) {
  live missed = state.misses_in(branch.node.id).size

  (node, figures) = (branch.node, branch.summary)

  <span class="line is-{node.kind.name} team-{state.color_of(node.id)}" data-name={node.name}>
    <span class="name">{node.name}</span>
    if node.kind != :team and node.parent is none { <span class="loose">"no team"</span> }
    if state.endings.get(node.id) is some(ending) {
      <span class="closed">
        "{closed_in(node.id, state.histories, state.since).with_noun("lead", "leads")} closed as {ending.name}"
      </span>
    } else {
      <Cell class="cell minor" label="complete visits" text={figures.complete.with_commas()}/>
      <Cell class="cell median" label="median" text={hours_or_dash(figures.median)}/>
      <Spread figures={figures} scale={scale}/>
      <Cell class="cell minor" label="went on" text={percent(figures.onward, figures.complete)}/>
      <Cell class="cell minor bounced" label="bounced back" text={figures.bounced.with_commas()}/>
      <Cell class="cell minor" label="returns" text={figures.returns.with_commas()}/>
      <Cell class="cell missed" label="missed deadlines" text={@missed.with_commas()}/>
      <Cell class="cell now" label="still waiting" text={figures.waiting.with_commas()}/>
    }
  </span>
}

view Cell(label: Str, text: Str, ...span) {
  <span ...>
    <span class="sr-only">", {label} "</span><b class.nothing={text is "0" | "–"}>{text}</b>
  </span>
}

view Spread(figures: Summary, scale: Int) {
  <span class="spread" aria-hidden="true">
    if figures.median is some(median) and figures.slow is some(slow) {
      <i class="whisker" style.width="{100 * slow / scale}%"></i>
      <i class="bar" style.width="{100 * median / scale}%"></i>
    }
  </span>
}
