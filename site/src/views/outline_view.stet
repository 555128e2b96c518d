// The outline, with each branch's figures beside its name.
import icons { Icon }
import extra/tree_view
import extra/tree_view/movable
import extra/viewers/trees
import widgets/toasts
import ../rules/report { Branch, closed_in }
import ../rules/summary { Summary }
import ../rules/trend { Figures }
import ../state
import ./figure { Figure, explanation, is_nothing }

pub view OutlineView() {
  live nodes = state.outline.below(none)
    .filter(node => state.outline.holds(state.hoisted else node.id, node.id))
  live content = trees.from_records(
    @nodes,
    node => trees.Item {
      id: node.id,
      label: node.name,
      is_branch: node.kind != :status,
      starts_open: true,
    },
    node => node.parent,
  )
  live tree = tree_view.tree(
    @content,
    selected: state.selected?.node.id,
    selects_branches: true,
    on.select: state.select(value),
  )
  live scale = max(1, @nodes.filter_map(node => state.branches[node.id].summary.slow).max() else 1)

  <section class="outline panel">
    <header>
      <h2>"The outline"</h2>
      <p class="muted hint">
        "Drag a status under a stage or a team, and every figure is counted again."
      </p>
      <button class="small" on.click={state.add_group(:team, none)}>
        <Icon name={icons.plus}/>"Add a team"
      </button>
    </header>
    <ColumnTitles/>
    <movable.Movable tree={@tree} label="Teams, stages and statuses" on.move={drop(value)}>
      view text(row) {
        if state.branches.get(row.id) is some(branch) {
          <BranchRow branch={branch} scale={@scale}/>
        }
      }
    </movable.Movable>
  </section>
}

fn drop(move: movable.Move) {
  // Beside a hoisted branch isn't the top of the whole outline, and the row would just vanish.
  if state.hoisted is not none and move.parent is none {
    return toasts.show("To move it out of the hoisted branch, use “Belongs to”.")
  }

  state.move(move.id, move.parent, move.before)
}

// Screen readers get these words in each row instead.
view ColumnTitles() {
  <div class="line titles" aria-hidden="true">
    <span class="name">"Working hours throughout"</span>
    for figure in Figure.all {
      <span class="cell {figure.name}" class.minor={figure.is_minor} data-tip={explanation(figure)}>
        {figure.title}
      </span>
      if figure == :median {
        <span
          class="spread"
          data-tip="The bar is the median. Nine in ten visits ended within the line."
        >
          "Median, and 9 in 10"
        </span>
      }
    }
  </div>
}

fn figures_of(summary: Summary, missed: Int) -> Figures {
  Summary { complete, median, onward, bounced, returns, waiting, .. } = summary
  Figures { complete, median, onward, bounced, returns, missed, waiting }
}

view BranchRow(branch: Branch, scale: Int) {
  live figures = figures_of(branch.summary, state.misses_in(branch.node.id).size)

  node = branch.node

  <span class="line is-{node.kind.name} team-{state.color_of(node.id)}" data-name={node.name}>
    <span class="name">{node.name}</span>
    if node.kind != :team and node.parent is none { <span class="loose">"no team"</span> }
    if state.endings.get(node.id) is some(ending) {
      <span class="closed">
        "{closed_in(node.id, state.histories, state.since).with_noun("lead", "leads")} closed as {ending.name}"
      </span>
    } else {
      for figure in Figure.all {
        text = figure.text_in(@figures)
        <span class="cell {figure.name}" class.minor={figure.is_minor}>
          <span class="sr-only">", {figure.spoken} "</span>
          <b class.nothing={is_nothing(text)}>{text}</b>
        </span>
        if figure == :median { <Spread times={branch.summary} scale={scale}/> }
      }
    }
  </span>
}

view Spread(times: Summary, scale: Int) {
  <span class="spread" aria-hidden="true">
    if times.median is some(median) and times.slow is some(slow) {
      <i class="whisker" style.width="{100 * slow / scale}%"></i>
      <i class="bar" style.width="{100 * median / scale}%"></i>
    }
  </span>
}
