// The selected branch: its name, its place in the outline and its deadline.
import icons { Icon }
import ../rules/history { Ending }
import ../rules/outline { Node }
import ../rules/workweek { hour }
import ../state
import ../words
import ../workspace/walk { Walk }

type Hours = F64 where 0.01 <= it <= 100_000.0, "Enter from 0.01 to 100,000 hours, or nothing."

fn in_hours(seconds: Int?) -> Hours? { Hours.of(F64(try seconds) / F64(hour)) }

fn in_seconds(hours: Hours?) -> Int? {
  hours.map(it => (it * F64(hour)).round().to_int() else panic("Hours is bounded"))
}

pub view Inspector(node: Node) {
  <section
    class="inspector panel stack team-{state.color_of(node.id)}"
    aria-label="Selected branch"
  >
    <header><h2>{node.name}</h2><span class="badge">{node.kind.title}</span></header>
    if node.kind != :status {
      <label>
        "Name"
        <input
          id="name"
          value={node.name}
          on.change={state.change(it => it.rename(node.id, value))}
        />
      </label>
    }
    if node.kind != :team { <ParentField node={node}/> }
    if node.kind == :status {
      <StatusFields status={node.id}/>
    } else {
      <SharedDeadlineField group={node}/>
    }
    if node.kind != :team and not state.misses_in(node.id).is_empty() { <WhatIf id={node.id}/> }
    <Buttons node={node}/>
  </section>
}

view ParentField(node: Node) {
  live homes = state.outline.below(none).filter(other => other.kind.level < node.kind.level)
  var walk = Walk(node.id)  // It lasts until the focus leaves.

  fn pick(home: Text?) {
    next = @walk.pick(home, state.current)
    state.change_with_selected(node.id, it => it = next)
  }

  <label>
    "Belongs to"
    <select value={node.parent} on.change={pick(value)} on.blur={@walk = Walk(node.id)}>
      for home in @homes {
        <option value={home.id}>
          {state.outline.path(home.id).map(it => it.name).join(" › ")}
        </option>
      }
      <option value="">"No team"</option>
    </select>
  </label>
}

view SharedDeadlineField(group: Node) {
  live deadline = in_hours(group.shared_deadline)

  <div>
    <label>
      "Deadline for each status"
      <input
        inputmode="decimal"
        placeholder="None"
        aria-describedby="deadline-note"
        value={@deadline}
        on.change={state.change(it => it.set_shared_deadline(group.id, in_seconds(value)))}
      />
    </label>
    <small id="deadline-note">"In working hours. The nearest deadline wins."</small>
  </div>
}

view StatusFields(status: Text) {
  live deadline = in_hours(state.current.own_deadlines.get(status))
  live inherited = state.current.inherited_under(state.outline, status)
  live ending: Ending? = state.endings.get(status)

  <div class="fields">
    <div>
      <label>
        "Deadline in hours"
        <input
          inputmode="decimal"
          placeholder={if @inherited is none { "None" } else { "" }}
          aria-describedby={if @inherited is none { none } else { "deadline-note" }}
          disabled={@ending is not none}
          value={@deadline}
          on.change={state.change(it => it.set_deadline(status, in_seconds(value)))}
        />
      </label>
      if @inherited is some(it) {
        <small id="deadline-note">{words.inherited(it.deadline, state.name_of(it.from))}</small>
      }
    </div>
    <label>
      "A lead here is"
      <select value={@ending} on.change={state.set_ending(status, value)}>
        <option value="">"waiting"</option>
        for choice in Ending.all { <option value={choice.name}>{choice.name}</option> }
      </select>
    </label>
  </div>
}

view WhatIf(id: Text) {
  live others = state.outline.children(none)
    .filter(it => it.kind == :team and not state.outline.holds(it.id, id))

  if not @others.is_empty() {
    <div class="row">
      <span class="muted">"Try it under"</span>
      for team in @others {
        <button
          class="small"
          aria-label="Try it under {team.name}"
          on.click={state.move(id, team.id, state.outline.nearest_place(id, team.id))}
        >
          {team.name}
        </button>
      }
    </div>
  }
}

view Buttons(node: Node) {
  live siblings = state.outline.children(node.parent)
  live position = @siblings.find_where(it => it.id == node.id) else 0

  fn go_ahead_of(sibling: Int) { state.move(node.id, node.parent, @siblings.get(sibling)?.id) }

  <div class="row">
    <button
      class="small icon"
      aria-label="Move up"
      data-tip="Move up"
      disabled={@position == 0}
      on.click={go_ahead_of(@position - 1)}
    >
      <Icon name={icons.arrow_up}/>
    </button>
    <button
      class="small icon"
      aria-label="Move down"
      data-tip="Move down"
      disabled={@position + 1 >= @siblings.size}
      on.click={go_ahead_of(@position + 2)}
    >
      <Icon name={icons.arrow_down}/>
    </button>
    if node.kind != :status and state.hoisted != node.id {
      <button class="small" on.click={state.hoist(node.id)}>"Hoist"</button>
    }
    if node.kind == :team {
      <button class="small" on.click={state.add_group(:stage, node.id)}>"Add a stage"</button>
    }
    // A status that's in a history has to stay, or its hours would belong to nothing.
    if not state.changes.names.has(node.id) {
      <button class="small ghost end" on.click={state.change(it => it.dissolve(node.id))}>
        if node.kind == :status { "Remove unused status" } else { "Ungroup" }
      </button>
    }
  </div>
}
