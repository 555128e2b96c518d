// The top of the page: what's hoisted, what stands out in it, and the handoffs between its parts.
import icons { Icon }
import ../rules/report { Branch }
import ../state
import ../words { hours, percent }
import ./handoff_map { HandoffMap }

pub view Overview() {
  // Statuses that close leads, and groups with nothing else, are no part of the journey.
  live parts = state.outline.children(state.hoisted)
    .filter(node => state.open_statuses.any(it => state.outline.holds(node.id, it.node.id)))
    .map(node => state.branches[node.id])

  <section class="overview" class.stacked={@parts.size > 3}>
    <div class="finding">
      <Trail/>
      if state.slowest_status is some(slowest) and state.time_in(slowest) > 0 {
        <h2>
          "Leads lose the most time in "
          <em class="team-{state.color_of(slowest.node.id)}">{slowest.node.name}</em>
        </h2>
        <p>"{share_sentence(slowest)} {journey_sentence(@parts)}"</p>
      } else {
        <h2>"No lead has spent working time here"</h2>
      }
      if not state.open_statuses.any(it => it.node.parent is not none) {
        <p class="alert">
          "Drag statuses under the teams in the outline, to see who has leads for how long."
        </p>
      }
    </div>
    if not @parts.is_empty() { <HandoffMap parts={@parts}/> }
  </section>
}

view Trail() {
  <nav aria-label="Hoisted branch">
    if state.hoisted is some(id) {
      <button class="link" on.click={state.hoist(none)}>"Whole pipeline"</button>
      for node in state.outline.path(id) {
        <Icon name={icons.chevron_right}/>
        if node.id == id {
          <strong>{node.name}</strong>
        } else {
          <button class="link" on.click={state.hoist(node.id)}>{node.name}</button>
        }
      }
    } else {
      <strong>"Whole pipeline"</strong>
    }
  </nav>
}

fn share_sentence(slowest: Branch) -> Text {
  share = percent(state.time_in(slowest), state.open_statuses.sum(it => state.time_in(it)))
  scope = if state.hoisted is some(id) { " inside {state.name_of(id)}" } else { "" }
  span = if state.report_period.from is none { "" } else { " in this period" }
  "It has {share} of all the working hours that leads have waited{scope}{span}."
}

fn journey_sentence(parts: [Branch]) -> Text {
  if parts.size < 2 { return "" }
  (first, last) = (parts[0], parts[parts.size - 1])
  visit = first.summary.median else return ""
  age = last.summary.arrival_age else return ""
  day_length = state.week.day_length()
  in_days = if age < day_length { "" } else { ", which is {words.working_days(age, day_length)}" }
  "A typical visit to {first.node.name} takes {hours(visit)}, and leads reach {last.node.name} {hours(age)} old{in_days}."
}
