// How long a branch's visits took. Leads still waiting hang below the line, apart from the rest.
import ../rules/report { Branch }
import ../rules/visits { Visit }
import ../rules/workweek { hour }
import ../state
import ../words { hours }

// Each column has the visits that took at most this many hours, and one more has the rest.
const limits = [1, 2, 4, 8, 16, 32, 64]
const tallest_bar = 80

fn tally(visits: [Visit]) -> List<Int> {
  var counts = List.filled(limits.size + 1, 0)
  for visit in visits {
    counts[limits.count(limit => visit.worked > limit * hour)] += 1
  }

  counts
}

fn range_label(column: Int) -> Text {
  low = limits.get(column - 1) else 0
  if limits.get(column) is some(high) { "{low}–{high}" } else { ">{low} h" }
}

pub view Histogram(branch: Branch) {
  live complete = tally(branch.visits.filter(visit => visit.outcome.is_complete))
  live waiting = tally(branch.visits.filter(visit => visit.outcome == :waiting))
  live most = max(1, (@complete + @waiting).max() else 0)

  figures = branch.summary

  <section
    class="histogram panel team-{state.color_of(branch.node.id)}"
    aria-label="How long visits took"
  >
    <p>
      <strong>{figures.complete.with_noun("complete visit", "complete visits")}</strong>
      if figures.median is some(median) and figures.slow is some(slow) {
        " Half took up to {hours(median)}, and 9 in 10 up to {hours(slow)}."
      }
    </p>
    <Bars class="bars complete" counts={@complete} most={@most}/>
    <div class="axis">
      for column in 0..=limits.size { <span>{range_label(column)}</span> }
    </div>
    <Bars class="bars waiting" counts={@waiting} most={@most}/>
    <p>
      <strong class="warning">"{figures.waiting.with_commas()} still waiting"</strong>
      if figures.longest_wait is some(longest) {
        " The longest has waited {hours(longest)} so far."
      }
    </p>
  </section>
}

view Bars(counts: List<Int>, most: Int, ...div) {
  <div ...>
    for i, count in counts key i {
      <div>
        if count > 0 {
          <i style.height="{(tallest_bar * count).ceil_div(most)}px"></i> {count.with_commas()}
        }
      </div>
    }
  </div>
}
