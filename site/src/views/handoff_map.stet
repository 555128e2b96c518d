// Sibling branches side by side. Handoffs arch over them, and bounces hang below.
import icons { Icon }
import ../rules/report { Branch, Handoff, handoffs }
import ../state
import ../words { hours_or_dash }

// These are in the arcs' own units, in which a label always has the same size.
const widest_column = 280
const narrowest_column = 190
const narrowest_arc = 142  // This leaves room for a label inside it.

// Where there's room, every map has the same scale. So to fit five cards, the columns get narrower.
fn column_width(cards: Int) -> Int {
  (5 * narrowest_column / max(cards, 1)).clamp(narrowest_column, widest_column)
}

pub view HandoffMap(parts: List<Branch>) {
  live all = handoffs(state.outline, state.branches, parts.map(part => part.node))
  live busiest = @all.map(handoff => handoff.count).max() else 1

  full_width = 22.0 * F64(parts.size * column_width(parts.size)) / F64(widest_column)
  least_width = parts.size * if parts.size <= 3 { 16 } else { 14 }

  <div class="map-frame" style.--least-width="{least_width}rem">
    <p class="scroll-hint" aria-hidden="true">
      "Scroll sideways for more"<Icon name={icons.move_horizontal}/>
    </p>
    <div class="map">
      <div style.min-width="{least_width}rem" style.max-width="{full_width}rem">
        <Arcs
          arcs={@all.filter(it => it.to > it.from)}
          parts={parts}
          busiest={@busiest}
          is_back={false}
        />
        <div class="parts">
          for part in parts key part.node.id { <Part part={part}/> }
        </div>
        <Arcs
          arcs={@all.filter(it => it.to < it.from)}
          parts={parts}
          busiest={@busiest}
          is_back={true}
        />
      </div>
    </div>
  </div>
}

view Part(part: Branch) {
  (node, figures) = (part.node, part.summary)

  <article class="part team-{state.color_of(node.id)}">
    <header>
      <button class="plain title" on.click={state.select(node.id)}>{node.name}</button>
      if node.kind != :status {
        <button
          class="small ghost"
          aria-label="Hoist {node.name}"
          data-tip="Look inside"
          on.click={state.hoist(node.id)}
        >
          <Icon name={icons.zoom_in}/><span>"Hoist"</span>
        </button>
      }
    </header>
    <p><b>{hours_or_dash(figures.median)}</b> " median visit"</p>
    <p>"Age on arrival " <strong>{hours_or_dash(figures.arrival_age)}</strong></p>
    <p class.waiting={figures.waiting > 0}>"{figures.waiting.with_commas()} still waiting"</p>
  </article>
}

fn reach(arc: Handoff) -> Int { (Int(arc.to) - Int(arc.from)).abs() }

// A longer arc rises higher and lands nearer the middle of its card, so that arcs nest.
fn rise(arc: Handoff) -> Int {
  180 * reach(arc) / (reach(arc) + 4) + 12 * min(reach(arc) - 1, 4)
}

// A label goes inside its arc, where no arc that spans it can cross it. A short arc is only wide
// enough for one near its feet.
fn label_rise(arc: Handoff) -> Int {
  if reach(arc) == 1 { 13 } else { rise(arc) - 14 }
}

view Arcs(arcs: List<Handoff>, parts: List<Branch>, busiest: Int, is_back: Bool) {
  column = column_width(parts.size)
  height = 8 + (arcs.map(arc => rise(arc)).max() else 0)
  (base, outward, verb) = if is_back { (0, 1, "bounced back") } else { (height, -1, "handed on") }

  <svg
    viewBox="0 0 {parts.size * column} {height}"
    class.back={is_back}
    role="group"
    aria-label="Leads {verb}"
  >
    for arc in arcs key (arc.from, arc.to) {
      inset = outward * min(48, (column - narrowest_arc) / 2) / reach(arc)
      start = arc.from * column + column / 2 - inset
      end = arc.to * column + column / 2 + inset
      (pull, neck) = (base + outward * rise(arc) * 4 / 3, base + outward * 10)
      thickness = 1.5 + 6.0 * F64(arc.count) / F64(busiest)
      <g
        role="img"
        aria-label="{arc.count} {verb} from {parts.get(arc.from)?.node.name else ""} to {parts.get(arc.to)?.node.name else ""}"
      >
        <path
          class="arc"
          d="M {start} {base} C {start} {pull} {end} {pull} {end} {neck}"
          stroke-width={thickness}
        />
        <path d="M {end - 7} {neck} H {end + 7} L {end} {base} Z"/>
      </g>
    }
    // On a crowded map some arcs have to cross, so the labels are drawn over them all.
    for arc in arcs key (arc.from, arc.to) {
      middle = (arc.from + arc.to + 1) * column / 2
      <text x={middle} y={base + outward * label_rise(arc)} aria-hidden="true">
        "{arc.count.with_commas()} {verb}"
      </text>
    }
  </svg>
}
