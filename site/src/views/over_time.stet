// The selected branch's figures for each week or month, whatever the period.
import fields
import extra/data_table { column }
import ../rules/period { Period }
import ../rules/trend { Figures, Interval, figures_for, legs_in, most_lines, periods_of }
import ../rules/visits { Route }
import ../rules/workweek { Time, date_of }
import ../state
import ../words { hours_or_dash, percent }

data Line { label: Text, period: Period, figures: Figures }
Line is fields.Fields

// These are the outline's columns, in its order. The style sheet goes by their positions.
table Cell | title: Str {
  complete | "Complete visits"
  median   | "Median visit"
  bar      | "Median, to scale"
  onward   | "Went on"
  bounced  | "Bounced back"
  returns  | "Returns"
  missed   | "Missed deadlines"
  waiting  | "Still waiting"
}

var interval = Interval.week

pub view OverTime(id: Text, first_change: Time) {
  live inside = state.outline.statuses_in(id)
  live legs = legs_in(@inside, Route(state.outline), state.whole_histories)
  live overruns = @inside.keys().flat_map(status => state.overruns.get(status) else [])
  live periods = periods_of(@interval, date_of(first_change), date_of(state.latest_change))
  live lines = @periods.map(period => Line {
    label: if @interval == :week {
      words.date(period.start())
    } else {
      words.month(period.start())
    },
    period,
    figures: figures_for(
      period.start(),
      period.end(state.latest_change),
      @legs,
      @overruns,
      state.week,
    ),
  })

  live scale = max(1, @lines.filter_map(line => line.figures.median).max() else 1)
  live columns = [
    column("label", if @interval == :week { "Week of" } else { "Month" }, sortable: false),
  ] + Cell.all.map(cell => column(cell.name, cell.title, numeric: cell != :bar, has_data: false))
  live table = data_table.table(@lines, line => line.label, @columns, data_table.Query {
    page_size: most_lines,
  })

  fn pick(period: Period) {
    // It may only have been selected for being the slowest, which this can change.
    state.select(id)
    state.set_period(period)
  }

  <section class="over-time panel stack team-{state.color_of(id)}" aria-label="Over time">
    <header>
      <h2>"Over time"</h2>
      <p class="muted hint">"In {state.name_of(id)}. Select a line to make it the period."</p>
      <div class="segmented" role="group" aria-label="Length of a line">
        for choice in Interval.all {
          <button aria-pressed={choice == @interval} on.click={@interval = choice}>
            {choice.title}
          </button>
        }
      </div>
    </header>
    if @periods[0].start() > first_change {
      <p class="muted cut-off">
        "Showing the latest {most_lines} {@interval.name}s. The first change was on {words.date(first_change)}."
      </p>
    }
    <data_table.Table table={@table} label="Figures over time" cards={false}>
      view cell(line, field) {
        if Cell.from_name(field) is some(cell) {
          <Figure cell={cell} figures={line.figures} scale={@scale}/>
        } else {
          <button
            class="link row-link"
            aria-current={line.period == state.report_period}
            on.click={pick(line.period)}
          >
            {line.label}
            if line.period.to is none { " " <span class="badge">"so far"</span> }
          </button>
        }
      }
    </data_table.Table>
  </section>
}

view Figure(cell: Cell, figures: Figures, scale: Int) {
  text = match cell {
    :complete => figures.complete.with_commas()
    :median | :bar => hours_or_dash(figures.median)
    :onward => percent(figures.onward, figures.complete)
    :bounced => figures.bounced.with_commas()
    :returns => figures.returns.with_commas()
    :missed => figures.missed.with_commas()
    :waiting => figures.waiting.with_commas()
  }

  if cell != :bar {
    <b class.missed={cell == :missed} class.nothing={text is "0" | "–"}>{text}</b>
  } else if figures.median is some(median) {
    <i
      class="bar"
      role="img"
      aria-label={text}
      style.width="{100.0 * F64(median) / F64(scale)}%"
    ></i>
  }
}
