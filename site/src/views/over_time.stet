// The selected branch's figures for each week or month, whatever the period.
import fields
import extra/data_table { Column, column }
import ../rules/period { Period }
import ../rules/trend { Figures, Interval, figures_for, legs_in, most_lines, periods_of }
import ../rules/visits { Route }
import ../rules/workweek { Time, date_of }
import ../state
import ../words
import ./figure { Figure, is_nothing }

data Line { label: Text, period: Period, figures: Figures }
Line is fields.Fields

var interval = Interval.week

// The style sheet goes by these classes.
fn columns_for(figure: Figure) -> List<Column> {
  class: HtmlName? = if figure.is_minor { "minor" } else { none }
  own = column(figure.name, figure.title, numeric: true, cell_class: class, has_data: false)
  if figure != :median { return [own] }
  [own, column("bar", "Median, to scale", cell_class: "scaled", has_data: false)]
}

pub view OverTime(id: Text, first_change: Time) {
  live inside = state.outline.statuses_in(id)
  live legs = legs_in(@inside, Route(state.outline), state.whole_histories)
  live overruns = state.overruns_within(@inside)
  live periods = periods_of(@interval, date_of(first_change), date_of(state.latest_change))
  live lines = @periods.map(period => Line {
    label: if @interval == :week {
      words.date(period.start())
    } else {
      words.month(period.start())
    },
    period,
    figures: figures_for(
      period.start(),
      period.end(state.latest_change),
      @legs,
      @overruns,
      state.week,
    ),
  })

  live scale = max(1, @lines.filter_map(line => line.figures.median).max() else 1)
  live columns = [
    column("label", if @interval == :week { "Week of" } else { "Month" }, sortable: false),
  ] + Figure.all.flat_map(figure => columns_for(figure))
  live table = data_table.table(@lines, line => line.label, @columns, data_table.Query {
    page_size: most_lines,
  })

  <section class="over-time panel stack team-{state.color_of(id)}" aria-label="Over time">
    <header>
      <h2>"Over time"</h2>
      <p class="muted hint">"In {state.name_of(id)}. Select a line to make it the period."</p>
      <div class="segmented" role="group" aria-label="Length of a line">
        for choice in Interval.all {
          <button aria-pressed={choice == @interval} on.click={@interval = choice}>
            {choice.title}
          </button>
        }
      </div>
    </header>
    if @periods[0].start() > first_change {
      <p class="muted cut-off">
        "Showing the latest {most_lines} {@interval.name}s. The first change was on {words.date(first_change)}."
      </p>
    }
    <data_table.Table table={@table} label="Figures over time" cards={false}>
      // The table's own headers don't take their columns' classes.
      view header(_, heading) {
        <th scope="col" class={heading.cell_class} class.numeric={heading.numeric}>
          {heading.label}
        </th>
      }
      view cell(line, field) {
        if Figure.from_name(field) is some(figure) {
          text = figure.text_in(line.figures)
          <b class.missed={figure == :missed} class.nothing={is_nothing(text)}>{text}</b>
        } else if field == "bar" {
          if line.figures.median is some(median) { <Bar median={median} scale={@scale}/> }
        } else {
          <button
            class="link row-link"
            aria-current={line.period == state.report_period}
            on.click={state.set_period_from(id, line.period)}
          >
            {line.label}
            if line.period.to is none { " " <span class="badge">"so far"</span> }
          </button>
        }
      }
    </data_table.Table>
  </section>
}

view Bar(median: Int, scale: Int) {
  <i
    class="bar"
    role="img"
    aria-label={words.hours(median)}
    style.width="{100.0 * F64(median) / F64(scale)}%"
  ></i>
}
