// How long what someone picks in the paste dialog lasts.
import ./sheet { Layout, Row }

// Picking any one field settles all the columns. They hold for as long as the first line does.
pub type Picks { pub readonly layout: Layout, first_line: Text }

pub fn Picks.new(layout: Layout, text: Str) -> Picks {
  claim result.layout == layout and result.first_line == first_line_of(text)

  Picks { layout, first_line: first_line_of(text) }
}

// Returns the picks once a field has changed the layout from `shown` to `picked`. Another date
// column may show another order of day and month.
pub fn after_picking(picked: Layout, shown: Layout, text: Str, rows: [Row]) -> Picks {
  claim keeps_the_picks_of(result.layout, picked) and result.first_line == first_line_of(text)

  Picks(if picked.date == shown.date { picked } else { picked.fitted_to(rows) }, text)
}

// Returns what's left of the picks once the paste has become `text`, which has these rows.
pub fn Picks.after_editing(self, text: Str, rows: [Row]) -> Picks? {
  claim (result is none) == (first_line_of(text) != @first_line)
  claim if result is some(left) {
    keeps_the_picks_of(left.layout, @layout) and left.first_line == @first_line
  }

  if first_line_of(text) != @first_line { return none }
  Picks(@layout.fitted_to(rows), text)
}

// Whether nothing has changed but an order of day and month that was only a guess.
spec fn keeps_the_picks_of(layout: Layout, picked: Layout) -> Bool {
  layout == Layout { ..picked, order: layout.order }
    and (not picked.is_order_picked or layout.order == picked.order)
}

// A file's lines may end in a bare CR, which the text area turns into a newline at the first edit.
fn first_line_of(text: Str) -> Str { text.cut('\n').0.cut('\r').0.trim() }
