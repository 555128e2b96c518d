import messages
import ./sheet { rows_of }

with Intl = messages.English { offset: 0s }

const header = "Lead,Created,Status,Changed"
const layout = Layout { lead: 0, date: 1, status: 2, order: :month_first }

fn left_after(picks: Picks, text: Str) -> Layout? {
  picks.after_editing(text, rows_of(text))?.layout
}

test "picks last until the first line changes, however that ends" {
  picks = Picks(layout, "{header}{each("", "\n", "\r", "\r\n")}")
  expect left_after(picks, "{header} \nA,3/4/2026,New") == layout
  expect left_after(picks, each("", "\n{header}", "{header},Owner")) is none
}

test "an order that's only a guess follows new rows, and a new date column" {
  text = "{header}\nA,13/4/2026,New,4/13/2026"
  day_first = Layout { ..layout, order: :day_first }
  expect left_after(Picks(layout, header), text) == day_first
  expect after_picking(Layout { ..day_first, date: 3 }, day_first, text, rows_of(text)).layout
    == Layout { ..layout, date: 3 }
}
