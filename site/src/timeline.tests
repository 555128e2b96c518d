import time
import ./input/sheet { Layout }
import ./workspace { Source }

const layout = Layout { lead: 0, date: 1, status: 2, order: :month_first }

fn numbered(number: Int) -> Workspace {
  Workspace {
    source: Source { text: "paste {number / 3}", layout },
    to: time.Date.from_day_number(number),
  }
}

test "20,000 steps can all be undone, and then redone" {
  var timeline = Timeline(numbered(0))
  for number in 1..=20_000 {
    expect timeline.go_to(numbered(number)) and not timeline.go_to(numbered(number))
  }

  for number in reverse 0..20_000 {
    expect timeline.undo() and timeline.present == numbered(number)
  }

  expect not timeline.can_undo()
  for number in 1..=20_000 {
    expect timeline.redo() and timeline.present == numbered(number)
  }

  expect not timeline.can_redo()
}
