import messages
import ./input/sheet

with Intl = messages.English { offset: 0s }

test "the example reads as a paste would, and its outline has each of its statuses" {
  made = example()
  rows = sheet.rows_of(made.source.text)
  expect sheet.guess_layout(rows) == made.source.layout
  read = log.read(rows, made.source.layout)
  expect read.leads.size == 240 and read.problems.is_empty()
  expect read.names.size == 12 and read.names.all((id, _) => made.outline.nodes.has(id))
}

expect example().outline.nodes.all((_, node) => node.shared_deadline is none)
