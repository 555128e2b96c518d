// Splits pasted text into cells, and guesses what its columns are.
import csv
import json { Json }
import unicode
import ./dates { DateOrder }

pub data Row { line: Int, cells: List<Text> }

pub fn Row.cell(self, column: Int) -> Str { @cells.get(column) else "" }

// Which way the rows run. That orders a lead's changes with the same moment.
pub table Direction | label: Str {
  oldest_first      | "Oldest first"
  newest_first      | "Newest first"
}

pub Direction is Json

// Says which column has what.
pub data Layout {
  lead: Int,
  date: Int,
  time: Int? = none,
  status: Int,
  order: DateOrder,
  is_order_picked: Bool = false,  // Until it is, the order is a guess that follows the rows.
  direction: Direction? = none,   // Until someone picks one, it's guessed as the rows are read.
}

pub Layout is Json

pub fn rows_of(text: Str) -> List<Row> {
  separator = csv.guess_separator(text)
  repaired =
    csv.repair(text, separator, csv.Leniency { quotes: :allow_stray, trim_around_quotes: true })
  var reader = csv.reader(repaired, separator), rows = List<Row>()
  while reader.next() {
    cells: List<Text> = reader.row.map(cell => unicode.trim(cell))
    if cells.any(cell => not cell.is_empty()) { rows.push(Row { line: reader.line, cells }) }
  }

  rows
}

// Earlier hints win. Salesforce calls a status's column "New Value".
const date_hints: List<Text> = ["change", "edit", "enter", "modif", "updat"]
const status_hints: List<Text> = [" new ", " to st", "status", "stage"]
const lead_hints: List<Text> = ["lead id", " id", "email", "lead", "company", "name"]

// A title with one of these isn't the lead's or the status's, whatever else it says.
const other_hints: List<Text> = [
  " old", " prev", " prior", " from ", " by ", "owner", " user", "source", "score", "reason",
  "campaign", "history id", "change id",
]

pub fn guess_layout(rows: [Row]) -> Layout {
  top = sample(rows)
  columns = List.filled_by(max(3, top.map(row => row.cells.size).max() else 0), i => i)
  header = top.first()?.cells else []
  names = if header.any(cell => is_date(cell)) { [] } else { header.map(name => in_words(name)) }

  date = likeliest_date(top, columns, names)
  time = likeliest_time(rows, columns, date)
  fitting = names.map(name => unless_misleading(name))
  var others = columns.filter(column => column != date and time != column)

  // If the times took one of just three columns, an empty fourth stands in.
  if others.size < 2 { others.push(columns.size) }
  others.sort_by(column => variety(top, column))
  status = named(fitting, others, status_hints) else likeliest_status(top, others)
  rest = others.filter(column => column != status)
  lead = named(fitting, rest.reversed(), lead_hints) else rest[rest.size - 1]
  Layout { lead, date, time, status, order: :month_first }.fitted_to(rows)
}

// Repeated rows are left out, or a short list would pass for a long one when it's pasted twice.
fn sample(rows: [Row]) -> List<Row> {
  var seen = Set<List<Text>>(), top = List<Row>()
  for row in rows {
    if top.size == 200 { break }
    if seen.add(row.cells) { top.push(row) }
  }

  top
}

fn is_date(cell: Str) -> Bool {
  DateOrder.all.any(order => dates.read(cell, order) is not none)
}

// Puts a space on each side of each word, so that LeadId and lead_id are both " lead id ".
fn in_words(title: Str) -> Text {
  var words = " ", follows_lower_case = false
  for letter in title.chars {
    if follows_lower_case and letter is 'A'..='Z' { words += " " }
    words.push_char(letter)
    follows_lower_case = letter is 'a'..='z'
  }

  "{words.lower_ascii().replace("_", " ")} "
}

fn unless_misleading(name: Str) -> Text {
  if other_hints.any(hint => name.contains(hint)) { "" } else { name }
}

fn named(names: [Text], columns: [Int], hints: [Text]) -> Int? {
  hints
    .filter_map(hint => columns.first_where(column => (names.get(column) else "").contains(hint)))
    .first()
}

// A lead's number can read as a date, so bare digits only count if no date is written otherwise.
fn likeliest_date(rows: [Row], columns: [Int], names: [Text]) -> Int {
  found = columns.map(i => rows.map(row => row.cell(i)).filter(cell => is_date(cell)))
  spelled_out = found.map(cells => cells.count(cell => not dates.is_number(cell)))
  counts = if spelled_out.sum() > 0 { spelled_out } else { found.map(cells => cells.size) }
  most = counts.max() else 0
  named(names, columns.filter(column => counts[column] > 0), date_hints)
    else columns.first_where(column => 2 * counts[column] > most)
    else 1
}

fn likeliest_time(rows: [Row], columns: [Int], date: Int) -> Int? {
  if rows.any(row => is_date_with_time(row.cell(date))) { return none }

  // This leaves out any headers.
  dated = rows.count(row => dates.has_digit(row.cell(date)))
  columns.first_where(i => i != date and 2 * rows.count(row => is_time_of_day(row.cell(i))) > dated)
}

fn is_date_with_time(cell: Str) -> Bool {
  date = dates.without_time(cell)
  date != cell and is_date(date)
}

// After an ISO date, a bare number would pass for an hour, so this asks for a colon.
fn is_time_of_day(cell: Str) -> Bool {
  cell.has(':') and dates.read_with_time("2000-01-01", cell, :month_first) is not none
}

fn variety(rows: [Row], column: Int) -> Int { Set.of(rows.map(row => "{row.cell(column)}")).size }

// A long list has fewer statuses than leads. In a short one, all that we can go by is that the lead
// usually comes first. `columns` begins with the least varied.
fn likeliest_status(rows: [Row], columns: [Int]) -> Int {
  if rows.size >= 100 {
    columns[0]
  } else {
    columns.max() else panic("there are three columns or more")
  }
}

// Turns a guessed order of day and month round, if more of the dates can be read that way.
pub fn Layout.fitted_to(self, rows: [Row]) -> Layout {
  // A guess never overrules a pick, whether of the order, a column or the direction.
  claim result == Layout { ..self, order: result.order }
  claim if @is_order_picked { result.order == @order }

  if @is_order_picked { return self }
  other = if @order == :month_first { DateOrder.day_first } else { DateOrder.month_first }
  is_better = count_unread(rows, @date, other) < count_unread(rows, @date, @order)
  if is_better { Layout { ..self, order: other } } else { self }
}

fn count_unread(rows: [Row], column: Int, order: DateOrder) -> Int {
  rows.count(row => dates.read(row.cell(column), order) is none)
}
