import messages
import ./fixtures { Entry, line, pasted, stories }
import ./sheet { guess_layout, rows_of }

with Intl = messages.English { offset: 0s }

test "a status matches in any case, but a lead doesn't" {
  expect stories(pasted("a1,2026-11-02,New\nA1,2026-11-02,NEW")) == ["a1: New", "A1: New"]
}

test "statuses are first listed in the order of their moments" {
  at = "2026-11-02 09:00:00"
  log = pasted("A,{at}.9,Called\nA,{at}.1,New\nA,2026-11-03,Won")
  expect log.usual_order() == ["status:new", "status:called", "status:won"]
}

test "each row that can't be read is reported, even the first" {
  log = pasted("A,2026-02-30,New\nA,2026-11-02,New\n\n,2026-11-02,New\nB,2026-11-02\nB,,New")
  expect stories(log) == ["A: New"]
  expect log.problems.map(it => "{it.line} {it.reason}")
    == ["1 has “2026-02-30” for a date", "4 has no lead", "5 has no status", "6 has no date"]
}

test "a first row with a word for its date isn't taken for a header" {
  log = pasted("A,unknown,New\nA,2026-11-02,Called")
  expect log.problems.map(it => "{it.line} {it.reason}") == ["1 has “unknown” for a date"]
}

test "no text makes the reader panic" (text: Text) {
  rows = rows_of(text) catch _ { return }
  _ = read(rows, guess_layout(rows)).usual_order()
}

type Flaw = word_for_date | impossible_date | no_date | no_lead | no_status

table flawed(entry: Entry, flaw: Flaw) -> Text {
  _ | :word_for_date   => "{entry.lead.name},N/A,{entry.status.name}\n"
  _ | :impossible_date => "{entry.lead.name},2026-02-30,{entry.status.name}\n"
  _ | :no_date         => "{entry.lead.name},,{entry.status.name}\n"
  _ | :no_lead         => ",N/A,{entry.status.name}\n"
  _ | :no_status       => "{entry.lead.name},N/A,\n"
}

test "every row but the header is a change, a repeat or reported" (
  drawn: List<(Entry, Flaw)>,
  has_header: Bool,
) {
  header = if has_header { "Lead,Changed,Status\n" } else { "" }
  lines = drawn.map(((entry, flaw)) => flawed(entry, flaw) + line(entry))
  rows = rows_of(header + lines.join(""))
  log = read(rows, Layout { lead: 0, date: 1, status: 2, order: :month_first })
  expect log.times().size + log.repeats == drawn.size
  expect log.problems.map(it => it.line)
    == List.filled_by(drawn.size, i => 2 * i + 1 + Int(has_header))
}

test "a header that's repeated anywhere changes nothing, and hides no flaw" (
  drawn: List<(Entry, Flaw?, Bool)>,
) {
  header = "Lead,Changed,Status\n"
  var with_headers: Text = header, without: Text = header
  for (entry, flaw, follows_header) in drawn {
    row = flaw.map(it => flawed(entry, it)) else line(entry)
    with_headers += if follows_header { header + row } else { row }

    // An empty line keeps the other rows' numbers the same.
    without += if follows_header { "\n{row}" } else { row }
  }

  layout = Layout { lead: 0, date: 1, status: 2, order: :month_first }
  log = read(rows_of(with_headers), layout)
  expect log == read(rows_of(without), layout)
  expect log.problems.size == drawn.count(row => row.1 is not none)
}

test "a header that differs from the first is reported, since its columns may too" {
  log = pasted("Lead,Changed,Status\nA,2026-11-02,New\nStatus,Changed,Lead")
  expect log.problems.map(it => it.line) == [3]
}

// The rest are about a time of day in a column of its own. Away from UTC, a zone that's wrongly
// kept or dropped moves the change.
const away_from_utc = messages.English { offset: -5h }

fn read_as(text: Str, time: Int?) -> ChangeLog {
  rows = rows_of(text) catch e { panic("{e}") }
  read(rows, Layout { lead: 0, status: 1, date: 2, time, order: :month_first })
}

type Day = Int where 1 <= it <= 31
type Hour = Int where 0 <= it <= 25
type DateStyle = iso | slashed | dotted | named | oracle
type TimeStyle = plain | padded | twelve_hour | fractional | utc | zoned

table date_text(day: Day, style: DateStyle) -> Text {
  _ | :iso     => "2026-11-{day.zero_pad(2)}"
  _ | :slashed => "11/{day}/26"
  _ | :dotted  => "2026.11.{day}"
  _ | :named   => "November {day} 2026"
  _ | :oracle  => "{day}-OCT-26"
}

table time_text(hour: Hour, style: TimeStyle) -> Text {
  _ | :plain       => "{hour}:05"
  _ | :padded      => "{hour.zero_pad(2)}:05:09"
  _ | :twelve_hour => "{hour}:05\u{202f}PM"
  _ | :fractional  => "{hour.zero_pad(2)}:05:09.000250"
  _ | :utc         => "{hour.zero_pad(2)}:05 UTC"
  _ | :zoned       => "{hour.zero_pad(2)}:05:00+02:00"
}

test "a date and a time read the same in two columns as in one, or are left out of both" (
  drawn: List<(Day, DateStyle, Hour, TimeStyle)>,
) with Intl = away_from_utc {
  var joined = "", apart = ""
  for i, (day, date_style, hour, time_style) in drawn {
    (date, time) = (date_text(day, date_style), time_text(hour, time_style))
    joined += "A,S{i % 3},{date} {time}\n"
    apart += "A,S{i % 3},{date},{time}\n"
  }

  (one, two) = (read_as(joined, none), read_as(apart, 3))
  expect two.leads == one.leads and two.repeats == one.repeats
  expect two.problems.map(it => it.line) == one.problems.map(it => it.line)
}

test "a time goes with the date as it's written, whatever time that has, unless it's blank"
    with Intl = away_from_utc {
  date = each(
    "2026-11-02",
    "2026-11-02 00:00",
    "2026-11-02 14",
    "2026-11-02T24:00",
    "2026-11-02T00:00:00.250Z",
    "2026-11-02t00:00:00z",
    "2026-11-02T23:30:00-08:00",
    "20261102T233000-0800",
    "2026-11-02 01:00:00 UTC",
    "2026-11-02 25:00",
    "11/2/26, 2:05\u{202f}PM",
    "2 Nov 2026 14:05",
  )
  expect read_as("A,New,\"{date}\",9:30", 3) == read_as("A,New,2026-11-02 09:30", none)
  expect read_as("A,New,\"{date}\",", 3) == read_as("A,New,\"{date}\"", none)
}

test "what isn't a time is reported as that" with Intl = away_from_utc {
  (date, time) = (each("2026-11-02 09:00", "11/2/26"), each("25:00", "9:61", "noon", "-", "2026"))
  expect read_as("A,New,{date},{time}", 3).problems.map(it => it.reason)
    == ["has “{time}” for a time"]
}

test "a time can't make up for a date that can't be read" with Intl = away_from_utc {
  (date, time) = each(("11/2", "2026"), ("2026-02-30", "9:00"), ("9:00", "9:00"))
  expect read_as("A,New,{date},{time}", 3).problems.map(it => it.reason)
    == ["has “{date}” for a date"]
}
