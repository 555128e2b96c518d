// A date and its time of day, in two columns.
import messages
import random
import ./log { ChangeLog }

// Away from UTC, a zone that's wrongly kept or dropped moves the change.
with Intl = messages.English { offset: -5h }

fn read_as(text: Str, time: Int?) -> ChangeLog {
  rows = rows_of(text) catch e { panic("{e}") }
  log.read(rows, Layout { lead: 0, status: 1, date: 2, time, order: :month_first })
}

type Day = Int where 1 <= it <= 31
type Hour = Int where 0 <= it <= 25
type DateStyle = iso | slashed | dotted | named | oracle
type TimeStyle = plain | padded | twelve_hour | fractional | utc | zoned

table date_text(day: Day, style: DateStyle) -> Text {
  _ | :iso     => "2026-11-{day.zero_pad(2)}"
  _ | :slashed => "11/{day}/26"
  _ | :dotted  => "2026.11.{day}"
  _ | :named   => "November {day} 2026"
  _ | :oracle  => "{day}-OCT-26"
}

table time_text(hour: Hour, style: TimeStyle) -> Text {
  _ | :plain       => "{hour}:05"
  _ | :padded      => "{hour.zero_pad(2)}:05:09"
  _ | :twelve_hour => "{hour}:05\u{202f}PM"
  _ | :fractional  => "{hour.zero_pad(2)}:05:09.000250"
  _ | :utc         => "{hour.zero_pad(2)}:05 UTC"
  _ | :zoned       => "{hour.zero_pad(2)}:05:00+02:00"
}

test "a date and a time read the same in two columns as in one, or are left out of both" (
  drawn: List<(Day, DateStyle, Hour, TimeStyle)>,
) {
  var joined = "", apart = ""
  for i, (day, date_style, hour, time_style) in drawn {
    (date, time) = (date_text(day, date_style), time_text(hour, time_style))
    joined += "A,S{i % 3},{date} {time}\n"
    apart += "A,S{i % 3},{date},{time}\n"
  }

  (one, two) = (read_as(joined, none), read_as(apart, 3))
  expect two.leads == one.leads and two.repeats == one.repeats
  expect two.problems.map(it => it.line) == one.problems.map(it => it.line)
}

test "a time goes with the date as it's written, whatever time that has, unless it's blank" {
  date = each(
    "2026-11-02",
    "2026-11-02 00:00",
    "2026-11-02 14",
    "2026-11-02T24:00",
    "2026-11-02T00:00:00.250Z",
    "2026-11-02t00:00:00z",
    "2026-11-02T23:30:00-08:00",
    "20261102T233000-0800",
    "2026-11-02 01:00:00 UTC",
    "2026-11-02 25:00",
    "11/2/26, 2:05\u{202f}PM",
    "2 Nov 2026 14:05",
  )
  expect read_as("A,New,\"{date}\",9:30", 3) == read_as("A,New,2026-11-02 09:30", none)
  expect read_as("A,New,\"{date}\",", 3) == read_as("A,New,\"{date}\"", none)
}

test "what isn't a time is reported as that" {
  (date, time) = (each("2026-11-02 09:00", "11/2/26"), each("25:00", "9:61", "noon", "-", "2026"))
  expect read_as("A,New,{date},{time}", 3).problems.map(it => it.reason)
    == ["has “{time}” for a time"]
}

test "a time can't make up for a date that can't be read" {
  (date, time) = each(("11/2", "2026"), ("2026-02-30", "9:00"), ("9:00", "9:00"))
  expect read_as("A,New,{date},{time}", 3).problems.map(it => it.reason)
    == ["has “{date}” for a date"]
}

test "the first column of times is found among others, and is never the lead or the status" (
  seed: u8,
  has_header: Bool,
  dates_have_times: Bool,
) {
  var titles: List<Text> = ["Lead", "Date", "Status", "Status Time", "Lead Time", "Score", "Notes"]
  var rng = random.new(seed)
  rng.shuffle(edit titles)
  var text = if has_header { titles.join(",") + "\n" } else { "" }
  for i in 0..1 + rng.below(4) {
    cells = titles.map(title => match title {
      "Date" => if dates_have_times { "2026-11-02 09:00" } else { "2026-11-02" }
      "Status Time" | "Lead Time" => if i == 2 { "" } else { "{9 + i}:30" }
      "Score" => "{10 + i}"
      "Notes" => if i == 1 { "14:00" } else { "" }
      else => "{title} {i}"
    })

    text += cells.join(",") + "\n"
  }

  layout = guess_layout(rows_of(text))
  first = titles.find_where(title => title.ends_with("Time"))
  expect layout.time == if dates_have_times { none } else { first }
  expect layout.time != layout.lead and layout.time != layout.status
}

test "times that take the third of three columns leave the lead and the status one each" {
  layout = guess_layout(rows_of("Acme,2026-11-02,09:00"))
  expect (layout.lead, layout.date, layout.time, layout.status) == (0, 1, some(2), 3)
}

test "the guess goes by all the rows, however far down the times begin" {
  rows = List.filled_by(500, i => "L{i},2026-11-02,{if i < 240 { "" } else { "9:00" }},New\n")
  expect guess_layout(rows_of(rows.join(""))).time == 2
  expect guess_layout(rows_of(rows.join("") + "A,2026-11-02 09:00,,New")).time is none
}
