// How figures are written.
import zone
import ./rules/workweek { Time, hour }

pub fn hours(seconds: Int) -> Text {
  minutes = (seconds + 30) / 60
  if seconds > 0 and minutes == 0 { return "<1 min" }
  if minutes < 60 { return "{minutes} min" }
  if seconds < 100 * hour {
    "{tenths(seconds, hour)} h"
  } else {
    "{((seconds + hour / 2) / hour).with_commas()} h"
  }
}

pub fn hours_or_dash(seconds: Int?) -> Text { seconds.map(it => hours(it)) else "–" }

// A deadline is written in hours, as it's typed, and to the hundredth, which is the least allowed.
fn deadline(seconds: Int) -> Text {
  hundredths = (seconds * 100 + hour / 2) / hour
  fraction = hundredths % 100
  decimals = if fraction % 10 == 0 { "{fraction / 10}" } else { fraction.zero_pad(2) }
  "{(hundredths / 100).with_commas()}{if fraction == 0 { "" } else { ".{decimals}" }} h"
}

expect [36, 1800, 4500, 28_800, 360_000_000].map(it => deadline(it))
  == ["0.01 h", "0.5 h", "1.25 h", "8 h", "100,000 h"]

pub fn inherited(seconds: Int, group: Str) -> Text { "{deadline(seconds)}, from {group}" }

fn tenths(amount: Int, unit: Int) -> Text {
  rounded = (amount * 10 + unit / 2) / unit
  if rounded % 10 == 0 { "{rounded / 10}" } else { "{rounded / 10}.{rounded % 10}" }
}

pub fn percent(part: Int, whole: Int) -> Text {
  if whole == 0 { return "–" }
  rounded = (part * 200 + whole) / (2 * whole)
  if rounded == 0 and part > 0 { return "<1%" }
  if rounded == 100 and part < whole { ">99%" } else { "{rounded}%" }
}

pub fn date(at: Time) -> Text { zone.format("%-d %b %Y", moment(at)) }

pub fn month(at: Time) -> Text { zone.format("%B %Y", moment(at)) }

pub fn date_and_time(at: Time) -> Text { zone.format("%a %-d %b %Y, %H:%M", moment(at)) }

fn moment(at: Time) -> Moment {
  Moment.checked_from_ms(at * 1000) else panic("a Time is within a Moment's range")
}

expect [0, 29, 1800, 3590, 5400, 360_000].map(it => hours(it))
  == ["0 min", "<1 min", "30 min", "1 h", "1.5 h", "100 h"]

expect [0, 1, 200, 299, 300].map(it => percent(it, 300)) == ["0%", "<1%", "67%", ">99%", "100%"]

pub fn working_days(seconds: Int, day_length: Int) -> Text {
  // Less than a day says nothing that the hours don't.
  proved require seconds >= day_length

  days = tenths(seconds, day_length)
  if days == "1" { "1 working day" } else { "{days} working days" }
}
