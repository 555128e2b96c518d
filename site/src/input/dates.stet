// Reads dates and times as CRMs and spreadsheets write them.
import json { Json }
import locale
import zone
import ../rules/workweek { Time, hour, start_of }

// How to read a date such as 3/4/2026.
pub table DateOrder | label: Str {
  month_first       | "Month first"
  day_first         | "Day first"
}

pub DateOrder is Json

const plain_dates: List<Text> = [
  "%Y %m %d", "%d %b %Y", "%b %d %Y", "%d %B %Y", "%B %d %Y", "%d %b %y",
]

const month_first_dates: List<Text> = ["%m %d %Y", "%m %d %y"]
const day_first_dates: List<Text> = ["%d %m %Y", "%d %m %y"]
const times: List<Text> = ["%H:%M", "%H:%M:%S%.f", "%H:%M %p", "%H:%M:%S %p"]

const nanos_per_ms = 1_000_000

// Two different moments can have the same Time, so `leftover` has the nanoseconds that it's out by.
pub data Stamp { at: Time, leftover: Int = 0 }

// A date with no time stands for the start of that day.
pub fn read(text: Str, order: DateOrder) -> Stamp? {
  words = text.replace("\u{202f}", " ").split(' ').list()
  cut = words.find_where(word => word.has(':')) else words.size
  date = with_spaces(words[..cut].join(" "))

  // A pattern would split one of two numbers, and read 11/2026 as November 20.
  parts = date.words().list()
  if parts.size == 2 and parts.all(part => is_number(part)) { return none }

  // Without the dash, a lead's number such as 2026104 would pass for an ISO date.
  if text.has('-') and zone.parse_iso8601(text.replace(" UTC", "Z")) is some(parsed) {
    if parsed.offset is not none { return on_this_clock(parsed) }
    return on_day(start_of(parsed.local_time().date), parsed)
  }

  midnight = try read_date(date, order)
  if cut == words.size { return Stamp { at: midnight } }
  on_day(midnight, try first_match(times, words[cut..].join(" ")))
}

// Returns the date as it's written, without any time or zone that follows it.
pub fn without_time(text: Str) -> Text {
  // An ISO time may follow a T, and needs no colon.
  iso = text.cut(' ').0.cut('T').0.cut('t').0
  if zone.parse_iso8601(iso) is not none { return iso }
  if not text.has(':') { return text }
  text.cut(':').0.replace("\u{202f}", " ").cut_last(' ').0
}

// Reads a date that has no time, followed by a time from another cell, just as if they shared one.
pub fn read_with_time(date: Str, time: Str, order: DateOrder) -> Stamp? {
  // A dash or a dot would be skipped as part of the date.
  if not has_digit(time) { return none }
  read("{date} {time}", order)
}

pub fn has_digit(text: Str) -> Bool { text.bytes.any(byte => byte.is_digit()) }

fn with_spaces(date: Str) -> Text {
  date.replace("/", " ").replace(".", " ").replace("-", " ").replace(",", " ").trim()
}

pub fn is_number(text: Str) -> Bool { text.bytes.all(byte => byte.is_digit()) }

fn read_date(spaced: Str, order: DateOrder) -> Time? {
  numeric = if order == :month_first { month_first_dates } else { day_first_dates }
  parsed = first_match(numeric, spaced) else try first_match(plain_dates, spaced)
  start_of(parsed.local_time().date)
}

fn first_match(patterns: [Text], text: Str) -> zone.ParsedTime? {
  for pattern in patterns {
    if zone.parse(pattern, text) is some(parsed) { return parsed }
  }

  none
}

fn on_day(midnight: Time, parsed: zone.ParsedTime) -> Stamp {
  ms = parsed.local_time().time.ms_since_midnight()
  Stamp { at: midnight + ms / 1000, leftover: ms % 1000 * nanos_per_ms + parsed.extra_nanos }
}

// A time that names its zone is moved to this device's zone, where working hours are counted.
fn on_this_clock(parsed: zone.ParsedTime) -> Stamp? {
  moment = try parsed.moment()
  offset = try locale.utc_offset(moment)
  wall_ms = (moment + offset).ms()
  wall = wall_ms.floor_div(1000)

  // When the clocks go back, this one waits out the repeated hour, so that changes stay in order.
  is_repeated = try locale.utc_offset(moment - 1h) > offset
  at = try Time.of(if is_repeated { (wall.floor_div(hour) + 1) * hour } else { wall })
  Stamp { at, leftover: (wall_ms - at * 1000) * nanos_per_ms + parsed.extra_nanos }
}
