import messages
import ../rules/workweek { day }

with Intl = messages.English { offset: 0s }

const november_2 = 20_759 * day

test "the usual ways to write five past two" {
  text = each(
    "2026-11-02 14:05",
    "2026-11-02T14:05:00.250",
    "2026-11-02T16:05:00+02:00",
    "2026-11-02 14:05:00 UTC",
    "2026/11/02 14:05",
    "2026-11-02 2:05 PM",
    "11/2/2026 2:05 PM",
    "11/02/26, 2:05:00pm",
    "2 Nov 2026 14:05",
    "02-Nov-26 14:05",
    "November 2, 2026 2:05\u{202f}PM",
  )
  expect read(text, :month_first)?.at == november_2 + 14 * hour + 300
}

test "the order only matters where the text leaves it open" {
  expect read(each("2.11.2026", "02/11/26", "2026-11-02", "Nov 2 2026"), :day_first)?.at
    == november_2
}

test "twelve at night starts the day" {
  expect read("11/2/2026 12:00 AM", :month_first)?.at == november_2
  expect read("11/2/2026 12:00 PM", :month_first)?.at == november_2 + 12 * hour
}

test "what isn't a date is refused" {
  text = each(
    "",
    "soon",
    "2026104",
    "11/2026",
    "2026-02-30",
    "13/13/2026",
    "2026-11-02 25:00",
    "14:05",
    "9999-12-31T23:59-08:00",
  )
  expect read(text, :month_first) is none
}

type Number = Int where 0 <= it <= 9999

test "two numbers are never a date" (first: Number, second: Number, order: DateOrder) {
  (left, right) = each((2, 4), (4, 2), (4, 3), (4, 4))
  expect read("{first.zero_pad(left)}{each("/", "-", ".", " ")}{second.zero_pad(right)}", order)
    is none
}
