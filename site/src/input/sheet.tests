import messages
import random
import ./fixtures { expect_same_twice_over, pasted, stories }

with Intl = messages.English { offset: 0s }

test "columns are found with any separator, in any order, with or without a header" {
  text = each(
    "Acme,2026-11-02,New\nAcme,2026-11-03,Called",
    "2026-11-02\tAcme\tNew\r\n\r\n2026-11-03\t Acme \tCalled\r\n",
    "Status;When;Lead\nNew;2.11.2026;Acme\nCalled;13.11.2026;Acme",
    "Edited By,Lead ID,Old Value,New Value,Edit Date\nAl,Acme,,New,11/2/2026 9:00 AM\nBo,Acme,New,Called,11/3/2026 9:00 AM",
  )
  expect stories(pasted(text)) == ["Acme: New Called"] and pasted(text).problems.is_empty()
}

test "the date of the change is preferred to the date that the lead was created" {
  rows = rows_of("Created,Lead,Status,Changed\n2026-01-01,Acme,New,2026-11-02")
  expect guess_layout(rows) == Layout { lead: 1, date: 3, status: 2, order: :month_first }
}

test "the status that a lead left isn't taken for its status, nor its owner for the lead" {
  text = each(
    "Lead,Date,Previous Status,Status\nA,2026-11-02,New,Queue\nA,2026-11-03,Queue,Won",
    "Lead,Owner ID,Date,Status\nA,u1,2026-11-02,Queue\nA,u2,2026-11-03,Won",
  )
  expect stories(pasted(text)) == ["A: Queue Won"]
}

const lead_titles: List<Text> = ["Lead", "Lead ID", "Lead Name", "Email", "Company", "Name"]
const status_titles: List<Text> = ["Status", "Lead Status", "Stage", "New Value", "To Stage"]

const other_titles: List<Text> = [
  "Old Status", "Previous Stage", "From Status", "Prior Status", "Old Value", "Status Reason",
  "Status Changed By", "Owner ID", "New Owner", "Lead Owner", "Owner Email", "User ID",
  "Lead Source", "Lead Score", "Campaign ID", "History ID", "Change ID", "Notes",
]

type Spelling = spaced | snake | camel | shouted

table spell(title: Str, spelling: Spelling) -> Text {
  _ | :spaced  => title
  _ | :snake   => title.lower_ascii().replace(" ", "_")
  _ | :camel   => title.replace("ID", "Id").replace(" ", "")
  _ | :shouted => title.upper_ascii()
}

test "plainly titled columns are found among any others, in any order and spelling" (
  lead: u8,
  status: u8,
  others: List<u8>,
  spelling: Spelling,
  seed: u8,
) {
  wanted = [
    lead_titles[lead % lead_titles.size],
    "Date",
    status_titles[status % status_titles.size],
  ]
  var titles = Set.of(wanted[..] + others.map(i => other_titles[i % other_titles.size])).keys()
  var rng = random.new(seed)
  rng.shuffle(edit titles)
  header = titles.map(title => spell(title, spelling)).join(",")
  row = titles.map(title => if title == "Date" { "2026-11-02" } else { "x" }).join(",")
  layout = guess_layout(rows_of("{header}\n{row}"))
  expect [titles[layout.lead], titles[layout.date], titles[layout.status]] == wanted
}

test "a lead's number isn't taken for its date" {
  lead = each("100234", "10012026", "10-1234", "2026-104")
  text = "Lead,Date,Status\n{lead},2026-11-02,New\n{lead},2026-11-03,Called"
  expect stories(pasted(text)) == ["{lead}: New Called"]
}

type Digits = Int where 1 <= it <= 12

test "the dates are found beside any numbers, and beside a column with a stray date" (
  numbers: List<(Digits, Digits, Digits)>,
) {
  (dash, year, date) = (each("", "-"), each("", "20"), each("2026-11-02", "11/2/26 9:00"))
  rows = ([(1, 1, 1), (2, 2, 2)] + numbers).map(
    ((a, b, c)) => ",{a.zero_pad(2)}{dash}{b.zero_pad(2)}{year}{c.zero_pad(2)},{date},New\n"
  )
  expect guess_layout(rows_of("2026-12-01,7,{date},New\n{rows.join("")}")).date == 2
}

test "a date with no separators is still found" {
  expect guess_layout(rows_of("Acme,New,20261102")).date == 2
}

test "an export's columns are guessed the same twice over, whatever its length" {
  rows = List.filled_by(each(10, 49, 50, 99, 100, 250), i => "L{i % 3},{1900 + i}-11-02,S{i % 5}\n")
  expect_same_twice_over(rows.join(""))
}

test "the first column of times is found among others, and is never the lead or the status" (
  seed: u8,
  has_header: Bool,
  dates_have_times: Bool,
) {
  var titles: List<Text> = ["Lead", "Date", "Status", "Status Time", "Lead Time", "Score", "Notes"]
  var rng = random.new(seed)
  rng.shuffle(edit titles)
  var text = if has_header { titles.join(",") + "\n" } else { "" }
  for i in 0..1 + rng.below(4) {
    cells = titles.map(title => match title {
      "Date" => if dates_have_times { "2026-11-02 09:00" } else { "2026-11-02" }
      "Status Time" | "Lead Time" => if i == 2 { "" } else { "{9 + i}:30" }
      "Score" => "{10 + i}"
      "Notes" => if i == 1 { "14:00" } else { "" }
      else => "{title} {i}"
    })

    text += cells.join(",") + "\n"
  }

  layout = guess_layout(rows_of(text))
  first = titles.find_where(title => title.ends_with("Time"))
  expect layout.time == if dates_have_times { none } else { first }
  expect layout.time != layout.lead and layout.time != layout.status
}

test "times that take the third of three columns leave the lead and the status one each" {
  layout = guess_layout(rows_of("Acme,2026-11-02,09:00"))
  expect (layout.lead, layout.date, layout.time, layout.status) == (0, 1, some(2), 3)
}

test "the guess goes by all the rows, however far down the times begin" {
  rows = List.filled_by(500, i => "L{i},2026-11-02,{if i < 240 { "" } else { "9:00" }},New\n")
  expect guess_layout(rows_of(rows.join(""))).time == 2
  expect guess_layout(rows_of(rows.join("") + "A,2026-11-02 09:00,,New")).time is none
}
