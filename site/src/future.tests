// What the paste dialog says of changes that are dated after today.
import clock { FakeClock }
import test_tabs { css }
import ./office { previewing }

with test_tabs
with Clock = FakeClock { ms: 1_799_398_800_000 }  // This is 8 January 2027, at 09:00 UTC.

const acme = "Acme,2026-11-02 09:00,Fresh\nAcme,2027-01-08 23:00,Called"

test "a mistyped year is pointed out, and still counts" {
  tab = previewing(acme)
  expect tab.texts(css("dialog .alert"))
    == ["2 changes to 1 lead in 2 statuses, from 2 Nov 2026 to 8 Jan 2027."]
  tab.type("Status changes", "{acme}\nCog,2062-11-02 09:00,Fresh")
  expect tab.texts(css("dialog .alert")) == [
    "3 changes to 2 leads in 2 statuses, from 2 Nov 2026 to 2 Nov 2062.",
    "1 change is in the future, and will still count Check line 3.",
  ]
  tab.click("Use these histories")
  expect tab.texts(css(".dataset")) == ["2 leads, as of 2 Nov 2062"]
}
