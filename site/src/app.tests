import test_tabs { css, open_tab }
import ./page_tests/helpers/one_week { one_week, with_one_week, with_one_week_arranged }
import ./page_tests/helpers/readings { figures }
import ./page_tests/helpers/steps { paste }

with test_tabs

test "the page opens on the example" {
  tab = open_tab("/")
  expect tab.has_text(css(".dataset"), "240 leads, as of 11 Dec 2026")
  expect tab.texts(css(".is-team .name")) == ["Marketing", "Sales development", "Sales"]
}

test "starting over asks first, and then removes the histories from the browser" {
  tab = with_one_week()
  tab.click("Start over")
  expect (tab.stored(:local, "workspace") else "").contains("Lark")
  tab.click("Remove them")
  expect tab.is_visible("Invented example")
  expect not (tab.stored(:local, "workspace") else "").contains("Lark")
}

test "a row that's left out stays flagged, and its status is taken in once it can be read" {
  tab = open_tab("/")
  paste(tab, "{one_week}\nEgo,someday,Parked")
  expect tab.is_visible("1 row left out")
  tab.store(
    :local,
    "workspace",
    (tab.stored(:local, "workspace") else "").replace("someday", "2026-11-09"),
  )
  expect figures(tab, "Parked") == "0 | – | – | 0 | 0 | 0 | 1"
}

test "it fits a phone" {
  tab = open_tab("/")
  tab.resize(390, 800)
  tab.click("Try it under Marketing")
  expect not tab.overflows_horizontally(css("html"))
}

test "clicking and typing at random breaks nothing" {
  set_time_limit(5m)
  with_one_week_arranged().run_random_steps(60)
}
