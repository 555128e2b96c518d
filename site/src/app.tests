import test_tabs { css, open_tab }

with test_tabs

test "the page opens on the example" {
  tab = open_tab("/")
  expect tab.has_text(css(".dataset"), "240 leads, as of 11 Dec 2026")
  expect tab.texts(css(".is-team .name")) == ["Marketing", "Sales development", "Sales"]
}
