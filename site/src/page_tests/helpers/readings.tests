// What the page's tests read back from the page.
import test_tabs { BrowserTab, css }
import ./steps { row }

pub fn top_line(tab: BrowserTab) -> Text { tab.texts(css(".dataset")).join("") }

pub fn period_shown(tab: BrowserTab) -> Text { "{tab.value("From")}/{tab.value("To")}" }

pub fn row_names(tab: BrowserTab) -> Text { tab.texts(css("[data-name] .name")).join(", ") }

// These are complete visits, the median, went on, bounced, returns, missed and still waiting.
pub fn figures(tab: BrowserTab, name: Str) -> Text {
  tab.texts(css("[data-name=\"{name}\"] b")).join(" | ")
}

pub fn closed_count(tab: BrowserTab, status: Str) -> Text {
  tab.texts(css("[data-name=\"{status}\"] .closed")).join("")
}

// Returns how many deadlines each of these rows has missed.
pub fn miss_counts(tab: BrowserTab, names: Str) -> Text {
  names.words().list().flat_map(name => tab.texts(css("[data-name={name}] .missed b"))).join(" ")
}

// Returns each lead that missed a deadline in a row, and how late it was.
pub fn late_leads(tab: BrowserTab, name: Str) -> Text {
  tab.click(row(name))
  tab.click(css("[role=tab]:nth-of-type(2)"))
  tab.texts(css(".lists tbody td:is(:nth-child(1), :nth-child(4))")).join(" ")
}

pub fn ages_on_arrival(tab: BrowserTab) -> List<Text> { tab.texts(css(".part strong")) }
