// What the page's tests do to the page.
import test_tabs { BrowserTab, css, open_tab }

pub fn paste(tab: BrowserTab, text: Str) {
  tab.click("Paste histories")
  tab.type("Status changes", text)
  tab.click("Use these histories")
}

// The paste dialog is left open.
pub fn previewing(text: Str) -> BrowserTab {
  tab = open_tab("/")
  tab.click("Paste histories")
  tab.paste("Status changes", text)
  tab
}

// The paste dialog has to be open.
pub fn drop_file(tab: BrowserTab, name: Str, contents: [u8]) {
  tab.add_file(name, "text/csv", contents)
  tab.drop_files(css(".drop-zone"), [name])
}

// Uses what's in the paste dialog, and gives Fresh to Marketing and Called to Sales.
pub fn use_and_arrange(tab: BrowserTab) {
  tab.click("Use these histories")
  move(tab, "Fresh", "Marketing")
  move(tab, "Called", "Sales")
}

// Each of the leads takes the same route, such as "A B A", a minute at a time. They're dropped as a
// file, since typing so many rows is slow.
pub fn with_traffic(leads: Int, route: Str) -> BrowserTab {
  var rows = "Lead,Changed,Status\n"
  for lead in 0..leads {
    for minute, status in route.split(' ').list() {
      rows += "L{lead},2026-11-02 09:{minute.zero_pad(2)},{status}\n"
    }
  }

  tab = open_tab("/")
  tab.click("Paste histories")
  drop_file(tab, "leads.csv", rows)
  tab.click("Use these histories")
  tab
}

pub fn row(name: Str) -> Text { css("[data-name=\"{name}\"] .name") }

pub fn move(tab: BrowserTab, name: Str, home: Str) {
  tab.click(row(name))
  tab.type("Belongs to", home)
}

// Types a status's own deadline.
pub fn give_own(tab: BrowserTab, status: Str, hours: Str) {
  tab.click(row(status))
  tab.type("Deadline in hours", hours)
  tab.press("enter")
}

// Types a stage's or a team's deadline.
pub fn give_each(tab: BrowserTab, group: Str, hours: Str) {
  tab.click(row(group))
  tab.type("Deadline for each status", hours)
  tab.press("enter")
}

// Either date may be blank.
pub fn type_period(tab: BrowserTab, from: Str, to: Str) {
  tab.type("From", from)
  tab.type("To", to)
}

pub fn set_period(tab: BrowserTab, from: Str, to: Str) {
  type_period(tab, from, to)
  tab.click("Apply")
}
