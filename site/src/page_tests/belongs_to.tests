// Stepping through Belongs to with the arrow keys, which picks each place on the way.
import random
import test_tabs { BrowserTab, css, open_tab }
import ./helpers/readings { row_names }
import ./helpers/steps { row }

with test_tabs

fn step(tab: BrowserTab, name: Str, keys: Str) {
  tab.click(row(name))
  tab.focus("Belongs to")
  for key in keys.words() { tab.press(key) }
}

fn bounces(tab: BrowserTab, name: Str) -> Text {
  tab.texts(css("[data-name=\"{name}\"] .bounced b")).join("")
}

test "stepping up to Marketing puts Routing queue last in it, and bounces nobody" {
  tab = open_tab("/")
  step(tab, "Routing queue", "up up up up")
  expect tab.texts(css(".trial h2")) == ["140 missed deadlines would change hands"]
  expect bounces(tab, "Qualify") == "0" and bounces(tab, "Scoring") == "0"
  expect row_names(tab).contains("Qualify, Nurturing, Scoring, Routing queue, Sales development")
}

test "stepping down and up again leaves Routing queue where it was" {
  tab = open_tab("/")
  step(tab, "Routing queue", "down up")
  expect bounces(tab, "Routing queue") == "0" and tab.count(css(".trial")) == 0
  expect row_names(tab).contains("Routing, Routing queue, Assigned to rep")
}

test "stepping back through a status's old team keeps the trial that it was in" {
  tab = open_tab("/")
  tab.click("Try it under Marketing")
  tab.click("Move up")
  before = shown(tab)
  step(tab, "Routing queue", "down down down down up up up up")
  expect shown(tab) == before and tab.count(css(".trial")) == 1
}

test "an Undo among the steps doesn't change where they began" {
  tab = open_tab("/")
  before = shown(tab)
  step(tab, "Routing queue", "down down control+z up")
  expect shown(tab) == before
}

test "a step doesn't take back what another tab has changed since the last" {
  tab = open_tab("/")
  step(tab, "Routing queue", "down")
  saved = tab.stored(:local, "workspace") else ""
  tab.store(:local, "workspace", saved.replace(`"name":"Deal"`, `"name":"Closing"`))
  tab.press("up")
  expect home(tab) == "Sales development › Routing" and row_names(tab).contains("Closing")
}

fn home(tab: BrowserTab) -> Text { tab.texts(css(".inspector > label option:checked")).join("") }

fn shown(tab: BrowserTab) -> List<Text> { tab.texts(css("[data-name], .trial")) }

// The two tabs are in different browsers. Each walk goes on from the last, often with a trial open.
test "any walk through the list ends as a direct pick of its last place does" {
  set_time_limit(3m)
  (walker, picker) = (open_tab("/"), open_tab("/", browser: "other"))
  names = ["Routing queue", "Enriching", "Routing", "Scoring", "Awaiting review", "Lost"]
  keys = ["up", "up", "up", "down", "down", "down", "home", "end"]
  var rng = random.new(each(1, 2, 3))
  for _ in 0..8 {
    name = names[rng.below(names.size)]
    step(walker, name, List.filled_by(2 + rng.below(4), _ => keys[rng.below(keys.size)]).join(" "))
    picker.click(row(name))
    if home(picker) != home(walker) { picker.type("Belongs to", home(walker)) }
    expect picker.value("Belongs to") == walker.value("Belongs to")
    expect shown(walker) == shown(picker)
  }
}
