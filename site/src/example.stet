// Ten invented weeks at a company where marketing is as quick as it says, and sales is right too.
import random
import zone
import ./input/log { status_id }
import ./input/sheet { Layout }
import ./rules/history { Ending }
import ./rules/outline { Kind, Node }
import ./rules/workweek { day, hour }
import ./workspace { Source, Workspace }

// `hours` is a typical stay, and `deadline` is in hours too.
table Step   | title: Str        | team: Str           | stage: Str  | hours: F64 | deadline: Int? | ending: Ending? {
  arrived    | "New"             | "Marketing"         | "Capture"   | 0.8        | 2              | none
  enriching  | "Enriching"       | "Marketing"         | "Capture"   | 1.4        | none           | none
  nurturing  | "Nurturing"       | "Marketing"         | "Qualify"   | 22.0       | none           | none
  scoring    | "Scoring"         | "Marketing"         | "Qualify"   | 2.2        | 8              | none
  queued     | "Routing queue"   | "Sales development" | "Routing"   | 17.0       | 16             | none
  assigned   | "Assigned to rep" | "Sales development" | "Routing"   | 3.0        | 8              | none
  contacting | "Contacting"      | "Sales development" | "Outreach"  | 6.0        | none           | none
  review     | "Awaiting review" | "Sales"             | "Discovery" | 3.5        | 8              | none
  meeting    | "Meeting booked"  | "Sales"             | "Discovery" | 11.0       | none           | none
  proposal   | "Proposal sent"   | "Sales"             | "Deal"      | 13.0       | none           | none
  won        | "Won"             | ""                  | ""          | 0.0        | none           | :won
  lost       | "Lost"            | ""                  | ""          | 0.0        | none           | :lost
}

// `roll` is a random number from 0 to 99.
table next_step(step: Step, roll: Int) -> Step? {
  :arrived                 | _       => :enriching
  :enriching               | 0..=5   => :lost
  :enriching               | 6..=14  => :nurturing
  :nurturing               | 0..=24  => :lost
  :enriching or :nurturing | _       => :scoring
  :scoring                 | 0..=6   => :review
  :scoring                 | _       => :queued
  :queued                  | _       => :assigned
  :assigned                | 0..=11  => :queued
  :assigned                | _       => :contacting
  :contacting              | 0..=15  => :nurturing
  :contacting              | 16..=27 => :lost
  :contacting              | _       => :review
  :review                  | 0..=17  => :contacting
  :review                  | 18..=24 => :nurturing
  :review                  | _       => :meeting
  :meeting                 | 0..=67  => :proposal
  :proposal                | 0..=57  => :won
  :meeting or :proposal    | _       => :lost
  :won or :lost            | _       => none
}

const first_monday = 20_731 * day  // This is October 5, 2026.
const workday = 8 * hour
const period = 50 * workday

const founders = "Alder Birch Cobalt Dune Ember Fjord Granite Harbor Ivory Juniper Kestrel Larch Meridian Nimbus Onyx Pioneer Quarry Redwood Summit Tundra"
const trades = "Foods Freight Health Labs Media Metals Motors Paper Robotics Solar Textiles Travel"

pub fn example() -> Workspace {
  layout = Layout { lead: 0, date: 1, status: 2, order: :month_first }
  var made = Workspace { source: Source { text: invent_changes(), layout }, is_example: true }
  for step in Step.all {
    id = status_id(step.title)
    team = group(edit made, :team, step.team, none)
    parent = group(edit made, :stage, step.stage, team)
    made.outline.add(Node { id, name: step.title, kind: :status, parent })
    made.set_deadline(id, step.deadline.map(hours => hours * hour))
    made.set_ending(id, step.ending)
  }

  made
}

fn group(edit made: Workspace, kind: Kind, name: Str, parent: Text?) -> Text? {
  if name.is_empty() { return none }
  if made.outline.children(parent).first_where(node => node.name == name) is some(found) {
    return found.id
  }

  made.add_group(kind, name, parent)
}

fn invent_changes() -> Text {
  var rng = random.new(7), text = "Lead,Changed,Status\n"
  for founder in founders.split(' ') {
    for trade in trades.split(' ') { text += invent_lead("{founder} {trade}", edit rng) }
  }

  text
}

fn invent_lead(name: Str, edit rng: random.Rng) -> Text {
  var rows = "", step = Step.arrived, worked = rng.below(period)
  while worked < period {
    rows += "{name},{timestamp(worked)},{step.title}\n"
    worked += (step.hours * F64(hour) * (0.7 * rng.normal()).exp()).to_int_clamped(60, period)
    step = next_step(step, rng.below(100)) else break
  }

  rows
}

fn timestamp(worked: Int) -> Text {
  days = worked / workday
  at = first_monday + (days / 5 * 7 + days % 5) * day + 9 * hour + worked % workday
  zone.format("%F %H:%M", Moment.checked_from_ms(at * 1000) else panic("it's in 2026"))
}
