// A small pipeline and a shorthand for histories, which the rules' tests share.
import ./history { Change, Ending, History }
import ./outline { Kind, Node, Outline }
import ./workweek { Workweek, day, hour }

pub const always_open = Workweek { workdays: [true; 7], opens: 0, closes: day }

// These name the pipeline's nodes, for tests to draw from.
pub type Status = new | scored | queued | called | won | lost
pub type Home = marketing | capture | sales | nowhere

// Each node's id is its name.
pub fn pipeline() -> Outline {
  rows: List<(Str, Kind, Text?)> = [
    ("marketing", :team, none),
    ("capture", :stage, "marketing"),
    ("new", :status, "capture"),
    ("scored", :status, "capture"),
    ("queued", :status, "marketing"),
    ("sales", :team, none),
    ("called", :status, "sales"),
    ("won", :status, "sales"),
    ("lost", :status, none),
  ]
  var built = Outline()
  for (id, kind, parent) in rows { built.add(Node { id, name: id, kind, parent }) }

  built
}

pub fn endings() -> Map<Text, Ending> { Map.of(Ending.all, ending => ("{ending.name}", ending)) }

// Reads "new 0, called 5" as statuses and the hours at which they began, as it stood at hour 100.
pub fn lead(name: Str, story: Str) -> History {
  changes = story.split(',').list().map(step => {
    (status, hours) = step.trim().cut(' ')
    Change { status, at: (hours?.to_int() else panic("each step has an hour")) * hour }
  })

  History.of(name, changes, 100 * hour, always_open, endings()) else panic("it starts by hour 100")
}
