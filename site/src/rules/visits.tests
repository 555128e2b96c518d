import ./fixtures { Home, Status, lead, pipeline }
import ./workweek { hour }

fn visits(branch: Str, story: Str) -> List<Text> {
  visits_of(lead("Acme", story), pipeline().statuses_in(branch), Route(pipeline()))
    .map(visit => "{visit.worked / hour} h from age {visit.age / hour}, {visit.outcome.name}")
}

test "the same history makes different visits at each level" {
  story = "new 1, scored 3, new 4, queued 8, called 16"
  expect visits("new", story) == ["2 h from age 0, onward", "4 h from age 3, onward"]
  expect visits("scored", story) == ["1 h from age 2, back"]
  expect visits("capture", story) == ["7 h from age 0, onward"]
  expect visits("marketing", story) == ["15 h from age 0, onward"]
  expect visits("sales", story) == ["84 h from age 15, waiting"]
}

test "a lead that leaves and comes straight back has visited twice" {
  story = "queued 0, called 5, queued 5, lost 7"
  expect visits("marketing", story) == ["5 h from age 0, onward", "2 h from age 5, lost"]
  expect visits("sales", story) == ["0 h from age 5, back"]
}

test "closing inside a branch completes the visit" {
  expect visits("sales", "new 0, called 2, won 9") == ["7 h from age 2, won"]
  expect visits("sales", "new 0, won 9").is_empty()
}

test "a visit that ends by closing is won or lost, whatever follows" {
  expect visits("sales", "called 0, won 2, lost 5, new 9") == ["2 h from age 0, won"]
  expect visits("called", "called 0, lost 2, won 5") == ["2 h from age 0, lost"]
}

test "a lead that's reopened inside a branch is waiting there again" {
  expect visits("sales", "called 0, won 2, called 90") == ["12 h from age 0, waiting"]
}

// A slow model, which follows a lead one change at a time. Each step is a status and its hour.
fn modeled_visits(outline: Outline, branch: Str, steps: [(Text, Int)]) -> List<Text> {
  order = outline.below(none).map(node => node.id)
  var found = List<Text>(), arrival: Int? = none, hours = 0, end = ""
  for i, (status, at) in steps {
    if not outline.holds(branch, status) { continue }
    (next, until) = steps.get(i + 1) else ("", 100)
    if status is not ("won" | "lost") {
      arrival = arrival else at
      hours += until - at
      is_lower = (order.find(next) else 0) > (order.find(status) else 0)
      outcome = match next {
        "" => "waiting"
        "won" | "lost" => next
        else => if is_lower { "onward" } else { "back" }
      }

      end = "until {until}, {outcome}"
    }

    if not outline.holds(branch, next) and arrival is some(from) {
      found.push("{found.size + 1}: {hours} h from {from} at age {from - steps[0].1} {end}")
      (arrival, hours) = (none, 0)
    }
  }

  found
}

test "visits agree with the model, wherever the closing statuses are nested" (
  moves: List<(Status, Home)>,
  first: (Status, u8),
  rest: List<(Status, u8)>,
) {
  var outline = pipeline()
  for (status, home) in moves {
    expect outline.move(status.name, outline.nodes.get(home.name)?.id, none)
  }

  drawn: List<(Text, Int)> =
    ([first] + rest).map(((status, at)) => ("{status.name}", Int(at) % 100))
  steps = drawn.sorted_by(step => step.1)
  history = lead("Acme", steps.map(((status, at)) => "{status} {at}").join(", "))
  for branch, _ in outline.nodes {
    found = visits_of(history, outline.statuses_in(branch), Route(outline)).map(it => {
      start = "{it.number}: {it.worked / hour} h from {it.from / hour} at age {it.age / hour}"
      "{start} until {it.to / hour}, {it.outcome.name}"
    })

    expect found == modeled_visits(outline, branch, steps)
  }
}
