import ./fixtures { Status, lead, pipeline }
import ./period { earliest }
import ./workweek { hour }

fn four_leads() -> List<History> {
  [
    lead("A", "new 0, scored 1, called 10, won 12"),
    lead("B", "new 0, scored 9, called 10, queued 14, called 20, lost 50"),
    lead("C", "new 0, scored 1, lost 2"),
    lead("D", "new 20"),
  ]
}

test "a stage's median isn't the sum of its statuses', and leaves out who is still waiting" {
  branches = measure(pipeline(), four_leads(), earliest)
  expect branches["new"].summary.median == hour and branches["scored"].summary.median == hour
  expect branches["capture"].summary.median == 10 * hour
  expect branches["capture"].summary.longest_wait == 80 * hour
}

test "a team's figures" {
  sales = copy measure(pipeline(), four_leads(), earliest)["sales"]
  expect sales.visits.sum(visit => visit.worked) == 36 * hour
  expect sales.summary == Summary {
    complete: 3,
    median: 4 * hour,
    slow: 30 * hour,
    onward: 1,
    bounced: 1,
    lost: 1,
    returns: 1,
    arrival_age: 10 * hour,
    waiting: 0,
    longest_wait: none,
  }
}

test "a closing status counts the leads that are in it now" {
  leads = four_leads() + [lead("E", "lost 0, new 1"), lead("F", "lost 0, won 1, won 2")]
  expect ["won", "lost", "new"].map(status => closed_in(status, leads, earliest)) == [2, 2, 0]
}

test "handoffs are counted in each direction, and closing a lead isn't one" {
  branches = measure(pipeline(), four_leads(), earliest)
  expect handoffs(pipeline(), branches, pipeline().children(none))
    == [Handoff { from: 0, to: 1, count: 3 }, Handoff { from: 1, to: 0, count: 1 }]
}

test "however statuses are regrouped, the top of the outline has all of a lead's open hours" (
  moves: List<(u8, u8)>,
  steps: List<(u8, u8)>,
) {
  var outline = pipeline()
  ids = outline.nodes.keys()
  for (id, parent) in moves { _ = outline.move(ids[id % 9], ids.get(parent % 10), none) }
  statuses = ids.filter(id => outline.nodes[id].kind == :status)
  story = steps.map(((status, at)) => ", {statuses[status % 6]} {at % 100}").join("")
  history = lead("A", "new 0{story}")

  branches = measure(outline, [history], earliest)
  closed = history.stays.filter(stay => stay.status is "won" | "lost").sum(stay => stay.worked)
  expect outline.children(none).sum(node => branches[node.id].visits.sum(it => it.worked))
    == history.end() - closed
  expect outline.children(none).sum(node => branches[node.id].summary.waiting)
    == Int(history.ending is none)
}

// Each trip is the statuses that a lead entered, an hour apart.
type Trip = List<Status> where 1 <= it.size <= 30

fn leads_on(trips: [Trip]) -> List<History> {
  trips.map(trip => {
    lead("A", List.filled_by(trip.size, at => "{trip[at].name} {at}").join(", "))
  })
}

// A slow model, which counts changes of status and knows nothing of visits.
fn changes_between(outline: Outline, sender: Node, receiver: Node, trips: [Trip]) -> Int {
  var count = 0
  for trip in trips {
    for i in 1..trip.size {
      (from, to) = (trip[i - 1], trip[i])
      if from is :won | :lost or to is :won | :lost { continue }
      if outline.holds(sender.id, from.name) and outline.holds(receiver.id, to.name) { count += 1 }
    }
  }

  count
}

test "the map counts every change between two branches, however they're regrouped or hoisted" (
  moves: List<(u8, u8, u8)>,
  trips: List<Trip>,
) {
  var outline = pipeline()
  ids = outline.nodes.keys()
  for (id, parent, before) in moves {
    _ = outline.move(ids[id % 9], ids.get(parent % 10), ids.get(before % 10))
  }

  branches = measure(outline, leads_on(trips), earliest)
  for hoisted in 0..=ids.size {
    parts = outline.children(ids.get(hoisted))
    var expected = List<Handoff>()
    for from, sender in parts {
      for to, receiver in parts {
        count = changes_between(outline, sender, receiver, trips)
        if from != to and count > 0 { expected.push(Handoff { from, to, count }) }
      }
    }

    expect handoffs(outline, branches, parts) == expected
  }

  // The map draws a handoff to the left as a bounce, and the outline's rows have to agree.
  tops = outline.children(none)
  for from, top in tops {
    leftward = handoffs(outline, branches, tops).filter(it => it.from == from and it.to < from)
    expect leftward.sum(it => it.count) == branches[top.id].summary.bounced
  }
}

test "each lead is counted once, as waiting or closed in its last status" (trips: List<Trip>) {
  leads = leads_on(trips)
  branches = measure(pipeline(), leads, earliest)
  for status in Status.all {
    here = trips.count(trip => trip.last() == status)
    expect (branches[status.name].summary.waiting, closed_in(status.name, leads, earliest))
      == if status is :won | :lost { (0, here) } else { (here, 0) }
  }
}
