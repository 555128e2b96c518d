import ./fixtures { Home, pipeline }

fn sketch(outline: Outline, parent: Text? = none) -> Text {
  outline.children(parent)
    .map(node => {
      if node.kind == :status { node.name } else { "{node.name}({sketch(outline, node.id)})" }
    })
    .join(" ")
}

expect sketch(pipeline()) == "marketing(capture(new scored) queued) sales(called won) lost"
expect pipeline().path("new").map(node => node.id) == ["marketing", "capture", "new"]
expect pipeline().statuses_in("marketing").keys() == ["new", "scored", "queued"]

test "a stage moves with its statuses" {
  var outline = pipeline()
  expect outline.move("capture", "sales", "won")
  expect sketch(outline) == "marketing(queued) sales(called capture(new scored) won) lost"
  expect outline.holder("new", :team)?.id == "sales"
}

test "nothing goes inside its own kind, or a lower one" {
  var outline = pipeline()
  expect not outline.move("marketing", each("marketing", "sales", "capture", "new", "gone"), none)
}

test "a dissolved group leaves its contents in its place" {
  var outline = pipeline()
  expect outline.move("sales", none, "marketing")
  outline.dissolve("sales")
  outline.dissolve("capture")
  expect sketch(outline) == "called won marketing(new scored queued) lost"
}

test "a status joins a later team at its top, and an earlier one at its bottom" {
  expect pipeline().nearest_place("queued", "sales") == "called"
  expect pipeline().nearest_place("called", "marketing") is none
  expect pipeline().nearest_place("queued", none) == "sales"
}

test "the outline lists every node once, after any moves" (moves: List<(u8, u8, u8)>) {
  var outline = pipeline()
  ids = outline.nodes.keys()
  for (id, parent, before) in moves {
    _ = outline.move(ids[id % 9], ids.get(parent % 10), ids.get(before % 10))
  }

  expect outline.below(none).map(node => node.id).sorted() == ids.sorted()
}

fn statuses(outline: Outline) -> List<Text> {
  outline.below(none).filter(node => node.kind == :status).map(node => node.id)
}

// Counts the pairs of statuses between which a handoff would become a bounce, or the reverse.
fn swaps(before: Outline, id: Str, parent: Text?, place: Text?) -> Int? {
  var after = copy before
  if not after.move(id, parent, place) { return none }
  was = statuses(before)
  places = statuses(after).filter_map(status => was.find(status))
  List.filled_by(places.size, i => places[..i].count(other => other > places[i])).sum()
}

test "no other place in a row's new home would turn fewer handoffs into bounces" (
  moves: List<(u8, u8, u8)>,
) {
  var outline = pipeline()
  ids = outline.nodes.keys()
  for (id, parent, before) in moves {
    _ = outline.move(ids[id % 9], ids.get(parent % 10), ids.get(before % 10))
  }

  for id in ids {
    for home in Home.all {
      parent: Text? = if home == :nowhere { none } else { home.name }
      if parent == outline.parent_of(id) { continue }
      chosen = swaps(outline, id, parent, outline.nearest_place(id, parent)) else continue
      siblings = outline.children(parent)
      for at in 0..=siblings.size {
        expect swaps(outline, id, parent, siblings.get(at)?.id) is some(other) and chosen <= other
      }
    }
  }
}
