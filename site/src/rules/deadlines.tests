import ./fixtures { always_open, endings, lead, pipeline }
import ./period { earliest }
import ./report { measure }
import ./workweek { hour }

// comparison.tests uses these too.
pub fn some_misses() -> List<Miss> {
  leads = [
    lead("On the dot", "queued 0, called 4"),
    lead("Late", "new 0, queued 9, queued 12, called 15"),
    lead("Overdue", "queued 90"),
    lead("Has time", "queued 99"),
  ]
  all_misses(
    Map.of(["new", "queued"], status => ("{status}", 4 * hour)),
    measure(pipeline(), leads, earliest),
    earliest,
    always_open,
  )
}

test "a deadline is missed once it has passed, and repeating a status doesn't restart it" {
  expect some_misses().map(miss => "{miss.visit.lead}, {miss.status}, {miss.late_by() / hour}")
    == ["Late, new, 5", "Late, queued, 2", "Overdue, queued, 6"]
}

test "a branch has the misses of the statuses inside it" {
  expect ["marketing", "capture", "queued", "sales"].map(
    id => misses_within(some_misses(), pipeline(), id).size
  ) == [3, 1, 2, 0]
}

// Lists each status's deadline, and where it's from if it isn't its own.
fn in_force(outline: Outline, own: Map<Text, Int> = Map()) -> List<Text> {
  deadlines_in_force(outline, own, endings())
    .map((status, deadline) => {
      "{status} {deadline} {inherited_by(status, outline, own, endings())?.from else "own"}"
    })
    .sorted()
}

test "the nearest deadline wins, whether it's longer or shorter" {
  (stage, status) = (each(1, 9), each(2, 20))
  var outline = pipeline()
  expect in_force(outline) == []
  outline.set_shared_deadline("marketing", 5)
  expect in_force(outline) == ["new 5 marketing", "queued 5 marketing", "scored 5 marketing"]
  outline.set_shared_deadline("capture", stage)
  expect in_force(outline, Map.of(["new"], id => ("{id}", status)))
    == ["new {status} own", "queued 5 marketing", "scored {stage} capture"]
}

test "a stage needs no team for its deadline, and a closing status takes none" {
  var outline = pipeline()
  expect outline.move("capture", none, none) and outline.move("lost", "capture", none)
  outline.set_shared_deadline("capture", 2)
  outline.set_shared_deadline("sales", 3)
  expect in_force(outline) == ["called 3 sales", "new 2 capture", "scored 2 capture"]
}
