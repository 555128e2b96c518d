import ./fixtures { endings, lead, pipeline }
import ./workweek { hour }

fn visits(branch: Str, story: Str) -> List<Text> {
  visits_of(lead("Acme", story), pipeline().statuses_in(branch), Route(pipeline(), endings()))
    .map(visit => "{visit.worked / hour} h from age {visit.age / hour}, {visit.outcome.name}")
}

test "the same history makes different visits at each level" {
  story = "new 1, scored 3, new 4, queued 8, called 16"
  expect visits("new", story) == ["2 h from age 0, onward", "4 h from age 3, onward"]
  expect visits("scored", story) == ["1 h from age 2, back"]
  expect visits("capture", story) == ["7 h from age 0, onward"]
  expect visits("marketing", story) == ["15 h from age 0, onward"]
  expect visits("sales", story) == ["84 h from age 15, waiting"]
}

test "a lead that leaves and comes straight back has visited twice" {
  story = "queued 0, called 5, queued 5, lost 7"
  expect visits("marketing", story) == ["5 h from age 0, onward", "2 h from age 5, lost"]
  expect visits("sales", story) == ["0 h from age 5, back"]
}

test "closing inside a branch completes the visit" {
  expect visits("sales", "new 0, called 2, won 9") == ["7 h from age 2, won"]
  expect visits("sales", "new 0, won 9") == ["0 h from age 9, closed_on_arrival"]
}
