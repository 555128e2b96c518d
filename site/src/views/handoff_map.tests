import test_tabs { BoundingBox, BrowserTab, css }
import ../page_tests/helpers/steps { with_traffic }

with test_tabs

fn numbers_in(tab: BrowserTab, target: Str, attribute: Str) -> List<F64> {
  (tab.attribute(css(target), attribute) else "").split(' ').list().filter_map(it => it.to_float())
}

// Returns squares along an arc, as wide as its stroke, in the page's pixels.
fn ink_of(tab: BrowserTab, svg: Str, arc: Str) -> List<BoundingBox> {
  frame = tab.bounding_box(css(svg))
  scale = frame.width / numbers_in(tab, svg, "viewBox")[2]
  width = numbers_in(tab, arc, "stroke-width")[0] * scale
  curve = numbers_in(tab, arc, "d")
  List.filled_by(201, step => {
    (t, u) = (F64(step) / 200.0, F64(200 - step) / 200.0)
    weights = [u * u * u, 3.0 * u * u * t, 3.0 * u * t * t, t * t * t]
    var x = frame.x - width / 2.0, y = frame.y - width / 2.0
    for i, weight in weights {
      x += weight * curve[2 * i] * scale
      y += weight * curve[2 * i + 1] * scale
    }

    BoundingBox { x, y, width, height: width }
  })
}

fn labels_that_touch_an_arc(tab: BrowserTab) -> List<Text> {
  var ink = List<BoundingBox>()
  for svg in [".map svg[role=group]:not(.back)", ".map svg.back"] {
    for n in 1..=tab.count(css("{svg} .arc")) {
      ink.append(ink_of(tab, svg, "{svg} g:nth-of-type({n}) .arc"))
    }
  }

  labels = tab.texts(css(".map text"))
  var touching = List<Text>()
  for i, box in tab.bounding_boxes(css(".map text")) {
    if ink.any(square => square.overlaps(box)) { touching.push(labels[i]) }
  }

  touching
}

test "with two cards, hundreds of bounces fit inside their arc" {
  tab = with_traffic(240, "A B A")
  expect tab.texts(css(".map text")) == ["240 handed on", "240 bounced back"]
  expect labels_that_touch_an_arc(tab) == []
}

// Each route goes from every card to every other, so all the arcs are there, at their thickest.
test "on a full map of up to four cards, no label touches any arc" {
  set_time_limit(2m)
  (route, arcs) =
    each(("A B ".repeat(10) + "A", 2), ("A B C A C B A", 6), ("A B C D A C A D B D C B A", 12))
  tab = with_traffic(1000, route)
  expect tab.count(css(".map text")) == arcs
  expect labels_that_touch_an_arc(tab) == []
}

fn says_to_scroll(tab: BrowserTab) -> Bool {
  hint = css(".scroll-hint")
  tab.is_visible(hint) and tab.bounding_box(hint).height > 10.0
}

fn heights_of_labels(tab: BrowserTab) -> Set<Text> {
  tab.resize(1280, 800)
  boxes = tab.bounding_boxes(css(".map text, .part .title, .part b"))
  Set.of(boxes.map(box => box.height.to_fixed(1)))
}

test "at 1280 px, up to five cards fit, with labels as large as for two" {
  set_time_limit(2m)
  for_two = heights_of_labels(with_traffic(1, "A B A"))
  (route, cards) = each(("A B C D C B A", 4), ("A B C D E D C B A", 5))
  tab = with_traffic(1000, route)
  expect heights_of_labels(tab) == for_two and tab.count(css(".part")) == cards
  expect labels_that_touch_an_arc(tab) == []

  // A scroll bar may take 17 px of the window.
  for width in [1280, 1263] {
    tab.resize(width, 800)
    expect not tab.overflows_horizontally(css(".map")) and not says_to_scroll(tab)
  }
}

test "six cards don't fit, and the map says to scroll" {
  tab = with_traffic(1, "A B C D E F")
  tab.resize(1280, 800)
  expect tab.overflows_horizontally(css(".map")) and says_to_scroll(tab)
  expect tab.texts(css(".scroll-hint")) == ["Scroll sideways for more"]
}

test "at any width, the map says to scroll just when it's cut off" {
  tab = with_traffic(1, each("A", "A B", "A B C", "A B C D E"))
  for width in [320, 390, 530, 540, 800, 1000, 1400, 2000] {
    tab.resize(width, 800)
    expect says_to_scroll(tab) == tab.overflows_horizontally(css(".map"))
    expect not tab.overflows_horizontally(css("html"))
  }
}
