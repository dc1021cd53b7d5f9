import test_tabs { BrowserTab, css, open_tab, wait }
import ./steps { open_with }

with test_tabs

fn has_arrows(tab: BrowserTab, kind: Str, ends: [Str]) -> Bool {
  tab.count(css(kind)) == ends.size
    and ends.all(pair => tab.count(css("{kind}[data-ends='{pair}']")) == 1)
}

test "the map folds duplicates together, fades finished blockers and counts who waits" {
  tab = open_tab("/?issue=482")
  expect tab.texts(css(".node .id"))
    == ["#311", "#290", "#305", "#298", "#240", "#277", "#402", "#268", "#198"]
  expect tab.texts(css(".node .people")).map(text => Text(text.cut(' ').0))
    == ["15", "15", "16", "16", "21", "16", "16"]
  expect tab.texts(css(".node.over .id")) == ["#268", "#198"]
  expect tab.texts(css(".node.folded .id")) == ["#311", "#240"]
  expect tab.texts(css(".node .duplicates")) == ["2 folded in", "1 folded in"]
  expect tab.texts(css(".node[data-status=ready] .id")) == ["#240", "#277", "#402"]

  expect has_arrows(tab, ".arrow:not(.over)", [
    "#311 #290", "#311 #305", "#311 #298", "#290 #240", "#290 #277", "#305 #240", "#298 #402",
  ])
  expect has_arrows(tab, ".arrow.over", ["#311 #268", "#240 #198"])
  expect has_arrows(tab, ".arrow.fix", ["#298 #402"])
}

test "an arrow is as thick as the people who wait along it" {
  tab = open_tab("/?issue=240")

  // The most along one arrow is #305's 16, and #371 has 4.
  expect tab.attribute(css("[data-ends='#305 #240'] .shaft"), "stroke-width") == "5.0"
  expect tab.attribute(css("[data-ends='#371 #240'] .shaft"), "stroke-width") == "2.4"
  expect tab.attribute(css("[data-ends='#240 #198'] .shaft"), "stroke-width") == "1.5"
}

test "a blocker is drawn below its waiter, and a click on it opens it" {
  tab = open_tab("/?issue=311")
  (waiter, blocker) = (css(".node[href='?issue=311']"), css(".node[href='?issue=290']"))
  expect tab.bounding_box(waiter).y + tab.bounding_box(waiter).height < tab.bounding_box(blocker).y
  tab.click(blocker)
  expect tab.texts(css("h1")) == ["Three-way merge for notes"]
}

test "an issue with no links has no map" { expect open_tab("/?issue=444").count(css(".map")) == 0 }

test "an arrow's tip touches its blocker, even where a circle makes it point up" {
  tab = open_tab("/?issue=330")
  (upper, lower) = (
    tab.bounding_box(css(".node[href='?issue=330']")),
    tab.bounding_box(css(".node[href='?issue=333']")),
  )
  down = tab.bounding_box(css("[data-ends='#330 #333'] .tip"))
  up = tab.bounding_box(css("[data-ends='#333 #330'] .tip"))
  expect (down.y + down.height - lower.y).abs() < 1.0
  expect (up.y - upper.y - upper.height).abs() < 1.0
}

test "on a phone, a map opens on its issue with cards at their full size, clear of the buttons" {
  set_time_limit(120s)
  wide = List.filled_by(23, at => "#{at + 2} Task\nBlocks #1").join("\n")
  tab = match each("wide", "482", "402", "240") {
    "wide" => open_with("#1 Crash\n{wide}")
    name => open_tab("/?issue={name}")
  }

  tab.resize(390, 800)
  frame = tab.bounding_box(css(".zoomable-frame"))
  card = tab.bounding_box(css(".node[aria-current]"))
  expect (card.width - layout.box_width).abs() < 2.0
  expect frame.x < card.x < frame.x + frame.width - card.width
  expect frame.y < card.y < frame.y + frame.height - card.height

  buttons = tab.bounding_box(css(".zoomable-buttons"))
  expect not buttons.overlaps(frame) and not buttons.overlaps(tab.bounding_box(css("figcaption")))
  expect not tab.overflows_horizontally(css("html"))
}

test "on a phone, the whole map is still one press away" {
  tab = open_tab("/?issue=482")
  tab.resize(390, 800)
  tab.click(css(".zoomable-buttons button:last-child"))
  wait(1s)
  frame = tab.bounding_box(css(".zoomable-frame"))
  expect tab.bounding_boxes(css(".node"))
    .all(card => frame.x < card.x < frame.x + frame.width - card.width)
}
