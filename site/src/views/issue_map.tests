import test_tabs { BrowserTab, css, open_tab }

with test_tabs

fn has_arrows(tab: BrowserTab, kind: Str, ends: [Str]) -> Bool {
  tab.count(css(kind)) == ends.size
    and ends.all(pair => tab.count(css("{kind}[data-ends='{pair}']")) == 1)
}

test "the map folds duplicates together, fades finished blockers and counts who waits" {
  tab = open_tab("/?issue=482")
  expect tab.texts(css(".node .id"))
    == ["#311", "#290", "#305", "#298", "#240", "#277", "#402", "#268", "#198"]
  expect tab.texts(css(".node .people")).map(text => Text(text.cut(' ').0))
    == ["15", "15", "16", "16", "21", "16", "16"]
  expect tab.texts(css(".node.over .id")) == ["#268", "#198"]
  expect tab.texts(css(".node.folded .id")) == ["#311", "#240"]
  expect tab.texts(css(".node .duplicates")) == ["2 folded in", "1 folded in"]
  expect tab.texts(css(".node[data-status=ready] .id")) == ["#240", "#277", "#402"]

  expect has_arrows(tab, ".arrow:not(.over)", [
    "#311 #290", "#311 #305", "#311 #298", "#290 #240", "#290 #277", "#305 #240", "#298 #402",
  ])
  expect has_arrows(tab, ".arrow.over", ["#311 #268", "#240 #198"])
  expect has_arrows(tab, ".arrow.fix", ["#298 #402"])
}

test "an arrow is as thick as the people who wait along it" {
  tab = open_tab("/?issue=240")

  // The most along one arrow is #305's 16, and #371 has 4.
  expect tab.attribute(css("[data-ends='#305 #240'] .shaft"), "stroke-width") == "5.0"
  expect tab.attribute(css("[data-ends='#371 #240'] .shaft"), "stroke-width") == "2.4"
  expect tab.attribute(css("[data-ends='#240 #198'] .shaft"), "stroke-width") == "1.5"
}

test "a blocker is drawn below its waiter, and a click on it opens it" {
  tab = open_tab("/?issue=311")
  (waiter, blocker) = (css(".node[href='?issue=311']"), css(".node[href='?issue=290']"))
  expect tab.bounding_box(waiter).y + tab.bounding_box(waiter).height < tab.bounding_box(blocker).y
  tab.click(blocker)
  expect tab.texts(css("h1")) == ["Three-way merge for notes"]
}

test "an issue with no links has no map" { expect open_tab("/?issue=444").count(css(".map")) == 0 }

test "an arrow's tip touches its blocker, even where a circle makes it point up" {
  tab = open_tab("/?issue=330")
  (upper, lower) = (
    tab.bounding_box(css(".node[href='?issue=330']")),
    tab.bounding_box(css(".node[href='?issue=333']")),
  )
  down = tab.bounding_box(css("[data-ends='#330 #333'] .tip"))
  up = tab.bounding_box(css("[data-ends='#333 #330'] .tip"))
  expect (down.y + down.height - lower.y).abs() < 1.0
  expect (up.y - upper.y - upper.height).abs() < 1.0
}
