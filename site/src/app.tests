import test_tabs { css, open_tab }
import ./views/helpers { open_small }

with test_tabs

test "the page opens on a full sample album" {
  tab = open_tab("/")
  expect tab.count(css(".leaf")) == 40
  expect tab.count(css(".leaf .frame")) == 20 + 15 + 20 + 34
  expect tab.texts(css("#page-19 .folio")) == ["19 · Waltz"]
  expect tab.texts(css("#page-19 .frame:has(.pinned) .shot-name")) == ["XV_415"]
  expect tab.texts(css("#page-19 .who")) == ["Sofía, Papá Raúl"]
  expect tab.count(css("#page-19 .figure")) == 2 and tab.count(css("#page-19 .group-parents")) == 1
}

test "each frame is labeled with its shot's time, rating and people" {
  tab = open_small()
  expect tab.texts(css(".leaf .time")).join(" ") == "13:00 13:10 16:00 20:00 22:00"
  expect tab.texts(css(".leaf .stars")).join(" ") == "5★ 3★ 4★ 5★ 3★"
  expect tab.texts(css(".leaf .who"))
    == ["Sofía, Mamá", "Madrina", "Sofía", "Sofía, Papá", "Nobody named"]
  expect tab.count(css(".leaf .blank")) == 35
}

test "every screen fits a phone" {
  tab = open_tab("/")
  tab.resize(360, 800)
  tab.click("Save version")
  for screen in ["Album", "People", "Shots", "Versions"] {
    tab.click(screen)
    expect not tab.overflows_horizontally(css("html"))
  }
}

test "random use never panics, and leaves forty pages with no shot twice" {
  set_time_limit(180s)
  tab = open_small()
  for _ in 0..6 {
    tab.run_random_steps(30)
    tab.reload()
    names = tab.texts(css(".leaf .shot-name"))
    expect tab.count(css(".leaf")) == 40 and Set.of(names).size == names.size
  }
}
