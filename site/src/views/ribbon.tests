import test_tabs { css, open_tab }
import ./helpers { open_small, shown_shares }

with test_tabs

test "a handle passes pages between neighbors, and a whole drag is one step to undo" {
  tab = open_tab("/")
  page_width = tab.bounding_box(css("#ribbon")).width / 40.0
  tab.hover("Start of the portraits")
  tab.pointer_down()
  tab.point_at(css("#ribbon"), 30.0 * page_width, 20.0)
  expect shown_shares(tab) == "30 0 1 9"
  tab.point_at(css("#ribbon"), 10.0 * page_width, 20.0)
  tab.pointer_up()
  expect tab.texts(css(".band")) == [
    "Mass 10 pages · 24 shots",
    "Portraits 8 pages · 12 shots",
    "Waltz 8 pages · 20 shots",
    "Party 14 pages · 34 shots",
  ]
  expect (tab.bounding_box("Go to the Mass").width / page_width).round() == 10.0
  expect tab.count(css(".miniature")) == 40 and tab.count(css(".miniature > span")) == 90
  tab.click("Undo")
  expect shown_shares(tab) == "8 10 8 14" and tab.is_disabled("Undo")
}

test "Escape abandons a drag, and an arrow key moves one page" {
  tab = open_tab("/")
  tab.hover("Start of the party")
  tab.pointer_down()
  tab.point_at(css("#ribbon"), 5.0, 20.0)
  expect shown_shares(tab) == "0 0 1 39"
  tab.press("escape")
  tab.pointer_up()
  expect shown_shares(tab) == "8 10 8 14" and tab.is_disabled("Undo")
  tab.press_in("Start of the waltz", "left")
  expect shown_shares(tab) == "8 9 9 14"
}

test "a part's band leads to its first page, from any screen" {
  tab = open_small()
  tab.resize(1000, 700)
  tab.click("Shots")
  tab.click("Go to the party")
  expect 0.0 <= tab.bounding_box(css("#page-5")).y < 100.0
}
