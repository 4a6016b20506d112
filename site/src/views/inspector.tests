import test_tabs { css }
import ./helpers { framed, open_small, slide }

with test_tabs

test "pinning another shot of a burst puts it in the first one's place" {
  tab = open_small()
  tab.click("m1: Sofía, Mamá")
  expect tab.texts(css(".details")) == ["Mass · 13:00:00 · 5★"]
  expect tab.texts(css(".why")) == ["On page 1, for its rating and who is in it."]
  expect tab.texts(css(".burst .shot-name")) == ["m1", "m2"]
  tab.click("Look at m2")
  expect tab.texts(css(".why")) == ["Not in the album, which has m1 from the same burst."]
  tab.click("Pin")
  tab.click("Pin")
  expect tab.texts(css(".why")) == ["Pinned on page 1. It stays however the shares move."]
  expect tab.attribute("Pin", "aria-pressed") == "true"
  tab.click("Close")
  expect framed(tab) == "m2 m3 r1 w1 p1"
  slide(tab, "Pages for the party", 40)
  expect framed(tab) == "m2 p1"
}

test "a shot that's left out gives up its frame until it's let back" {
  tab = open_small()
  tab.click("m3: Madrina")
  tab.click("Leave out")
  expect framed(tab) == "m1 m4 r1 w1 p1"
  expect tab.texts(css(".why")) == ["Not in the album, since you left it out."]
  tab.click("Automatic")
  expect framed(tab) == "m1 m3 r1 w1 p1"
}
