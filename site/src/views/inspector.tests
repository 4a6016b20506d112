import test_tabs { BrowserTab, css }
import ./helpers {
  framed, make_essential, mark_shot, open_pasted, open_small, open_timed, shown_dangers, slide,
}

with test_tabs

test "pinning another shot of a burst puts it in the first one's place" {
  tab = open_small()
  tab.click("m1: Sofía, Mamá")
  expect tab.texts(css(".details")) == ["Mass · 13:00:00 · 5★"]
  expect tab.texts(css(".why")) == ["On page 1, for its rating and who is in it."]
  expect tab.texts(css(".burst .shot-name")) == ["m1", "m2"]
  tab.click("Look at m2")
  expect tab.texts(css(".why")) == ["Not in the album, which has m1 from the same burst."]
  tab.click("Pin")
  tab.click("Pin")
  expect tab.texts(css(".why")) == ["Pinned on page 1. It stays however the shares move."]
  expect tab.attribute("Pin", "aria-pressed") == "true"
  tab.click("Close")
  expect framed(tab) == "m2 m3 r1 w1 p1"
  slide(tab, "Pages for the party", 40)
  expect framed(tab) == "m2 p1"
}

test "a shot that's left out gives up its frame until it's let back" {
  tab = open_small()
  tab.click("m3: Madrina")
  tab.click("Leave out")
  expect framed(tab) == "m1 m4 r1 w1 p1"
  expect tab.texts(css(".why")) == ["Not in the album, since you left it out."]
  tab.click("Automatic")
  expect framed(tab) == "m1 m3 r1 w1 p1"
}

// A is the last shot of the waltz, and B is the first of the party, a second later.
fn open_across_a_start(who_is_in_b: Str) -> BrowserTab {
  open_timed("A, 21:44:59, 5, Sofía\nB, 21:45:00, 4, {who_is_in_b}")
}

test "a burst across a part's start gives one shot, on a page of its own part" {
  tab = open_across_a_start("Sofía")
  expect framed(tab) == "A" and tab.texts(css(".leaf.part-waltz .shot-name")) == ["A"]
  tab.click("Shots")
  tab.click("B")
  expect tab.has_text(css(".inspector h3"), "One of a burst of 2.")
  expect tab.texts(css(".why")) == ["Not in the album, which has A from the same burst."]
  tab.click("Pin")
  tab.click("Close")
  tab.click("Album")
  expect framed(tab) == "B" and tab.texts(css(".leaf.part-party .shot-name")) == ["B"]
  mark_shot(tab, "A", "Pin")
  expect framed(tab) == "A B"
}

test "a burst's shot comes from a part that has pages, and a shorter pause divides the burst" {
  tab = open_across_a_start("Sofía")
  slide(tab, "Pages for the waltz", 0)
  expect framed(tab) == "B"
  tab.click("Undo")
  slide(tab, "Longest pause in a burst", 0)
  expect framed(tab) == "A B"
}

test "a burst that goes back and forth between parts is shown whole, in order of time" {
  list = """
    name,time,part,rating,people
    A,21:44:58,waltz,5,Sofía
    B,21:45:00,party,3,Sofía
    C,21:45:02,waltz,4,Sofía
    D,21:45:05,party,3,Sofía
    """
  tab = open_pasted(list)
  expect framed(tab) == "A D"
  tab.click("A: Sofía")
  for name in ["B", "C", "A"] {
    tab.click("Look at {name}")
    expect tab.texts(css(".burst .shot-name")) == ["A", "B", "C"]
    expect tab.texts(css(".burst [aria-current=true] .shot-name")) == [name]
  }
}

test "an essential person takes a burst from another part's better shot, but not from its pin" {
  tab = open_across_a_start("Abuela Tere")
  make_essential(tab, "Abuela Tere")
  expect framed(tab) == "B" and shown_dangers(tab) == []
  mark_shot(tab, "A", "Pin")
  expect framed(tab) == "A"
  expect tab.has_text(css(".alerts .danger"), "Abuela Tere is essential but isn't in the album.")
}
