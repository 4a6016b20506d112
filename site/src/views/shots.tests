import test_tabs { css, open_tab }
import ./helpers { framed, make_essential, open_small, shown_dangers, shown_shares, slide }

with test_tabs

test "each shot is listed with what became of it" {
  tab = open_small()
  tab.click("Shots")
  tab.click("m5")
  tab.click("Leave out")
  tab.click("Close")
  expect tab.texts(css("tbody tr > *")).chunks(9).list().map(cells => cells.join("|")) == [
    "m1|13:00:00|Mass|5★|Sofía, Mamá||Chosen|1|",
    "m2|13:00:01|Mass|4★|Sofía, Mamá||Near duplicate||",
    "m3|13:10:00|Mass|3★|Madrina||Chosen|2|",
    "m4|13:20:00|Mass|3★|Amiga||No room||",
    "m5|13:30:00|Mass|1★|Abuelo||Left out||",
    "r1|16:00:00|Portraits|4★|Sofía||Chosen|3|",
    "w1|20:00:00|Waltz|5★|Sofía, Papá||Chosen|4|",
    "w2|20:05:00|Waltz|2★|sofia, Amiga||No room||",
    "p1|22:00:00|Party|3★|||Chosen|5|",
  ]
}

test "a warning leads to the person's shots, where a pin borrows a page until it's removed" {
  tab = open_small()
  make_essential(tab, "Abuelo")
  slide(tab, "Pages for the Mass", 0)
  tab.click("Find shots of Abuelo")
  expect tab.texts(css("tbody .link")) == ["m5"]
  tab.click("m5")
  expect tab.texts(css(".why")) == ["Not in the album, since its part has no pages."]
  tab.click("Close")
  tab.click("Pin m5")
  expect shown_shares(tab) == "1 1 1 37" and shown_dangers(tab) == []
  tab.click("Pin m5")
  tab.click("Album")
  expect shown_shares(tab) == "0 1 1 38" and framed(tab) == "r1 w1 p1"
}

test "a shot whose part has no pages says so, and has no room once a pin has borrowed one" {
  tab = open_small()
  slide(tab, "Pages for the waltz", 0)
  tab.click("Shots")
  expect tab.has_text(css("tbody tr:nth-child(7)"), "No pages")
  tab.click("Pin w2")
  expect tab.has_text(css("tbody tr:nth-child(7)"), "No room")
}

test "every column fits a laptop's screen" {
  tab = open_tab("/")
  tab.resize(1280, 800)
  tab.click("Shots")
  (pin, listing) = (tab.bounding_box("Pin XV_001"), tab.bounding_box(css(".listing")))
  expect pin.x + pin.width < listing.x + listing.width - 20.0
}
