import test_tabs { css }
import ./helpers { album, framed, open_small, open_timed, show_screen, slide, why }

with test_tabs

test "each person has their shots taken, their shots in the album, and a bar of their share" {
  tab = open_small()
  tab.click("People")
  expect tab.texts(css("tbody .toned")).join(" ") == "Sofía Mamá Papá Madrina Abuelo Amiga"
  expect tab.texts(css("tbody .figure")).join(" ") == "5 3 2 1 1 1 1 1 1 0 2 0"
  expect tab.count(css(".bar > *")) == 6
  expect tab.attribute(css(`[aria-label="Papá: 1 in the waltz"]`), "style") == "width: 20%;"
}

test "changing someone's group, or making them essential, chooses the album again" {
  tab = open_small()
  tab.click("People")
  tab.type("Group of Amiga", "Parents")
  tab.click("Album")
  expect framed(tab) == "m1 m4 r1 w1 p1"
  tab.click("People")
  tab.click("Abuelo is essential")
  expect tab.has_text(css(".chip"), "Abuelo")
  tab.click("Go to the Mass")
  expect framed(tab) == "m1 m5 r1 w1 p1"
  tab.click(css(".chip-remove"))
  expect framed(tab) == "m1 m4 r1 w1 p1"
}

test "ticking someone as essential wins them a frame, and unticking can be undone and redone" {
  tab = open_timed("A, 16:00:01, 5, Sofía\nB, 16:10:00, 2, Ana")
  slide(tab, "Pages for the portraits", 1)
  expect framed(tab) == "A"
  expect why(tab, "B") == "Not in the album, since other shots fill its part's frames."
  for expected in ["B", "A"] {
    show_screen(tab, "People")
    tab.click("Ana is essential")
    expect album(tab) == expected
  }

  tab.click("Undo")
  expect framed(tab) == "B"
  tab.click("Redo")
  expect framed(tab) == "A" and tab.is_disabled("Redo")
}
