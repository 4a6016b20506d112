import test_tabs { BrowserTab, css, role }
import ./helpers { framed, make_essential, open_timed, shown_dangers, slide }

with test_tabs

fn chips(tab: BrowserTab) -> List<Text> {
  tab.texts(css(".multi-select .chip")).map(text => text.replace(" ×", ""))
}

test "Enter marks Ana and not Mariana, who can still be picked with a click" {
  set_time_limit(120s)
  tab = open_timed("A, 16:00:01, 5, Sofía; Mariana\nB, 16:10:00, 2, Ana")
  slide(tab, "Pages for the portraits", 1)
  make_essential(tab, "ana")
  expect chips(tab) == ["Ana"] and framed(tab) == "B"
  tab.type("Essential people", "Mari")
  tab.click(role(:option, "Mariana"))
  expect chips(tab) == ["Ana", "Mariana"]
}

test "Enter marks Luis, who was never photographed, and not Tía Luisa" {
  set_time_limit(120s)
  tab = open_timed("A, 16:00:01, 5, Sofía; Tía Luisa")
  make_essential(tab, "Luis")
  expect chips(tab) == ["Luis"]
  expect shown_dangers(tab)
    == ["Luis is essential but isn't in the album. No shot in the list has that name."]
}
