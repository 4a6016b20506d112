import test_tabs { BrowserTab, css, open_tab }
import ./helpers {
  add_moment, album, edit_list, framed, make_essential, mark_shot, open_three_frames, open_timed,
  paste_list, save_text, saved_text, shots_column, show_screen, shown_cautions, shown_dangers,
  slide, why,
}

with test_tabs

// Portraits from unrated to five stars. C and D are weak, but show enough people to score well.
const weak_and_strong = """
  A, 16:00:00, 5, Sofía
  B, 16:10:00, 4, Sofía
  C, 16:20:00, 3, Sofía; Mamá Elena; Papá Raúl
  D, 16:30:00, 2, Sofía; Mamá Elena; Madrina Lupe; Padrino Beto
  E, 16:40:00, 3, Sofía
  F, 16:50:00, , Sofía
  """

fn album_at(tab: BrowserTab, stars: Int) -> Text {
  slide(tab, "Fewest stars", stars)
  album(tab)
}

fn statuses(tab: BrowserTab) -> Text { shots_column(tab, "Status").join(", ") }

test "at four stars the sample is still full, and one Undo brings back its weak shots" {
  tab = open_tab("/")
  first = framed(tab)
  before = tab.texts(css(".leaf .stars"))
  expect tab.value("Fewest stars") == "1"
  expect before.size == 89 and before.count(stars => stars == "3★") == 11
  slide(tab, "Fewest stars", 4)
  after = tab.texts(css(".leaf .stars"))
  expect after.size == 89 and after.all(stars => stars == "4★" or stars == "5★")
  expect tab.count(css(".leaf")) == 40 and tab.count(css(".alerts p")) == 0
  tab.click("Undo")
  expect framed(tab) == first and tab.value("Fewest stars") == "1" and tab.is_disabled("Undo")
}

test "raising the setting passes over weak shots and says why, and lowering it brings them back" {
  set_time_limit(120s)  // It changes screens at each setting.
  tab = open_three_frames(weak_and_strong)
  expect album(tab) == "A C D" and album_at(tab, 2) == "A C D"
  expect album_at(tab, 3) == "A B C"
  expect statuses(tab) == "Chosen, Chosen, Chosen, Too few stars, No room, Too few stars"
  expect why(tab, "D") == "Not in the album, since it has 2 stars, and you asked for at least 3."
  expect why(tab, "F")
    == "Not in the album, since it's unrated, which counts as 1 star, and you asked for at least 3."
  expect album_at(tab, 5) == "A"
  expect album_at(tab, 1) == "A C D"
}

test "the album follows a drag of the setting, which is one step for Undo" {
  tab = open_three_frames(weak_and_strong)
  tab.reload()
  tab.focus("Fewest stars")
  width = tab.bounding_box("Fewest stars").width
  tab.point_at("Fewest stars", 2.0, 12.0)
  tab.pointer_down()
  tab.point_at("Fewest stars", width / 2.0, 12.0)
  expect framed(tab) == "A B C"
  tab.point_at("Fewest stars", width + 20.0, 12.0)
  tab.pointer_up()
  expect framed(tab) == "A" and tab.value("Fewest stars") == "5"
  tab.click("Undo")
  expect framed(tab) == "A C D" and tab.is_disabled("Undo")
}

test "being left out comes before having too few stars, and outlasts lowering the setting" {
  set_time_limit(120s)  // It goes through Shots four times.
  tab = open_three_frames(weak_and_strong)
  slide(tab, "Fewest stars", 3)
  for name in ["A", "D"] { mark_shot(tab, name, "Leave out") }
  expect album(tab) == "B C E"
  expect statuses(tab) == "Left out, Chosen, Chosen, Left out, Chosen, Too few stars"
  slide(tab, "Fewest stars", 1)
  expect statuses(tab) == "Left out, Chosen, Chosen, Left out, Chosen, No room"
}

test "having too few stars comes before being a near duplicate, or having no pages" {
  tab = open_timed("K1, 16:00:00, 3, Sofía; Mamá Elena; Papá Raúl\nK2, 16:00:01, 4, Sofía")
  expect album(tab) == "K1" and statuses(tab) == "Chosen, Near duplicate"
  expect album_at(tab, 4) == "K2" and statuses(tab) == "Too few stars, Chosen"
  slide(tab, "Pages for the portraits", 0)
  expect statuses(tab) == "Too few stars, No pages"
}

test "a weak shot stays for as long as it's pinned" {
  set_time_limit(120s)  // It goes through Shots three times.
  tab = open_three_frames(weak_and_strong)
  mark_shot(tab, "D", "Pin")
  expect album_at(tab, 5) == "A D"
  expect statuses(tab)
    == "Chosen, Too few stars, Too few stars, Pinned, Too few stars, Too few stars"
  mark_shot(tab, "D", "Automatic")
  expect album(tab) == "A"
}

test "the setting outlasts reloads and edits, comes back with a version, and is 1 in a new list" {
  set_time_limit(120s)  // It reloads, and goes through three dialogs.
  tab = open_three_frames(weak_and_strong)
  tab.click("Save version")
  slide(tab, "Fewest stars", 3)
  show_screen(tab, "Versions")
  expect tab.texts(css(".fate-vanishes li")) == ["Madrina Lupe 1 → 0", "Padrino Beto 1 → 0"]
  expect tab.texts(css(".fate-loses li")) == ["Mamá Elena 2 → 1"]
  tab.reload()
  edit_list(tab, "{weak_and_strong}\nG, 16:55:00, 1, Sofía")
  expect tab.value("Fewest stars") == "3"
  show_screen(tab, "Versions")
  tab.click("Restore Version 1")
  expect tab.value("Fewest stars") == "1"
  tab.click("Undo")
  expect tab.value("Fewest stars") == "3"

  tab.click("Save version")
  slide(tab, "Fewest stars", 5)
  tab.click("Restore Version 2")
  expect tab.value("Fewest stars") == "3"
  paste_list(tab, weak_and_strong)
  expect tab.value("Fewest stars") == "1"
}

test "a celebration and a version that were saved before there was a setting both have 1" {
  tab = open_three_frames(weak_and_strong)
  tab.click("Save version")
  saved = saved_text(tab)
  older = saved.replace(`,"fewest_stars":1`, "")
  expect older != saved and not older.contains("stars")
  save_text(tab, older)
  tab.reload()
  expect tab.value("Fewest stars") == "1" and album(tab) == "A C D"
  expect album_at(tab, 4) == "A B"
  show_screen(tab, "Versions")
  tab.click("Restore Version 1")
  expect tab.value("Fewest stars") == "1" and album(tab) == "A C D"
}

test "a part that runs out keeps its pages, and only its warning counts its weak shots" {
  tab = open_timed(weak_and_strong)
  expect album(tab) == "A B C D E F" and not tab.has_text(css(".alerts"), "stars")
  expect album_at(tab, 2) == "A B C D E"
  expect shown_cautions(tab)[1]
    .ends_with("5 pages blank. 1 of that part's shots has too few stars.")
  expect album_at(tab, 4) == "A B" and tab.count(css(".leaf")) == 40
  expect shown_cautions(tab) == [
    "There are too few different shots of the Mass, which leaves 8 pages blank.",
    "Too few shots of the portraits can be chosen, which leaves 8 pages blank. 4 of that part's shots have too few stars.",
    "There are too few different shots of the waltz, which leaves 8 pages blank.",
    "There are too few different shots of the party, which leaves 14 pages blank.",
  ]

  mark_shot(tab, "C", "Pin")
  mark_shot(tab, "D", "Leave out")
  expect shown_cautions(tab)[1].ends_with(
    "7 pages blank. You left out 1 of that part's shots. 2 of that part's shots have too few stars."
  )
}

fn about_solo(tab: BrowserTab) -> List<Text> {
  shown_cautions(tab).filter(text => text.contains("Solo"))
}

test "a moment takes no weak shot, and its warning counts them apart from those left out" {
  tab = open_three_frames(weak_and_strong)
  add_moment(tab, "Solo", "Portraits", 3, is_her_alone: true)
  expect album_at(tab, 3) == "A B E" and about_solo(tab) == []
  expect album_at(tab, 4) == "A B"
  expect about_solo(tab) == ["Solo has 2 of 3 shots. 2 of its shots have too few stars."]
  mark_shot(tab, "F", "Leave out")
  expect about_solo(tab) == [
    "Solo has 2 of 3 shots. 1 of its shots has too few stars. You left out the rest of its shots.",
  ]
}

test "an essential person who is only in weak shots is named in a warning, until one is pinned" {
  tab = open_three_frames(weak_and_strong)
  make_essential(tab, "Mamá Elena")
  expect album_at(tab, 3) == "A B C" and shown_dangers(tab) == []
  missing = "Mamá Elena is essential but isn't in the album."
  expect album_at(tab, 4) == "A B"
  expect shown_dangers(tab) == ["{missing} Every shot of them has too few stars, so pin one."]
  mark_shot(tab, "C", "Leave out")
  expect shown_dangers(tab)
    == ["{missing} Every shot of them is left out or has too few stars, so pin one."]
  tab.click("Find shots of Mamá Elena")
  tab.click("Pin D")
  expect album(tab) == "A B D" and shown_dangers(tab) == []
}
