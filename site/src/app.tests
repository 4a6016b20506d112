import test_tabs { BrowserTab, css, open_tab }
import ./project { Project }
import ./rules/shot { Person }
import ./views/helpers {
  begin_paste, framed, make_essential, open_small, save_project, saved_project, shown_dangers,
  shown_times, shown_warnings, slide,
}

with test_tabs

test "the page opens on a full sample album" {
  tab = open_tab("/")
  expect tab.count(css(".leaf")) == 40
  expect tab.count(css(".leaf .frame")) == 20 + 15 + 20 + 34
  expect tab.texts(css("#page-19 .folio")) == ["19 · Waltz"]
  expect tab.texts(css("#page-19 .frame:has(.pinned) .shot-name")) == ["XV_415"]
  expect tab.texts(css("#page-19 .who")) == ["Sofía, Papá Raúl"]
  expect tab.count(css("#page-19 .figure")) == 2 and tab.count(css("#page-19 .group-parents")) == 1
}

test "the README's first album comes out as it says" {
  set_time_limit(120s)  // It starts from the sample, and goes through two dialogs.
  list = """
    IMG_01, 13:05:10, 5, Sofía; Mamá Elena
    IMG_02, 13:05:11, 4, Sofía; Mamá Elena
    IMG_03, 16:00:00, 5, Sofía
    IMG_04, 16:10:00, 2, Abuela Tere
    IMG_05, 20:30:00, 5, Sofía; Papá Raúl
    IMG_06, 22:00:00, 4, Sofía; Amiga Fer
    """
  tab = open_tab("/")
  begin_paste(tab, list)
  expect shown_times(tab) == "13:05 16:00 20:30 22:00"
  tab.click("Make the album")
  expect framed(tab) == "IMG_01 IMG_03 IMG_04 IMG_05 IMG_06"
  expect shown_warnings(tab).map(text => text.ends_with("pages blank.")) == [true, true, true, true]
  tab.click("Save version")
  slide(tab, "Pages for the portraits", 1)
  expect framed(tab) == "IMG_01 IMG_03 IMG_05 IMG_06"
  expect tab.texts(css(".since")) == ["Since Version 1: Abuela Tere vanishes"]
  make_essential(tab, "Abuela Tere")
  expect framed(tab) == "IMG_01 IMG_04 IMG_05 IMG_06"
  for control in ["IMG_01: Sofía, Mamá Elena", "Look at IMG_02", "Pin", "Close"] {
    tab.click(control)
  }

  expect framed(tab) == "IMG_02 IMG_04 IMG_05 IMG_06"
  expect tab.texts(css(".leaf:has(.frame) .folio"))
    == ["1 · Mass", "12 · Portraits", "13 · Waltz", "23 · Party"]
}

test "each frame is labeled with its shot's time, rating and people" {
  tab = open_small()
  expect tab.texts(css(".leaf .time")).join(" ") == "13:00 13:10 16:00 20:00 22:00"
  expect tab.texts(css(".leaf .stars")).join(" ") == "5★ 3★ 4★ 5★ 3★"
  expect tab.texts(css(".leaf .who"))
    == ["Sofía, Mamá", "Madrina", "Sofía", "Sofía, Papá", "Nobody named"]
  expect tab.count(css(".leaf .blank")) == 35
}

test "every screen fits a phone" {
  tab = open_tab("/")
  tab.resize(360, 800)
  tab.click("Save version")
  for screen in ["Album", "People", "Moments", "Shots", "Versions"] {
    tab.click(screen)
    expect not tab.overflows_horizontally(css("html"))
  }
}

test "the tabs stay in view, clear of any number of warnings, which leave room for the album" {
  (width, height) = each((1280, 700), (360, 700))
  var plan = Project.sample().plan
  plan.essential = List.filled_by(30, at => Person.named("Tía {at}"))
  tab = open_tab("/")
  save_project(tab, Project.with_plan("XV", Project.sample().list, plan))
  tab.resize(width, height)
  expect tab.is_visible("30 warnings in all")
  for distance in [0.0, 500.0, 1500.0, 99_000.0] {
    tab.scroll_by(css("html"), 0.0, distance)
    (tabs, alerts) = (tab.bounding_box(css("[role=tablist]")), tab.bounding_box(css(".alerts")))
    expect 0.0 <= tabs.y and tabs.y + tabs.height <= F64(height)
    expect tab.bounding_box(css(".screen-head")).height <= F64(height) / 4.0
    expect alerts.y >= 0.0
    expect tabs.y + tabs.height <= alerts.y
      or alerts.y + alerts.height <= tabs.y
      or alerts.y >= F64(height)
  }

  // A screen, or a page, comes into view just below the warnings.
  for (control, target) in [
    ("Album", ".screen"), ("Shots", ".listing"), ("Go to the waltz", "#page-19"),
  ] {
    tab.click(control)
    head = tab.bounding_box(css(".screen-head"))
    expect -1.0 <= tab.bounding_box(css(target)).y - (head.y + head.height) < 20.0
  }
}

// Compares what's drawn with the pins and the essential people that were saved.
fn expect_pins_and_people(tab: BrowserTab) {
  plan = saved_project(tab).plan
  names = tab.texts(css(".leaf .shot-name"))
  for name, mark in plan.marks {
    is_reported = tab.is_visible("{name} is pinned, but is no longer in the list.")
    expect names.has(name) == (mark == :pinned and not is_reported)
  }

  shown =
    tab.texts(css(".leaf .who")).join(",").split(',').list().map(name => Person.named(name).id)
  for person in plan.essential {
    is_named = shown_dangers(tab).any(text => text.starts_with("{person.name} is essential"))
    expect shown.has(person.id) != is_named
  }
}

test "random use never panics, and leaves forty pages, no shot twice, and every pin and person" {
  set_time_limit(180s)  // It takes 180 random steps.
  tab = open_small()
  for name in ["Abuelo", "Tía Nena"] { make_essential(tab, name) }
  tab.click("Shots")
  tab.click("Pin w2")
  for _ in 0..6 {
    tab.run_random_steps(30)
    tab.reload()
    names = tab.texts(css(".leaf .shot-name"))
    expect tab.count(css(".leaf")) == 40 and Set.of(names).size == names.size
    expect_pins_and_people(tab)
  }
}
