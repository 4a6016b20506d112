import test_tabs { BrowserTab, css, open_tab }
import ./helpers { framed, mark_shot, open_small, saved_text, shown_shares, slide }

with test_tabs

test "moving a share moves the others, and the pages follow" {
  tab = open_tab("/")
  slide(tab, "Pages for the Mass", 24)
  expect shown_shares(tab) == "24 5 4 7"
  expect Part.all.map(part => tab.count(css(".leaf.part-{part.name}"))) == [24, 5, 4, 7]
  expect tab.texts(css(".summary"))
    == ["{60 + 7 + 10 + 16} of 900 shots on 40 pages, from a sample list"]
}

test "a part with a pin keeps a page, whichever slider is moved" {
  tab = open_tab("/")
  slide(tab, "Pages for the waltz", 0)
  expect tab.value("Pages for the waltz") == "1"
  slide(tab, "Pages for the Mass", 40)
  expect shown_shares(tab) == "39 0 1 0" and tab.count(css("#page-40 .pinned")) == 1
}

test "weights, repeats, bursts and frames each choose the album again" {
  tab = open_small()
  expect framed(tab) == "m1 m3 r1 w1 p1"
  slide(tab, "Weight of Friends", 6)
  expect framed(tab) == "m1 m4 r1 w1 p1"
  slide(tab, "Longest pause in a burst", 0)
  expect framed(tab) == "m1 m2 r1 w1 p1"
  slide(tab, "Percent that a second appearance counts for", 10)
  expect framed(tab) == "m1 m4 r1 w1 p1"
  expect tab.texts(css(".controls b")).join(" ") == "2 1 1 36 10 7 5 3 6 1 1 10% 0 seconds"
  tab.type("Frames for the waltz", "Full")
  expect tab.texts(css("#page-4 .shot-name")) == ["w1", "w2"]
}

test "a change can be undone and redone, and outlasts a reload" {
  tab = open_small()
  expect tab.is_disabled("Undo")
  slide(tab, "Pages for the Mass", 3)
  tab.click("Undo")
  expect shown_shares(tab) == "2 1 1 36" and tab.is_disabled("Undo")
  tab.press("ctrl+shift+z")
  tab.reload()
  expect shown_shares(tab) == "3 1 1 35" and framed(tab) == "m1 m3 m4 r1 w1 p1"
}

test "two tabs share their work, and neither can undo the other's" {
  first = open_small()
  second = open_tab("/")
  slide(first, "Pages for the Mass", 3)
  slide(second, "Weight of Friends", 9)
  expect first.value("Weight of Friends") == "9" and shown_shares(second) == "3 1 1 35"
  expect first.is_disabled("Undo")
}

test "dragging a share away and back leaves the others as they were" {
  tab = open_small()
  slide(tab, "Pages for the Mass", 0)
  width = tab.bounding_box("Pages for the Mass").width
  tab.point_at("Pages for the Mass", 2.0, 12.0)
  tab.pointer_down()
  tab.point_at("Pages for the Mass", width + 20.0, 12.0)
  expect shown_shares(tab) == "40 0 0 0" and framed(tab) == "m1 m3 m4 m5"
  tab.point_at("Pages for the Mass", -20.0, 12.0)
  tab.pointer_up()
  expect shown_shares(tab) == "0 1 1 38"
  tab.click("Undo")
  expect shown_shares(tab) == "2 1 1 36"
}

// Puts the mouse where the middle of the slider's knob is when it has this amount.
fn point_to(tab: BrowserTab, label: Str, amount: Int) {
  [least, most] = ["min", "max"].filter_map(name => tab.attribute(label, name)?.to_int())
    else panic("a slider has two ends")
  knob = 16.0
  travel = tab.bounding_box(label).width - knob
  tab.point_at(label, knob / 2.0 + travel * F64(amount - least) / F64(most - least), 12.0)
}

// Presses at the first amount, and lets go at the last.
fn drag_through(tab: BrowserTab, label: Str, amounts: [Int]) {
  for at, amount in amounts {
    point_to(tab, label, amount)
    if at == 0 { tab.pointer_down() }
    expect tab.value(label) == "{amount}"
  }

  tab.pointer_up()
}

test "a drag that begins on the track is one move, just after another slider was used" {
  tab = open_tab("/")
  tab.resize(1280, 1100)
  drag_through(tab, "Weight of Parents", [7, 8])
  drag_through(tab, "Fewest stars", [3, 5])
  tab.click("Undo")
  expect tab.value("Fewest stars") == "1" and tab.value("Weight of Parents") == "8"
  drag_through(tab, "Weight of Parents", [8, 9])
  point_to(tab, "Pages for the Mass", 40)
  tab.pointer_down()
  expect shown_shares(tab) == "39 0 1 0"
  point_to(tab, "Pages for the Mass", 8)
  tab.pointer_up()
  expect shown_shares(tab) == "8 10 8 14"
  tab.click("Undo")
  expect shown_shares(tab) == "8 10 8 14" and tab.value("Weight of Parents") == "8"
}

type Used = slider | handle | field

fn use_control(tab: BrowserTab, used: Used) {
  match used {
    :slider => drag_through(tab, "Weight of Parents", [7, 8, 7])
    :handle => {
      tab.click("Start of the party")
      expect tab.is_focused("Start of the party")
    }
    :field => tab.focus("Essential people")
  }
}

test "on every slider a drag is one step for Undo, and none if it ends where it began" {
  set_time_limit(300s)  // Each run makes eighteen drags.
  used = each(Used.slider, Used.handle, Used.field)
  tab = open_small()
  tab.resize(1280, 1100)

  // The portraits only have a page because their pin borrows one.
  slide(tab, "Pages for the portraits", 0)
  mark_shot(tab, "r1", "Pin")
  tab.reload()
  before = saved_text(tab)
  sliders: List<(Text, Int, Int)> = [
    ("Pages for the Mass", 30, 20),
    ("Pages for the portraits", 30, 20),
    ("Weight of Friends", 9, 6),
    ("Fewest stars", 3, 5),
    ("Percent that a second appearance counts for", 80, 20),
    ("Longest pause in a burst", 9, 6),
  ]
  for (label, pressed, last) in sliders {
    start = tab.value(label).to_int() else panic("it's a number")
    for amounts in [[pressed, last, start], [start, pressed, last], [pressed, start, last]] {
      use_control(tab, used)
      drag_through(tab, label, amounts)
      if amounts[2] != start {
        expect saved_text(tab) != before and tab.value(label) == "{last}"
        tab.click("Undo")
      }

      expect saved_text(tab) == before and tab.is_disabled("Undo")
    }
  }
}
