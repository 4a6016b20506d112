import random
import test_tabs { BrowserTab, css, open_blank_tab, open_tab, wait }
import ../lists/shot_list { ShotList }
import ../project { Project }
import ../rules/album { compose }
import ../rules/helpers as rule_helpers { crowded_celebration }
import ../rules/plan { Plan }
import ../rules/shot { Person, Stars }
import ../rules/standing { Standing, standings_in }
import ./helpers {
  edit_list, five_shots, framed, make_essential, mark_shot, open_pasted, open_small, open_timed,
  save_project, save_text, saved_project, saved_text, shown_cautions, shown_dangers, shown_warnings,
  slide,
}

with test_tabs

test "an essential person appears, or is named with the reason why not" {
  tab = open_small()
  make_essential(tab, "Abuelo")
  expect framed(tab) == "m1 m5 r1 w1 p1" and shown_dangers(tab) == []
  slide(tab, "Pages for the Mass", 0)
  expect shown_dangers(tab)
    == ["Abuelo is essential but isn't in the album. Try giving a page to the Mass."]
  tab.click("Undo")
  tab.click("m5: Abuelo")
  expect tab.texts(css(".why")) == ["On page 2, so that Abuelo appears."]
  tab.click("Leave out")
  tab.click("Close")
  expect shown_dangers(tab)
    == ["Abuelo is essential but isn't in the album. You left out every shot of them."]
}

test "someone who was never photographed is named once, however they're spelled" {
  tab = open_tab("/")
  expect tab.count(css(".alerts p")) == 0
  make_essential(tab, "Tía Nena")
  make_essential(tab, each("tia nena", "TIA NENA"))
  expect shown_dangers(tab)
    == ["Tía Nena is essential but isn't in the album. No shot in the list has that name."]
}

test "pins come before essential people, and add frames if they must" {
  tab = open_small()
  for frame in ["m1: Sofía, Mamá", "m3: Madrina"] {
    tab.click(frame)
    tab.click("Pin")
    tab.press("escape")
  }

  make_essential(tab, "Abuelo")
  expect tab.count(css(".alerts .warning")) == 1
  slide(tab, "Pages for the Mass", 1)
  expect tab.texts(css("#page-1 .shot-name")) == ["m1", "m3"]
  expect tab.has_text(css(".alerts .danger"), "Abuelo is essential but isn't in the album. Pins or")
  expect tab.texts(css(".alerts .warning")) == [
    "You pinned 2 shots of the Mass, which had 1 frame, so frames were added.",
    "There are too few different shots of the party, which leaves 36 pages blank.",
  ]
}

test "a warning of blank pages counts the shots that she left out, and doesn't blame the list" {
  lines = List.filled_by(10, at => "P{at}, 16:{(at * 5).zero_pad(2)}:07, 4, Sofía")
  tab = open_timed(lines.join("\n"))
  others = shown_warnings(tab).filter(text => text.ends_with("blank."))
  expect others.size == 3
  mark_shot(tab, "P3", "Leave out")
  start = "Too few shots of the portraits can be chosen, which leaves"
  expect shown_warnings(tab)
    == [others[0], "{start} 1 page blank. You left out 1 of that part's shots."] + others[1..]
  slide(tab, "Fewest stars", 5)
  expect shown_warnings(tab).filter(text => text.contains("blank"))
    == [
      others[0],
      "{start} 10 pages blank. You left out 1 of that part's shots. 9 of that part's shots have too few stars.",
    ] + others[1..]
}

test "a warning of blank pages gives the causes that Shots does, and no others" (
  fewest_stars: Stars,
  seed: u64,
) {
  var rng = random.new(seed)
  (roll, drawn) = crowded_celebration(edit rng)
  plan = Plan { ..drawn, fewest_stars }
  album = compose(roll, plan)
  standings = standings_in(album, roll, plan)
  texts = warnings_for(album, roll, plan).map(warning => describe(warning))
  for part in Part.all {
    if not album.pages.any(page => page.part == part and page.picks.is_empty()) { continue }
    [text] = texts.filter(said => said.contains("blank") and said.contains(part.phrase))
      else panic("a part with blank pages has one warning of them")
    var own = List<Standing>()
    for at, shot in roll.shots {
      if shot.part == part { own.push(standings[at]) }
    }

    left_out = own.count(standing => standing == :left_out)
    weak = own.count(standing => standing == :too_few_stars)
    expect text.contains("too few different shots") == (left_out == 0 and weak == 0)
    expect if left_out > 0 {
      text.contains("You left out {left_out} of")
    } else {
      not text.contains("left out")
    }

    expect if weak > 0 {
      text.contains(". {weak} of that part's")
    } else {
      not text.contains("stars")
    }
  }
}

test "saved shares that don't add up to forty are refused, and the page says so" {
  tab = open_small()
  save_text(tab, saved_text(tab).replace("[2,1,1,36]", "[2,1,1,37]"))
  tab.reload()
  expect tab.is_visible(
    "The album that this browser saved couldn't be read, so this is the sample."
  )
  expect tab.count(css(".leaf")) == 40
}

fn left_out_warnings(tab: BrowserTab) -> List<Text> {
  shown_cautions(tab).filter(text => text.contains("that you left out"))
}

test "renaming shots that were left out gets a warning, until she forgets them or they return" {
  set_time_limit(120s)  // It goes through five dialogs.
  tab = open_pasted(five_shots)
  for name in ["M1", "M2"] { mark_shot(tab, name, "Leave out") }
  edit_list(tab, five_shots.replace("M1", "M1-edit").replace("M2", "M2-edit"))
  warning = "2 shots that you left out are no longer in the list: M1, M2. A renamed shot can be chosen again."
  expect framed(tab) == "M1-edit M2-edit R1 W1 F1" and left_out_warnings(tab) == [warning]
  tab.click("Forget them")
  expect left_out_warnings(tab) == []
  tab.click("Undo")
  expect left_out_warnings(tab) == [warning]
  edit_list(tab, five_shots)
  expect framed(tab) == "R1 W1 F1" and left_out_warnings(tab) == []
}

test "the warning counts all the lost names and gives five, and its button forgets just those" {
  (count, start) = each(
    (1, "1 shot that you left out is no longer in the list: x0."),
    (5, "5 shots that you left out are no longer in the list: x0, x1, x2, x3, x4."),
    (7, "7 shots that you left out are no longer in the list: x0, x1, x2, x3, x4 and 2 more."),
  )
  var others = Plan {}
  others.set_mark("M1", :left_out)
  others.set_mark("gone", :pinned)
  var plan = copy others
  for at in 0..count { plan.set_mark("x{at}", :left_out) }
  tab = open_small()
  save_project(tab, Project.with_plan("XV", ShotList { text: five_shots }, plan))
  expect left_out_warnings(tab) == ["{start} A renamed shot can be chosen again."]
  tab.click(if count == 1 { "Forget it" } else { "Forget them" })
  expect saved_project(tab).plan == others and left_out_warnings(tab) == []
}

test "a left-out shot whose name changes only in case is warned of, even after a restore" {
  tab = open_pasted(five_shots)
  tab.click("Save version")
  mark_shot(tab, "M1", "Leave out")
  edit_list(tab, five_shots.replace("M1", "m1"))
  tab.click("Versions")
  tab.click("Restore Version 1")
  tab.reload()
  expect framed(tab) == "m1 M2 R1 W1 F1"
  expect tab.has_text(css(".alerts"), "1 shot that you left out is no longer in the list: M1.")
}

test "two warnings are counted, since the first can hide the second" {
  tab = open_small()
  expect tab.count(css(".alerts p")) == 1 and tab.count(css(".warning-count")) == 0
  make_essential(tab, "Tía Nena")
  expect tab.texts(css(".warning-count")) == ["2 warnings in all"]
}

test "no line of a warning is sliced by the edge of their box, wherever it's scrolled to" {
  var plan = Plan { essential: [Person.named("Sofía"), Person.named("Tía Nena")], fewest_stars: 5 }
  plan.set_mark("gone", :pinned)
  project = Project.with_plan("XV", ShotList { text: five_shots }, plan)
  tab = open_blank_tab()
  if each(false, true) { tab.add_touch_screen() }
  tab.visit("/")
  save_project(tab, project)
  for (width, height) in [(1280, 800), (1000, 700), (740, 360), (360, 700)] {
    tab.resize(width, height)
    tab.click("Album")
    line = tab.bounding_box("Unpin gone").height
    for distance in [-9000.0, 41.0, 77.0, 9000.0] {
      tab.scroll_by(css(".alerts"), 0.0, distance)
      wait(1s)
      box = tab.bounding_box(css(".alerts"))
      for words in tab.bounding_boxes(css(".alerts .alert > *")) {
        for edge in [box.y, box.y + box.height] {
          lines_above = (edge - words.y).clamp(0.0, words.height) / line
          expect (lines_above - lines_above.round()).abs() * line <= 1.0
        }
      }
    }

    // The last one can be reached.
    last = tab.bounding_box(css(".alerts .alert:last-child"))
    expect not tab.bounding_box(css(".alerts .alert:first-child"))
      .overlaps(tab.bounding_box(css(".alerts")))
    expect last.overlaps(tab.bounding_box(css(".alerts")))
  }
}
