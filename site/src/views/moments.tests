import test_tabs { BrowserTab, css, open_tab }
import ./helpers {
  add_moment, album, begin_paste, edit_list, make_essential, mark_shot, open_three_frames,
  open_timed, past_midnight, shots_column, show_screen, shown_times, shown_warnings, slide,
  solo_and_family,
}

with test_tabs

// Returns each moment's name, part and cover, the shots that it wants, and its two counts.
fn rows(tab: BrowserTab) -> List<Text> {
  show_screen(tab, "Moments")
  tab.texts(css("tbody .fact")).chunks(6).list().map(cells => cells.join("|"))
}

test "adding, changing and removing a moment are each one step for Undo" {
  set_time_limit(120s)  // It reads the table back after each step.
  tab = open_timed(solo_and_family)
  tab.reload()
  add_moment(tab, "Solo", "Portraits", 2, is_her_alone: true)
  add_moment(tab, "Family", "Portraits", 2, first: "16:40", last: "16:50")
  solo = "Solo|Portraits|The whole part, her alone|2|4|4"
  family = "Family|Portraits|16:40 to 16:50|2|3|3"
  expect rows(tab) == [solo, family]
  tab.click("Change Solo")
  expect tab.value("Name") == "Solo" and tab.is_checked("Only shots of her alone")
  tab.type("Name", "Alone")
  tab.type("First minute", "16:01")
  tab.type("Last minute", "16:20")
  tab.click("Save the moment")
  alone = "Alone|Portraits|16:01 to 16:20, her alone|2|2|2"
  expect rows(tab) == [alone, family]
  tab.click("Remove Alone")
  steps: List<List<Text>> = [[family], [alone, family], [solo, family], [solo]]
  for expected in steps {
    expect rows(tab) == expected
    tab.click("Undo")
  }

  expect rows(tab) == [] and tab.is_disabled("Undo")
  expect tab.has_text(css("main"), "No moments yet.")
}

test "a moment that makes no sense is refused with its reason, and leaves no step for Undo" {
  set_time_limit(120s)  // It fills in the moment's dialog nine times.
  tab = open_timed(past_midnight)
  add_moment(tab, "Cake", "Party", 3, first: "23:55", last: "00:05")
  tab.reload()
  backwards = "The last minute is before the first, in a day that runs from 05:00."
  for (name, first, last, reason) in [
    ("   ", "", "", "A moment needs a name."),
    ("CAKE", "", "", "There's already a moment called “Cake”."),
    ("Vals", "21:10", "", "Give both a first and a last minute, or neither."),
    ("Vals", "21:10", "21:06", backwards),
    ("Vals", "04:50", "05:10", backwards),
  ] {
    add_moment(tab, name, "Waltz", 1, first: first, last: last)
    expect tab.texts(css("dialog .alert")) == [reason]
    tab.click("Cancel")
  }

  for wanted in [-1, 21] {
    add_moment(tab, "Vals", "Waltz", wanted)
    tab.click("Cancel")
  }

  expect tab.is_disabled("Undo")
  add_moment(tab, "Vals", "Waltz", 1, first: "21:10", last: "21:10")
  expect rows(tab) == ["Cake|Party|23:55 to 00:05|3|3|2", "Vals|Waltz|21:10 to 21:10|1|1|1"]
}

test "an edit loses nothing that another tab has done to the moments meanwhile" {
  set_time_limit(120s)  // It works in two tabs.
  editing = open_timed(solo_and_family)
  add_moment(editing, "Solo", "Portraits", 2)
  other = open_tab("/")
  show_screen(editing, "Moments")
  editing.click("Change Solo")
  editing.type("Shots wanted", "5")
  add_moment(other, "Misa", "Mass", 0)
  editing.click("Save the moment")
  misa = "Misa|Mass|The whole part|0|0|0"
  expect rows(other) == ["Solo|Portraits|The whole part|5|7|7", misa]
  editing.click("Change Solo")
  other.click("Remove Solo")
  editing.click("Save the moment")
  expect editing.has_text(css("dialog .alert"), "changed or removed since you opened it")
  expect rows(other) == [misa]
}

// Returns the shots on the pages of the portraits, the waltz and the party.
fn by_part(tab: BrowserTab) -> List<Text> {
  show_screen(tab, "Album")
  ["portraits", "waltz", "party"].map(
    part => tab.texts(css(".leaf.part-{part} .shot-name")).join(" ")
  )
}

test "a moment with times moves its shots, unless a shorter one or their own line says otherwise" {
  set_time_limit(120s)  // It goes through eight dialogs.
  tab = open_timed(past_midnight)
  expect by_part(tab) == ["H1 H2", "W1", "C1 C3"]
  add_moment(tab, "Hall", "Party", 0, first: "19:00", last: "20:59")
  expect by_part(tab) == ["", "W1", "H1 H2 C1 C3"]
  show_screen(tab, "Moments")
  tab.click("Change Hall")
  tab.type("Last minute", "01:00")
  tab.click("Save the moment")
  expect by_part(tab) == ["", "", "H1 H2 W1 C1 C3"]
  add_moment(tab, "Vals", "Waltz", 1, first: "21:00", last: "21:44")
  expect by_part(tab) == ["", "W1", "H1 H2 C1 C3"]
  tab.click("W1: Sofía")
  expect tab.texts(css(".inspector .moments")) == ["Moment: Vals"]
  tab.click("Close")

  edit_list(
    tab,
    "name, time, rating, people, part\n{past_midnight.replace("Sofía\nH2", "Sofía, portraits\nH2")}",
  )
  expect by_part(tab) == ["H1", "W1", "H2 C1 C3"]
  tab.click("H1: Sofía")
  expect tab.count(css(".inspector .moments")) == 0
  tab.click("Close")
  expect rows(tab) == ["Hall|Party|19:00 to 01:00|0|4|3", "Vals|Waltz|21:00 to 21:44|1|1|1"]
  tab.click("Edit the list")
  expect shown_times(tab) == "13:00 16:00 21:00 21:45"
}

test "a pin that a moment moves borrows a page for its new part" {
  tab = open_timed(past_midnight)
  slide(tab, "Pages for the party", 0)
  mark_shot(tab, "H1", "Pin")
  show_screen(tab, "Shots")
  expect tab.has_text(css("tbody tr", showing: "C3"), "No pages")
  add_moment(tab, "Hall", "Party", 0, first: "19:00", last: "20:59")
  expect by_part(tab) == ["", "W1", "H1"]
  expect tab.count(css(".leaf.part-party")) == 1 and tab.count(css(".leaf")) == 40
  show_screen(tab, "Shots")
  expect tab.has_text(css("tbody tr", showing: "C3"), "No room")
}

test "changing who is in her group changes what a ticked moment moves" {
  tab = open_timed(past_midnight)
  add_moment(tab, "Solo", "Portraits", 0, is_her_alone: true, first: "21:00", last: "21:30")
  expect by_part(tab) == ["H1 H2 W1", "", "C1 C3"]
  show_screen(tab, "People")
  tab.type("Group of Sofía", "Friends")
  expect by_part(tab) == ["H1 H2", "W1", "C1 C3"]
}

// Leaves out those that lists as short as these always get, of too few shots for their pages.
fn unusual_warnings(tab: BrowserTab) -> List<Text> {
  shown_warnings(tab).filter(text => not text.ends_with("blank."))
}

test "a moment takes its best shots, far apart, and counts those that she pins" {
  set_time_limit(120s)  // It goes through four dialogs.
  tab = open_three_frames(solo_and_family)
  expect album(tab) == "G1 G2 G3"
  add_moment(tab, "Solo", "Portraits", 2, is_her_alone: true)
  expect rows(tab) == ["Solo|Portraits|The whole part, her alone|2|4|2"]
  expect album(tab) == "P1 P3 G1"
  tab.click("P3: Sofía")
  expect tab.texts(css(".why")) == ["On page 12, since the moment “Solo” chose it."]
  tab.click("Leave out")
  tab.click("Close")
  expect album(tab) == "P1 P2 G1"
  mark_shot(tab, "P4", "Pin")
  expect album(tab) == "P1 P4 G1"
}

test "moments take turns at scarce frames, after essential people, and borrow no page" {
  set_time_limit(120s)  // It fills in three dialogs.
  tab = open_three_frames(solo_and_family)
  add_moment(tab, "Solo", "Portraits", 3, is_her_alone: true)
  add_moment(tab, "Family", "Portraits", 2, first: "16:40", last: "16:50")
  full = "Pins, essential people and moments fill the frames of the portraits."
  both = ["Solo has 2 of 3 shots. {full}", "Family has 1 of 2 shots. {full}"]
  expect album(tab) == "P1 P3 G1" and unusual_warnings(tab) == both
  make_essential(tab, "Abuela Tere")
  expect album(tab) == "P1 P3 G3" and unusual_warnings(tab) == both
  slide(tab, "Pages for the portraits", 0)
  expect album(tab) == "" and tab.count(css(".leaf.part-portraits")) == 0
  expect unusual_warnings(tab) == [
    "Abuela Tere is essential but isn't in the album. Try giving a page to the portraits.",
    "Solo has 0 of 3 shots. There are no pages for the portraits.",
    "Family has 0 of 2 shots. There are no pages for the portraits.",
  ]
}

test "a moment takes one shot of a burst, and is short until she pins both" {
  tab = open_timed(past_midnight)
  add_moment(tab, "Cake", "Party", 3, first: "23:55", last: "00:05")
  expect by_part(tab)[2] == "C1 C3"
  expect unusual_warnings(tab)
    == ["Cake has 2 of 3 shots. Its other shots are in bursts that the album already has."]
  for name in ["C1", "C2"] { mark_shot(tab, name, "Pin") }
  expect by_part(tab)[2] == "C1 C2 C3" and unusual_warnings(tab) == []
  tab.click("Download CSV")
  expect tab.downloads()[0].text().lines()[3..] == [
    "19,1,Waltz,W1,21:10:00,4,Sofía,",
    "27,1,Party,C1,23:59:59,5,Sofía,Cake",
    "28,1,Party,C2,00:00:00,4,Sofía,Cake",
    "29,1,Party,C3,00:05:00,3,Sofía,Cake",
  ]
}

test "a shot that moments share names them all, in Shots, in its dialog and in the CSV" {
  set_time_limit(120s)  // It goes through four dialogs.
  tab = open_three_frames(solo_and_family)
  add_moment(tab, "Solo", "Portraits", 0, is_her_alone: true)
  add_moment(tab, "Garden", "Portraits", 1, first: "16:20", last: "16:40")
  expect shots_column(tab, "Moments")
    == ["Solo", "Solo", "Solo, Garden", "Solo, Garden", "Garden", "", ""]
  tab.click("P3")
  expect tab.texts(css(".inspector .moments")) == ["Moments: Solo, Garden"]
  expect tab.texts(css(".why")) == ["On page 11, since the moment “Garden” chose it."]
  tab.click("Close")
  show_screen(tab, "Album")
  tab.click("Download CSV")
  expect tab.downloads()[0].text().lines()[1] == `11,1,Portraits,P3,16:20:00,5,Sofía,"Solo, Garden"`
}

// Returns the ratings of the portraits that show Sofía alone.
fn solo_stars(tab: BrowserTab) -> List<Text> {
  show_screen(tab, "Album")
  tab.texts(css(`.leaf.part-portraits .frame[aria-label$=": Sofía"] .stars`))
}

test "the sample has six fine portraits of her alone, for as long as it has that moment" {
  tab = open_tab("/")
  six = List.filled(6, Text("5★"))
  expect solo_stars(tab) == six and unusual_warnings(tab) == []
  expect rows(tab).map(row => row.starts_with("Her alone|Portraits|The whole part, her alone|6|"))
    == [true]
  tab.click("Remove Her alone")
  expect solo_stars(tab) == []
  tab.click("Undo")
  expect solo_stars(tab) == six
}

test "a minute can be typed key by key, and cleared again" {
  set_time_limit(120s)  // It fills in the moment's dialog three times.
  tab = open_timed(past_midnight)
  add_moment(tab, "Hall", "Party", 0, first: "19:00", last: "20:59")
  tab.click("Change Hall")
  tab.focus("Last minute")
  for key in ["1", "0", "3", "5"] { tab.press(key) }
  tab.click("Save the moment")
  expect rows(tab) == ["Hall|Party|19:00 to 22:35|0|3|3"]
  tab.click("Change Hall")
  for field in ["First minute", "Last minute"] { tab.type(field, "") }
  tab.click("Save the moment")
  expect rows(tab) == ["Hall|Party|The whole part|0|3|2"]
}

const burst_and_one_more = "A, 16:00:00, 5, Sofía\nB, 16:00:01, 4, Sofía\nC, 16:10:00, 4, Sofía"

test "a short moment's warning tells a list with too few shots from shots that she left out" {
  tab = open_timed(burst_and_one_more)
  add_moment(tab, "Cake", "Party", 1)
  add_moment(tab, "Garden", "Portraits", 2, first: "16:10", last: "16:10")
  cake = "Cake has 0 of 1 shot. The list has no shots of it in the party."
  expect unusual_warnings(tab)
    == [cake, "Garden has 1 of 2 shots. The list has no more shots of it in the portraits."]
  add_moment(tab, "Poses", "Portraits", 3)
  mark_shot(tab, "C", "Leave out")
  expect unusual_warnings(tab) == [
    cake,
    "Garden has 0 of 2 shots. You left out the rest of its shots.",
    "Poses has 1 of 3 shots. Its other shots are left out, or in bursts that the album already has.",
    "Too few shots of the portraits can be chosen, which leaves 9 pages blank. You left out 1 of that part's shots.",
  ]
}

test "the list's dialog counts the shots from before a moment moves them, and says so" {
  tab = open_timed(burst_and_one_more)
  counts: List<Text> = ["0 shots", "3 shots", "0 shots", "0 shots"]
  tab.click("Edit the list")
  expect tab.texts(css(".starts small")) == counts and not tab.has_text(css("dialog"), "moments")
  tab.click("Cancel")
  add_moment(tab, "Toast", "Party", 1, first: "16:10", last: "16:10")
  show_screen(tab, "Album")
  expect tab.texts(css("#page-27 .shot-name")) == ["C"]
  tab.click("Edit the list")
  expect tab.texts(css(".starts small")) == counts
  expect tab.has_text(css("dialog"), "The counts are from before your moments move any shots.")
  tab.click("Cancel")

  // A new list won't have her moments.
  begin_paste(tab, burst_and_one_more)
  expect tab.count(css(".starts")) == 1 and not tab.has_text(css("dialog"), "moments")
}
