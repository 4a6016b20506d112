// Steps that the page's tests share.
//
// Those tests run in Chromium, since the page measures itself, so every step is slow. A run may
// take 30 s. One that takes ten or more calls set_time_limit, to leave room for a slower machine.
import json
import test_tabs { BrowserTab, css, open_tab, role }
import ../lists/shot_list { ShotList }
import ../project { Project }
import ../rules/part { Part }
import ../rules/plan { Plan }
import ../rules/shares { Shares }

pub const small_list = """
  name, time, part, rating, people
  m1, 13:00:00, mass, 5, Sofía; Mamá
  m2, 13:00:01, mass, 4, Sofía; Mamá
  m3, 13:10:00, mass, 3, Madrina
  m4, 13:20:00, mass, 3, Amiga
  m5, 13:30:00, mass, 1, Abuelo
  r1, 16:00:00, portraits, 4, Sofía
  w1, 20:00:00, waltz, 5, Sofía; Papá
  w2, 20:05:00, waltz, 2, sofia; Amiga
  p1, 22:00:00, party, 3,
  """

// Opens a celebration that's small enough to work out by hand. Each page has one frame, the shares
// are 2, 1, 1 and 36, and so the album is m1, m3, r1, w1 and p1.
pub fn open_small() -> BrowserTab {
  var shares = Shares.usual()
  shares.move(:mass, :party, 6)
  shares.move(:portraits, :party, 9)
  shares.move(:waltz, :party, 7)
  var plan = Plan { shares, paces: [:single; 4] }
  plan.groups["sofia"] = :quinceanera

  tab = open_tab("/")
  save_project(tab, Project.with_plan("Small", ShotList { text: small_list }, plan))
  tab
}

pub fn saved_text(tab: BrowserTab) -> Text {
  tab.stored(:local, "project") else panic("a celebration has been saved")
}

pub fn saved_project(tab: BrowserTab) -> Project { json.decode<Project>(saved_text(tab)) }

// The page hears of it as if another tab had saved it.
pub fn save_text(tab: BrowserTab, text: Str) { tab.store(:local, "project", text) }

pub fn save_project(tab: BrowserTab, project: Project) { save_text(tab, json.encode(project)) }

pub fn framed(tab: BrowserTab) -> Text { tab.texts(css(".leaf .shot-name")).join(" ") }

// The same as `framed`, from any screen.
pub fn album(tab: BrowserTab) -> Text {
  show_screen(tab, "Album")
  framed(tab)
}

pub fn shown_shares(tab: BrowserTab) -> Text { tab.texts(css(".share b")).join(" ") }

pub fn slide(tab: BrowserTab, label: Str, amount: Int) { tab.type(label, "{amount}") }

// Returns the cells under one of the headings in Shots.
pub fn shots_column(tab: BrowserTab, heading: Str) -> List<Text> {
  show_screen(tab, "Shots")
  at = tab.texts(css("thead th")).find(heading) else panic("there's such a column")
  tab.texts(css("tbody tr > :nth-child({at + 1})"))
}

// Returns the reason in a shot's dialog.
pub fn why(tab: BrowserTab, name: Str) -> Text {
  show_screen(tab, "Shots")
  tab.click(name)
  reason = tab.texts(css(".why")).join("")
  tab.click("Close")
  reason
}

pub fn shown_warnings(tab: BrowserTab) -> List<Text> { tab.texts(css(".alerts span")) }

// A warning of a missing person is drawn as a danger, and any other as a caution.
pub fn shown_dangers(tab: BrowserTab) -> List<Text> { tab.texts(css(".alerts .danger span")) }

pub fn shown_cautions(tab: BrowserTab) -> List<Text> { tab.texts(css(".alerts .warning span")) }

pub fn make_essential(tab: BrowserTab, name: Str) {
  tab.type("Essential people", name)
  tab.press("enter")
}

// The parts are guessed to begin at 13:00, 16:00, 20:00 and 22:00.
pub const five_shots = """
  M1, 13:00:00, 4, Sofía
  M2, 13:20:00, 4, Sofía
  R1, 16:00:00, 4, Sofía
  W1, 20:00:00, 4, Sofía
  F1, 22:00:00, 4, Sofía
  """

// Types a list into the dialog for a new celebration, and leaves that open.
pub fn begin_paste(tab: BrowserTab, list: Str) {
  tab.click("Paste a new list")
  tab.type("List of shots", list)
}

// `starts` has a time for each part, with spaces between them. Without it, they're guessed.
pub fn paste_list(tab: BrowserTab, list: Str, starts: Str = "") {
  begin_paste(tab, list)
  for at, start in starts.words().list() { tab.type("Time of {Part.all[at].phrase}", start) }
  tab.click("Make the album")
}

// Types a list over the current one, and leaves the dialog open.
pub fn begin_edit(tab: BrowserTab, list: Str) {
  tab.click("Edit the list")
  tab.type("List of shots", list)
}

pub fn edit_list(tab: BrowserTab, list: Str) {
  begin_edit(tab, list)
  tab.click("Use this list")
}

// Returns when each part began, as the list's dialog has it.
pub fn shown_times(tab: BrowserTab) -> Text {
  Part.all.map(part => tab.value("Time of {part.phrase}")).join(" ")
}

// Opens a new album with the usual settings. It replaces the small one, which is quicker to draw
// than the sample.
pub fn open_pasted(list: Str, starts: Str = "") -> BrowserTab {
  tab = open_small()
  paste_list(tab, list, starts: starts)
  tab
}

// The same, for a list that's too short for its parts' times to be guessed.
pub fn open_timed(list: Str) -> BrowserTab { open_pasted(list, starts: "13:00 16:00 21:00 21:45") }

// The portraits get two pages, which is three frames.
pub fn open_three_frames(portraits: Str) -> BrowserTab {
  tab = open_timed(portraits)
  slide(tab, "Pages for the portraits", 2)
  tab
}

// Presses one of the buttons in a shot's dialog, and returns to the album.
pub fn mark_shot(tab: BrowserTab, name: Str, button: Str) {
  tab.click("Shots")
  tab.click(name)
  tab.click(button)
  tab.click("Close")
  tab.click("Album")
}

// Four portraits of her alone, and three with her family that score better.
pub const solo_and_family = """
  P1, 16:00:00, 5, Sofía
  P2, 16:01:00, 5, Sofía
  P3, 16:20:00, 5, Sofía
  P4, 16:30:00, 4, Sofía
  G1, 16:40:00, 4, Sofía; Mamá Elena; Papá Raúl
  G2, 16:45:00, 4, Sofía; Madrina Lupe; Padrino Beto
  G3, 16:50:30, 4, Sofía; Abuela Tere; Tía Rosa
  """

// Shots from just before the waltz to just after midnight, which C1 and C2 span as one burst.
pub const past_midnight = """
  H1, 19:00:00, 4, Sofía
  H2, 20:59:59, 4, Sofía
  W1, 21:10:00, 4, Sofía
  C1, 23:59:59, 5, Sofía
  C2, 00:00:00, 4, Sofía
  C3, 00:05:00, 3, Sofía
  """

pub fn show_screen(tab: BrowserTab, name: Str) { tab.click(role(:tab, name)) }

// Fills in a new moment and tries to save it, which leaves the list of moments showing.
pub fn add_moment(
  tab: BrowserTab,
  name: Str,
  part: Str,
  wanted: Int,
  is_her_alone: Bool = false,
  first: Str = "",
  last: Str = "",
) {
  show_screen(tab, "Moments")
  tab.click("Add a moment")
  tab.type("Name", name)
  tab.type("Part of the day", part)
  tab.type("Shots wanted", "{wanted}")
  if is_her_alone { tab.click("Only shots of her alone") }
  if not first.is_empty() { tab.type("First minute", first) }
  if not last.is_empty() { tab.type("Last minute", last) }
  tab.click("Save the moment")
}
