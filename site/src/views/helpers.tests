import json
import test_tabs { BrowserTab, css, open_tab, role }
import ../lists/shot_list { ShotList }
import ../project { Project }
import ../rules/plan { Plan }
import ../rules/shares { Shares }

pub const small_list = """
  name, time, part, rating, people
  m1, 13:00:00, mass, 5, Sofía; Mamá
  m2, 13:00:01, mass, 4, Sofía; Mamá
  m3, 13:10:00, mass, 3, Madrina
  m4, 13:20:00, mass, 3, Amiga
  m5, 13:30:00, mass, 1, Abuelo
  r1, 16:00:00, portraits, 4, Sofía
  w1, 20:00:00, waltz, 5, Sofía; Papá
  w2, 20:05:00, waltz, 2, sofia; Amiga
  p1, 22:00:00, party, 3,
  """

// Opens a celebration that's small enough to work out by hand. Each page has one frame, the shares
// are 2, 1, 1 and 36, and so the album is m1, m3, r1, w1 and p1.
pub fn open_small() -> BrowserTab {
  var shares = Shares.usual()
  shares.move(:mass, :party, 6)
  shares.move(:portraits, :party, 9)
  shares.move(:waltz, :party, 7)
  var plan = Plan { shares, paces: [:single; 4] }
  plan.groups["sofia"] = :quinceanera

  project = Project.with_plan("Small", ShotList { text: small_list }, plan)
  tab = open_tab("/")
  tab.store(:local, "project", json.encode(project))
  tab
}

pub fn framed(tab: BrowserTab) -> Text { tab.texts(css(".leaf .shot-name")).join(" ") }

pub fn shown_shares(tab: BrowserTab) -> Text { tab.texts(css(".share b")).join(" ") }

pub fn slide(tab: BrowserTab, label: Str, amount: Int) { tab.type(label, "{amount}") }

pub fn shown_dangers(tab: BrowserTab) -> List<Text> { tab.texts(css(".alerts .danger span")) }

pub fn make_essential(tab: BrowserTab, name: Str) {
  tab.type("Essential people", name)
  tab.press("enter")
}

// The parts are guessed to begin at 13:00, 16:00, 20:00 and 22:00.
pub const five_shots = """
  M1, 13:00:00, 4, Sofía
  M2, 13:20:00, 4, Sofía
  R1, 16:00:00, 4, Sofía
  W1, 20:00:00, 4, Sofía
  F1, 22:00:00, 4, Sofía
  """

// Makes a new album from a list, with the usual settings and the times that are guessed.
pub fn open_pasted(list: Str) -> BrowserTab {
  tab = open_small()
  tab.click("Paste a new list")
  tab.type("List of shots", list)
  tab.click("Make the album")
  tab
}

// Presses one of the buttons in a shot's dialog, and returns to the album.
pub fn mark_shot(tab: BrowserTab, name: Str, button: Str) {
  tab.click("Shots")
  tab.click(name)
  tab.click(button)
  tab.click("Close")
  tab.click("Album")
}

pub const poses = """
  P1, 16:00:00, 5, Sofía
  P2, 16:01:00, 5, Sofía
  P3, 16:20:00, 5, Sofía
  P4, 16:30:00, 4, Sofía
  G1, 16:40:00, 4, Sofía; Mamá Elena; Papá Raúl
  G2, 16:45:00, 4, Sofía; Madrina Lupe; Padrino Beto
  G3, 16:50:30, 4, Sofía; Abuela Tere; Tía Rosa
  """

pub const night = """
  H1, 19:00:00, 4, Sofía
  H2, 20:59:59, 4, Sofía
  W1, 21:10:00, 4, Sofía
  C1, 23:59:59, 5, Sofía
  C2, 00:00:00, 4, Sofía
  C3, 00:05:00, 3, Sofía
  """

pub const mixed = """
  A, 16:00:00, 5, Sofía
  B, 16:10:00, 4, Sofía
  C, 16:20:00, 3, Sofía; Mamá Elena; Papá Raúl
  D, 16:30:00, 2, Sofía; Mamá Elena; Madrina Lupe; Padrino Beto
  E, 16:40:00, 3, Sofía
  F, 16:50:00, , Sofía
  """

// Makes a new album from a list whose parts begin at 13:00, 16:00, 21:00 and 21:45.
pub fn open_timed(list: Str) -> BrowserTab {
  tab = open_small()
  tab.click("Paste a new list")
  tab.type("List of shots", list)
  tab.type("Time of the Mass", "13:00")
  tab.type("Time of the portraits", "16:00")
  tab.type("Time of the waltz", "21:00")
  tab.type("Time of the party", "21:45")
  tab.click("Make the album")
  tab
}

pub fn show_screen(tab: BrowserTab, name: Str) { tab.click(role(:tab, name)) }

// Fills in a new moment and tries to save it, which leaves the list of moments showing.
pub fn add_moment(
  tab: BrowserTab,
  name: Str,
  part: Str,
  wanted: Int,
  is_her_alone: Bool = false,
  first: Str = "",
  last: Str = "",
) {
  show_screen(tab, "Moments")
  tab.click("Add a moment")
  tab.type("Name", name)
  tab.type("Part of the day", part)
  tab.type("Shots wanted", "{wanted}")
  if is_her_alone { tab.click("Only shots of her alone") }
  if not first.is_empty() { tab.type("First minute", first) }
  if not last.is_empty() { tab.type("Last minute", last) }
  tab.click("Save the moment")
}
