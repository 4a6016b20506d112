import test_tabs { BrowserTab, css, open_tab, role }
import ./helpers { framed, make_essential, mark_shot, open_timed, shown_dangers, slide }

with test_tabs

fn chips(tab: BrowserTab) -> List<Text> {
  tab.texts(css(".multi-select .chip")).map(text => text.replace(" ×", ""))
}

test "Enter marks Ana and not Mariana, who can still be picked with a click" {
  tab = open_timed("A, 16:00:01, 5, Sofía; Mariana\nB, 16:10:00, 2, Ana")
  slide(tab, "Pages for the portraits", 1)
  make_essential(tab, "ana")
  expect chips(tab) == ["Ana"] and framed(tab) == "B"
  tab.type("Essential people", "Mari")
  tab.click(role(:option, "Mariana"))
  expect chips(tab) == ["Ana", "Mariana"]
}

test "Enter marks Luis, who was never photographed, and not Tía Luisa" {
  tab = open_timed("A, 16:00:01, 5, Sofía; Tía Luisa")
  make_essential(tab, "Luis")
  expect chips(tab) == ["Luis"]
  expect shown_dangers(tab)
    == ["Luis is essential but isn't in the album. No shot in the list has that name."]
}

// Each name is inside one that's listed before it.
const alike = """
  A, 16:00:01, 5, Mariana; Ana María; Tía Luisa
  B, 16:10:00, 4, María; Ana; Luisa
  """

// What she types, and who that is. The last three were never photographed.
const entries: List<(Text, Text)> = [
  ("Ana", "Ana"), ("MARIA", "María"), (" luísa ", "Luisa"), ("ana  maria", "Ana María"),
  ("mariana", "Mariana"), ("Luis", "Luis"), ("Tía", "Tía"), ("a", "a"),
]

type Beforehand = nothing | arrow_down | pointer_on_a_suggestion

test "Enter adds just the person whose name is in the field, who appears or is named in a warning" {
  set_time_limit(240s)  // Each run types sixteen names.
  beforehand = each(Beforehand.nothing, Beforehand.arrow_down, Beforehand.pointer_on_a_suggestion)
  tab = open_timed(alike)
  slide(tab, "Pages for the portraits", 1)
  tab.press_in("Essential people", "enter")
  expect chips(tab) == []

  // The second time round, each is already essential.
  var expected = Set<Text>()
  for (typed, name) in entries + entries {
    tab.type("Essential people", "i")
    match beforehand {
      :nothing => {}
      :arrow_down => tab.press("down")
      :pointer_on_a_suggestion => tab.hover(role(:option, "Tía Luisa"))
    }

    make_essential(tab, typed)
    expected.add(name)
    expect chips(tab) == expected.keys()
    is_shown = tab.texts(css(".leaf .who")).any(who => who.split_text(", ").list().has(name))
    expect is_shown != shown_dangers(tab).any(text => text.starts_with("{name} is essential"))
  }
}

test "the arrow keys pick a suggestion" {
  tab = open_timed(alike)
  tab.type("Essential people", "ana")
  for key in ["down", "down", "enter"] { tab.press(key) }
  expect chips(tab) == ["Ana María"]
}

test "once the field is empty again, Enter adds nobody" {
  tab = open_timed(alike)
  tab.type("Essential people", "mari")
  keys = each("down enter", "down tab", "enter backspace escape escape")
  for key in keys.words() { tab.press(key) }
  before = chips(tab)
  tab.click("Essential people")
  expect tab.value("Essential people") == "" and tab.is_visible("Type a name, or pick one")
  tab.press("enter")
  expect chips(tab) == before
}

test "Tab marks the name in the field, and nobody else" {
  tab = open_tab("/")
  tab.type("Essential people", "Ma")
  tab.press("tab")
  expect chips(tab) == ["Abuela Carmen", "Abuelo Chuy", "Ma"]
}

test "the search can miss one of three essential people, who is warned of until she pins them" {
  list = """
    X1, 16:00:00, 5, Ana
    X2, 16:00:01, 5, Beto
    X3, 16:00:02, 4, Caro
    Y1, 16:10:00, 4, Beto
    Y2, 16:10:01, 5, Caro
    Z1, 16:20:00, 3, Ana
    """
  tab = open_timed(list)
  for name in ["Caro", "Beto", "Ana"] { make_essential(tab, name) }
  expect framed(tab) == "X1 Y1 Z1"
  expect shown_dangers(tab) == [
    "Caro is essential but isn't in the album. Pins or other essential people took their frames or bursts, so pin a shot of them.",
  ]
  mark_shot(tab, "X3", "Pin")
  expect framed(tab) == "X3 Y1 Z1" and shown_dangers(tab) == []
}
