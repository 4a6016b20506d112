import random
import test_tabs { BrowserTab, css, open_tab }
import ../lists/clock { to_minute }
import ../lists/shot_list { ShotList }
import ../project { Project }
import ../rules/part { Part }
import ../rules/plan { Plan }
import ../rules/shot { Seconds }
import ./helpers {
  begin_edit, begin_paste, edit_list, five_shots, framed, make_essential, open_pasted, open_small,
  open_timed, paste_list, save_project, saved_project, shown_times, slide, small_list,
}

with test_tabs

const pasted = """
  a, 12:00:00, 4, Luz
  b, 17:00:00, 5, Luz; Mamá
  c, 17:10:00, 3, Mamá
  d, late, 3, Mamá
  e, 21:00:00, 4, Luz; Mamá
  f, 00:30:00, 2, Mamá; Toño
  """

test "a pasted list is checked, its parts are corrected, and it becomes a new album" {
  tab = open_tab("/")
  tab.click("Save version")
  tab.click("Paste a new list")
  expect tab.is_disabled("Make the album")
  tab.type("List of shots", pasted)
  expect tab.texts(css(".findings"))
    == ["Found 5 shots of 3 people. The quinceañera seems to be Luz."]
  expect tab.texts(css(".skipped li")) == ["Line 4: “late” isn't a time."]
  expect tab.texts(css(".starts small")) == ["1 shot", "2 shots", "1 shot", "1 shot"]
  tab.type("Time of the Mass", "17:00")
  tab.type("Time of the portraits", "12:00")
  tab.type("Time of the party", "")
  tab.click("Make the album")
  expect tab.texts(css("h1")) == ["Los XV de Luz"] and framed(tab) == "b c a e f"
  expect tab.texts(css("#page-20 .shot-name")) == ["f"]
  expect tab.count(css(".leaf .group-quinceanera")) == 3

  // The sample's pin, essential people and version have gone, and Undo brings them back.
  expect tab.texts(css(".alerts p")).all(text => text.ends_with("blank."))
  expect tab.count(css(".since")) == 0
  tab.click("Undo")
  expect tab.texts(css("h1")) == ["Los XV de Sofía"] and tab.count(css(".since")) == 1
}

test "Undo brings back a replaced celebration for as long as the dialog says" {
  set_time_limit(120s)  // It makes a hundred moves, and undoes them.
  tab = open_small()
  tab.click("Paste a new list")
  promise = tab.texts(css("dialog p")).first_where(text => text.starts_with("This replaces"))
    else panic("it says what's replaced")
  steps = promise.words().list().filter_map(word => word.to_int()).first() else 150
  tab.type("List of shots", pasted)
  tab.click("Make the album")
  for step in 1..steps { slide(tab, "Weight of Friends", 3 + step % 2) }
  for _ in 0..steps { tab.press("ctrl+z") }
  expect tab.texts(css("h1")) == ["Small"]

  // Another tab's change ends Undo too, as controls.tests shows.
  expect promise.contains("another tab")
}

test "Escape asks before it throws away what was pasted" {
  tab = open_small()
  begin_paste(tab, pasted)
  tab.press("escape")
  tab.click("Keep editing")
  expect tab.value("List of shots") == pasted
  tab.click("Cancel")
  tab.click("Discard")
  expect tab.count(css("dialog")) == 0 and framed(tab) == "m1 m3 r1 w1 p1"
}

test "a reload asks before it throws away what was typed into the list" {
  tab = open_small()
  begin_edit(tab, pasted)
  tab.reload()
  expect tab.browser_messages() == ["Leave site?"]
}

test "no way out of the dialog loses what's in any of its fields without asking" {
  tab = open_pasted(pasted)
  tab.click("Edit the list")
  field = each("List of shots", "Album title", "Time of the waltz")
  tab.type(field, "20:15")
  tab.press_in("Album title", "escape")
  expect tab.is_visible("Discard what you entered?")
  tab.click("Keep editing")
  tab.click("Cancel")
  tab.click("Keep editing")
  expect tab.value(field) == "20:15"
  tab.reload()
  expect tab.browser_messages() == ["Leave site?"]
}

test "a dialog with nothing entered is left without a question" {
  tab = open_small()
  tab.click(each("Edit the list", "Paste a new list"))
  if each(true, false) { tab.reload() } else { tab.press("escape") }
  expect tab.count(css("dialog")) == 0 and tab.browser_messages() == []
}

test "editing the list keeps pins and versions, and warns of a pin whose shot has gone" {
  tab = open_small()
  tab.click("Shots")
  tab.click("Pin m5")
  tab.click("Pin w2")
  tab.click("Album")
  tab.click("Save version")
  edit_list(tab, small_list.replace("w2", "w3"))
  expect framed(tab) == "m1 m5 r1 w1 p1" and tab.texts(css("h1")) == ["Small"]
  expect tab.texts(css(".since b")) == ["Amiga vanishes", "Papá arrives"]
  expect tab.is_visible("w2 is pinned, but is no longer in the list.")
  tab.click("Unpin w2")
  expect not tab.is_visible("w2 is pinned, but is no longer in the list.")
}

test "editing the list keeps what another tab pinned, marked and saved in the meantime" {
  set_time_limit(120s)  // It works in two tabs.
  editing = open_small()
  other = open_tab("/")
  begin_edit(editing, small_list.replace("r1", "r2"))
  make_essential(other, "Abuelo")
  other.click("Shots")
  other.click("Pin w2")
  other.click("Save version")
  editing.click("Use this list")
  expect framed(editing) == "m1 m5 r2 w2 p1"

  // The version still has the shot that has since left the list.
  other.click("Versions")
  other.click("1 shot dropped")
  expect other.texts(css(".shots-dropped .shot-name")) == ["r1"]
}

test "changing the title doesn't erase a shot that another tab has added" {
  set_time_limit(120s)  // It works in two tabs.
  editing = open_small()
  other = open_tab("/")
  editing.click("Edit the list")
  editing.type("Album title", "Los XV de Sofía")
  edit_list(other, "{small_list}\np2, 23:00:00, party, 5, Luz")
  editing.click("Use this list")
  expect framed(other) == "m1 m3 r1 w1 p1 p2"
}

type Work = title | list | new_celebration | weight | version

fn carry_out(tab: BrowserTab, work: Work) {
  match work {
    :title => {
      tab.click("Edit the list")
      tab.type("Album title", "x, 13:00:00")
      tab.click("Use this list")
    }
    :list => edit_list(tab, "x, 13:00:00")
    :new_celebration => paste_list(tab, "x, 13:00:00")
    :weight => slide(tab, "Weight of Friends", 9)
    :version => tab.click("Save version")
  }
}

test "an edit replaces nothing that another tab has saved meanwhile, unless she agrees" {
  work = each(Work.title, Work.list, Work.new_celebration, Work.weight, Work.version)
  editing = open_small()
  begin_edit(editing, "y, 14:00:00")
  other = open_tab("/")
  carry_out(other, work)
  theirs = saved_project(other)
  editing.click("Use this list")
  if work is :title | :list | :new_celebration {
    expect saved_project(other) == theirs
    editing.click("Keep editing")
    expect saved_project(other) == theirs and editing.value("List of shots") == "y, 14:00:00"
    editing.click("Use this list")
    editing.click("Replace")
  }

  hers = saved_project(other)
  expect hers.list.text == "y, 14:00:00" and hers.title == "Small"
  expect hers.plan == theirs.plan and hers.versions == theirs.versions
}

test "a list can come from a file, if that's UTF-8" {
  tab = open_small()
  tab.add_file("old.csv", "text/csv", [0x53, 0xed, 0x61])
  tab.add_file("shots.csv", "text/csv", pasted.bytes)
  tab.click("Paste a new list")
  tab.type(css("dialog input[type=file]"), "old.csv")
  expect tab.has_text(css(".toasts"), "That file isn't UTF-8 text.")
  tab.type(css("dialog input[type=file]"), "shots.csv")
  expect tab.value("List of shots") == pasted
}

test "a list without seconds or without ratings gets a caution" {
  tab = open_small()
  tab.click("Paste a new list")
  expect tab.count(css("dialog .alert")) == 0
  tab.type("List of shots", "a, 13:00, 3\nb, 13:01, 4")
  expect tab.texts(css("dialog .alert"))
    == ["The times have no seconds, so all the shots from one minute count as a burst."]
  tab.type("List of shots", "name, time, puntos\na, 13:00:05, 3")
  expect tab.texts(css("dialog .alert"))
    == ["No ratings were found, so shots will be chosen only by who is in them."]
}

test "a column that isn't read is named" {
  tab = open_small()
  begin_paste(tab, "File,Lens,Time,People 1,People 2\na,50mm,17:00:05,Ana,Luz")
  expect tab.is_visible("These columns aren't read: Lens, People 2.")
}

test "whatever a further column is headed, its cells are read or it's named" {
  set_time_limit(120s)  // It types 32 lists.
  tab = open_small()
  tab.click("Paste a new list")
  for heading in ["", "Notas", "Nombre", "Hora", "Fecha", "Rating", "People", "Keywords"] {
    for start in [
      "name,time,rating,people,{heading}\na,17:00:05,4,",
      "name,people,time,rating,{heading}\na,,17:00:05,4",
    ] {
      tab.type("List of shots", "{start},Luz")
      is_read = tab.has_text(css(".findings"), "1 shot of 1 person")
      label = if heading.is_empty() { "column 5" } else { heading }
      notice: Text = if heading == "Fecha" {
        "Line 2: “Luz”."
      } else {
        "This column isn't read: {label}."
      }

      expect is_read != tab.is_visible(notice)
      tab.type("List of shots", "{start},")
      expect not tab.has_text(css("dialog"), "n't read")
    }
  }
}

test "lines that are typed with commas are read beside a spreadsheet's rows" {
  rows = "A\t16:00:01\t5\tSofía\nB\t16:10:00\t4\tSofía, Mamá Elena"
  typed = "C, 16:20:00, 5, Abuela Tere; Sofía"
  (first, later) = each((rows, typed), (typed, rows))
  tab = open_timed(first)
  begin_edit(tab, "{first}\n{later}")
  expect tab.texts(css(".findings")) == ["Found 3 shots of 3 people."]
  expect tab.count(css(".skipped")) == 0
  tab.click("Use this list")
  expect framed(tab) == "A B C"
  begin_edit(tab, "{first}\n{later}\nD, 16:30:00, 4, Sofía\nE, 16:40:00, 4, Sofía")
  expect tab.texts(css(".findings")) == ["Found 5 shots of 3 people."]
}

const getting_ready = "H1, 09:00:00, 4, Sofía"

fn shown_counts(tab: BrowserTab) -> Text { tab.texts(css(".starts small")).join(", ") }

test "adding a shot keeps the times that were accepted, until she asks for a new guess" {
  set_time_limit(120s)  // It reloads, and goes through three dialogs.
  tab = open_pasted(five_shots)
  tab.reload()
  begin_edit(tab, "{five_shots}\n{getting_ready}")
  expect shown_times(tab) == "13:00 16:00 20:00 22:00"
  expect shown_counts(tab) == "3 shots, 1 shot, 1 shot, 1 shot"
  tab.click("Use this list")
  expect tab.texts(css(".leaf.part-mass .shot-name")) == ["H1", "M1", "M2"]
  tab.click("Edit the list")
  tab.click("Guess again")
  expect shown_times(tab) == "09:00 13:00 16:00 20:00"
  expect shown_counts(tab) == "1 shot, 2 shots, 1 shot, 2 shots"
}

test "a shot that's added to the sample moves none of the others" {
  tab = open_tab("/")
  tab.click("Edit the list")
  expect shown_counts(tab) == "180 shots, 230 shots, 180 shots, 310 shots"
  tab.press_in("List of shots", "ctrl+end")
  tab.paste("List of shots", getting_ready)
  expect shown_counts(tab) == "181 shots, 230 shots, 180 shots, 310 shots"
}

test "a list that's pasted in pieces can be guessed again after each" {
  tab = open_pasted("M1, 13:00:00, 4, Sofía")
  begin_edit(tab, "M1, 13:00:00\nR1, 16:00:00")
  expect shown_times(tab) == "13:00   "
  tab.click("Guess again")
  expect shown_times(tab) == "13:00 16:00  "
  tab.type("List of shots", five_shots)
  tab.click("Guess again")
  tab.click("Use this list")
  expect saved_project(tab).list.schedule
    == Schedule { starts: [13 * 3600, 16 * 3600, 20 * 3600, 22 * 3600] }
}

test "accepting the sample's list as it is leaves nothing to undo" {
  tab = open_tab("/")
  tab.click("Edit the list")
  tab.click("Use this list")
  expect tab.count(css("dialog")) == 0 and tab.is_disabled("Undo")
}

// Returns a list of four shots at any hours, and their times.
fn draw_list(names_parts: Bool, edit rng: random.Rng) -> (Text, List<Seconds>) {
  times = List.filled_by(4, _ => Size(rng.between(6, 23) * 3600))
  part = if names_parts { "mass" } else { "" }
  lines = List.filled_by(4, at => "{at},{to_minute(times[at])},{part}")
  ("name,time,part\n{lines.join("\n")}", times)
}

type Origin = pasted | saved_without_times

test "through any edits, the times are the last accepted unless she changes them or guesses again" {
  set_time_limit(240s)  // Each run makes eight edits.
  (origin, names_parts) = (each(Origin.pasted, Origin.saved_without_times), each(false, true))
  var rng = random.new(2 * u64(Int(origin)) + if names_parts { 1 } else { 0 })
  (first_text, first_times) = draw_list(names_parts, edit rng)
  tab = if origin == :pasted { open_pasted(first_text) } else { open_small() }
  if origin == :saved_without_times {
    project = Project.with_plan("Older", ShotList { text: first_text }, Plan {})
    save_project(tab, project)
  }

  var accepted: Schedule? = if names_parts { none } else { Schedule.guess(first_times) }
  for round in 0..8 {
    if rng.below(3) == 0 { tab.reload() }
    tab.click("Edit the list")
    needs_times = round % 3 != 1
    (text, times) = draw_list(not needs_times, edit rng)
    tab.type("List of shots", text)
    var shown = copy accepted
    if needs_times {
      var schedule = accepted else Schedule.guess(times)
      if rng.below(3) == 0 {
        tab.click("Guess again")
        schedule = Schedule.guess(times)
      }

      if rng.below(4) == 0 {
        tab.type("Time of the waltz", "19:0{round}")
        tab.press_in("Album title", "end")
        schedule.starts[Int(Part.waltz)] = 19 * 3600 + round * 60
      }

      expect shown_times(tab)
        == schedule.starts.map(start => start.map(to_minute) else "").join(" ")
      shown = schedule
    }

    if rng.below(4) == 0 {
      tab.click("Cancel")
      tab.click("Discard")
    } else {
      tab.click("Use this list")
      accepted = shown
    }
  }
}
