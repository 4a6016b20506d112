import test_tabs { BrowserTab, css, wait }
import ./helpers {
  add_moment, edit_list, five_shots, framed, make_essential, mark_shot, open_pasted, open_small,
  open_three_frames, open_timed, past_midnight, paste_list, saved_text, show_screen, shown_shares,
  slide, solo_and_family,
}

with test_tabs

// Returns who vanishes, loses, arrives and gains.
fn fates(tab: BrowserTab) -> List<Text> {
  ["vanishes", "loses", "arrives", "gains"].map(
    fate => tab.texts(css(".fate-{fate} li")).join(", ")
  )
}

test "the album is compared with the latest version, or any version with another" {
  tab = open_small()
  tab.click("Versions")
  expect tab.is_visible("No versions yet")
  tab.click("Save version")
  expect tab.texts(css(".since")) == ["Since Version 1: nobody gains or loses"]
  slide(tab, "Pages for the Mass", 1)
  slide(tab, "Pages for the waltz", 2)
  expect fates(tab) == ["Madrina 1 → 0", "", "Amiga 0 → 1", "Sofía 3 → 4"]
  expect tab.texts(css(".since b")) == ["Madrina vanishes", "Amiga arrives", "Sofía gains"]
  expect tab.texts(css(".page-changes span"))
    == ["Mass 2 → 1 page", "Portraits 1 page", "Waltz 1 → 2 pages", "Party 36 pages"]
  tab.click("1 shot added")
  tab.click("1 shot dropped")
  expect tab.texts(css(".shots-added .shot-name")) == ["w2"]
  expect tab.texts(css(".shots-dropped .shot-name")) == ["m3"]

  tab.click("Save version")
  expect fates(tab) == ["", "", "", ""]
  expect tab.texts(css(".division > *")).join(" ") == "1 1 2 36 2 1 1 36"
  tab.type("Compare to", "Version 1")
  slide(tab, "Pages for the party", 40)
  expect fates(tab) == ["Amiga 1 → 0", "Sofía 4 → 3", "Madrina 0 → 1", ""]
  expect tab.texts(css(".since b")) == ["4 vanish"]
}

test "saving twice makes one version, which can be renamed, deleted and brought back" {
  tab = open_small()
  tab.click("Save version")
  tab.click("Save version")
  expect tab.is_visible("This album is already saved as Version 1.")
  tab.click("Versions")
  for name in ["  ", "For Mamá"] {
    tab.type("Name of Version 1", name)
    tab.press("enter")
  }

  tab.click("Delete For Mamá")
  expect tab.is_visible("No versions yet")
  tab.click("Undo")
  tab.reload()
  tab.click("Versions")
  expect tab.texts(css(".saved .muted")) == ["5 shots"] and tab.is_visible("Restore For Mamá")
}

test "a version that the browser has no room for isn't called saved" {
  tab = open_small()
  tab.set_storage_full(true)
  tab.click("Save version")
  expect tab.is_visible("Your changes couldn't be saved on this device.")
  expect not tab.has_text(css(".toasts"), "Saved.")
}

test "each press of Save says that the album is saved exactly when it's in storage" {
  tab = open_small()
  for _ in 0..3 {
    tab.set_storage_full(each(false, true))
    tab.click("Save version")
    is_stored = saved_text(tab).contains("Version 1")
    is_said =
      tab.has_text(css(".toasts"), "Saved.") or tab.has_text(css(".toasts"), "already saved")
    expect is_said == is_stored
    wait(1m)
  }
}

test "restoring a version brings back its album" {
  tab = open_small()
  tab.click("Save version")
  slide(tab, "Pages for the waltz", 20)
  slide(tab, "Weight of Friends", 10)
  tab.click("Versions")
  tab.click("Restore Version 1")
  expect tab.is_visible("Restored the settings of Version 1.")
  tab.click("Album")
  expect shown_shares(tab) == "2 1 1 36" and framed(tab) == "m1 m3 r1 w1 p1"
}

test "restoring a version keeps later pins and essential people, and says so" {
  tab = open_small()
  tab.click("Save version")
  make_essential(tab, "Abuelo")
  tab.click("Shots")
  tab.click("Pin w2")
  tab.click("Versions")
  tab.click("Restore Version 1")
  expect tab.has_text(css(".toasts"), "Your other pins and essential people were kept.")
  tab.click("Album")
  expect framed(tab) == "m1 m5 r1 w2 p1"
}

test "restoring a version keeps out a shot that it had pinned, and says so" {
  set_time_limit(120s)  // It goes through three dialogs and Versions.
  tab = open_pasted(five_shots)
  mark_shot(tab, "M1", "Pin")
  tab.click("Save version")
  mark_shot(tab, "M1", "Leave out")
  tab.click("Versions")
  tab.click("Restore Version 1")
  tab.click("Album")
  expect framed(tab) == "M2 R1 W1 F1"
  expect tab.is_visible("Restored the settings of Version 1. Your left-out shots were kept out.")
  tab.click("Versions")
  tab.click("1 shot dropped")
  expect tab.texts(css(".shots-dropped .shot-name")) == ["M1"]
}

test "a restore says just what it kept, whatever a shot's mark was then and is now" {
  set_time_limit(240s)  // Each run marks a shot four times.
  tab = open_small()
  then = each("Automatic", "Pin", "Leave out")
  mark_shot(tab, "m3", then)
  tab.click("Save version")
  for now in ["Automatic", "Pin", "Leave out"] {
    mark_shot(tab, "m3", now)
    tab.click("Versions")
    tab.click("Restore Version 1")
    kept = match now {
      "Pin" if then != now => " Your other pins and essential people were kept."
      "Leave out" if then != now => " Your left-out shots were kept out."
      else => ""
    }

    expect tab.is_visible("Restored the settings of Version 1.{kept}")
    tab.click("Album")
    is_left_out = (if now == "Automatic" { then } else { now }) == "Leave out"
    expect framed(tab) == if is_left_out { "m1 m4 r1 w1 p1" } else { "m1 m3 r1 w1 p1" }
    wait(1m)
  }
}

test "a restore mentions both an essential person and a left-out shot that it kept" {
  tab = open_small()
  tab.click("Save version")
  make_essential(tab, "Abuelo")
  mark_shot(tab, "r1", "Leave out")
  tab.click("Versions")
  tab.click("Restore Version 1")
  expect tab.has_text(css(".toasts"), "people were kept. Your left-out shots were kept out.")
}

test "a version counts the page that a pin borrowed" {
  tab = open_small()
  slide(tab, "Pages for the Mass", 0)
  tab.click("Shots")
  tab.click("Pin m5")
  tab.click("Save version")
  tab.click("Versions")
  expect tab.texts(css(".division > *")).join(" ") == "1 1 1 37"
}

test "a version that's saved in the middle of a drag restores the album that it shows" {
  tab = open_small()
  page_width = tab.bounding_box(css("#ribbon")).width / 40.0
  tab.hover("Start of the party")
  tab.pointer_down()
  tab.point_at(css("#ribbon"), 10.0 * page_width, 20.0)
  tab.press_in("Save version", "enter")
  tab.pointer_up()
  slide(tab, "Pages for the party", 40)
  tab.click("Versions")
  expect tab.texts(css(".division > *")).join(" ") == "2 1 7 30"
  tab.click("Restore Version 1")
  expect shown_shares(tab) == "2 1 7 30"
}

test "moments are compared, and outlast a restore, a reload and an edit, but not a new list" {
  set_time_limit(120s)  // It reloads, and goes through five dialogs.
  tab = open_three_frames(solo_and_family)
  tab.click("Save version")
  add_moment(tab, "Solo", "Portraits", 2, is_her_alone: true)
  add_moment(tab, "All", "Portraits", 0)
  tab.click("Versions")
  expect tab.texts(css(".moment-changes li")) == ["Solo 0 → 2"]
  tab.click("Restore Version 1")
  expect tab.is_visible("Restored the settings of Version 1. Your current moments were kept.")
  tab.click("Album")
  expect framed(tab) == "P1 P3 G1"

  tab.reload()
  edit_list(tab, "{solo_and_family}\nP5, 16:25:00, 2, Sofía")
  expect framed(tab) == "P1 P3 G1"
  tab.click("Save version")
  tab.click("Versions")
  tab.click("Restore Version 2")
  expect tab.is_visible("Restored the settings of Version 2.")
  expect tab.count(css(".moment-changes")) == 0
  show_screen(tab, "Moments")
  expect tab.is_visible("Change Solo")

  paste_list(tab, past_midnight)
  show_screen(tab, "Moments")
  expect tab.has_text(css("main"), "No moments yet.")
}

test "a dropped shot that has left the list says so, and opens no dialog" {
  tab = open_timed("A, 16:00:01, 5, Sofía\nB, 16:10:00, 2, Ana")
  tab.click("Save version")
  edit_list(tab, "A, 16:00:01, 5, Sofía")
  show_screen(tab, "Versions")
  expect fates(tab) == ["Ana 1 → 0", "", "", ""]
  tab.click("1 shot dropped")
  tab.click("B: Ana")
  expect tab.is_visible("B is no longer in the list.") and tab.count(css("dialog")) == 0
}
