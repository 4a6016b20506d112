import test_tabs { css }
import ./helpers { edit_list, open_small, small_list }

with test_tabs

test "the copied names and the spreadsheet have just the album's shots, in its order" {
  tab = open_small()
  tab.type("Frames for the waltz", "Full")
  tab.click("Copy names")
  expect tab.copied() == "m1, m3, r1, w1, w2, p1"
  tab.click("Download CSV")

  // Reading the file as text drops the mark that Excel needs, so that's looked for in its bytes.
  expect tab.downloads()[0].body.starts_with([0xef, 0xbb, 0xbf])
  expect tab.downloads()[0].text().lines() == [
    "page,frame,part,name,time,rating,people,moments",
    `1,1,Mass,m1,13:00:00,5,"Sofía, Mamá",`,
    "2,1,Mass,m3,13:10:00,3,Madrina,",
    "3,1,Portraits,r1,16:00:00,4,Sofía,",
    `4,1,Waltz,w1,20:00:00,5,"Sofía, Papá",`,
    `4,2,Waltz,w2,20:05:00,2,"sofia, Amiga",`,
    "5,1,Party,p1,22:00:00,3,,",
  ]
}

test "a photograph takes the place of the sketch that has its name" {
  tab = open_small()
  tab.add_file("M3.JPG", "image/jpeg", [0xff, 0xd8])
  tab.add_file("m1.xmp", "text/xml", "<x/>".bytes)
  tab.type(css("input[type=file]"), "m1.xmp")
  tab.type(css("input[type=file]"), "M3.JPG")
  expect tab.is_visible("File names match 1 of the list's 9 shots.")
  expect tab.count(css("#page-2 img")) == 1 and tab.count(css(".leaf .sketch")) == 4
}

test "a shot with a dot in its name gets its own photograph, and no other" {
  tab = open_small()
  edit_list(tab, small_list.replace("m1", "XV.Misa_1").replace("m3", "XV.Misa_3"))
  for name in ["XV.jpg", "XV.Misa_3.jpg"] {
    tab.add_file(name, "image/jpeg", [0xff, 0xd8])
    tab.type(css("input[type=file]"), name)
  }

  expect tab.count(css("#page-1 img")) == 0 and tab.count(css("#page-2 img")) == 1
}
