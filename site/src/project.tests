import json
import ./rules/part { Part }

test "the sample has nine hundred shots, whose parts are guessed from their pauses" {
  reading = Project.sample().list.reading()
  expect reading.unread.lines == []
  expect Part.all.map(part => reading.listing.roll().shots.count(shot => shot.part == part))
    == [180, 230, 180, 310]
}

test "a new version's number is above those that are left" {
  var project = Project.sample()
  for _ in 0..3 { project.add_version(Roll([])) }
  project.delete_version(1)
  project.add_version(Roll([]))
  expect project.versions.map(version => version.name) == ["Version 2", "Version 3", "Version 4"]
}

test "a project reads back as it was saved, with its pins, people and versions" (
  changes: List<Change>,
) {
  var project = Project("", ShotList { text: "a, 13:00:00, 5, Sofía; Mamá\nb, 20:00:00, 2, Chuy" })
  roll = project.list.reading().listing.roll()
  for change in changes {
    project.add_version(roll)
    project.apply(change, roll)
  }

  expect json.decode<Project>(json.encode(project)) == project
}

test "no part can be made to start before the first page, nor the Mass after it" {
  var project = Project("", ShotList { text: "" })
  project.apply(:start(:mass, 1), Roll([]))
  expect project.plan == Plan {}
  project.apply(:start(:waltz, Int.min_value()), Roll([]))
  expect Part.all.map(part => project.plan.shares.of(part)) == [0, 0, 26, 14]
}

test "a handle that can't move changes nothing, even where a pin has borrowed a page" {
  var project = Project("", ShotList { text: "name, time, part\nm, 13:00:00, mass" })
  roll = project.list.reading().listing.roll()
  project.apply(:share(:mass, 0), roll)
  project.apply(:mark("m", :pinned), roll)
  before = copy project
  project.apply(:start(:portraits, -1), roll)
  expect project == before
}

test "a new list starts with Her alone only if six bursts have a portrait of her alone" {
  five = List.filled_by(5, at => "p{at}, 16:0{at}:00, portraits, Sofía").join("\n")
  (sixth, starts_with_it) = each(
    ("16:30:00, portraits, Sofía", true),
    ("16:04:03, portraits, Sofía", true),
    ("16:04:02, portraits, Sofía", false),
    ("16:30:00, waltz, Sofía", false),
    ("16:30:00, portraits, Sofía; Mamá", false),
    ("16:30:00, portraits, Luz", false),
  )
  project = Project("", ShotList { text: "name, time, part, people\n{five}\nx, {sixth}" })
  expect project.plan.moments == if starts_with_it { Moments.her_alone() } else { Moments() }
}

test "the sample's text, pasted as a new list, starts with Her alone too" {
  expect Project("", ShotList { text: sample_text }).plan.moments == Project.sample().plan.moments
}

test "a celebration that was saved before there were moments opens with none" {
  var project = Project.sample()
  project.add_version(project.list.reading().listing.roll())
  older = json.encode(project).replace(`,"moments":` + json.encode(project.plan.moments), "")
  expect not older.contains("moments")
  opened = json.decode<Project>(older)
  expect opened.plan == Plan { ..project.plan, moments: Moments() }
  expect opened.versions.map(version => version.plan) == [opened.plan]
}

// An earlier release saved this, and it has to go on opening.
const saved_with_moments = `{"title":"XV","list":{"text":"a, 13:00:00, 5, Sofía\nb, 22:00:00, 2, Chuy","schedule":{"starts":[46800,79200,null,null]}},"plan":{"shares":{"pages":[8,10,8,14]},"paces":["balanced","airy","balanced","balanced"],"weights":[10,7,5,3,2,1],"repeat_percent":50,"burst_gap":2,"marks":{"b":"pinned"},"groups":{"sofia":"quinceanera"},"essential":[],"moments":{"all":[{"name":"Última muñeca","part":"party","wanted":3,"is_her_alone":false,"span":{"first":1020,"last":1025}},{"name":"Cake","part":"party","wanted":3,"is_her_alone":false}]},"fewest_stars":1},"versions":[]}`

test "saved moments open as they were, unless a name is blank or is another's" {
  expect json.encode(json.decode<Project>(saved_with_moments)) == saved_with_moments
  for name in ["", "ULTIMA MUNECA"] {
    expect json.try_decode<Project>(saved_with_moments.replace("Cake", name)) is none
  }
}

// The build before there was a setting for stars chose these from the sample.
const first_album = """
  004 026 028 030 034 055 060 083 099 102 106 116 121 124 138 152 155 166 170 180 204 246 282 296
  307 310 313 333 353 366 368 383 401 404 407 415 423 427 430 432 433 438 444 445 456 469 497 506
  521 528 537 541 564 568 572 596 600 619 626 630 635 640 641 644 648 665 668 671 692 703 705 708
  721 732 741 744 747 757 787 792 795 797 822 824 843 849 855 872 889
  """

test "at one star, the sample's album is as it was before there was a setting" {
  project = Project.sample()
  album = compose(project.list.reading().listing.roll_for(project.plan), project.plan)
  expect album.shots.map(shot => shot.name) == first_album.words().list().map(n => "XV_{n}")
}
