import ./helpers { people, taken }

fn names_by_page(roll: Roll, album: Album, part: Part) -> List<Text> {
  pages = album.pages.filter(page => page.part == part)
  pages.map(page => page.picks.map(pick => roll.shots[pick.at].name).join(" "))
}

fn waltz_shots(count: Size) -> Roll {
  Roll(List.filled_by(count, at => taken("w{at}", at * 60, rating: at % 5 + 1, part: :waltz)))
}

test "an album with no shots has forty blank pages" {
  album = compose(Roll([]), Plan { essential: people("Ana") })
  expect album.pages.size == 40 and album.pages.all(page => page.picks.is_empty())
  expect album.shots == [] and album.missing == people("Ana")
}

test "the best shots are dealt in order of time, to the pace's rhythm" {
  roll = waltz_shots(10)
  album = compose(roll, Plan { shares: Shares.usual().resized(:waltz, 3) })
  expect names_by_page(roll, album, :waltz) == ["w2", "w3 w4 w7", "w8 w9"]
}

test "pins keep a page for a part that was given none, and all fit on it" {
  roll = waltz_shots(10)
  var plan = Plan { shares: Shares.usual().resized(:party, 40) }
  for name in ["w0", "w1", "w5"] { plan.set_mark(name, :pinned) }
  album = compose(roll, plan)
  expect names_by_page(roll, album, :waltz) == ["w0 w1 w5"]
  expect album.shares.of(:party) == 39
}
