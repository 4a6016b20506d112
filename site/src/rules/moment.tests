fn cake_and_doll() -> Moments {
  Moments().with_added(Draft { name: "Cake" }).with_added(Draft { name: " Última  muñeca " })
}

fn names(moments: Moments) -> List<Text> { moments.all.map(moment => moment.name) }

test "a name that's blank, or is another's however it's typed, is refused" {
  moments = cake_and_doll()
  expect moments.with_added(Draft {
    name: each("", "   ", "\u{a0}\t", "\u{3000}"),
  }) fails Refusal.blank_name

  for name in ["ULTIMA MUNECA", "U\u{301}ltima\u{a0}mun\u{303}eca", "última   muñeca "] {
    expect moments.with_added(Draft { name }) fails Refusal.name_taken("Última muñeca")
  }
}

test "a moment has no times or two, and the last isn't before the first" {
  expect Moments().with_added(Draft { name: "a", first: 9 }) fails Refusal.one_time
  expect Moments().with_added(Draft { name: "a", last: 9 }) fails Refusal.one_time
  expect Moments().with_added(Draft { name: "a", first: 9, last: 8 }) fails Refusal.ends_first
  expect Moments().with_added(Draft { name: "a", first: 9, last: 9 }).all[0].span
    == Span { first: 9, last: 9 }
}

test "a changed moment keeps its place, and may keep its own name but not take another's" {
  moments = cake_and_doll()
  cake = moments.all[0]
  expect moments.with_changed(cake, cake.draft()) == moments
  expect names(moments.with_changed(cake, Draft { name: "CAKE" })) == ["CAKE", "Última muñeca"]
  expect moments.with_changed(cake, Draft { name: "ultima muneca" }) fails Refusal.name_taken(
    "Última muñeca"
  )
  expect moments.without("Cake").with_changed(cake, cake.draft()) fails Refusal.outdated
}
