import test_tabs { css }
import ./helpers { open_small }

test "a title tells a woman from a man, and a name alone doesn't" {
  women = [
    "Mamá Elena", "TIA Rosa", "Madrina", "Doña Meche", "Sra. Ortega", "Sra.Ortega", "Dama Fer",
  ]
  men = ["Papá Raúl", "Tío Nacho", "Padre Miguel", "Don Pancho", "Sr. Ortega", "Chambelán Iker"]
  for name in women { expect look_of(Person.named(name)) == :woman }
  for name in men { expect look_of(Person.named(name)) == :man }
  for name in ["Lucero", "Tiago", "Donato", "Friend Sam", ""] {
    expect look_of(Person.named(name)) == :plain
  }
}

test "every title that sets a group has a look, except for the one that fits anyone" {
  titles = Group.all.flat_map(group => group.titles.words().list())
  expect titles.filter(title => look_of(Person.named(title)) == :plain) == ["friend"]
}

test "Mamá and Papá are drawn differently" with test_tabs {
  tab = open_small()
  expect tab.count(css("#page-1 .look-woman .arms")) == 1
    and tab.count(css("#page-1 .trousers")) == 0
  expect tab.count(css("#page-4 .look-man .trousers")) == 1
}
