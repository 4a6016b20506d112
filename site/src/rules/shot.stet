import json { Json }
import text_search
import ./part { Part }

// Zero stands for a shot that hasn't been rated.
pub type Rating = Int where 0 <= it <= 5

pub type Stars = Int where 1 <= it <= 5

// Seconds on the camera's clock, from the midnight that begins some day.
pub type Seconds = Size

// A person is known by `id`, so that "Sofía" and "sofia" are the same girl.
pub data Person { key id: Text, name: Text }

pub Person is Json

pub fn Person.named(name: Str) -> Person {
  tidy_name = single_spaced(name)
  Person { id: text_search.fold(tidy_name), name: tidy_name }
}

// A page shows a run of spaces as one, so two names mustn't differ by just that.
pub fn single_spaced(name: Str) -> Text { name.replace("\u{a0}", " ").words().list().join(" ") }

pub data Shot { key name: Text, time: Seconds, part: Part, rating: Rating, people: List<Person> }

// An unrated shot counts as one star, so that weights still work in a list without ratings.
pub fn Shot.stars(self) -> Stars { max(@rating, 1) }

// The rules' claims call these two as well, so each says what it means.
pub fn Shot.shows(self, person: Person) -> Bool {
  claim result == any shown in @people { shown.id == person.id }

  @people.any(other => other.id == person.id)
}

pub fn appearances(shots: [Shot], person: Person) -> Int {
  claim result == shots.filter(shot => shot.shows(person)).size

  shots.count(shot => shot.shows(person))
}

pub fn everyone_in(shots: [Shot]) -> List<Person> {
  claim every person: Person {
    if appearances(shots, person) > 0 { result.any(other => other.id == person.id) }
  }

  claim result.all_distinct(person => person.id)

  without_repeats(shots.flat_map(shot => shot.people))
}

// Keeps each person once, with their name as it's first spelled.
pub fn without_repeats(people: [Person]) -> List<Person> {
  claim every person in people { result.any(other => other.id == person.id) }
  claim result.all_distinct(person => person.id)

  var by_id = Map<Text, Person>()
  for person in people {
    invariant every id, kept in by_id { kept.id == id }

    if not by_id.has(person.id) { by_id[person.id] = person }
  }

  by_id.values()
}

pub fn names_of(people: [Person]) -> Text { people.map(person => person.name).join(", ") }

expect Person.named(" Tía  Rosa ") == Person { id: "tia rosa", name: "Tía Rosa" }

// A web page may copy a space that doesn't break, and a Mac may write an accent after its letter.
expect Person.named("Ti\u{301}a\u{a0}Rosa\u{a0}").id == "tia rosa"
