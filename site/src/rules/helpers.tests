import ./part { Part }
import ./shot { Person, Rating, Seconds, Shot }

pub fn people(names: Str) -> List<Person> { names.words().list().map(name => Person.named(name)) }

// `who` is first names with spaces between them.
pub fn taken(
  name: Str,
  time: Seconds,
  rating: Rating = 3,
  who: Str = "",
  part: Part = :party,
) -> Shot {
  Shot { name, time, part, rating, people: people(who) }
}
