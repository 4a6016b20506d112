import json { Json }
import ./shot { Person }

// Each person is in one group, and has its weight. A name that begins with one of the `titles`
// starts out in that group.
pub table Group | label: Str     | titles: Str {
  quinceanera   | "Quinceañera"  | "quinceanera festejada"
  parents       | "Parents"      | "mama papa mami papi mother father mom dad"
  godparents    | "Godparents"   | "madrina padrino godmother godfather"
  family        | "Family"       | "abuela abuelo abuelita abuelito tia tio prima primo hermana hermano"
  friends       | "Friends"      | "amiga amigo dama chambelan friend"
  guests        | "Other guests" | ""
}

pub Group is Json

pub fn Group.guess(person: Person) -> Group {
  (first_word, _) = person.id.cut(' ')
  Group.all.first_where(group => group.titles.words().list().has(first_word)) else :guests
}

expect Group.guess(Person.named("Mamá Elena")) == :parents
expect Group.guess(Person.named("CHAMBELÁN Diego")) == :friends
expect Group.guess(Person.named("Tiago")) == :guests

// A "Padre" at a Mass is the priest.
expect Group.guess(Person.named("Padre Miguel")) == :guests
