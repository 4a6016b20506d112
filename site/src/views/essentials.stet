// A name that isn't in the list can be typed too, so that a forgotten relative gets a warning.
import text_search
import widgets/combobox { MultiSelect, Option }
import ../rules/shot { Person }
import ../studio

// The first suggestion while no name is typed. It's drawn as a hint, and names nobody.
const hint = Option { value: "Hint", label: "" }

pub view Essentials() {
  var typed = ""

  fn choose(options: [Option]) {
    people = options.map(option => person_named(option.label))
    studio.apply(:essential_people(people.filter(person => not person.id.is_empty())))
  }

  <MultiSelect
    aria-label="Essential people"
    placeholder="Add…"
    allows_custom={true}
    chosen={studio.plan.essential.map(option_for)}
    options={suggestions(@typed)}
    on.search={@typed = value}
    on.change={choose(value)}
  >
    view row(option) {
      if option == hint {
        <span class="muted">"Type a name, or pick one"</span>
      } else {
        {option.label}
      }
    }
  </MultiSelect>
}

// Enter picks the first suggestion, so that's always what she typed, or else the hint.
fn suggestions(typed: Str) -> List<Option> {
  matches = studio.everyone.filter(person => text_search.contains(person.name, typed))
  if matches.is_empty() { return [] }
  named = person_named(typed)

  // The field hides an option whose value is chosen. No id has a capital, so neither of these goes.
  first = if named.name.is_empty() { hint } else { Option { value: "Typed", label: named.name } }
  [first] + matches.filter(person => person.id != named.id).map(option_for)
}

// Someone who is in the list keeps its spelling, however she typed their name.
fn person_named(name: Str) -> Person {
  named = Person.named(name)
  studio.everyone.first_where(person => person.id == named.id) else named
}

fn option_for(person: Person) -> Option { Option { value: person.id, label: person.name } }
