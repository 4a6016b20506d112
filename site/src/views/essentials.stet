// A name that isn't in the list can be typed too, so that a forgotten relative gets a warning.
import text_search
import widgets/combobox { MultiSelect, Option }
import ../rules/shot { Person }
import ../studio

pub view Essentials() {
  var typed = ""
  live matches = studio.everyone.filter(person => text_search.contains(person.name, @typed))

  <MultiSelect
    aria-label="Essential people"
    placeholder="Add…"
    allows_custom={true}
    chosen={studio.plan.essential.map(option_for)}
    options={@matches.map(option_for)}
    on.search={@typed = value}
    on.change={studio.apply(:essential_people(value.map(option => Person.named(option.label))))}
  />
}

fn option_for(person: Person) -> Option { Option { value: person.id, label: person.name } }
