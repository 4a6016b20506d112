// Each person's share of the album, and their group.
import fields
import extra/data_table { DataTable, column }
import ../rules/group { Group }
import ../rules/part { Part }
import ../rules/shot { Person, appearances }
import ../studio

pub data PersonRow {
  id: Text,
  name: Text,
  group: Group,
  is_essential: Bool,
  placed: Int,
  taken: Int,
}

pub PersonRow is fields.Fields

fn PersonRow.person(self) -> Person { Person { id: @id, name: @name } }

pub view People() {
  // This is apart from the rows, so that moving a slider doesn't count the whole roll again.
  live taken =
    Map.of(studio.everyone, person => (person.id, appearances(studio.roll.shots, person)))
  live rows = studio.everyone.map(person => PersonRow {
    id: person.id,
    name: person.name,
    group: studio.plan.group_of(person),
    is_essential: studio.plan.is_essential(person),
    placed: appearances(studio.chosen, person),
    taken: @taken.get(person.id) else panic("everyone was counted"),
  })

  live columns = [
    column("name", "Person", width: 160),
    column("group", "Group", width: 160),
    column("is_essential", "Essential", width: 115),
    column("taken", "Taken", width: 80),
    column("placed", "In album", width: 100),
    column("bar", "Share, by part", width: 165, has_data: false),
  ]
  live table =
    data_table.table(@rows, row => row.id, @columns, default_sort: "group", is_paged: false)

  <DataTable
    table={@table}
    label="People"
    class="in-pane"
    empty="The list doesn't name anyone."
    style.max-height="75dvh"
  >
    view cell(row, field) {
      match field {
        "name" => <span class="toned group-{row.group.name}">{row.name}</span>
        "group" => <GroupSelect person={row.person()} group={row.group}/>
        "is_essential" => {
          <input
            type="checkbox"
            aria-label="{row.name} is essential"
            checked={row.is_essential}
            on.change={studio.apply(:essential(row.person(), checked))}
          />
        }
        "bar" => <ShareBar person={row.person()}/>
        else => <span class="figure">{@table.cell_text(row, field)}</span>
      }
    }
  </DataTable>
}

view GroupSelect(person: Person, group: Group) {
  <select
    aria-label="Group of {person.name}"
    value={group}
    on.change={studio.apply(:group(person, value))}
  >
    for choice in Group.all { <option value={choice.name}>{choice.label}</option> }
  </select>
}

view ShareBar(person: Person) {
  <span class="bar">
    for part in Part.all {
      count = studio.chosen.count(shot => shot.part == part and shot.shows(person))
      if count == 0 { continue }
      <span
        class="part-{part.name}"
        role="img"
        aria-label="{person.name}: {count} in {part.phrase}"
        data-tip="{count} in {part.phrase}"
        style.width="{F64(count) * 100.0 / F64(studio.chosen.size)}%"
      ></span>
    }
  </span>
}
