// The moments, in the order that they were added, and how many shots each has.
import fields
import icons { Icon }
import extra/data_table { actions_column, column }
import ../lists/clock { to_minute }
import ../rules/coverage { count_own, start_of }
import ../rules/moment { Moment }
import ../studio
import ./moment_dialog { MomentDialog }

pub data MomentRow { name: Text, part: Text, covers: Text, wanted: Int, listed: Int, placed: Int }

pub MomentRow is fields.Fields

pub view MomentList() {
  var is_adding = false
  var changing: Moment? = none

  <div class="row intro">
    <p class="muted">
      "Moments choose their shots after pins and essential people, and before scores."
    </p>
    <button on.click={@is_adding = true}><Icon name={icons.plus}/>"Add a moment"</button>
  </div>
  <MomentTable
    on.change={@changing = studio.plan.moments.all.first_where(moment => moment.name == value)}
  />
  if @is_adding {
    <MomentDialog key="new" original={none} on.close={@is_adding = false}/>
  }
  if @changing is some(moment) {
    <MomentDialog key={moment.name} original={moment} on.close={@changing = none}/>
  }
}

// `on.change` is given the name of the moment that she wants to change.
view MomentTable(on.change: Text) {
  live rows = studio.plan.moments.all.map(moment => MomentRow {
    name: moment.name,
    part: moment.part.label,
    covers: describe_cover(moment),
    wanted: moment.wanted,
    listed: count_own(studio.roll.shots, moment, studio.plan),
    placed: count_own(studio.chosen, moment, studio.plan),
  })

  // The order settles ties, so the table always shows it.
  live columns = [
    column("name", "Moment", sortable: false, cell_class: "wrap"),
    column("part", "Part", sortable: false),
    column("covers", "Covers", sortable: false, cell_class: "wrap"),
    column("wanted", "Wanted", sortable: false),
    column("listed", "In the list", sortable: false),
    column("placed", "In the album", sortable: false),
    actions_column("Actions", width: 96),
  ]
  live table = data_table.table(@rows, row => row.name, @columns, is_paged: false)

  <data_table.Table
    table={@table}
    label="Moments"
    class="in-pane"
    empty="No moments yet. Add one for the last doll, the cake, or her alone."
  >
    view cell(row, field) {
      match field {
        "actions" => {
          <button
            class="small ghost icon"
            aria-label="Change {row.name}"
            on.click={on.change(row.name)}
          >
            <Icon name={icons.pencil}/>
          </button>
          <button
            class="small ghost icon"
            aria-label="Remove {row.name}"
            on.click={studio.apply(:moments(studio.plan.moments.without(row.name)))}
          >
            <Icon name={icons.trash}/>
          </button>
        }
        else => <span class="fact">{@table.cell_text(row, field)}</span>
      }
    }
  </data_table.Table>
}

fn describe_cover(moment: Moment) -> Text {
  times = match moment.span {
    some(span) => "{to_minute(start_of(span.first))} to {to_minute(start_of(span.last))}"
    none => "The whole part"
  }

  if moment.is_her_alone { "{times}, her alone" } else { times }
}
