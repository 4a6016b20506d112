// Every shot of the list, so that one that wasn't chosen can be found and pinned.
import fields
import extra/data_table { DataTable, column }
import ../lists/clock { to_second }
import ../rules/coverage { moments_of }
import ../rules/plan { Plan }
import ../rules/shot { Rating, Seconds, Shot, names_of }
import ../rules/standing { Standing }
import ../studio
import ./frame { stars }
import ./inspector { inspect }
import ./navigation

pub data ShotRow {
  name: Text,
  time: Seconds,
  part: Text,
  rating: Rating,
  people: Text,
  moments: Text,
  status: Text,
  page: Int?,
}

pub ShotRow is fields.Fields

pub view Shots() {
  live rows = List.filled_by(
    studio.roll.shots.size,
    at => row_for(studio.roll.shots[at], studio.standings[at], studio.plan),
  )
  live columns = [
    column("name", "Shot"),
    column("time", "Time", searchable: false),
    column("part", "Part", filter: true),
    column("rating", "Rating", searchable: false),
    column("people", "Who appears", cell_class: "wrap"),
    column("moments", "Moments", cell_class: "wrap"),
    column("status", "Status", filter: true),
    column("page", "Page", searchable: false),
    column("pin", "Pin", has_data: false),
  ]
  live table = data_table.table(
    @rows,
    row => row.name,
    @columns,
    navigation.shot_query,
    default_sort: "time",
    on.query: navigation.show_shots(value),
  )

  <DataTable table={@table} label="Shots" class="in-pane" empty="The list has no shots.">
    view cell(row, field) {
      match field {
        "name" => <button class="link" on.click={inspect(row.name)}>{row.name}</button>
        "time" => "{to_second(row.time)}"
        "rating" => "{stars(row.rating)}"
        "pin" => <PinBox name={row.name}/>
        else => "{@table.cell_text(row, field)}"
      }
    }
  </DataTable>
}

view PinBox(name: Str) {
  <input
    type="checkbox"
    aria-label="Pin {name}"
    checked={studio.plan.marks.get(name) is some(:pinned)}
    on.change={studio.apply(:mark(name, if checked { :pinned } else { none }))}
  />
}

fn row_for(shot: Shot, standing: Standing, plan: Plan) -> ShotRow {
  ShotRow {
    name: shot.name,
    time: shot.time,
    part: shot.part.label,
    rating: shot.rating,
    people: names_of(shot.people),
    moments: moments_of(shot, plan).join(", "),
    status: status_of(standing),
    page: if standing is :placed(number, _) { number } else { none },
  }
}

fn status_of(standing: Standing) -> Text {
  match standing {
    :placed(_, :pinned) => "Pinned"
    :placed(_, _) => "Chosen"
    :left_out => "Left out"
    :too_few_stars => "Too few stars"
    :duplicate_of(_) => "Near duplicate"
    :no_pages => "No pages"
    :no_room => "No room"
  }
}
