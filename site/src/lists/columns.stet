// Which cell of a line holds what. Headings and parts may be in English or in Spanish.
import text_search
import ../rules/part { Part }

pub data Columns {
  name: Size = 0,
  time: Size = 1,
  rating: Size? = 2,
  people: List<Size> = [3],
  part: Size? = none,
  count: Size = 4,
}

const name_words = "name file filename shot photo image nombre archivo foto toma"
const time_words = "time taken datetime datetimeoriginal timestamp hora"
const rating_words = "rating ratings stars calificacion clasificacion estrellas"
const people_words = "people who personas quien quienes keywords subject"
const part_words = "part parte momento"

// Returns none if these cells aren't headings, since they don't name both a shot and its time.
pub fn Columns.from_headings(cells: [Text]) -> Columns? {
  Columns {
    name: try find_heading(cells, name_words),
    time: try (find_heading(cells, time_words) else find_heading(cells, "date fecha")),
    rating: find_heading(cells, rating_words),
    people: with_blanks_after(find_heading(cells, people_words), cells),
    part: find_heading(cells, part_words),
    count: cells.size,
  }
}

// A sheet may give each person a cell, with a heading over only the first.
fn with_blanks_after(column: Size?, cells: [Text]) -> List<Size> {
  var columns: List<Size> = [column else return []]
  for next in columns[0] + 1..cells.size {
    if not cells[next].is_empty() { break }
    columns.push(next)
  }

  columns
}

fn find_heading(cells: [Text], words: Str) -> Size? {
  cells.find_where(cell => has_one_of(cell, words))
}

fn has_one_of(cell: Str, words: Str) -> Bool {
  folded = text_search.fold(cell).replace("_", " ")
  folded.words().list().any(word => words.words().list().has(word))
}

table words_for(part: Part) -> Str {
  :mass      => "mass church misa iglesia"
  :portraits => "portrait portraits retrato retratos sesion"
  :waltz     => "waltz vals"
  :party     => "party reception fiesta recepcion"
}

pub fn read_part(cell: Str) -> Part? {
  Part.all.first_where(part => has_one_of(cell, words_for(part)))
}
