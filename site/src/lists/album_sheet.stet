// The finished album as a spreadsheet, for whoever lays out and prints it.
import csv
import ../rules/album { Album }
import ../rules/coverage { moments_of }
import ../rules/plan { Plan }
import ../rules/shot { Shot, names_of }
import ./clock { to_second }

pub fn write_sheet(album: Album, shots: [Shot], plan: Plan) -> Text {
  var sheet = csv.Writer.for_people(',', columns: [
    :general, :general, :general, :words, :general, :general, :general, :words,
  ])
  sheet.write_row(["page", "frame", "part", "name", "time", "rating", "people", "moments"])
  for page_index, page in album.pages {
    for frame_index, pick in page.picks {
      shot = shots[pick.at]
      sheet.write_row([
        "{page_index + 1}",
        "{frame_index + 1}",
        page.part.label,
        shot.name,
        to_second(shot.time),
        "{shot.rating}",
        names_of(shot.people),
        moments_of(shot, plan).join(", "),
      ])
    }
  }

  // Without this mark, Excel garbles the accents.
  "\u{feff}{sheet.take_text()}"
}
