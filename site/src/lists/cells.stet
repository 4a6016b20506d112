// Cuts a list into lines, and a line into cells.
import csv
import ./clock { is_a_time }

// Excel on a Mac can end its lines with a lone CR.
pub fn with_plain_line_ends(text: Str) -> Text { text.replace("\r\n", "\n").replace("\r", "\n") }

// Returns none if the line's quotation marks don't match.
pub fn cells_in(line: Str, column_count: Size) -> List<Text>? {
  separator = find_separator(line, column_count)
  leniency = csv.Leniency { quotes: :allow_stray, trim_around_quotes: true }
  rows = csv.rows(csv.repair(line, separator, leniency: leniency), separator) catch _ {
    return none
  }

  rows.flat_map(cells => cells.map(cell => Text(cell.trim())))
}

// Each line has its own, since she may type lines under a spreadsheet's rows.
fn find_separator(line: Str, column_count: Size) -> csv.Separator {
  separators: [csv.Separator; 4] = [',', '\t', ';', '|']
  separators.max_by(separator => fit_of(separator, line, column_count)) else panic("there are four")
}

// How well a separator suits a line. More is better, and the first field that differs decides.
type Fit {
  // People are listed with commas or semicolons too, but those never set off a time.
  sets_off_a_time: Bool,
  leaves_no_tab_in_a_cell: Bool,
  columns_filled: Size,
  // This is greatest for the separator that comes first in the line.
  earliness: Int,
}

Fit is Ordered

fn fit_of(separator: csv.Separator, line: Str, column_count: Size) -> Fit {
  cells = line.split(separator).list()
  first_with_a_tab = cells.find_where(cell => cell.trim().has('\t'))

  // What follows such a tab is in a spreadsheet's cell, which may be a note that mentions a time.
  before_any_tab = cells[..first_with_a_tab else cells.size]
  Fit {
    sets_off_a_time: before_any_tab.any(cell => is_a_time(cell)),
    leaves_no_tab_in_a_cell: first_with_a_tab is none,
    columns_filled: min(cells.size, column_count),
    earliness: -cells[0].size,
  }
}
