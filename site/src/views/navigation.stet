// Which screen is showing beside the controls.
import page
import extra/data_table { Query }

pub table Screen | label: Str {
  album          | "Album"
  people         | "People"
  moments        | "Moments"
  shots          | "Shots"
  versions       | "Versions"
}

pub var screen = Screen.album
pub var shot_query = Query {}

pub fn show(chosen: Screen) {
  @screen = chosen
  bring_into_view()
}

// The tabs can be pressed from anywhere on the page, where the screen's top may be out of sight.
pub fn bring_into_view() {
  (_, height) = Window.size()
  if page.rect("#screen") is some(box) and not (0.0 <= box.y < F64(height) / 2.0) {
    Window.scroll_to("screen")
  }
}

pub fn show_shots(query: Query) {
  @screen = :shots
  @shot_query = query
}

pub fn find_shots(words: Str) { show_shots(Query { search: words }) }

pub fn show_page(number: Int) {
  @screen = :album
  Window.scroll_to("page-{number}")
}

pub fn start_over() {
  @screen = :album
  @shot_query = Query {}
}
