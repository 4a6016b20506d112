// Which screen is showing beside the controls.
import page
import extra/data_table { Query }

pub table Screen | label: Str {
  album          | "Album"
  people         | "People"
  moments        | "Moments"
  shots          | "Shots"
  versions       | "Versions"
}

pub var screen = Screen.album
pub var shot_query = Query {}

pub fn show(chosen: Screen) {
  @screen = chosen
  bring_into_view()
}

// The tabs are always in view, so the screen's top may be out of sight unless it's next to them.
pub fn bring_into_view() {
  top = page.rect("#screen") else return
  tabs = page.rect(".screen-tabs") else return
  if (tabs.y - top.y).abs() > tabs.height { Window.scroll_to("screen") }
}

pub fn show_shots(query: Query) {
  @screen = :shots
  @shot_query = query
}

pub fn find_shots(words: Str) { show_shots(Query { search: words }) }

pub fn show_page(number: Int) {
  @screen = :album
  Window.scroll_to("page-{number}")
}

pub fn start_over() {
  @screen = :album
  @shot_query = Query {}
}
