// Which screen is showing beside the controls.

pub table Screen | label: Str {
  album          | "Album"
  people         | "People"
}

pub var screen = Screen.album

pub fn show(chosen: Screen) { @screen = chosen }

pub fn show_page(number: Int) {
  @screen = :album
  Window.scroll_to("page-{number}")
}
