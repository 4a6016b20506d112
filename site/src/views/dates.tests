import test_tabs { BrowserTab, css }
import ./helpers { add_moment, album, framed, open_timed, shots_column }

with test_tabs

const two_days = """
  M1, 2026-11-14 13:00:00, 4, Sofía
  R1, 2026-11-07 17:00:00, 4, Sofía
  """

fn status_of(tab: BrowserTab, name: Str) -> Text {
  at = shots_column(tab, "Shot").find(name) else panic("it's in the list")
  shots_column(tab, "Status")[at]
}

test "a moment that moves half of a burst to the portraits of another day doesn't split it" {
  date = each("", "2026-11-14 ")
  tab = open_timed("{two_days}\nK1, {date}13:30:59, 5, Sofía\nK2, 13:31:00, 5, Sofía")
  expect framed(tab) == "M1 K1 R1"
  add_moment(tab, "Garden", "Portraits", 1, first: "13:31", last: "13:40")
  expect album(tab) == "M1 R1 K2" and status_of(tab, "K1") == "Near duplicate"
  tab.click("K2")
  expect tab.texts(css(".burst .shot-name")) == ["K1", "K2"]
}

test "an undated burst holds across the start of a part from another day" {
  undated = "K1, 15:59:59, 5, Sofía\nK2, 16:00:00, 4, Sofía\nR2, 17:00:01, 3, Sofía"
  tab = open_timed("{two_days}\n{undated}")
  expect framed(tab) == "M1 K1 R1"
  for name in ["K2", "R2"] { expect status_of(tab, name) == "Near duplicate" }
}

const sheet = """
  Archivo, Fecha, Hora, Estrellas, Personas
  A, 07/11/2026, 17:00:00, 4, Sofía
  B, 14/11/2026, 16:30:00, 4, Sofía
  C, 14/11/2026, 17:00:01, 4, Abuela Tere
  """

test "a column of dates is read with the times, and a date that can't be read loses no shot" {
  tab = open_timed(sheet)
  expect framed(tab) == "A B C"
  tab.click("Edit the list")
  expect not tab.has_text(css("dialog"), "n't read")
  tab.type("List of shots", "{sheet}\nD, sábado, 18:00:00, 4, Sofía")
  expect tab.texts(css(".findings")) == ["Found 4 shots of 2 people."]
  expect tab.count(css(".skipped")) == 0
  expect tab.texts(css(".unread-dates b")) == ["The page couldn't read 1 date"]
  expect tab.texts(css(".unread-dates li")) == ["Line 5: “sábado”."]
  tab.click("Use this list")
  expect framed(tab) == "A B C D"
}

test "the day ends at 05:00, so a burst across it holds only if its shots are dated" {
  undated = open_timed("A, 04:59:59, 5, Sofía\nB, 05:00:00, 4, Sofía")
  expect framed(undated) == "B A"
  expect undated.texts(css("#page-1 .shot-name")) == ["B"]
  expect undated.texts(css("#page-27 .shot-name")) == ["A"]
  dated = open_timed("A, 2026-11-15 04:59:59, 5, Sofía\nB, 2026-11-15 05:00:00, 4, Sofía")
  expect framed(dated) == "A" and status_of(dated, "B") == "Near duplicate"
}
