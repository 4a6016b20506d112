import unicode

const names: List<Text> = [
  "IMG_7", "XV", "XV.Misa_1", "XV.Misa_2", "Sra. Ortega 1", "xv.1", "xv.2", "Sofía 1", "Sofia 1",
  "Ángel",
]

test "a file matches the shot that it's named for, however that's typed, and no other" {
  ending = each("", ".CR3", ".nef", ".JPG")
  for shot in names {
    for file in names {
      for typed in [file, unicode.upper(file), unicode.nfd(file)] {
        expect (stem("{typed}.jpg") == stem("{shot}{ending}")) == (file == shot)
      }
    }
  }
}
