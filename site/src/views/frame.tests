import test_tabs { css }
import ../rules/helpers as rules_helpers { taken }
import ./helpers { open_pasted }

fn captions(who: Str) -> List<Text> {
  captions_for(taken("a", 0, who: who)).map(caption => {
    Text("{caption.from}-{caption.until} {caption.wording.names} {caption.wording.more}".trim())
  })
}

test "each width gets as many whole names as fit it, and a count of the rest" {
  expect captions("") == ["0-0 Nobody named"]
  expect captions("Sofía Ana") == ["0-0 Sofía, Ana"]
  expect captions("Sofía Guadalupe Maximiliano Inés Renata") == [
    "0-30 Sofía and 4 more",
    "30-46 Sofía, Guadalupe and 3 more",
    "46-0 Sofía, Guadalupe, Maximiliano, Inés, Renata",
  ]
}

test "a frame of any width shows one caption, and cuts none of it off" with test_tabs {
  names = "Sofía; Mamá Elena; Chambelán Emilio; Abuela Carmen; Chambelán Maximiliano"
  tab = open_pasted("a, 13:00:00, 5, {names}")
  var seen = Set<Text>()
  for width in 240..940 by 35 {
    tab.resize(width, 800)
    expect not tab.overflows_horizontally(css(".leaf .who"))
    seen.add(tab.texts(css(".leaf .who > *")).join("|"))
  }

  expect seen.keys() == [
    "Sofía and 4 more",
    "Sofía, Mamá Elena and 3 more",
    "Sofía, Mamá Elena, Chambelán Emilio and 2 more",
    "Sofía, Mamá Elena, Chambelán Emilio, Abuela Carmen and 1 more",
  ]
}
