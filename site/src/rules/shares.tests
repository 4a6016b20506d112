test "the other parts give and take in proportion" {
  expect Shares.usual().resized(:mass, 24).pages == [24, 5, 4, 7]
  expect Shares { pages: [24, 5, 4, 7] }.resized(:mass, 8) == Shares.usual()
}

test "a part can have the whole album, and then gives it back evenly" {
  everything = Shares.usual().resized(:waltz, 40)
  expect everything.pages == [0, 0, 40, 0]
  expect everything.resized(:waltz, 10).pages == [10, 10, 10, 10]
}

test "a part that was given no pages stays out when another shrinks" {
  expect Shares { pages: [0, 10, 10, 20] }.resized(:party, 0).pages == [0, 20, 20, 0]
}

test "a needy part takes its page from the largest" {
  expect Shares { pages: [0, 1, 0, 39] }.with_a_page_for([:mass, :portraits]).pages == [1, 1, 0, 38]
}

test "any share can be reached from any other" (first: Part, a: Pages, second: Part, b: Pages) {
  expect Shares.usual().resized(first, a).resized(second, b).of(second) == b
}

test "a needy part's last page is the last to go" {
  expect Shares { pages: [1, 1, 1, 37] }.resized(:party, 39, needy: [:mass]).pages == [1, 0, 0, 39]
}
