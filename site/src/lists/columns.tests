test "a cell that mentions two parts belongs to the one that it begins with" (
  part: Part,
  other: Part,
) {
  for word in words_for(part).words() {
    for place in words_for(other).words() { expect read_part("{word} en la {place}") == part }
  }
}
