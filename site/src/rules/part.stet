import json { Json }

// The parts of the celebration, in the order that the album shows them.
pub table Part | label: Str  | phrase: Str {
  mass         | "Mass"      | "the Mass"
  portraits    | "Portraits" | "the portraits"
  waltz        | "Waltz"     | "the waltz"
  party        | "Party"     | "the party"
}

pub Part is Json
