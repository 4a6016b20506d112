import json { Json }

// How many frames a part's pages have. The rhythm repeats for as many pages as the part has.
pub table Pace | label: Str   | rhythm: [Size; 4] {
  single       | "One a page" | [1, 1, 1, 1]
  airy         | "Airy"       | [1, 2, 2, 1]
  balanced     | "Balanced"   | [1, 3, 2, 4]
  full         | "Full"       | [3, 6, 4, 5]
}

pub Pace is Json

pub fn Pace.frames_by_page(self, pages: Size) -> List<Size> {
  claim result.size == pages

  List.filled_by(pages, page => @rhythm[page % 4])
}

expect Pace.balanced.frames_by_page(6) == [1, 3, 2, 4, 1, 3]
