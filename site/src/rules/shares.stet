// How the album's pages are divided. Pages only ever move from one part to another.
import json { Json }
import ./part { Part }

pub const page_count = 40

pub type Pages = Int where 0 <= it <= page_count

pub type Shares { pages: [Pages; 4] }
  claim @pages[0] + @pages[1] + @pages[2] + @pages[3] == page_count

pub Shares is Json

pub fn Shares.usual() -> Shares { Shares { pages: [8, 10, 8, 14] } }

pub fn Shares.of(self, part: Part) -> Pages { @pages[Int(part)] }

pub fn Shares.before(self, part: Part) -> Int { @pages[..Int(part)].sum() }

// Moves as many of the pages as `from` has.
pub fn Shares.move(edit self, from: Part, to: Part, count: Size) {
  require from != to
  claim @of(to) == old @of(to) + min(count, old @of(from))
  claim every part: Part {
    part == from or part == to or @of(part) == (old self).of(part)
  }

  moved = min(count, @of(from))
  @pages[Int(from)] -= moved
  @pages[Int(to)] += moved
}

// Gives a part exactly this many pages. The others give or take in proportion to their sizes,
// except that a needy part gives up its last page only when nothing else is left.
pub fn Shares.resized(self, part: Part, wanted: Pages, needy: [Part] = []) -> Shares {
  claim result.of(part) == wanted

  // Enlarging one part never enlarges another, and shrinking one never shrinks another.
  claim every other: Part {
    if other != part and wanted >= @of(part) { result.of(other) <= @of(other) }
  }

  claim every other: Part {
    if other != part and wanted <= @of(part) { result.of(other) >= @of(other) }
  }

  others = Part.all.filter(other => other != part)
  var shares = self
  while shares.of(part) < wanted {
    givers = others.filter(other => shares.of(other) > 0)
    giver = givers.min_by(other => {
      is_last_page = needy.has(other) and shares.of(other) == 1
      (is_last_page, priority(@of(other), shares.of(other) - 1))
    }) else panic("the other parts have the remaining pages")

    shares.move(giver, part, 1)
  }

  while shares.of(part) > wanted {
    taker = others.max_by(other => priority(@of(other), shares.of(other)))
      else panic("there are other parts")
    shares.move(part, taker, 1)
  }

  shares
}

// How much a part that began with `original` pages deserves one more than `held`. This is
// Sainte-Laguë's rule for seats in a parliament, with ties going to the smaller part.
fn priority(original: Pages, held: Int) -> (Int, Int) {
  (original * 10_000 / (2 * held + 1), -held)
}

// Makes a part start this many pages later, or earlier if that's negative. The nearest parts give
// way first, and each needy one keeps a page.
pub fn Shares.shift_start(edit self, part: Part, pages: Int, needy: [Part]) {
  require part != :mass
  claim every other in needy { @of(other) >= min((old self).of(other), 1) }

  earlier = Part.all.filter(other => Int(other) < Int(part)).reversed()
  later = Part.all.filter(other => Int(other) >= Int(part))
  (taker, givers) = if pages > 0 { (earlier[0], later) } else { (part, earlier) }
  var wanted = pages.abs()
  for giver in givers {
    spare = if needy.has(giver) { max(@of(giver) - 1, 0) } else { @of(giver) }
    given = min(wanted, spare)
    @move(giver, taker, given)
    wanted -= given
  }
}

// Gives a page to each of the needy parts that has none, out of the largest share.
pub fn Shares.with_a_page_for(self, needy: [Part]) -> Shares {
  claim every part in needy { result.of(part) >= 1 }
  claim if needy.all(part => @of(part) >= 1) { result == self }
  claim every part: Part {
    if result.of(part) > @of(part) { result.of(part) == 1 and needy.has(part) }
  }

  var shares = self
  for part in needy {
    if shares.of(part) == 0 { shares.move(shares.largest(), part, 1) }
  }

  shares
}

fn Shares.largest(self) -> Part {
  claim every part: Part { @of(part) <= @of(result) }

  Part.all.max_by(part => @of(part)) else panic("there are parts")
}
