// Deals the chosen shots onto pages, in the order that they were taken.
import ./pace { Pace }
import ./part { Part }
import ./picker { Pick }
import ./plan { Plan }
import ./shares { Pages, Shares, page_count }

pub data Page { part: Part, picks: List<Pick> }

pub spec fn picks_on(pages: [Page]) -> [Pick] { pages.flat_map(page => page.picks) }

// Two picks of one part come in the roll's order.
pub spec fn are_in_order(picks: [Pick]) -> Bool {
  every later in 0..picks.size {
    every earlier in 0..later {
      picks[earlier].part != picks[later].part or picks[earlier].at <= picks[later].at
    }
  }
}

pub fn lay_out(picks: [Pick], shares: Shares, plan: Plan) -> List<Page> {
  proved require every pick in picks { shares.of(pick.part) >= 1 }
  claim result.size == page_count
  claim every part: Part { result.count(page => page.part == part) == shares.of(part) }
  claim every page in result {
    every pick in page.picks { pick.part == page.part }
  }

  claim every later in 0..result.size {
    every earlier in 0..later { Int(result[earlier].part) <= Int(result[later].part) }
  }

  claim is_permutation(picks_on(result), picks)
  claim are_in_order(picks_on(result))

  var pages = List<Page>()
  for done, part in Part.all {
    invariant pages.size == Part.all[..done].sum(other => shares.of(other))
    invariant every other: Part {
      pages.count(page => page.part == other)
        == if Int(other) < done { shares.of(other) } else { 0 }
    }

    invariant is_permutation(picks_on(pages), picks.filter(pick => Int(pick.part) < done))

    pages.append(section(part, picks, shares, plan))
  }

  pages
}

fn section(part: Part, picks: [Pick], shares: Shares, plan: Plan) -> List<Page> {
  proved require every pick in picks { shares.of(pick.part) >= 1 }
  claim result.size == shares.of(part)
  claim every page in result {
    page.part == part and page.picks.all(pick => pick.part == part)
  }

  claim is_permutation(picks_on(result), picks.filter(pick => pick.part == part))
  claim are_in_order(picks_on(result))

  in_order = picks.filter(pick => pick.part == part).sorted_by(pick => pick.at)
  deal(in_order, part, shares.of(part), plan.pace(part))
}

fn deal(picks: [Pick], part: Part, count: Pages, pace: Pace) -> List<Page> {
  proved require count >= 1 or picks.is_empty()
  claim result.size == count and result.all(page => page.part == part)
  claim picks_on(result) == picks

  sizes = fitted(pace.frames_by_page(count), picks.size)
  var pages = List<Page>(), dealt = 0
  for at, size in sizes {
    invariant dealt == sizes[..at].sum() and picks_on(pages) == picks[..dealt]

    pages.push(Page { part, picks: picks[dealt..dealt + size] })
    dealt += size
  }

  pages
}

// Takes frames from the fullest pages, or adds them to the emptiest, until there are `total`. Later
// pages change first, so the opening page is the last to be blank or to lose its single large
// frame.
fn fitted(take frames: List<Size>, total: Size) -> List<Size> {
  proved require frames.size >= 1 or total == 0
  claim result.size == old frames.size and result.sum() == total

  while frames.sum() > total {
    decreases frames.sum() - total

    fullest = last_position(frames, frames.max() else panic("there's a frame"))
    frames[fullest] -= 1
  }

  while frames.sum() < total {
    decreases total - frames.sum()

    emptiest = last_position(frames, frames.min() else panic("there's a page"))
    frames[emptiest] += 1
  }

  frames
}

fn last_position(frames: [Size], wanted: Size) -> Size {
  frames.find_last_where(count => count == wanted) else panic("a page has that many frames")
}

expect fitted([1, 3, 2, 4], 10) == [1, 3, 2, 4]
expect fitted([1, 3, 2, 4], 7) == [1, 2, 2, 2]
expect fitted([1, 3, 2, 4], 2) == [1, 1, 0, 0]
expect fitted([1, 2, 2, 1], 7) == [1, 2, 2, 2]
