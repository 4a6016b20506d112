// The finished album. The claims of `compose` are the brief's rules, stated about its pages.
import ./bursts { Burst, Roll, are_near_duplicates }
import ./choose { choose }
import ./coverage { count_own, is_own }
import ./layout { Page, lay_out, picks_on }
import ./part { Part }
import ./picker {
  Pick, count_in, is_gone_before_scores, is_picked_at_most_once, is_gone_before_moments,
  filled_before_moments, filled_before_scores,
}
import ./plan { Plan }
import ./seating { are_seats_fair }
import ./shares { Shares }
import ./shot { Person, Shot }
import ./turns { are_turns_fair, held_by, turns_of }

// `shots` is what the pages hold, in order, which is what gets saved, compared and copied.
// `missing` has the essential people who are on none of the pages.
pub type Album {
  pub readonly shares: Shares,
  pub readonly pages: List<Page>,
  pub readonly shots: List<Shot>,
  pub readonly missing: List<Person>,
}

pub fn compose(roll: Roll, plan: Plan) -> Album {
  spec shots = roll.shots
  spec placed = picks_on(result.pages)

  // This runs each time that the page opens, so a hang would lock her out of her saved work.
  claim terminates

  // The page count never changes, and each part has its share.
  claim result.pages.size == 40
  claim every part: Part {
    result.pages.count(page => page.part == part) == result.shares.of(part)
  }

  claim if shots.all(shot => not plan.is_pinned(shot) or plan.shares.of(shot.part) >= 1) {
    result.shares == plan.shares
  }

  // Otherwise that part borrows one page. No other part gains, so no more is given up than that.
  claim every part: Part {
    if result.shares.of(part) > plan.shares.of(part) {
      result.shares.of(part) == 1 and shots.any(shot => shot.part == part and plan.is_pinned(shot))
    }
  }

  // No shot appears twice, and none that was left out appears at all.
  claim every at in 0..shots.size { placed.count(pick => pick.at == at) <= 1 }
  claim every pick in placed {
    pick.at < shots.size and not plan.is_left_out(shots[pick.at])
  }

  // A shot with too few stars is printed only if she pinned it.
  claim every shot in result.shots {
    shot.rating >= plan.fewest_stars or plan.fewest_stars == 1 or plan.is_pinned(shot)
  }

  // The parts come in their usual order, and each shot is on a page of its own part.
  claim every later in 0..result.pages.size {
    every earlier in 0..later {
      Int(result.pages[earlier].part) <= Int(result.pages[later].part)
    }
  }

  claim every pick in placed { pick.part == shots[pick.at].part }
  claim every page in result.pages {
    every pick in page.picks { pick.part == page.part }
  }

  // Each part runs in order of time.
  claim every later in 0..placed.size {
    every earlier in 0..later {
      shots[placed[earlier].at].part != shots[placed[later].at].part
        or shots[placed[earlier].at].time <= shots[placed[later].at].time
    }
  }

  // Only pins can overfill a part: one with more shots than frames has nothing else.
  claim every pick in placed {
    plan.is_pinned(shots[pick.at])
      or count_in(placed, pick.part) <= planned_frames(plan, result.shares, pick.part)
  }

  // Pinned shots always stay.
  claim every at in 0..shots.size {
    if plan.is_pinned(shots[at]) {
      any pick in placed { pick.at == at }
    }
  }

  // Two shots come from one burst only if both are pinned, whatever their parts.
  claim every a in placed {
    every b in placed {
      if a.at != b.at and are_in_one_burst(roll, plan, a.at, b.at) {
        plan.is_pinned(shots[a.at]) and plan.is_pinned(shots[b.at])
      }
    }
  }

  // An essential person is named as missing exactly when no page shows them.
  claim every person in plan.essential {
    result.missing.has(person) != placed.any(pick => shots[pick.at].shows(person))
  }

  claim every person in result.missing { plan.essential.has(person) }

  // Essential people are seated first. One is missing only if each of their shots is ruled out, or
  // has lost its burst or all its part's frames to pins and to other essential people's seats.
  claim every person in result.missing {
    every at in 0..shots.size {
      if shots[at].shows(person) and not plan.rules_out(shots[at]) {
        is_gone_before_moments(
          placed,
          roll.bursts(plan.burst_gap)[at],
          shots[at].part,
          planned_frames(plan, result.shares, shots[at].part),
        )
      }
    }
  }

  // Moments come next. One is short only if each of its other shots is ruled out, or has lost its
  // burst or all its part's frames to pins, essential people and moments.
  claim every moment in plan.moments.all {
    count_own(result.shots, moment, plan) >= moment.wanted or every at in 0..shots.size {
      if is_own(shots[at], moment, plan) and not plan.rules_out(shots[at]) {
        is_gone_before_scores(
          placed,
          roll.bursts(plan.burst_gap)[at],
          shots[at].part,
          planned_frames(plan, result.shares, shots[at].part),
        )
      }
    }
  }

  // The claims on who is missing and on short moments go by each pick's burst and reason, so the
  // next three say that those are right.
  claim every pick in placed {
    pick.burst == roll.bursts(plan.burst_gap)[pick.at]
      and (pick.reason == :pinned) == plan.is_pinned(shots[pick.at])
  }

  claim are_seats_fair(placed, shots, plan)
  claim are_turns_fair(placed, shots, plan)

  // No frame is wasted: a shot is passed over only for one of these three reasons.
  claim every at in 0..shots.size {
    plan.rules_out(shots[at])
      or placed.any(pick => are_in_one_burst(roll, plan, pick.at, at))
      or placed.count(pick => pick.part == shots[at].part)
        >= planned_frames(plan, result.shares, shots[at].part)
  }

  // The list of shots is the pages' shots, and keeps the same rules by name.
  claim result.shots.size == placed.size
  claim every frame in 0..placed.size { result.shots[frame] == shots[placed[frame].at] }
  claim result.shots.all_distinct(shot => shot.name)
  claim every shot in shots {
    if plan.is_pinned(shot) { result.shots.has(shot) }
  }

  shares = plan.shares.with_a_page_for(parts_with_pins(roll, plan))
  frames = [
    planned_frames(plan, shares, :mass),
    planned_frames(plan, shares, :portraits),
    planned_frames(plan, shares, :waltz),
    planned_frames(plan, shares, :party),
  ]

  picks = choose(roll.shots, roll.bursts(plan.burst_gap), plan, frames)
  prove every at in 0..shots.size { picks.count(pick => pick.at == at) <= 1 } by {
    is_picked_at_most_once(picks, at)
  }

  missing =
    plan.essential.filter(person => not picks.any(pick => roll.shots[pick.at].shows(person)))
  pages = lay_out(picks, shares, plan)

  // These carry what's known of the picks over to the pages, which makes the proof far quicker.
  prove every part: Part {
    frames[Int(part)] == planned_frames(plan, shares, part)
      and count_in(picks_on(pages), part) == count_in(picks, part)
      and filled_before_moments(picks_on(pages), part) == filled_before_moments(picks, part)
      and filled_before_scores(picks_on(pages), part) == filled_before_scores(picks, part)
  }

  prove every moment in plan.moments.all {
    turns_of(moment, picks_on(pages)) == turns_of(moment, picks)
      and held_by(moment, picks_on(pages), shots, plan) == held_by(moment, picks, shots, plan)
  }

  // The pages have the same picks, and no others.
  prove picks.all(pick => picks_on(pages).has(pick))
    and picks_on(pages).all(pick => picks.has(pick))

  // So what's gone among the picks is gone on the pages.
  prove every part: Part {
    every burst: Burst {
      if is_gone_before_moments(picks, burst, part, frames[Int(part)]) {
        is_gone_before_moments(picks_on(pages), burst, part, planned_frames(plan, shares, part))
      }
    }
  }

  prove every part: Part {
    every burst: Burst {
      if is_gone_before_scores(picks, burst, part, frames[Int(part)]) {
        is_gone_before_scores(picks_on(pages), burst, part, planned_frames(plan, shares, part))
      }
    }
  }

  chosen = shots_on(pages, roll)
  prove every moment in plan.moments.all {
    count_own(chosen, moment, plan) == held_by(moment, picks_on(pages), shots, plan)
  }

  Album { shares, pages, shots: chosen, missing }
}

fn shots_on(pages: [Page], roll: Roll) -> List<Shot> {
  spec placed = picks_on(pages)
  proved require placed.all(pick => pick.at < roll.shots.size)
  proved require placed.all_distinct(pick => pick.at)
  claim result.size == placed.size
  claim every frame in 0..placed.size { result[frame] == roll.shots[placed[frame].at] }
  claim result == placed.map(pick => roll.shots[pick.at])
  claim result.all_distinct(shot => shot.name)

  pages.flat_map(page => page.picks).map(pick => roll.shots[pick.at])
}

// The second test repeats what `bursts` promises, so that the rule doesn't rest on its numbering.
spec fn are_in_one_burst(roll: Roll, plan: Plan, a: Size, b: Size) -> Bool {
  bursts = roll.bursts(plan.burst_gap)
  bursts[a] == bursts[b] or are_near_duplicates(roll.shots[a], roll.shots[b], plan.burst_gap)
}

pub fn parts_with_pins(roll: Roll, plan: Plan) -> List<Part> {
  Part.all.filter(part => roll.shots.any(shot => shot.part == part and plan.is_pinned(shot)))
}

pub fn planned_frames(plan: Plan, shares: Shares, part: Part) -> Size {
  spec pages = shares.of(part)
  spec rhythm = plan.paces[Int(part)].rhythm
  claim result == pages / 4 * rhythm.sum() + rhythm[..pages % 4].sum()
  claim pages <= result <= 6 * pages

  plan.pace(part).frames_by_page(shares.of(part)).sum()
}
