import ./album { compose }
import ./helpers { drafted, plan_with, taken }
import ./shares { Pages }
import ./shot { Shot, Stars }

const shots = [taken("a", 0, rating: 5), taken("twin", 1), taken("b", 60), taken("c", 120)]

// Each of the party's pages has one frame, and the moment wants four shots.
fn shortfall(listed: [Shot], pages: Pages, left_out: Str, fewest_stars: Stars) -> Shortfall? {
  var plan = Plan { ..plan_with([drafted("Cake", wanted: 4)]), paces: [:single; 4], fewest_stars }
  plan.shares = plan.shares.resized(:party, pages)
  for name in left_out.words() { plan.set_mark(name, :left_out) }
  roll = Roll(listed)
  shortfall_of(plan.moments.all[0], compose(roll, plan), roll, plan)
}

fn short(listed: [Shot], pages: Pages, left_out: Str = "") -> (Int, Shortage)? {
  found = try shortfall(listed, pages, left_out, 1)
  (found.placed, found.cause)
}

test "a moment that's short is given the cause that she would have to mend" {
  expect short([], 9) == some((0, Shortage.no_shots))
  expect short(shots[1..], 9) == some((3, Shortage.no_more_shots))
  expect short(shots, 9, left_out: "twin") == some((3, Shortage.rest_left_out))
  expect short(shots, 0) == some((0, Shortage.no_pages))
  expect short(shots, 2) == some((2, Shortage.frames_taken))
  expect short(shots, each(3, 9)) == some((3, Shortage.bursts_taken(false)))
  expect short(shots, 9, left_out: "b") == some((2, Shortage.bursts_taken(true)))
  expect short(shots + [taken("d", 180)], 4) is none
}

// Adds two weak shots of the moment, and one of another part, and asks for three stars.
fn with_weak(listed: [Shot], pages: Pages, left_out: Str = "") -> (Int, Int, Shortage) {
  weak = [
    taken("soft", 200, rating: 2),
    taken("unrated", 300, rating: 0),
    taken("elsewhere", 400, rating: 1, part: :mass),
  ]
  found = shortfall(listed + weak, pages, left_out, 3) else panic("it's short")
  (found.placed, found.weak, found.cause)
}

test "a short moment counts its own weak shots, and blames nothing else for them" {
  expect with_weak([], 9) == (0, 2, Shortage.too_few_stars)
  expect with_weak(shots[1..], 9) == (3, 2, Shortage.too_few_stars)
  expect with_weak(shots[1..], 9, left_out: "soft") == (3, 1, Shortage.rest_left_out)
  expect with_weak(shots[1..], 9, left_out: "soft unrated") == (3, 0, Shortage.rest_left_out)
  expect with_weak(shots[..each(0, 4)], 0) == (0, 2, Shortage.no_pages)
  expect with_weak(shots, 2) == (2, 2, Shortage.frames_taken)
  expect with_weak(shots, 9) == (3, 2, Shortage.bursts_taken(false))
  expect with_weak(shots, 9, left_out: "b") == (2, 2, Shortage.bursts_taken(true))
}
