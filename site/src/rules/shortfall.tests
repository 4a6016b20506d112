import ./album { compose }
import ./helpers { drafted, plan_with, taken }
import ./shares { Pages }
import ./shot { Shot }

const shots = [taken("a", 0, rating: 5), taken("twin", 1), taken("b", 60), taken("c", 120)]

// Each of the party's pages has one frame, and the moment wants four shots.
fn short(listed: [Shot], pages: Pages, left_out: Str = "") -> (Int, Shortage)? {
  var plan = Plan { ..plan_with([drafted("Cake", wanted: 4)]), paces: [:single; 4] }
  plan.shares = plan.shares.resized(:party, pages)
  for name in left_out.words() { plan.set_mark(name, :left_out) }
  roll = Roll(listed)
  found = try shortfall_of(plan.moments.all[0], compose(roll, plan), roll, plan)
  (found.placed, found.cause)
}

test "a moment that's short is given the cause that she would have to mend" {
  expect short([], 9) == some((0, Shortage.no_shots))
  expect short(shots[1..], 9) == some((3, Shortage.no_more_shots))
  expect short(shots, 9, left_out: "twin") == some((3, Shortage.rest_left_out))
  expect short(shots, 0) == some((0, Shortage.no_pages))
  expect short(shots, 2) == some((2, Shortage.frames_taken))
  expect short(shots, each(3, 9)) == some((3, Shortage.bursts_taken(false)))
  expect short(shots, 9, left_out: "b") == some((2, Shortage.bursts_taken(true)))
  expect short(shots + [taken("d", 180)], 4) is none
}
