import ../lists/clock { read_time }
import ./helpers { drafted, plan_with, taken }

fn at(time: Str) -> Seconds { read_time(time) else panic("it's a time") }

fn between(first: Str, last: Str) -> Moment {
  plan_with([drafted("a", times: "{first} {last}")]).moments.all[0]
}

test "a moment has the whole of its first and last minutes, past midnight and on any date" {
  date = each("", "2026-11-14 ", "2027-02-01 ")
  times = ["11:58:00", "23:54:59", "23:55:00", "00:00:00", "00:05:59", "00:06:00"]
  cake = between("23:55", "00:05")
  expect times.filter(time => is_own(taken("a", at("{date}{time}")), cake, Plan {}))
    == ["23:55:00", "00:00:00", "00:05:59"]
  expect times.all(
    time => is_own(taken("a", at("{date}{time}")), between("05:00", "04:59"), Plan {})
  )
}

test "a shot of her alone shows just one person, who is in her group" {
  var plan = Plan {}
  plan.groups["sofia"] = :quinceanera
  plan.groups["luz"] = :quinceanera
  solo = Moment { name: "Solo", part: :party, wanted: 0, is_her_alone: true, span: none }
  casts = ["", "Sofía", "Luz", "Festejada", "Mamá", "Sofía Mamá", "Sofía Luz"]
  expect casts.filter(who => is_own(taken("a", 0, who: who), solo, plan))
    == ["Sofía", "Luz", "Festejada"]
  expect not is_own(taken("a", 0, who: "Sofía", part: :waltz), solo, plan)
}

test "the shortest moment that covers a shot moves it, or the first added of those that tie" {
  hall = drafted("Hall", times: "19:00 01:00", part: :party)
  vals = drafted("Vals", times: "21:00 21:44", part: :waltz)
  solo = drafted("Solo", times: "21:10 21:54", part: :portraits, is_her_alone: true)
  whole = drafted("Whole", part: :portraits)
  shots = [
    taken("a", at("18:59:59"), who: "Sofía", part: :mass),
    taken("b", at("21:20"), who: "Sofía", part: :mass),
    taken("c", at("21:50"), who: "Sofía", part: :mass),
    taken("d", at("21:50"), who: "Sofía Mamá", part: :mass),
  ]
  expect shots.map(shot => part_after_moves(shot, plan_with([whole, hall, vals, solo])))
    == [:mass, :waltz, :portraits, :party]
  expect shots.map(shot => part_after_moves(shot, plan_with([solo, vals, hall, whole])))
    == [:mass, :portraits, :portraits, :party]
}
