// A slow model of the choosing, as the README describes it. It knows shots by name, scores each
// from scratch, and finds bursts by comparing times.
import random
import ./album { compose }
import ./bursts { Roll }
import ./choose { choose }
import ./helpers { crowded_celebration, people, taken, with_drawn_moments }
import ./moment { Moment }
import ./pace { Pace }
import ./part { Part }
import ./picker { Reason }
import ./plan { Mark, Plan, RepeatPercent, Weight }
import ./shot { Person, Rating, Shot, Stars }
import ./standing { Standing, standings_in }

type Model {
  shots: List<Shot>,
  plan: Plan,
  frames: [Size; 4],
  album: List<Shot> = [],
  reasons: List<Reason> = [],
}

fn Model.add(edit self, shot: Shot, reason: Reason) {
  @album.push(shot)
  @reasons.push(reason)
}

// They are if each shot from the earlier one onward has another close behind it.
fn Model.are_in_one_burst(self, a: Shot, b: Shot) -> Bool {
  times = @shots.map(shot => shot.time)
  between = times.filter(time => min(a.time, b.time) <= time < max(a.time, b.time))
  between.all(time => times.any(next => time < next <= time + @plan.burst_gap))
}

fn Model.is_weak(self, shot: Shot) -> Bool {
  @plan.fewest_stars > if shot.rating == 0 { 1 } else { shot.rating }
}

fn Model.fitting(self) -> List<Shot> {
  @shots.filter(shot => {
    not @plan.marks.has(shot.name)
      and not @is_weak(shot)
      and @album.count(other => other.part == shot.part) < @frames[Int(shot.part)]
      and not @album.any(other => @are_in_one_burst(shot, other))
  })
}

fn Model.worth(self, weight: Int, seen: Int) -> Int {
  percent = @plan.repeat_percent
  weight * 1_000_000 * percent / (percent + seen * (100 - percent))
}

fn Model.score(self, shot: Shot) -> Int {
  worths = if shot.people.is_empty() {
    @worth(3, @album.count(other => other.people.is_empty()))
  } else {
    shot.people.sum(person => {
      @worth(@plan.weight(@plan.group_of(person)), @album.count(other => other.people.has(person)))
    })
  }

  max(shot.rating, 1) * (1_000_000 + worths)
}

fn Model.missing(self) -> List<Person> {
  @plan.essential.filter(person => not @album.any(shot => shot.people.has(person)))
}

// How many essential people would be in the album, or have a shot that fits, with this one added.
fn Model.hopefuls_after(self, shot: Shot) -> Int {
  var next = self
  next.add(shot, :best_score)
  possible = next.album + next.fitting()
  @plan.essential.count(person => possible.any(other => other.people.has(person)))
}

type Favoring = score | company | hopefuls

// After those in `first`, whoever is in the fewest shots goes next, and of two who tie, the one who
// was marked last.
fn Model.seated(self, first: [Person], favoring: Favoring) -> Model {
  var model = self
  turns = @plan.essential.reversed()
    .sorted_by(person => (not first.has(person), @shots.count(shot => shot.people.has(person))))
  for person in turns {
    missing = model.missing()
    if not missing.has(person) { continue }
    best = model.fitting().filter(shot => shot.people.has(person)).max_by(shot => {
      favor = match favoring {
        :score => 0
        :company => missing.count(other => shot.people.has(other))
        :hopefuls => model.hopefuls_after(shot)
      }

      (favor, model.score(shot))
    })

    if best is some(shot) { model.add(shot, :essential(person)) }
  }

  model
}

fn Model.own(self, moment: Moment, shots: [Shot]) -> List<Shot> {
  shots.filter(shot => {
    minute = (shot.time / 60 + 19 * 60) % (24 * 60)
    groups = shot.people.map(person => @plan.group_of(person).name)
    shot.part == moment.part
      and (moment.span?.first else minute) <= minute <= (moment.span?.last else minute)
      and (groups.join(" ") == "quinceanera" or not moment.is_her_alone)
  })
}

fn Model.next_moment(self) -> Moment? {
  able = @plan.moments.all.filter(moment => {
    @own(moment, @album).size < moment.wanted and not @own(moment, @fitting()).is_empty()
  })

  fewest = able.map(moment => @own(moment, @album).size).min()
  able.first_where(moment => @own(moment, @album).size == fewest)
}

fn keep_highest(shots: [Shot], measure: fn(Shot) -> Int) -> List<Shot> {
  shots.filter(shot => shots.all(other => measure(other) <= measure(shot)))
}

fn Model.choice_of(self, moment: Moment) -> Shot {
  starred = keep_highest(@own(moment, @fitting()), shot => max(shot.rating, 1))
  varied = keep_highest(starred, shot => {
    gaps = @own(moment, @album).map(had => max(had.time, shot.time) - min(had.time, shot.time))
    gaps.sorted().first() else 0
  })

  keep_highest(varied, shot => @score(shot))[0]
}

fn with_pins(shots: [Shot], plan: Plan, frames: [Size; 4]) -> Model {
  var pinned = Model { shots, plan, frames }
  for shot in shots {
    if plan.marks.get(shot.name) == Mark.pinned { pinned.add(shot, :pinned) }
  }

  pinned
}

fn plain_choice(shots: [Shot], plan: Plan, frames: [Size; 4]) -> Model {
  pinned = with_pins(shots, plan, frames)
  var model = pinned.seated([], :score)
  for is_second_try in [false, true] {
    first = if is_second_try { model.missing() } else { [] }
    for favoring in [Favoring.score, :company] {
      tried = pinned.seated(first, favoring)
      if tried.missing().size < model.missing().size { model = tried }
    }
  }

  if shots.any(a => shots.any(b => a.part != b.part and pinned.are_in_one_burst(a, b))) {
    tried = pinned.seated([], :hopefuls)
    if tried.missing().size < model.missing().size { model = tried }
  }

  while model.next_moment() is some(moment) { model.add(model.choice_of(moment), :moment(moment)) }

  while model.fitting().max_by(shot => model.score(shot)) is some(best) {
    model.add(best, :best_score)
  }

  model
}

fn expect_the_model(roll: Roll, plan: Plan, frames: [Size; 4]) {
  picks = choose(roll.shots, roll.bursts(plan.burst_gap), plan, frames)
  model = plain_choice(roll.shots, plan, frames)
  expect picks.map(pick => roll.shots[pick.at].name) == model.album.map(shot => shot.name)
  expect picks.map(pick => pick.reason) == model.reasons
}

type Guest = mama | madrina | amiga | chuy
type Few = Int where 0 <= it <= 4
type Second = Int where 0 <= it <= 20

fn names(guests: [Guest]) -> Text { Set.of(guests).keys().map(guest => guest.name).join(" ") }

test "pins, essential people and then the best shots that fit are chosen, in that order" (
  drawn: List<(Second, Rating, List<Guest>, Part, Mark?)>,
  essential: List<Guest>,
  weights: [Weight; 6],
  repeat_percent: RepeatPercent,
  burst_gap: Few,
  fewest_stars: Stars,
  frames: [Few; 4],
) {
  var plan = Plan { weights, repeat_percent, burst_gap, essential: people(names(essential)) }
  var shots = List<Shot>()
  for at, (time, rating, guests, part, mark) in drawn {
    shots.push(taken("s{at}", time, rating: rating, who: names(guests), part: part))
    plan.set_mark("s{at}", mark)
  }

  for stars in [1, fewest_stars] {
    plan.fewest_stars = stars
    expect_the_model(Roll(shots), plan, [frames[0], frames[1], frames[2], frames[3]])
  }
}

test "the model agrees when essential people compete for a few frames" (seed: u64) {
  var rng = random.new(seed)
  for _ in 0..10 {
    (roll, plan) = crowded_celebration(edit rng)
    expect_the_model(roll, plan, [rng.below(2), rng.below(3), rng.below(4), rng.below(5)])
  }
}

test "the model agrees when moments compete for frames, and share shots and bursts" (seed: u64) {
  var rng = random.new(seed)
  for _ in 0..10 {
    (roll, drawn) = crowded_celebration(edit rng)
    plan = with_drawn_moments(Plan { ..drawn, burst_gap: rng.below(4) }, edit rng)
    frames: [Size; 4] = [rng.below(2), rng.below(4), rng.below(6), rng.below(8)]
    expect_the_model(roll, plan, frames)

    // The moments change nothing about the pins and the seats.
    bursts = roll.bursts(plan.burst_gap)
    without = choose(roll.shots, bursts, Plan { ..plan, moments: drawn.moments }, frames)
    reserved = without.filter(pick => pick.reason != :best_score)
    expect choose(roll.shots, bursts, plan, frames)[..reserved.size] == reserved
  }
}

test "the model agrees when weak shots are passed over, just as if they were left out" (seed: u64) {
  var rng = random.new(seed)
  for _ in 0..10 {
    (roll, drawn) = crowded_celebration(edit rng)
    usual = if rng.below(2) == 0 { with_drawn_moments(drawn, edit rng) } else { drawn }
    plan = Plan { ..usual, fewest_stars: rng.between(2, 5) }
    frames: [Size; 4] = [rng.below(2), rng.below(4), rng.below(6), rng.below(8)]
    expect_the_model(roll, plan, frames)

    var by_hand = usual
    for shot in roll.shots {
      if shot.rating < plan.fewest_stars and not plan.is_pinned(shot) {
        by_hand.set_mark(shot.name, :left_out)
      }
    }

    bursts = roll.bursts(plan.burst_gap)
    expect choose(roll.shots, bursts, plan, frames) == choose(roll.shots, bursts, by_hand, frames)
  }
}

// Tries every way to give each of them a shot, with no regard for the order or the scores.
fn Model.can_seat_everyone(self) -> Bool {
  person = @missing().first() else return true
  @fitting().any(shot => {
    if not shot.people.has(person) { return false }
    var next = self
    next.add(shot, :essential(person))
    next.can_seat_everyone()
  })
}

fn expect_everyone_if_possible(roll: Roll, plan: Plan, frames: [Size; 4]) {
  picks = choose(roll.shots, roll.bursts(plan.burst_gap), plan, frames)
  are_shown = plan.essential.all(person => picks.any(pick => roll.shots[pick.at].shows(person)))
  expect are_shown == with_pins(roll.shots, plan, frames).can_seat_everyone()
}

test "two essential people both appear if any album that the rules allow shows both" (seed: u64) {
  var rng = random.new(seed)
  for _ in 0..30 {
    (roll, drawn) = crowded_celebration(edit rng)
    plan = Plan { ..drawn, essential: people("Abuelo Chuy") }
    frames: [Size; 4] = [rng.below(2), rng.below(3), rng.below(4), rng.below(30)]
    expect_everyone_if_possible(roll, plan, frames)
  }
}

test "two essential people are seated if they can be, in any three bursts and three parts" {
  plan = Plan { essential: people("Abuelo Chuy") }
  for way in 0..9.pow(4) {
    shots = List.filled_by(4, at => {
      place = way / 9.pow(at) % 9
      who = plan.essential[at % 2].name
      taken("s{at}", place / 3 * 60, rating: 5 - at, who: who, part: Part.all[place % 3])
    })

    expect_everyone_if_possible(Roll(shots), plan, [1, 1, 2, 0])
  }
}

test "the pages hold the model's shots, and each shot is given its true standing" (seed: u64) {
  var rng = random.new(seed)
  (roll, drawn) = crowded_celebration(edit rng)
  var plan = if each(false, true) { with_drawn_moments(drawn, edit rng) } else { drawn }
  if each(false, true) { plan.fewest_stars = rng.between(2, 5) }
  for edit pace in plan.paces { pace = Pace.all[rng.below(4)] }
  for part in Part.all[..3] {
    plan.shares.move(part, :party, plan.shares.of(part) - rng.below(4))
  }

  album = compose(roll, plan)
  var frames: [Size; 4] = [0; 4]
  for part in Part.all {
    pages = album.pages.filter(page => page.part == part)
    for at in 0..pages.size { frames[Int(part)] += plan.paces[Int(part)].rhythm[at % 4] }

    // No page is blank while another of its part has a shot to spare.
    expect pages.all(page => page.picks.size >= 1) or pages.all(page => page.picks.size <= 1)
  }

  model = plain_choice(roll.shots, plan, frames)
  expect album.shots == roll.shots.filter(shot => model.album.has(shot))
  expect album.missing == model.missing()
  for at, standing in standings_in(album, roll, plan) {
    shot = roll.shots[at]
    twins = model.album.filter(other => model.are_in_one_burst(shot, other))
    if model.album.find(shot) is some(turn) {
      expect standing is :placed(number, reason)
        and reason == model.reasons[turn]
        and album.pages[number - 1].picks.any(pick => pick.at == at)
    } else if plan.marks.has(shot.name) {
      expect standing == :left_out
    } else if model.is_weak(shot) {
      expect standing == :too_few_stars
    } else if not twins.is_empty() {
      expect twins.any(twin => standing == Standing.duplicate_of(twin.name))
    } else {
      expect standing == if frames[Int(shot.part)] == 0 { Standing.no_pages } else { :no_room }
    }
  }
}
