// The moments of the day that should each have some photographs, such as the last doll or the cake.
import json { Json }
import text_search { fold }
import unicode
import ./part { Part }
import ./shot { single_spaced }

pub type Wanted = Int where 0 <= it <= 20

// Minutes since 05:00, when the celebration's day begins.
pub type Minute = Int where 0 <= it < 24 * 60

// Both minutes are included.
pub data Span { first: Minute, last: Minute } where first <= last

pub data Moment { key name: Text, part: Part, wanted: Wanted, is_her_alone: Bool, span: Span? }

// They're in the order that they were added, which settles ties. Each is known by its folded name,
// which like a person's id has no case or accents.
pub type Moments { pub readonly all: List<Moment> }
  claim every moment in @all { not fold(moment.name).is_empty() }
  // allow(slow-guard): She types each moment by hand, so there are a few dozen at most.
  claim every later in 0..@all.size {
    every earlier in 0..later { fold(@all[earlier].name) != fold(@all[later].name) }
  }

pub Moments is Json

// A moment as she has entered it, which may yet be refused.
pub data Draft {
  name: Text = "",
  part: Part = :party,
  wanted: Wanted = 3,
  is_her_alone: Bool = false,
  first: Minute? = none,
  last: Minute? = none,
}

// `outdated` is for a moment that Undo or another tab changed while she was editing it.
pub type Refusal = blank_name | name_taken(by: Text) | one_time | ends_first | outdated

pub fn Moments.new() -> Moments { Moments { all: [] } }

// What the sample starts with, and any new list that has the shots for it.
pub fn Moments.her_alone() -> Moments {
  draft = Draft { name: "Her alone", part: :portraits, wanted: 6, is_her_alone: true }
  Moments().with_added(draft) catch _ { panic("it has a name and no times") }
}

pub fn Moments.with_added(self, draft: Draft) -> Moments {
  claim succeeds == draft.is_fit_to_join(@all)
  claim if succeeds {
    result.all.size == @all.size + 1
      and result.all[..@all.size] == @all
      and result.all[@all.size].is_as_entered(draft)
  }

  Moments { all: @all + [draft.accepted(@all)] }
}

// The moment keeps its place in the order.
pub fn Moments.with_changed(self, original: Moment, draft: Draft) -> Moments {
  claim succeeds
    == (@all.has(original) and draft.is_fit_to_join(@all.filter(other => other != original)))
  claim if succeeds {
    result.all.size == @all.size and every at, was in @all {
      if was == original { result.all[at].is_as_entered(draft) } else { result.all[at] == was }
    }
  }

  at = @all.find(original) else fail Refusal.outdated
  var all = @all
  all[at] = draft.accepted(@all.filter(other => other != original))
  Moments { all }
}

pub fn Moments.without(self, name: Str) -> Moments {
  claim result.all == @all.filter(moment => moment.name != name)

  Moments { all: @all.filter(moment => moment.name != name) }
}

pub fn Moment.draft(self) -> Draft {
  Draft {
    name: @name,
    part: @part,
    wanted: @wanted,
    is_her_alone: @is_her_alone,
    first: @span?.first,
    last: @span?.last,
  }
}

fn Draft.accepted(self, others: [Moment]) -> Moment {
  name = trimmed(@name)
  if fold(name).is_empty() { fail Refusal.blank_name }
  if others.first_where(other => fold(other.name) == fold(name)) is some(other) {
    fail Refusal.name_taken(other.name)
  }

  span: Span? = match (@first, @last) {
    (none, none) => none
    (some(first), some(last)) if first <= last => Span { first, last }
    (some(_), some(_)) => fail Refusal.ends_first
    else => fail Refusal.one_time
  }

  Moment { name, part: @part, wanted: @wanted, is_her_alone: @is_her_alone, span }
}

spec fn Draft.is_fit_to_join(self, others: [Moment]) -> Bool {
  id = fold(trimmed(@name))
  not id.is_empty()
    and others.all(other => fold(other.name) != id)
    and (@first is none) == (@last is none)
    and (@first else 0) <= (@last else 0)
}

spec fn Moment.is_as_entered(self, draft: Draft) -> Bool {
  @name == trimmed(draft.name)
    and @part == draft.part
    and @wanted == draft.wanted
    and @is_her_alone == draft.is_her_alone
    and @span?.first == draft.first
    and @span?.last == draft.last
}

// Unlike a person's name, a moment's also loses any of Unicode's other spaces at its ends.
fn trimmed(name: Str) -> Text { single_spaced(unicode.trim(name)) }
