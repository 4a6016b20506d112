// Why each shot is in the album, or isn't.
import ./album { Album }
import ./bursts { Burst, Roll }
import ./picker { Reason }
import ./plan { Plan }

pub type Standing =
  | placed(page_number: Int, reason: Reason)
  | left_out
  | too_few_stars
  | duplicate_of(name: Text)
  | no_pages
  | no_room

// Returns one for each shot of the roll.
pub fn standings_in(album: Album, roll: Roll, plan: Plan) -> List<Standing> {
  var placed = Map<Size, Standing>(), chosen_by_burst = Map<Burst, Text>()
  for index, page in album.pages {
    for pick in page.picks {
      placed[pick.at] = :placed(index + 1, pick.reason)
      chosen_by_burst[pick.burst] = roll.shots[pick.at].name
    }
  }

  bursts = roll.bursts(plan.burst_gap)
  List.filled_by(roll.shots.size, at => {
    if placed.get(at) is some(standing) { return standing }
    if plan.is_left_out(roll.shots[at]) { return Standing.left_out }
    if plan.has_too_few_stars(roll.shots[at]) { return Standing.too_few_stars }
    if chosen_by_burst.get(bursts[at]) is some(name) { return Standing.duplicate_of(name) }
    if album.shares.of(roll.shots[at].part) == 0 { Standing.no_pages } else { Standing.no_room }
  })
}

pub fn Standing.reason(self) -> Reason? {
  if self is :placed(_, reason) { reason } else { none }
}
