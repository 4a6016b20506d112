// The shots where the list puts them, and where they end up once the moments have moved them.
import ./bursts { BurstGap, Roll, bursts_go_by_time }
import ./coverage { part_after_moves }
import ./plan { Plan }
import ./shot { Shot }

// `shots` are in the list's order, and not a roll's, since that decides between two of the same
// second that end up in one part. `fixed` has the names of those whose lines name their part.
pub type Listing { pub readonly shots: List<Shot>, fixed: Set<Text> }
  claim @shots.all_distinct(shot => shot.name)

pub fn Listing.new(take shots: List<Shot>, take fixed: Set<Text>) -> Listing {
  proved require shots.all_distinct(shot => shot.name)

  Listing { shots, fixed }
}

// Returns the shots before any moment moves them.
pub fn Listing.roll(self) -> Roll {
  claim is_permutation(result.shots, @shots)

  Roll(@shots)
}

// Returns the shots in the parts where they end up.
pub fn Listing.roll_for(self, plan: Plan) -> Roll {
  // No shot is lost or doubled, and one whose line names a part stays there.
  claim result.shots.size == @shots.size
  claim every listed in @shots {
    any shot in result.shots {
      shot.name == listed.name
        and shot.part
          == if @fixed.has(listed.name) { listed.part } else { part_after_moves(listed, plan) }
    }
  }

  // No moment changes a burst.
  spec unmoved = @roll()
  claim every gap: BurstGap {
    every at, shot in result.shots {
      every was_at, was in unmoved.shots {
        if was.name == shot.name { result.bursts(gap)[at] == unmoved.bursts(gap)[was_at] }
      }
    }
  } by {
    bursts_go_by_time(result, unmoved, gap, shot.time)
  }

  Roll(@shots.map(shot => {
    if @fixed.has(shot.name) { shot } else { Shot { ..shot, part: part_after_moves(shot, plan) } }
  }))
}
