// Estimates what the attention that a draft still owes will cost by the end of the song. Without
// this, a search would cut away from the first singer to members whose own lines are still to come.

import ./crew { Crew }
import ./scores { Angle, Score }
import ./show { Shot, Show }
import ./wishes { Wishes }

pub type Outlook {
  // There's one for each beat and then each member.
  prospects: List<List<Prospect>>,
  weight: u16,
}

// What the song holds for a member, from some beat on.
type Prospect {
  // How long the sketch features them.
  coming: Int = 0,
  // How many other beats it would pay to feature them on, and the points that those would gain.
  chances: Int = 0,
  gain: Int = 0,
  // The share of its weight that's charged for a debt which those chances could pay.
  percent: Int = 100,
}

// At first, a debt is likely to find a cheap moment later. So it's charged at this share of its
// weight, which rises to all of it as the song or the member's chances run out. The number was
// found by trying rehearsals.
const starting_percent = 30

// Attention counts for nothing.
pub fn Outlook.carefree(show: Show) -> Outlook {
  Outlook { prospects: List.filled(show.beat_times.size, []), weight: 0 }
}

// The sketch is a rough plan that was made with no thought of attention.
pub fn Outlook.new(show: Show, wishes: Wishes, angles: [Angle], sketch: [Shot]) -> Outlook {
  var prospects = List.filled(show.beat_times.size, List.filled(show.member_count, Prospect {}))
  var runs = List.filled(angles.size, 0)
  for shot in reverse sketch {
    is_pinned = show.pins.has(shot)
    if is_pinned { runs = List.filled(angles.size, 0) }
    for beat in reverse shot.beats.start..shot.beats.end {
      prospects[beat] = prospects[beat + 1]
      is_clear = Crew.view(show.models, shot.aim_at(beat)) is :clear(_)
      gains = if is_pinned { [] } else { gains_at(beat, show, wishes, angles, edit runs) }
      for member, edit prospect in prospects[beat] {
        if is_clear and show.framing_of(shot).features.has(member) {
          prospect.coming += 1
        } else if not is_pinned and gains[member] > 0 {
          prospect.chances += 1
          prospect.gain += gains[member]
        }
      }
    }
  }

  whole_gains = prospects[0].map(prospect => prospect.gain)
  for beat in 0..prospects.size {
    for member, edit prospect in prospects[beat] {
      prospect.percent = max(
        percent_after(beat, show.beat_count()),
        percent_after(whole_gains[member] - prospect.gain, whole_gains[member]),
      )
    }
  }

  Outlook { prospects, weight: wishes.attention_weight }
}

// Returns what it would gain to give each member this beat's attention, in place of the best
// picture. Walking back through the song, `runs` counts the beats in a row that each angle could
// have without being blocked or making a needless change.
fn gains_at(
  beat: Size,
  show: Show,
  wishes: Wishes,
  angles: [Angle],
  edit runs: [Int],
) -> List<Int> {
  var gains = List.filled(show.member_count, 0)
  best = angles.map(angle => angle.score_at(beat)).max() else panic("there are no angles")
  for at, angle in angles {
    score = angle.score_at(beat)
    is_usable = score.clear_beats == 1 and score.steadiness == best.steadiness
    runs[at] = if is_usable { runs[at] + 1 } else { 0 }
    if runs[at] < show.min_shot { continue }
    for member in show.cameras[angle.camera].framings[angle.framing].features {
      gains[member] = max(gains[member], score.points + wishes.attention_weight - best.points)
    }
  }

  gains
}

fn percent_after(part: Int, whole: Int) -> Int {
  if part == whole { 100 } else { starting_percent + (100 - starting_percent) * part / whole }
}

// Returns the points to charge a draft that ends at `end`, given the beats that it owes each
// member. At the end of the song, that's no longer an estimate.
pub fn Outlook.cost(self, end: Size, owed: fn(Size) -> Int) -> Int {
  var hundredths = 0
  for member, prospect in @prospects[end] {
    unpaid = max(owed(member) - prospect.coming, 0)
    payable = min(unpaid, prospect.chances)
    hundredths += payable * prospect.percent + (unpaid - payable) * 100
  }

  hundredths * @weight / 100
}
