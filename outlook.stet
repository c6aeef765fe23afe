// Estimates what the attention that a draft still owes will cost by the end of the song. Without
// this, a search would cut away from the first singer to members whose own lines are still to come.

import ./crew { Crew }
import ./show { Shot, Show }
import ./wishes { Wishes }

pub type Outlook {
  // For each beat and then each member, how long the sketch features them from that beat on.
  coming: List<List<Int>>,
  weight: u16,
}

// Early in the song, a debt is likely to find a cheap moment later. So it's charged at this share
// of its weight, which rises to all of it by the end. The number was found by trying rehearsals.
const opening_percent = 30

// The sketch is a rough plan that was made with no thought of attention.
pub fn Outlook.new(show: Show, wishes: Wishes, sketch: [Shot]) -> Outlook {
  var coming = List.filled(show.beat_times.size, List.filled(show.member_count, 0))
  for shot in reverse sketch {
    for beat in reverse shot.beats.start..shot.beats.end {
      coming[beat] = coming[beat + 1]
      if Crew.view(show.models, shot.aim_at(beat)) is :blocked { continue }
      for member in show.framing_of(shot).features { coming[beat][member] += 1 }
    }
  }

  Outlook { coming, weight: wishes.attention_weight }
}

// Returns the points to charge a draft that ends at `end`, given the beats that it owes each
// member. At the end of the song, that's no longer an estimate.
pub fn Outlook.cost(self, end: Size, owed: fn(Size) -> Int) -> Int {
  var unpaid = 0
  for member, beats in @coming[end] { unpaid += max(owed(member) - beats, 0) }
  percent = opening_percent + (100 - opening_percent) * end / (@coming.size - 1)
  unpaid * @weight * percent / 100
}
