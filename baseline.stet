// The picture that a revision should keep at each beat.

import ./crew { Aim }
import ./show { Shot, Span }

// There's an entry for each of the earlier plan's beats, which is none if that beat is opened.
pub type Baseline { aims: List<Aim?> }

// A first plan has nothing to keep.
pub fn Baseline.empty() -> Baseline { Baseline { aims: [] } }

// The earlier shots have to cover the song, and the opened spans have to be inside it.
pub fn Baseline.new(earlier: [Shot], opened: [Span]) -> Baseline {
  var aims = List<Aim?>()
  for shot in earlier {
    for beat in shot.beats.start..shot.beats.end { aims.push(shot.aim_at(beat)) }
  }

  for beats in opened {
    for beat in beats.start..beats.end { aims[beat] = none }
  }

  Baseline { aims }
}

pub fn Baseline.is_changed_by(self, aim: Aim) -> Bool {
  @aims.get(aim.beat) is some(some(kept)) and kept != aim
}

pub fn Baseline.beats_changed_by(self, shot: Shot) -> Int {
  var changed = 0
  for beat in shot.beats.start..shot.beats.end {
    if @is_changed_by(shot.aim_at(beat)) { changed += 1 }
  }

  changed
}
