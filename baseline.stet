// The picture that a revision should keep at each beat.

import ./crew { Aim }
import ./proofs/sequences { end_of }
import ./show { Shot, Span }

// There's an entry for each of the earlier plan's beats, which is none if that beat is opened.
pub type Baseline { aims: List<Aim?> }

// The beat isn't opened, and the earlier list has another camera or framing on it.
pub spec fn is_change(aim: Aim, earlier: [Shot], opened: [Span]) -> Bool {
  not is_opened(aim.beat, opened) and any shot in earlier {
    shot.beats.start <= aim.beat < shot.beats.end
      and (shot.camera != aim.camera or shot.framing != aim.framing)
  }
}

spec fn is_opened(beat: Int, opened: [Span]) -> Bool {
  any beats in opened { beats.start <= beat < beats.end }
}

// Each shot has some beats, and starts where the one before it ends.
pub spec fn is_unbroken(shots: [Shot]) -> Bool {
  every at, shot in shots {
    shot.beats.start == end_of(shots[..at]) and shot.beats.start < shot.beats.end
  }
}

// The aims are those of these shots, and no others.
spec fn are_aims_of(aims: [Aim?], shots: [Shot]) -> Bool {
  (every shot in shots {
    every beat in shot.beats.start..shot.beats.end {
      beat < aims.size and aims[beat] == shot.aim_at(beat)
    }
  })
    and every beat in 0..aims.size {
      any shot in shots { shot.beats.start <= beat < shot.beats.end }
    }
}

// A first plan has nothing to keep.
pub fn Baseline.empty() -> Baseline { Baseline { aims: [] } }

// The earlier shots have to cover the song, and the opened spans have to be inside it.
pub fn Baseline.new(earlier: [Shot], opened: [Span]) -> Baseline {
  proved require is_unbroken(earlier)
  claim every aim: Aim { result.is_changed_by(aim) == is_change(aim, earlier, opened) }

  var aims = List<Aim?>()
  for at, shot in earlier {
    invariant aims.size == end_of(earlier[..at]) and are_aims_of(aims, earlier[..at])

    for beat in shot.beats.start..shot.beats.end { aims.push(shot.aim_at(beat)) }
  }

  spec all = aims
  for at, beats in opened {
    invariant aims.size == all.size and every beat, aim in aims {
      aim == if is_opened(beat, opened[..at]) { none } else { all[beat] }
    }

    for beat in beats.start..beats.end { aims[beat] = none }
  }

  Baseline { aims }
}

// Returns the opened beats in order, with any spans that touch or overlap joined.
pub fn Baseline.opened_spans(self) -> List<Span> {
  var spans = List<Span>()
  for beat, aim in @aims {
    if aim is not none { continue }
    if spans.last()?.end == beat {
      spans[spans.size - 1].end = beat + 1
    } else {
      spans.push(Span { start: beat, end: beat + 1 })
    }
  }

  spans
}

pub fn Baseline.is_changed_by(self, aim: Aim) -> Bool {
  @aims.get(aim.beat) is some(some(kept)) and kept != aim
}

pub fn Baseline.beats_changed_by(self, shot: Shot) -> Int {
  claim result >= 0
  claim (result == 0)
    == every beat in shot.beats.start..shot.beats.end { not @is_changed_by(shot.aim_at(beat)) }

  var changed = 0
  for beat in shot.beats.start..shot.beats.end {
    if @is_changed_by(shot.aim_at(beat)) { changed += 1 }
  }

  changed
}
