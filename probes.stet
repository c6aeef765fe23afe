// A probe is a short walk, which only asks whether there's any way past a dead end.
//
// Dropping the early pins loses no plan. Nor does covering all of the beats before the first pin
// that's left with one shot, which leaves the other cameras free to be anywhere. So if the few
// beats from that pin to the dead end still can't be filled, nothing earlier in the song would
// help. dead_ends.stet chooses the pins to drop.

part of search

// Walks from the first pin until it's past the suspect gap and the pins that follow it.
pub fn Search.probe(edit self, suspect: Span, beam: Beam) fails DeadEnd {
  claim if fails DeadEnd(dead_end) { dead_end.gap == suspect and @bears_out(dead_end, beam) }

  gaps = pins.gaps(@show, @pins)
  var best = @begin(beam)
  proof tidy.last_steps(@show)
  for at, gap in gaps {
    spec reached = if at < gaps.size { gaps[at].start } else { @show.beat_count() }

    invariant are_sound(best, @show, reached)
    invariant if @routes.are_complete(@show) and not @has_pruned {
      are_complete(best, @show, reached)
    }

    if @is_past(suspect, gap, best) { return }
    is_lead_in = gap.start == 0 and gap.end >= @show.min_shot
    filled = if is_lead_in { @fill_with_one_shot(gap) } else { @fill(gap, best) }
    best = @leave_gap(at, filled, blamed: suspect)
  }
}

// A walk can try most of the ways to fill this many beats.
pub fn few_beats(show: Show) -> Int { 6 * show.min_shot }

// A probe doesn't fill a long gap. That's a dead end because no camera is ready for it, or else
// because of the pins after it, which a probe that starts at those pins finds out.
pub fn is_too_long_to_probe(gap: Span, show: Show) -> Bool {
  gap.start > 0 and gap.length() > few_beats(show)
}

// Whether the drafts that have come to this gap are past the suspect one.
fn Search.is_past(edit self, suspect: Span, gap: Span, best: [Ranked]) -> Bool {
  proved require pins.is_gap(@show, gap)
  claim if old @has_pruned { @has_pruned }

  if gap.length() == 0 { return false }
  if gap.start > suspect.start { return true }
  if gap != suspect or not is_too_long_to_probe(gap, @show) { return false }
  for angle in @angles {
    if not @cut_to(angle, gap.start, gap, best).is_empty() { return true }
  }

  false
}

// Returns a draft for each angle that could be on air from the start of the song to its first pin.
fn Search.fill_with_one_shot(self, gap: Span) -> List<Ranked> {
  proved require pins.is_gap(@show, gap) and gap.start == 0 and gap.end >= @show.min_shot
  claim are_sound(result, @show, gap.end)
  claim if @routes.are_complete(@show) { are_complete(result, @show, gap.end) }

  proof tidy.last_steps(@show)
  proof tidy.lead_in_is_one_shot(@show, gap.end)
  empty = Draft.empty(@show, @wishes)
  var ended = List<Ranked>()
  for at, angle in @angles {
    invariant if @routes.are_complete(@show) {
      every each in @angles[..at] { are_complete_for(each, ended, @show, gap.end) }
    }

    if not @routes.can_reach_next_pin(@show, angle.shot(gap)) { continue }
    ended.push(@extend(empty, @scored(angle, gap)))
  }

  proof angles_are_enough(@angles, ended, @show, gap.end)
  best_first(ended)
}
