// Finds out whether a dead end is worth a broader search, without searching the whole song again.
//
// Dropping the early pins loses no plan. Nor does covering all of the beats before the first pin
// that's left with one shot, which leaves the other cameras free to be anywhere. So if the few
// beats from that pin to the dead end still can't be filled, nothing earlier in the song would
// help.

part of search

// Fails if there's no way through the dead end from a little before it. Each probe searches about
// twice as many free beats as the last.
fn Search.probe(self, dead_end: Span, effort: Effort) fails Unfilled {
  claim if fails Unfilled(unfilled) { unfilled.beats == dead_end }
  claim if fails Unfilled(unfilled) and unfilled.is_certain { rules.has_no_plan(@show) }
  claim if @pins.size == 0 { succeeds }

  // These are the beats to search before each pin, as far as the dead end.
  var lengths =
    pins.gaps(@show, @pins).filter(gap => gap.start <= dead_end.start).map(gap => gap.length())
  if dead_end.length() > few_beats(@show) and lengths.size > 1 { lengths[lengths.size - 1] = 0 }

  // A probe that prunes may miss a way through that a search from the start would find. So it's
  // only believed if it's far shorter than that search. The share was found by trying shows with a
  // plan.
  whole = lengths.sum()
  believed = whole / 8
  longest = max(believed, min(whole / 2, few_beats(@show)))
  var target = 0
  for first in reverse 0..min(lengths.size, @pins.size) {
    beats = lengths[first + 1..].sum()
    if beats > longest { return }
    if first > 0 and beats + lengths[first] <= min(target, longest) { continue }
    @probe_from(first, dead_end, effort) catch unfilled {
      if not unfilled.is_certain and beats > believed { return }
      fail Unfilled { beats: dead_end, is_certain: unfilled.is_certain and not @routes.are_direct }
    }

    target = 2 * beats
  }
}

// The search can try most of the ways to fill this many beats.
fn few_beats(show: Show) -> Int { 6 * show.min_shot }

// Searches the show as if it had no pins before the first.
fn Search.probe_from(self, first: Size, dead_end: Span, effort: Effort) fails Unfilled {
  proved require first < @pins.size
  claim if not @routes.are_direct and fails Unfilled(unfilled) and unfilled.is_certain {
    rules.has_no_plan(@show)
  }

  kept = @pins[first..]
  looser = Show { ..@show, pins: kept }
  proof fewer_pins_lose_no_plan(@show, @pins, looser, first)
  routes = if @routes.are_direct {
    Routes.direct(kept)
  } else {
    Routes.with_detours(looser, kept, effort.patience())
  }

  var search = Search(looser, @wishes, kept, routes, @angles)
  search.dead_end = dead_end
  _ = search.run_widening(Effort { ..effort, breadth: 1 })
}

// Whether this is a probe, and the drafts that have come to this gap are past its dead end. A long
// gap is a dead end because no camera is ready for it, or else because of the pins after it, which
// a probe that starts at those pins finds out.
fn Search.is_through(edit self, gap: Span, best: [Ranked]) -> Bool {
  proved require pins.is_gap(@show, gap)
  claim if result { @dead_end is not none }
  claim if old @has_pruned { @has_pruned }

  dead_end = @dead_end else return false
  if gap.length() == 0 { return false }
  if gap.start > dead_end.start { return true }
  if gap != dead_end or gap.start == 0 or gap.length() <= few_beats(@show) { return false }
  for angle in @angles {
    if not @open(angle, gap.start, gap, best).is_empty() { return true }
  }

  false
}

// Returns a draft for each angle that could be on air from the start of the song to its first pin.
fn Search.fill_with_one_shot(self, gap: Span) -> List<Ranked> {
  proved require pins.is_gap(@show, gap) and gap.start == 0 and gap.end >= @show.min_shot
  claim are_sound(result, @show, gap.end)
  claim if @routes.are_complete(@show) { are_complete(result, @show, gap.end) }

  proof tidy.last_steps(@show)
  proof tidy.lead_in_is_one_shot(@show, gap.end)
  empty = Draft.empty(@show, @wishes)
  var ended = List<Ranked>()
  for at, angle in @angles {
    invariant if @routes.are_complete(@show) {
      every each in @angles[..at] { are_complete_for(each, ended, @show, gap.end) }
    }

    if not @routes.can_reach_next_pin(@show, angle.shot(gap)) { continue }
    ended.push(@extend(empty, @scored(angle, gap)))
  }

  proof angles_are_enough(@angles, ended, @show, gap.end)
  best_first(ended)
}
