// Decides what to do when a search meets a dead end: walk again more broadly, or give up. A probe
// can show that it's hopeless far sooner than walking through the whole song again would.

part proofs/dead_ends

import ./drafts { Draft }
import ./effort { Effort }
import ./pins
import ./routes { Routes }
import ./rules
import ./search { Beam, DeadEnd, Search, few_beats, is_searchable, is_too_long_to_probe }
import ./show { Shot, Show, Span }

// No sequence of shots was found for these beats, which lie between pins or the ends of the song.
// They're where the search ran out, and the cause may lie earlier.
pub data Unfilled {
  beats: Span,
  // Whether there's known to be no plan. If not, a higher `max_breadth` might find one.
  is_certain: Bool,
}

Unfilled is Shown {
  fn text(self) -> Text {
    gap = "the gap between beats {@beats.start} and {@beats.end}"
    if @is_certain {
      return "the cameras can't reposition in time for every pin, because of {gap} or an earlier one"
    }

    "the search reached max_breadth without finding cameras to cover {gap}"
  }
}

pub fn refusal_for(dead_end: DeadEnd) -> Unfilled {
  claim result.beats == dead_end.gap and result.is_certain == (dead_end.pruned_at is none)

  Unfilled { beats: dead_end.gap, is_certain: dead_end.is_certain() }
}

// The dead end is at a gap between pins. Either there's no plan, or a walk or a probe has found the
// greatest breadth too narrow.
pub spec fn justifies_refusal(dead_end: DeadEnd, show: Show, effort: Effort) -> Bool {
  pins.is_gap(show, dead_end.gap)
    and if dead_end.pruned_at is some(breadth) {
      breadth == effort.max_breadth
    } else {
      rules.has_no_plan(show)
    }
}

// Whether there's nothing left to try.
fn is_final(dead_end: DeadEnd, effort: Effort) -> Bool {
  dead_end.is_certain() or dead_end.pruned_at == effort.max_breadth
}

// Walks with ever broader beams, until a walk gets through or meets a dead end that's final.
pub fn widening<T>(effort: Effort, walk: fn(Beam) -> T fails DeadEnd) -> T fails DeadEnd {
  claim if fails DeadEnd(dead_end) { is_final(dead_end, effort) }

  var beam = Beam { breadth: effort.breadth }
  loop {
    decreases effort.max_breadth - beam.breadth

    return walk(beam) catch dead_end {
      if is_final(dead_end, effort) { fail dead_end }
      breadth = min(2 * beam.breadth, effort.max_breadth)
      beam = Beam { breadth, emphasis: beam.emphasis.other() }
      continue
    }
  }
}

// Widens the narrowest walk until it finds a plan, unless a probe finds that to be hopeless.
pub fn run_probing(edit search: Search, effort: Effort) -> Frozen<Draft> fails DeadEnd {
  claim if succeeds { rules.is_plan(search.show, result.list()) }
  claim if fails DeadEnd(dead_end) { pins.is_gap(search.show, dead_end.gap) }
  claim if search.allows_detours() and fails DeadEnd(dead_end) {
    justifies_refusal(dead_end, search.show, effort)
  }

  claim if pins.is_unconstrained(search.show) { succeeds }
  claim terminates

  var probed = Set<Span>()
  widening(effort.narrowest(), beam => search.run(beam) catch dead_end {
    if is_final(dead_end, effort) { fail dead_end }

    // A dead end that has passed its probe may be hiding a worse one, a gap or two later.
    suspects = pins.gaps(search.show, search.pins).filter(gap => {
      gap.start >= dead_end.gap.start and gap.length() > 0 and not probed.has(gap)
    })

    for suspect in suspects.first_items(beam.breadth) {
      probed.add(suspect)
      probe_gap(search, suspect, effort)
    }

    fail dead_end
  })
}

// Fails if there's no way past the suspect gap from a little before it.
pub fn probe_gap(search: Search, suspect: Span, effort: Effort) fails DeadEnd {
  claim if fails DeadEnd(dead_end) { dead_end.gap == suspect and is_final(dead_end, effort) }
  claim if not search.routes.are_direct and fails DeadEnd(dead_end) and dead_end.is_certain() {
    rules.has_no_plan(search.show)
  }

  claim if search.pins.size == 0 { succeeds }

  for probe in probes_for(suspect, search.show, search.pins) {
    probe_from(probe.first_pin, search, suspect, effort) catch dead_end {
      if dead_end.is_certain() or probe.is_trusted { fail dead_end }
      return
    }
  }
}

data Probe {
  // The earlier pins are dropped.
  first_pin: Size,
  // How many free beats it has to fill.
  beats: Int,
  // A probe that prunes may miss a way through that the whole search would find. So its failure
  // only counts if it's far shorter than that search.
  is_trusted: Bool,
}

// Lists the probes that are worth making, shortest first. Each is about twice as long as the last.
fn probes_for(suspect: Span, show: Show, ordered_pins: [Shot]) -> List<Probe> {
  claim every probe in result { probe.first_pin < ordered_pins.size }

  free_before_pin = free_beats_up_to(suspect, show, ordered_pins)
  whole_search = free_before_pin.sum()

  // The share was found by trying shows that have a plan. A longer probe is only worth making if it
  // may well be certain, and saves half of the work.
  longest_trusted = whole_search / 8
  longest_useful = max(longest_trusted, min(whole_search / 2, few_beats(show)))

  var probes = List<Probe>()
  for first_pin in reverse 0..min(free_before_pin.size, ordered_pins.size) {
    beats = free_before_pin[first_pin + 1..].sum()
    if beats > longest_useful { break }

    wanted = min(2 * (probes.last()?.beats else 0), longest_useful)
    can_start_earlier = first_pin > 0 and beats + free_before_pin[first_pin] <= wanted
    if can_start_earlier { continue }
    probes.push(Probe { first_pin, beats, is_trusted: beats <= longest_trusted })
  }

  probes
}

// Counts the beats to fill in each gap, from the start of the song as far as the suspect one.
fn free_beats_up_to(suspect: Span, show: Show, ordered_pins: [Shot]) -> List<Int> {
  pins.gaps(show, ordered_pins).filter(gap => gap.start <= suspect.start).map(gap => {
    if gap == suspect and is_too_long_to_probe(gap, show) { 0 } else { gap.length() }
  })
}

// Probes the show as if it had no pins before the first.
fn probe_from(first: Size, whole: Search, suspect: Span, effort: Effort) fails DeadEnd {
  proved require first < whole.pins.size
  claim if fails DeadEnd(dead_end) { dead_end.gap == suspect and is_final(dead_end, effort) }
  claim if not whole.routes.are_direct and fails DeadEnd(dead_end) and dead_end.is_certain() {
    rules.has_no_plan(whole.show)
  }

  kept = whole.pins[first..]
  looser = Show { ..whole.show, pins: kept }
  proof fewer_pins_lose_no_plan(whole.show, whole.pins, looser, first)
  routes = if whole.routes.are_direct {
    Routes.direct(kept)
  } else {
    Routes.with_detours(looser, kept, effort.patience())
  }

  var shorter = Search(looser, whole.wishes, kept, routes, whole.angles)
  widening(effort.narrowest(), beam => shorter.probe(suspect, beam))
}
