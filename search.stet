// Walks through the song a beat at a time, looking for a good sequence of shots. planning.stet
// decides which searches to run.
//
// At each beat a walk cuts to every angle from the best drafts in which that camera is ready, and
// then, for every angle, finds the best few drafts that end with it. Keeping a few for each angle,
// and not just the best overall, leaves room for a weaker shot that frees a camera for a better
// one. Among those few, it prefers drafts that leave the other cameras in different places.

part probes, proofs/search

import ./drafts { Draft, ScoredShot }
import ./mistakes
import ./outlook { Outlook }
import ./pins
import ./proofs/sequences
import ./proofs/tidy
import ./routes { Routes }
import ./rules
import ./scores { Angle, Score }
import ./show { Shot, Show, Span }
import ./variety { Emphasis, Variety }
import ./wishes { Wishes }

// How many drafts a walk keeps for each angle at each beat, and how it varies them.
pub data Beam { breadth: Size, emphasis: Emphasis = :places } where breadth >= 1

// A walk found no way to fill this gap. The cause may lie earlier.
pub type DeadEnd {
  pub readonly gap: Span,
  // The walk's breadth, if that made it pass over any sequence.
  pub readonly pruned_at: Size?,
}

// Whether no breadth would get through, along the same routes.
pub fn DeadEnd.is_certain(self) -> Bool { @pruned_at is none }

pub type Search {
  pub readonly show: read Show,
  pub readonly wishes: Wishes,
  pub readonly pins: [Shot],
  pub readonly routes: Routes,
  pub readonly angles: [Angle],
  outlook: Outlook,
  // These two are of the latest walk.
  beam: Beam = Beam { breadth: 1 },
  has_pruned: Bool = false,
}
  claim is_searchable(@show, @pins) and scores.are_angles_of(@angles, @show)
  claim @routes.pins() == @pins

// Only such a search can tell that the show has no plan.
pub spec fn Search.allows_detours(self) -> Bool {
  not @routes.are_direct and @routes.are_complete(@show)
}

// Either the latest walk pruned at this beam's breadth, or else the show has no plan, so long as
// the routes rule none out.
pub spec fn Search.bears_out(self, dead_end: DeadEnd, beam: Beam) -> Bool {
  if dead_end.pruned_at is some(breadth) { return @has_pruned and breadth == beam.breadth }
  if @routes.are_complete(@show) { rules.has_no_plan(@show) }
}

pub spec fn is_searchable(show: Show, ordered_pins: [Shot]) -> Bool {
  mistakes.is_plannable(show) and pins.are_in_order(show, ordered_pins)
}

// A cut from a draft to some angle. It starts a shot whose end isn't chosen yet.
type Cut { before: Frozen<Draft>, start: Size }

type Ranked { draft: Frozen<Draft>, merit: Score }

pub fn Search.new(
  show: Show,
  wishes: Wishes,
  ordered_pins: [Shot],
  take routes: Routes,
  angles: [Angle],
) -> Search {
  proved require is_searchable(show, ordered_pins) and scores.are_angles_of(angles, show)
  proved require routes.pins() == ordered_pins

  Search { show, wishes, pins: ordered_pins, routes, angles, outlook: Outlook.carefree(show) }
}

// The same search, along other routes.
pub fn Search.along(self, take routes: Routes) -> Search {
  proved require routes.pins() == @pins

  Search(@show, @wishes, @pins, routes, @angles)
}

// Makes later walks think of attention, given a rough plan that shows who'll be seen anyway.
pub fn Search.guide_by(edit self, sketch: [Shot]) {
  @outlook = Outlook(@show, @wishes, @angles, sketch)
}

// Finds, without a walk, any gap that the routes alone rule out.
pub fn Search.check_gaps(self) fails DeadEnd {
  claim if fails DeadEnd(dead_end) { pins.is_gap(@show, dead_end.gap) and dead_end.is_certain() }
  claim if @routes.are_complete(@show) and fails { rules.has_no_plan(@show) }
  claim if pins.is_unconstrained(@show) { succeeds }

  for gap in pins.gaps(@show, @pins) {
    if @routes.rule_out(@show, @angles, gap) { fail DeadEnd { gap, pruned_at: none } }
  }
}

// Walks through the whole song, and returns the best plan that the beam has kept.
pub fn Search.run(edit self, beam: Beam) -> Frozen<Draft> fails DeadEnd {
  claim if succeeds { rules.is_plan(@show, result.list()) }
  claim if fails DeadEnd(dead_end) {
    pins.is_gap(@show, dead_end.gap) and @bears_out(dead_end, beam)
  }

  claim if pins.is_unconstrained(@show) { succeeds }

  gaps = pins.gaps(@show, @pins)
  var best = @begin(beam)
  proof tidy.last_steps(@show)

  // If a camera isn't ready for one of several pins in a row, the gap before them all is to blame.
  var last_gap = gaps[0]
  for at, gap in gaps {
    spec reached = if at < gaps.size { gaps[at].start } else { @show.beat_count() }

    invariant are_sound(best, @show, reached)
    invariant if at == 0 { has_empty_draft(best) }
    invariant if @routes.are_complete(@show) and not @has_pruned {
      are_complete(best, @show, reached)
    }

    if gap.length() > 0 { last_gap = gap }
    filled = @fill(gap, best)
    best = @leave_gap(at, filled, blamed: last_gap)
  }

  proof sequences.whole_start_is_plan(@show, best[0].draft.list())
  best[0].draft
}

// Starts a walk, whose one draft has no shots yet.
fn Search.begin(edit self, beam: Beam) -> List<Ranked> {
  @beam = beam
  @has_pruned = false
  [Ranked { draft: Frozen.of(Draft.empty(@show, @wishes)), merit: Score {} }]
}

// Takes the drafts that have filled the gap at this position, and adds any pin that follows it. If
// no draft is left, that's a dead end.
fn Search.leave_gap(self, at: Size, take filled: List<Ranked>, blamed: Span) -> List<Ranked>
    fails DeadEnd {
  spec from = @pins.get(at)?.beats.start else @show.beat_count()
  spec to = @pins.get(at)?.beats.end else @show.beat_count()
  spec is_sound = are_sound(old filled, @show, from)
  spec is_complete = is_sound and are_complete(old filled, @show, from)

  claim if succeeds { result.size > 0 }
  claim if succeeds and is_sound { are_sound(result, @show, to) }
  claim if succeeds and is_complete { are_complete(result, @show, to) }
  claim if fails and is_complete { rules.has_no_plan(@show) }
  claim if fails DeadEnd(dead_end) {
    dead_end.gap == blamed and dead_end.pruned_at == if @has_pruned { @beam.breadth } else { none }
  }

  claim if @pins.size == 0 and (old filled).size > 0 { succeeds }

  best = if @pins.get(at) is some(pin) { @add_pin(pin, filled) } else { filled }
  if best.is_empty() {
    proof tidy.passes_every_pin(@show, to)
    fail DeadEnd { gap: blamed, pruned_at: if @has_pruned { @beam.breadth } else { none } }
  }

  best
}

fn Search.add_pin(self, pin: Shot, best: [Ranked]) -> List<Ranked> {
  proved require @pins.has(pin)
  claim if are_sound(best, @show, pin.beats.start) { are_sound(result, @show, pin.beats.end) }
  claim if are_sound(best, @show, pin.beats.start) and are_complete(best, @show, pin.beats.start) {
    are_complete(result, @show, pin.beats.end)
  }

  prove sequences.is_allowed(@show, pin)
  angle =
    @angles.first_where(angle => angle.shot(pin.beats) == pin) else panic("a pin has no angle")
  var pinned = List<Ranked>()
  for at, ranked in best {
    invariant if are_sound(best, @show, pin.beats.start) {
      are_sound(pinned, @show, pin.beats.end) and go_on_to(pin, best[..at], pinned, @show)
    }

    if not ranked.draft.is_ready_for(pin, @show) { continue }
    pinned.push(@extend(ranked.draft.value, @scored(angle, pin.beats)))
  }

  proof pin_is_enough(pin, best, pinned, @show)
  best_first(pinned)
}

// Takes drafts that end where the gap starts, and returns ones that end where it ends. Both lists
// have their best first.
fn Search.fill(edit self, gap: Span, take entering: List<Ranked>) -> List<Ranked> {
  spec is_sound = are_sound(old entering, old @show, gap.start)
  spec is_complete = is_sound
    and are_complete(old entering, old @show, gap.start)
    and (old @routes).are_complete(old @show)
  spec has_room_for_one_shot = is_sound
    and has_empty_draft(old entering)
    and old @pins.size == 0
    and gap.length() >= old @show.min_shot

  proved require pins.is_gap(@show, gap)
  claim if is_sound { are_sound(result, @show, gap.end) }
  claim if has_room_for_one_shot { result.size > 0 }
  claim if is_complete and not @has_pruned { are_complete(result, @show, gap.end) }
  claim if old @has_pruned { @has_pruned }

  var best = entering, cuts = @angles.map(_ => List<Cut>())
  for beat in gap.start..gap.end {
    invariant if is_sound {
      are_sound(best, @show, beat) and all_are_sound(cuts, @show, @angles, gap)
    }

    invariant if has_room_for_one_shot and beat == gap.start { has_empty_draft(best) }
    invariant if has_room_for_one_shot and beat == gap.end { best.size > 0 }

    // Until the walk prunes, it has every draft and every cut that could lead to a plan.
    invariant if is_complete and not @has_pruned {
      are_complete(best, @show, beat)
        and every k, each in @angles { has_all_cuts(cuts[k], @show, each, gap, beat) }
    }

    var ended = List<Ranked>()
    for at, angle in @angles {
      invariant cuts.size == @angles.size
      invariant if has_room_for_one_shot and (beat > gap.start or at > 0) { cuts[0].size > 0 }
      invariant if has_room_for_one_shot and beat + 1 == gap.end and at > 0 { ended.size > 0 }
      invariant if is_sound {
        are_sound(ended, @show, beat + 1) and all_are_sound(cuts, @show, @angles, gap)
      }

      invariant if is_complete and not @has_pruned {
        every k, each in @angles { has_all_cuts(cuts[k], @show, each, gap, beat + Int(k < at)) }
      }

      invariant if is_complete and not @has_pruned {
        are_complete(best, @show, beat)
          and every each in @angles[..at] { are_complete_for(each, ended, @show, beat + 1) }
      }

      if gap.end - beat >= @show.min_shot { cuts[at].append(@cut_to(angle, beat, gap, best)) }
      ended.append(@cut_away(angle, beat + 1, gap, edit cuts[at]))
    }

    proof angles_are_enough(@angles, ended, @show, beat + 1)
    best = best_first(ended)
  }

  best
}

// Cuts to an angle from the best drafts in which its camera has had time to reposition.
fn Search.cut_to(edit self, angle: Angle, start: Size, gap: Span, best: [Ranked]) -> List<Cut> {
  proved require pins.is_gap(@show, gap) and gap.start <= start <= gap.end - @show.min_shot
  claim if start == gap.start and has_empty_draft(best) { result.size > 0 }
  claim if are_sound(best, @show, start) {
    every cut in result { cut.is_sound(@show, angle, gap) }
  }

  claim if old @has_pruned { @has_pruned }
  claim if are_sound(best, @show, start) and are_complete(best, @show, start) and not @has_pruned {
    has_cuts_at(start, result, @show, angle)
  }

  proof tidy.last_steps(@show)
  shot = angle.shot(Span { start, end: start + @show.min_shot })

  // Many drafts leave the camera in the same place, and the crew's tool may be slow to answer.
  var fits_after = Map<Shot, Bool>(), cuts = List<Cut>()
  var others = Variety(angle.camera, @beam.emphasis)
  for at, ranked in best {
    invariant if are_sound(best, @show, start) {
      every done in best[..at] {
        if may_cut_to(shot, done.draft.list(), @show, gap) {
          has_cut(cuts, done.draft.list(), start)
        }
      }
    }

    invariant every latest, fits in fits_after {
      fits == rules.move_between(@show, latest, shot).fits()
    }

    invariant if are_sound(best, @show, start) {
      every cut in cuts { cut.is_sound(@show, angle, gap) }
    }

    proof if are_sound(best, @show, start) {
      sequences.start_has_no_later_shot(@show, ranked.draft.list())
    }

    // One longer shot does all that a repeat would, but a pin can't be made longer.
    if start > gap.start and ranked.draft.ends_like(shot) { continue }
    if ranked.draft.latest[angle.camera] is some(latest) {
      fits =
        fits_after.get_or_insert_by(latest, () => rules.move_between(@show, latest, shot).fits())
      if not fits { continue }
    }

    if others.new_count == @beam.breadth {
      @has_pruned = true
      break
    }

    cuts.insert(others.add(ranked.draft.value), Cut { before: ranked.draft, start })
  }

  if cuts.size > @beam.breadth { @has_pruned = true }
  cuts.truncate(@beam.breadth)
  cuts
}

// Returns the best drafts that end with an angle at `end`, and drops the cuts to it that have
// fallen too far behind to be among the best later.
fn Search.cut_away(
  edit self,
  angle: Angle,
  end: Size,
  gap: Span,
  edit cuts: List<Cut>,
) -> List<Ranked> {
  proved require pins.is_gap(@show, gap) and gap.start < end <= gap.end
  proved require angle.camera < @show.cameras.size
    and angle.framing < @show.cameras[angle.camera].framings.size
  claim every cut in cuts { is_among(cut, old cuts) }
  claim if (old cuts).size > 0 { cuts.size > 0 }
  claim if @pins.size == 0 and (old cuts).any(cut => end - cut.start >= @show.min_shot) {
    result.size > 0
  }

  claim if every cut in old cuts { cut.is_sound(@show, angle, gap) } {
    are_sound(result, @show, end)
  }

  claim if old @has_pruned { @has_pruned }
  claim @has_pruned or every cut in old cuts { is_among(cut, cuts) }
  claim if @routes.are_complete(@show)
      and has_all_cuts(old cuts, @show, angle, gap, end)
      and not @has_pruned {
    are_complete_for(angle, result, @show, end)
  }

  proof tidy.last_steps(@show)
  ripe = @varied_first(angle, @ripe_by_merit(angle, end, cuts))
  if ripe.size > @beam.breadth { @has_pruned = true }
  cuts.retain(cut => end - cut.start < @show.min_shot)
  cuts.append(@contenders(ripe, Span { start: end, end: gap.end }))

  if ripe.is_empty() or not @routes.can_reach_next_pin(@show, angle.shot(ripe[0].until(end))) {
    return []
  }

  ripe.first_items(@beam.breadth)
    .map(cut => @extend(cut.before.value, @scored(angle, cut.until(end))))
}

// Returns the cuts whose shots are long enough to end at `end`, with the best first.
fn Search.ripe_by_merit(self, angle: Angle, end: Size, cuts: [Cut]) -> List<Cut> {
  claim every cut in result { is_among(cut, cuts) and end - cut.start >= @show.min_shot }

  claim every cut in cuts {
    if end - cut.start >= @show.min_shot { is_among(cut, result) }
  }

  var ripe = List<(Score, Cut)>()
  for at, cut in cuts {
    invariant every done in cuts[..at] {
      if end - done.start >= @show.min_shot {
        any pair in ripe { identical(pair.1, done) }
      }
    }

    if end - cut.start < @show.min_shot { continue }
    next = @scored(angle, cut.until(end))
    ripe.push((cut.before.merit_with(next, @show, @outlook), cut))
  }

  ripe.sort_with((a, b) => a.0 > b.0)
  ripe.map(((_, cut)) => cut)
}

fn Search.varied_first(self, angle: Angle, by_merit: [Cut]) -> List<Cut> {
  claim every cut in result { is_among(cut, by_merit) }
  claim every cut in by_merit { is_among(cut, result) }

  var varied = List<Cut>(), others = Variety(angle.camera, @beam.emphasis)
  for cut in by_merit { varied.insert(others.add(cut.before.value), cut) }
  varied
}

// Cuts to one angle gain alike over the beats that are `left`, until their shots start to drag. So,
// attention aside, one can only overtake another that will drag sooner. The ripe ones are in order
// of preference, which puts variety before merit.
fn Search.contenders(self, ripe: [Cut], left: Span) -> List<Cut> {
  claim every cut in result { is_among(cut, ripe) }
  claim if ripe.size > 0 { result.size > 0 }
  claim if ripe.size <= @beam.breadth { identical(result, ripe) }

  var kept = List<Cut>(), rooms = List<Int>()
  for cut in ripe {
    room =
      left.overlap(Span { start: cut.start, end: cut.start + min(@wishes.longest_shot, left.end) })

    if rooms.count(other => other >= room) >= @beam.breadth { continue }
    kept.push(cut)
    rooms.push(room)
  }

  kept
}

fn Search.scored(self, angle: Angle, beats: Span) -> ScoredShot {
  ScoredShot { shot: angle.shot(beats), score: angle.score(beats, @wishes) }
}

fn Search.extend(self, draft: Draft, next: ScoredShot) -> Ranked {
  claim result.draft.list() == draft.list() + [next.shot]
  claim if sequences.can_follow(@show, draft.list(), next.shot) {
    sequences.is_start(@show, result.draft.list())
  } by {
    // Every draft is built by this step, which is why the search's shots obey the rules.
    sequences.one_more_shot(@show, draft.list(), next.shot)
  }

  Ranked {
    draft: Frozen.of(draft.followed_by(next, @show)),
    merit: draft.merit_with(next, @show, @outlook),
  }
}

fn Cut.until(self, end: Size) -> Span { Span { start: @start, end } }

fn best_first(take ranked: List<Ranked>) -> List<Ranked> {
  ranked.sort_with((a, b) => a.merit > b.merit)
  ranked
}
