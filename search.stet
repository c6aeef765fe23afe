// Searches for a good sequence of shots.
//
// It walks through the song a beat at a time. At each beat it cuts to every angle from the best
// drafts in which that camera is ready, and then, for every angle, finds the best few drafts that
// end with it. Keeping a few for each angle, and not just the best overall, leaves room for a
// weaker shot that frees a camera for a better one.
//
// It runs twice. A quick sketch shows who'll be seen anyway, which guides the full search.

import ./drafts { Draft, ScoredShot }
import ./outlook { Outlook }
import ./pins
import ./routes { Routes }
import ./rules
import ./scores { Angle, Score }
import ./show { Shot, Show, Span }
import ./wishes { Wishes }

// The breadth is how many drafts are kept for each angle at each beat, and the time that a search
// takes grows with it. If a search finds no plan, it's run again twice as broad, up to the maximum.
pub data Effort { breadth: Size = 8, max_breadth: Size = 128 } where 1 <= breadth <= max_breadth

// No sequence of shots was found for these beats, which lie between pins or the ends of the song.
pub data Unfilled {
  beats: Span,
  // Whether there's known to be no plan. If not, a higher `max_breadth` might find one.
  is_certain: Bool,
}

Unfilled is Shown {
  fn text(self) -> Text {
    gap = "the gap between beats {@beats.start} and {@beats.end}"
    if @is_certain { return "the cameras can't reposition in time to cover {gap}" }
    "the search reached max_breadth without finding cameras to cover {gap}"
  }
}

type Search {
  show: read Show,
  wishes: Wishes,
  pins: [Shot],
  routes: Routes,
  angles: [Angle],
  outlook: Outlook,
  breadth: Size = 1,
  // Whether the breadth has made it pass over any sequence.
  has_pruned: Bool = false,
}

// A shot that has begun, and whose end isn't chosen yet.
type Opening { before: Frozen<Draft>, start: Size }

type Ranked { draft: Frozen<Draft>, merit: Score }

// The pins have to be in order, with no conflicts.
pub fn best_shots(show: Show, wishes: Wishes, ordered_pins: [Shot], effort: Effort) -> List<Shot>
    fails Unfilled {
  angles = scores.angles_of(show, wishes)

  // Moving straight to and from each pin leads to far fewer dead ends, so that's tried first. But
  // only a search that allows detours can tell that there's no plan.
  direct = Routes.direct(ordered_pins)
  if ordered_pins.all(pin => direct.can_leave_last_pin(show, pin)) {
    {
      return best_along(direct, show, wishes, ordered_pins, angles, effort)
    } catch _ {}
  }

  best_along(Routes.with_detours(show, ordered_pins), show, wishes, ordered_pins, angles, effort)
}

fn best_along(
  take routes: Routes,
  show: Show,
  wishes: Wishes,
  ordered_pins: [Shot],
  angles: [Angle],
  effort: Effort,
) -> List<Shot> fails Unfilled {
  for gap in pins.gaps(show, ordered_pins) {
    if routes.rule_out(show, angles, gap) { fail Unfilled { beats: gap, is_certain: true } }
  }

  carefree = Outlook(show, Wishes { ..wishes, attention_weight: 0 }, [])
  var search = Search { show, wishes, pins: ordered_pins, routes, angles, outlook: carefree }
  sketch = search.run_widening(Effort { ..effort, breadth: 1 })
  search.outlook = Outlook(show, wishes, sketch)

  // The sketch obeys every rule, so it will do if the wish for attention only leads to dead ends.
  search.run_widening(effort) catch _ { sketch }
}

fn Search.run_widening(edit self, effort: Effort) -> List<Shot> fails Unfilled {
  @breadth = effort.breadth
  loop {
    return @run() catch unfilled {
      if unfilled.is_certain or @breadth == effort.max_breadth { fail unfilled }
      @breadth = min(2 * @breadth, effort.max_breadth)
      continue
    }
  }
}

fn Search.run(edit self) -> List<Shot> fails Unfilled {
  @has_pruned = false
  empty = Frozen.of(Draft.empty(@show, @wishes))
  var best: List<Ranked> = [Ranked { draft: empty, merit: Score {} }]

  // If a camera isn't ready for one of several pins in a row, the gap before them all is to blame.
  var last_gap = Span { start: 0, end: 0 }
  for at, gap in pins.gaps(@show, @pins) {
    if gap.length() > 0 { last_gap = gap }
    best = @fill(gap, best)
    if @pins.get(at) is some(pin) { best = @add_pin(pin, best) }
    if best.is_empty() {
      fail Unfilled { beats: last_gap, is_certain: not @has_pruned }
    }
  }

  best[0].draft.shots()
}

fn Search.add_pin(self, pin: Shot, best: [Ranked]) -> List<Ranked> {
  angle =
    @angles.first_where(angle => angle.shot(pin.beats) == pin) else panic("a pin has no angle")
  ready = best.filter(ranked => ranked.draft.is_ready_for(pin, @show))
  best_first(ready.map(ranked => @extend(ranked.draft.value, @scored(angle, pin.beats))))
}

// Takes drafts that end where the gap starts, and returns ones that end where it ends. Both lists
// have their best first.
fn Search.fill(edit self, gap: Span, take entering: List<Ranked>) -> List<Ranked> {
  var best = entering, openings = @angles.map(_ => List<Opening>())
  for beat in gap.start..gap.end {
    var ended = List<Ranked>()
    for at, angle in @angles {
      if gap.end - beat >= @show.min_shot { openings[at].append(@open(angle, beat, gap, best)) }
      ended.append(@close(angle, beat + 1, gap, edit openings[at]))
    }

    best = best_first(ended)
  }

  best
}

// Cuts to an angle from the best drafts in which its camera has had time to reposition.
fn Search.open(edit self, angle: Angle, start: Size, gap: Span, best: [Ranked]) -> List<Opening> {
  shot = angle.shot(Span { start, end: start + @show.min_shot })

  // Many drafts leave the camera in the same place, and the crew's tool may be slow to answer.
  var fits_after = Map<Shot, Bool>(), opened = List<Opening>()
  for ranked in best {
    // One longer shot does all that a repeat would, but a pin can't be made longer.
    if start > gap.start and ranked.draft.ends_like(shot) { continue }
    if ranked.draft.latest[angle.camera] is some(latest) {
      fits =
        fits_after.get_or_insert_by(latest, () => rules.move_between(@show, latest, shot).fits())
      if not fits { continue }
    }

    if opened.size == @breadth {
      @has_pruned = true
      break
    }

    opened.push(Opening { before: ranked.draft, start })
  }

  opened
}

// Returns the best drafts that end with an angle at `end`, and drops the openings that have fallen
// too far behind to be among the best later.
fn Search.close(
  edit self,
  angle: Angle,
  end: Size,
  gap: Span,
  edit openings: List<Opening>,
) -> List<Ranked> {
  ripe = @ripe_by_merit(angle, end, openings)
  if ripe.size > @breadth { @has_pruned = true }
  openings.retain(opening => end - opening.start < @show.min_shot)
  openings.append(@contenders(ripe, Span { start: end, end: gap.end }))

  if ripe.is_empty() or not @routes.can_reach_next_pin(@show, angle.shot(ripe[0].until(end))) {
    return []
  }

  ripe.first_items(@breadth)
    .map(opening => @extend(opening.before.value, @scored(angle, opening.until(end))))
}

// Returns the openings that are long enough to end at `end`, with the best first.
fn Search.ripe_by_merit(self, angle: Angle, end: Size, openings: [Opening]) -> List<Opening> {
  var ripe = List<(Score, Opening)>()
  for opening in openings {
    if end - opening.start < @show.min_shot { continue }
    next = @scored(angle, opening.until(end))
    ripe.push((opening.before.merit_with(next, @show, @outlook), opening))
  }

  ripe.sort_with((a, b) => a.0 > b.0)
  ripe.map(((_, opening)) => opening)
}

// Openings on one angle gain alike over the beats that are `left`, until they start to drag. So,
// attention aside, one can only overtake a better one that will drag sooner.
fn Search.contenders(self, by_merit: [Opening], left: Span) -> List<Opening> {
  var kept = List<Opening>(), rooms = List<Int>()
  for opening in by_merit {
    room = left.overlap(Span {
      start: opening.start,
      end: opening.start + min(@wishes.longest_shot, left.end),
    })

    if rooms.count(other => other >= room) >= @breadth { continue }
    kept.push(opening)
    rooms.push(room)
  }

  kept
}

fn Search.scored(self, angle: Angle, beats: Span) -> ScoredShot {
  ScoredShot { shot: angle.shot(beats), score: angle.score(beats, @wishes) }
}

fn Search.extend(self, draft: Draft, next: ScoredShot) -> Ranked {
  Ranked {
    draft: Frozen.of(draft.followed_by(next, @show)),
    merit: draft.merit_with(next, @show, @outlook),
  }
}

fn Opening.until(self, end: Size) -> Span { Span { start: @start, end } }

fn best_first(take ranked: List<Ranked>) -> List<Ranked> {
  ranked.sort_with((a, b) => a.merit > b.merit)
  ranked
}
