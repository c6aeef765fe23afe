// Says how good a whole running list is. The order is stated once in the rules' terms, for claims,
// and a Score is proved to follow it.

import ./baseline { Baseline, is_change, is_unbroken }
import ./crew { Crew }
import ./drafts { Draft, ScoredShot }
import ./proofs/sequences { end_of }
import ./rules
import ./scores { Score }
import ./show { Shot, Show, Span }
import ./wishes { Wishes }

// The shots are no worse than the earlier ones by blocked beats, then repeats, then changed beats.
// If nothing is opened they're the very same, unless they're better by one of the first two.
pub spec fn are_no_worse(shots: [Shot], earlier: [Shot], opened: [Span], show: Show) -> Bool {
  (blocked, blocked_before) = (blocked_beats(shots, show), blocked_beats(earlier, show))
  if blocked != blocked_before { return blocked < blocked_before }
  if repeats_in(shots) != repeats_in(earlier) { return repeats_in(shots) < repeats_in(earlier) }
  if opened.size == 0 { shots == earlier } else { change_no_beat(shots, earlier, opened) }
}

// The shots are strictly better than the others by blocked beats, then repeats, then changed beats,
// then points.
pub spec fn outranks(
  shots: [Shot],
  other: [Shot],
  show: Show,
  wishes: Wishes,
  earlier: [Shot],
  opened: [Span],
) -> Bool {
  (blocked, other_blocked) = (blocked_beats(shots, show), blocked_beats(other, show))
  changed = changed_beats(shots, earlier, opened)
  other_changed = changed_beats(other, earlier, opened)
  if blocked != other_blocked { return blocked < other_blocked }
  if repeats_in(shots) != repeats_in(other) { return repeats_in(shots) < repeats_in(other) }
  if changed != other_changed { return changed < other_changed }
  first_plan_score(shots, show, wishes).points > first_plan_score(other, show, wishes).points
}

spec fn changed_beats(shots: [Shot], earlier: [Shot], opened: [Span]) -> Int {
  shots.sum(shot => changed_until(shot.beats.end, shot, earlier, opened))
}

spec fn changed_until(end: Int, shot: Shot, earlier: [Shot], opened: [Span]) -> Int {
  range_list(shot.beats.start, end)
    .count(beat => Size.of(beat) is some(at) and is_change(shot.aim_at(at), earlier, opened))
}

spec fn blocked_beats(shots: [Shot], show: Show) -> Int {
  shots.sum(shot => blocked_until(shot.beats.end, shot, show))
}

spec fn blocked_until(end: Int, shot: Shot, show: Show) -> Int {
  range_list(shot.beats.start, end).count(
    beat => Size.of(beat) is some(at) and Crew.view(show.models, shot.aim_at(at)) is :blocked
  )
}

spec fn repeats_in(shots: [Shot]) -> Int {
  if shots.size < 2 { return 0 }
  rest = shots[..shots.size - 1]
  repeats_in(rest) + Int(shots[rest.size].looks_like(rest[rest.size - 1]))
}

spec fn change_no_beat(shots: [Shot], earlier: [Shot], opened: [Span]) -> Bool {
  every shot in shots {
    every beat in shot.beats.start..shot.beats.end {
      not is_change(shot.aim_at(beat), earlier, opened)
    }
  }
}

pub data ScoredList { shots: List<Shot>, score: Score }

// The first wins a tie.
pub fn better(take first: ScoredList, take second: ScoredList) -> ScoredList {
  if second.score > first.score { second } else { first }
}

// The score counts just what `outranks` compares. Counting the points is only tested.
pub spec fn ScoredList.is_true(
  self,
  show: Show,
  wishes: Wishes,
  earlier: [Shot],
  opened: [Span],
) -> Bool {
  @score.clear_beats == show.beat_count() - blocked_beats(@shots, show)
    and @score.freshness == -repeats_in(@shots)
    and @score.steadiness == -changed_beats(@shots, earlier, opened)
    and @score.points == first_plan_score(@shots, show, wishes).points
}

// Scores a plan as a revision of the earlier shots.
pub fn scored(
  shots: [Shot],
  show: Show,
  wishes: Wishes,
  earlier: [Shot],
  opened: [Span],
) -> ScoredList {
  proved require rules.is_running_list(show, shots) and rules.covers_every_beat_once(show, shots)
  proved require show.beat_times.size >= 2 and is_unbroken(earlier)
  claim result.shots == shots and result.is_true(show, wishes, earlier, opened)
  claim result.score.steadiness <= 0
  claim (result.score.steadiness == 0) == change_no_beat(shots, earlier, opened)

  proof sequences.plan_is_whole(show, shots)
  steadiness = -count_changes(shots, earlier, opened)
  ScoredList { shots, score: Score { ..first_plan_score(shots, show, wishes), steadiness } }
}

// Scores the shots just as a search would, but only looks up the views that they put on air.
fn first_plan_score(shots: [Shot], show: Show, wishes: Wishes) -> Score {
  claim if rules.is_running_list(show, shots) and shots.size > 0 and shots[0].beats.start == 0 {
    result.clear_beats == end_of(shots) - blocked_beats(shots, show)
  }

  claim result.freshness == -repeats_in(shots)

  var draft = Draft.empty(show, wishes), bonuses_of = Map<(Size, Size), List<Int>>()
  for at, shot in shots {
    invariant draft.list() == shots[..at] and draft.score.freshness == -repeats_in(shots[..at])
    invariant if rules.is_running_list(show, shots)
        and shots.size > 0
        and shots[0].beats.start == 0 {
      draft.score.clear_beats == end_of(shots[..at]) - blocked_beats(shots[..at], show)
    }

    bonuses = bonuses_of.get_or_insert_by((shot.camera, shot.framing), () => {
      scores.bonuses(show, wishes, show.framing_of(shot))
    })

    draft = draft.followed_by(scored_shot(shot, bonuses, show, wishes), show)
  }

  draft.final_merit(wishes)
}

fn scored_shot(shot: Shot, bonuses: [Int], show: Show, wishes: Wishes) -> ScoredShot {
  claim result.shot == shot and result.score.freshness == 0
  claim if shot.beats.start <= shot.beats.end {
    result.score.clear_beats == shot.beats.length() - blocked_until(shot.beats.end, shot, show)
  }

  var score = scores.of_pace(shot.beats, wishes)
  for beat in shot.beats.start..shot.beats.end {
    score = score.plus(scores.of_beat(shot.aim_at(beat), bonuses[beat], show))
  }

  ScoredShot { shot, score }
}

fn count_changes(shots: [Shot], earlier: [Shot], opened: [Span]) -> Int {
  proved require is_unbroken(earlier)
  claim result == changed_beats(shots, earlier, opened) and result >= 0
  claim (result == 0) == change_no_beat(shots, earlier, opened)

  baseline = Baseline(earlier, opened)
  var changed = 0
  for at, shot in shots {
    invariant changed == changed_beats(shots[..at], earlier, opened) and changed >= 0

    spec changed_before = changed
    for beat in shot.beats.start..shot.beats.end {
      invariant changed == changed_before + changed_until(beat, shot, earlier, opened)
      invariant changed >= changed_before
        and (changed == changed_before) == every done in shot.beats.start..beat {
          not is_change(shot.aim_at(done), earlier, opened)
        }

      if baseline.is_changed_by(shot.aim_at(beat)) { changed += 1 }
    }
  }

  changed
}
