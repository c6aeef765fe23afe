// Compares revisions of small random shows with a model that's written from the rules in README.md
// and NOTES.md. The model uses the library's types, but none of its functions.

import random
import /crew { Crew }
import /cuts { Revision }
import /effort { Effort }
import /paperwork { Plan }
import /show { Shot, Show, Span }
import /wishes { Wishes }
import ./helpers/paperwork_model { check_paperwork, rows_of }
import ./helpers/random_shows {
  JumpyCrew, RandomCrew, pinned_show, random_listing, random_show, random_span, random_spans,
  random_wishes,
}
import ./helpers/slow_planner { all_plans, badness, has_detour, may_follow }

const broadest = Effort { breadth: 100_000, max_breadth: 100_000 }
const narrowest = Effort { breadth: 1, max_breadth: 1 }

fn picture_at(shots: [Shot], beat: Int) -> (Size, Size)? {
  shots
    .first_where(shot => shot.beats.start <= beat < shot.beats.end)
    .map(shot => (shot.camera, shot.framing))
}

// Returns the blocked beats, the repeats, the changed beats and the points lost. Less is better.
fn rank(
  show: Show,
  wishes: Wishes,
  shots: [Shot],
  earlier: [Shot],
  opened: [Span],
) -> (Int, Int, Int, Int) {
  var changed = 0
  for beat in 0..show.beat_times.size - 1 {
    is_opened = opened.any(beats => beats.start <= beat < beats.end)
    if not is_opened and picture_at(shots, beat) != picture_at(earlier, beat) { changed += 1 }
  }

  (blocked, repeats, lost) = badness(show, wishes, shots)
  (blocked, repeats, changed, lost)
}

// The shots are known to cover the song.
fn obeys_rules(show: Show, shots: [Shot]) -> Bool {
  for at, shot in shots {
    camera = show.cameras.get(shot.camera) else return false
    if shot.framing >= camera.framings.size { return false }
    if shot.beats.end - shot.beats.start < show.min_shot { return false }
    if not may_follow(show, shots[..at], shot) { return false }
  }

  show.pins.all(pin => shots.has(pin))
}

test "a broad search finds the best revision, and refuses only if there's no plan" (seed: u32) {
  var rng = random.new(seed)
  min_shot = 1 + rng.below(3)
  show = random_show(edit rng, 2 + rng.below(4 * min_shot), min_shot)
  (wishes, earlier) = (random_wishes(edit rng), random_listing(edit rng, show))
  opened = random_spans(edit rng, show)
  with Crew = RandomCrew { seed } {
    plans = all_plans(show, [])
    revision = cuts.revise(show, wishes, earlier, opened, broadest) catch _ {
      expect plans.is_empty()
      return
    }

    least = plans.map(shots => rank(show, wishes, shots, earlier.shots, opened)).min()
    expect plans.has(revision.plan.shots)
    expect rank(show, wishes, revision.plan.shots, earlier.shots, opened) == least
  }
}

test "a broad search only changes a beat if no detour would keep it" {
  set_time_limit(120s)
  for seed in u32(0)..500 {
    var rng = random.new(seed)
    (show, wishes) = (pinned_show(seed), random_wishes(edit rng))
    (earlier, opened) = (random_listing(edit rng, show), random_spans(edit rng, show))
    with Crew = JumpyCrew { seed } {
      ranks = all_plans(show, [])
        .map(shots => (has_detour(show, shots), rank(show, wishes, shots, earlier.shots, opened)))
      least = ranks.map(each => each.1).min() else continue
      revision = cuts.revise(show, wishes, earlier, opened, broadest)
      found = rank(show, wishes, revision.plan.shots, earlier.shots, opened)
      expect (found.0, found.1, found.2) == (least.0, least.1, least.2)
      expect ranks.all(((is_detour, other)) => is_detour or found <= other)
    }
  }
}

// Checks what's certain at any effort, and returns the revision if there is one.
fn checked_revision(show: Show, wishes: Wishes, earlier: Plan, opened: [Span]) -> Revision? {
  can_stay = obeys_rules(show, earlier.shots)
  revision = cuts.revise(show, wishes, earlier, opened, narrowest) catch refusal {
    expect not can_stay
    _ = cuts.plan(show, wishes, narrowest) catch afresh {
      expect afresh == refusal
      return none
    }

    panic("a revision was refused, but a first plan wasn't")
  }

  expect obeys_rules(show, revision.plan.shots)
  if can_stay {
    before = rank(show, wishes, earlier.shots, earlier.shots, opened)
    after = rank(show, wishes, revision.plan.shots, earlier.shots, opened)
    expect after <= before
    if opened.is_empty() and (after.0, after.1) == (before.0, before.1) {
      expect revision.plan.shots == earlier.shots and revision.changes == []
    }
  }

  revision
}

test "the narrowest search is never worse than a list that can stay, or than a first plan's refusal" {
  set_time_limit(120s)
  for seed in u32(0)..2_000 {
    var rng = random.new(seed)
    (show, wishes) = (pinned_show(seed), random_wishes(edit rng))
    with Crew = JumpyCrew { seed } {
      opened = random_spans(edit rng, show)
      _ = checked_revision(show, wishes, random_listing(edit rng, show), opened)
      legal = cuts.plan(show, random_wishes(edit rng)) catch _ { continue }
      _ = checked_revision(show, wishes, legal, opened)
    }
  }
}

test "opening beats never makes a revision worse, or causes a refusal" {
  set_time_limit(120s)
  for seed in u32(0)..1_000 {
    var rng = random.new(seed)
    (show, wishes) = (random_show(edit rng, 24, 1 + rng.below(3)), random_wishes(edit rng))
    opened = List.filled_by(1 + rng.below(3), _ => random_span(edit rng, 24))
    with Crew = RandomCrew { seed, is_erratic: seed % 2 == 0 } {
      earlier = cuts.plan(Show { ..show, pins: [] }, random_wishes(edit rng), narrowest)
      closed = cuts.revise(show, wishes, earlier, [], narrowest) catch _ { continue }
      revision = cuts.revise(show, wishes, earlier, opened, narrowest)
      expect rank(show, wishes, revision.plan.shots, earlier.shots, opened)
        <= rank(show, wishes, closed.plan.shots, earlier.shots, opened)
    }
  }
}

test "over a chain of revisions, labels keep their meanings and the paperwork is right" (
  seed: u32,
) {
  var rng = random.new(seed), show = random_show(edit rng, 24, 1 + rng.below(3))
  var plan = random_listing(edit rng, show), crew = RandomCrew { seed, is_erratic: true }
  var pictures = Map<Text, (Size, Size)>(), gone = Set<Text>()
  for _ in 0..8 {
    // The pins, the whole show or the crew's models change.
    match rng.below(4) {
      0 => show.pins = plan.shots.filter(_ => rng.below(3) == 0)
      1 => show = random_show(edit rng, 24, 1 + rng.below(3))
      2 => crew.seed = u32(rng.below(1_000))
      else => show.pins = []
    }

    with Crew = copy crew {
      revision = checked_revision(show, random_wishes(edit rng), plan, random_spans(edit rng, show))
        else continue
      check_paperwork(plan, revision)
      for (label, shot) in rows_of(plan) + rows_of(revision.plan) {
        expect pictures.get_or_insert(label, (shot.camera, shot.framing))
          == (shot.camera, shot.framing)
      }

      gone.extend(plan.labels.filter(label => not revision.plan.labels.has(label)))
      expect not revision.plan.labels.any(label => gone.has(label))
      plan = revision.plan
    }
  }
}
