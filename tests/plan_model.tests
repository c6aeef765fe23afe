// Compares the planner with a model that tries every sequence of shots, on small random shows.

import random
import /crew { Crew }
import /cuts
import /effort { Effort }
import /show { Camera, Framing, Shot, Show, Span }
import /wishes { Wishes }
import ./helpers/random_shows {
  JumpyCrew, RandomCrew, ScreenedCrew, pinned_show, random_show, random_wishes,
}
import ./helpers/slow_planner { all_plans, badness, has_detour, may_follow, review }

test "a broad search finds the best plan, and refuses only if there's none" (seed: u32) {
  var rng = random.new(seed)
  min_shot = 1 + rng.below(3)
  show = random_show(edit rng, 2 + rng.below(4 * min_shot), min_shot)
  wishes = random_wishes(edit rng)
  with Crew = RandomCrew { seed } {
    plans = all_plans(show, [])
    planned = cuts.plan(show, wishes, Effort {
      breadth: 100_000,
      max_breadth: 100_000,
    }) catch refusal {
      expect plans.is_empty()
      expect refusal is :conflict(_) or (refusal is :unfilled(gap) and gap.is_certain)
      return
    }

    least = plans.map(shots => badness(show, wishes, shots)).min()
    expect plans.has(planned.shots)
    expect badness(show, wishes, planned.shots) == least
  }
}

test "a broad search only airs a blocked view or a repeat if no detour would avoid it" {
  set_time_limit(120s)
  for seed in u32(0)..1_000 {
    var rng = random.new(seed)
    (show, wishes) = (pinned_show(seed), random_wishes(edit rng))
    with Crew = JumpyCrew { seed } {
      plans = all_plans(show, [])
      least = plans.map(shots => badness(show, wishes, shots)).min() else continue
      planned = cuts.plan(show, wishes, Effort { breadth: 100_000, max_breadth: 100_000 })
      found = badness(show, wishes, planned.shots)
      expect (found.0, found.1) == (least.0, least.1)
      expect plans.all(shots => has_detour(show, shots) or found <= badness(show, wishes, shots))
    }
  }
}

test "more effort and a wish for attention never make a plan worse than the quickest" {
  set_time_limit(120s)
  var worse = List<u32>()
  for seed in u32(0)..3_000 {
    var rng = random.new(seed)
    show = Show { ..random_show(edit rng, 40, 1 + rng.below(3)), pins: [] }
    wishes = Wishes { ..random_wishes(edit rng), attention: 20 }
    with Crew = RandomCrew { seed, is_erratic: true } {
      quick = cuts.plan(show, Wishes { ..wishes, attention_weight: 0 }, Effort { breadth: 1 })
      if badness(show, wishes, cuts.plan(show, wishes).shots) > badness(show, wishes, quick.shots) {
        worse.push(seed)
      }
    }
  }

  expect worse == []
}

test "a narrow search is never wrongly certain that there's no plan" (seed: u32) {
  var rng = random.new(seed)
  show = random_show(edit rng, 12, 2)
  with Crew = RandomCrew { seed } {
    _ = cuts.plan(show, Wishes {}, Effort { breadth: 1, max_breadth: 1 }) catch refusal {
      if refusal is :unfilled(gap) and not gap.is_certain { return }
      expect all_plans(show, []).is_empty()
    }
  }
}

test "the narrowest search obeys the rules and reports every miss, whatever the crew says" (
  seed: u32,
) {
  var rng = random.new(seed)
  show = random_show(edit rng, 1 + rng.below(60), 1 + rng.below(3))
  wishes = random_wishes(edit rng)
  with Crew = RandomCrew { seed, is_erratic: true } {
    planned = cuts.plan(show, wishes, Effort { breadth: 1, max_breadth: 1 }) catch _ {
      // Without pins, a single shot would do.
      expect not show.pins.is_empty() or show.beat_times.size <= show.min_shot
      return
    }

    for at, shot in planned.shots { expect may_follow(show, planned.shots[..at], shot) }
    misses = review(show, wishes, planned.shots).misses
    expect planned.unmet.size == misses.size
    expect Map.of(planned.unmet, wish => ((wish.kind, Int(wish.subject)), Int(wish.beats)))
      == misses
  }
}

test "whom a blocked picture would have featured makes no difference to the plan" (seed: u32) {
  var rng = random.new(seed), show = random_show(edit rng, 40, 2)
  (camera, start) = (show.cameras.size, 2 + rng.below(27))
  show.cameras.push(Camera { framings: [Framing {}] })
  show.pins = [Shot { camera, framing: 0, beats: Span { start, end: start + 10 } }]
  wishes = Wishes { ..random_wishes(edit rng), attention: rng.below(30) }
  with Crew = ScreenedCrew { others: RandomCrew { seed }, camera } {
    of_nobody = cuts.plan(show, wishes)
    show.cameras[camera].framings[0] = Framing { features: [0, 1, 2], is_wide: true }
    expect cuts.plan(show, wishes) == of_nobody
  }
}
