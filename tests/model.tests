// Compares the planner with a model that tries every sequence of shots, on small random shows. The
// model uses the library's types, but none of its functions.

import random
import /crew { Aim, Crew, Models, MoveTime, View }
import /cuts
import /effort { Effort }
import /show { Camera, Framing, Line, Shot, Show, Span }
import /studio
import /wishes { UnmetWish, WishKind, Wishes }
import ./refusals { JumpyCrew, has_detour, pinned_show }

// Each framing is at some distance from the others, and drifts as the dancers move. An erratic crew
// gives unrelated times instead, so that a detour may be quicker than a direct move.
pub data RandomCrew { seed: u32, is_erratic: Bool = false }

fn RandomCrew.roll(self, key: Int, sides: Int) -> Int {
  var rng = random.new(Int(@seed) * 1_000_000_000 + key)
  rng.below(sides)
}

fn key_of(aim: Aim) -> Int { (aim.beat + 1) * 100 + aim.camera * 10 + aim.framing }

fn RandomCrew.place(self, aim: Aim) -> Int {
  @roll(aim.camera * 10 + aim.framing, 7) + if aim.framing == 0 { aim.beat % 2 } else { 0 }
}

pub RandomCrew is Crew {
  fn view(self, _models: Models, aim: Aim) -> View {
    roll = @roll(key_of(aim), 120)
    if roll > 100 { :blocked } else { :clear(roll) }
  }

  fn move_time(self, _models: Models, from: Aim, to: Aim) -> MoveTime {
    if @is_erratic { return @roll(key_of(from) * 10_000 + key_of(to), 20) * 250ms }
    ((@place(from) - @place(to)).abs() + @roll(90 + from.camera, 3)) * 250ms
  }
}

pub fn random_span(edit rng: random.Rng, beats: Size) -> Span {
  start = rng.below(beats)
  Span { start, end: min(start + 1 + rng.below(4), beats) }
}

fn random_camera(edit rng: random.Rng) -> Camera {
  framings = List.filled_by(1 + rng.below(2), _ => Framing {
    features: [Size(0), 1, 2].filter(_ => rng.below(3) == 0),
    is_wide: rng.below(3) == 0,
  })

  Camera { framings }
}

pub fn random_show(edit rng: random.Rng, beats: Size, min_shot: Size) -> Show {
  var show = Show { ..studio.duo(0, 0), member_count: 3, min_shot }
  for beat in 0..beats {
    show.beat_times.push(show.beat_times[beat] + (1 + rng.below(3)) * 250ms)
  }

  for _ in 0..=rng.below(3) { show.cameras.push(random_camera(edit rng)) }
  for _ in 0..rng.below(3) { show.key_moves.push(random_span(edit rng, beats)) }
  for _ in 0..rng.below(5) {
    show.lines.push(Line { member: rng.below(3), beats: random_span(edit rng, beats) })
  }

  for _ in 0..rng.below(4) {
    camera = rng.below(show.cameras.size)
    framing = rng.below(show.cameras[camera].framings.size)
    show.pins.push(Shot { camera, framing, beats: random_span(edit rng, beats) })
  }

  show
}

pub fn random_wishes(edit rng: random.Rng) -> Wishes {
  Wishes {
    attention: rng.below(5),
    longest_shot: rng.below(7),
    drag_weight: u16(rng.below(100)),
    cut_weight: u16(rng.below(60)),
  }
}

pub fn may_follow(show: Show, shots: [Shot], next: Shot) -> Bool {
  for shot in reverse shots {
    if shot.camera != next.camera { continue }
    from = Aim { camera: shot.camera, framing: shot.framing, beat: shot.beats.end - 1 }
    to = Aim { camera: next.camera, framing: next.framing, beat: next.beats.start }
    ready = show.beat_times[shot.beats.end] + Crew.move_time(show.models, from, to)
    return ready <= show.beat_times[next.beats.start]
  }

  true
}

// Lists every plan that obeys the rules and begins with these shots.
pub fn all_plans(show: Show, shots: List<Shot>) -> List<List<Shot>> {
  start = shots.last()?.beats.end else 0
  if show.pins.any(pin => pin.beats.start < start and not shots.has(pin)) { return [] }
  if start == show.beat_times.size - 1 { return [shots] }

  var plans = List<List<Shot>>()
  for camera in 0..show.cameras.size {
    for framing in 0..show.cameras[camera].framings.size {
      for end in start + show.min_shot..show.beat_times.size {
        next = Shot { camera, framing, beats: Span { start, end } }
        if may_follow(show, shots, next) { plans.append(all_plans(show, shots + [next])) }
      }
    }
  }

  plans
}

data Review { quality: Int, misses: Map<(WishKind, Int), Int> }

// Watches a plan a beat at a time.
fn review(show: Show, wishes: Wishes, shots: [Shot]) -> Review {
  var quality = 0, misses = Map<(WishKind, Int), Int>(), seen = List.filled(show.member_count, 0)
  for at, shot in shots {
    Shot { camera, framing, beats } = shot
    is_repeat = at > 0 and (shots[at - 1].camera, shots[at - 1].framing) == (camera, framing)
    for beat in beats.start..beats.end {
      var picture = Framing {}
      match Crew.view(show.models, Aim { camera, framing, beat }) {
        :blocked => misses.increment((:clear_view, at))
        :clear(points) =>
          (quality, picture) = (quality + points, show.cameras[camera].framings[framing])
      }

      if is_repeat { misses.increment((:visible_cut, at)) }
      if beat - beats.start >= wishes.longest_shot and not show.pins.has(shot) {
        misses.increment((:pace, at))
      }

      for member in picture.features { seen[member] += 1 }
      for miss in misses_at(show, beat, picture) { misses.increment(miss) }
    }
  }

  for member, beats in seen {
    if beats < wishes.attention { misses[(:attention, member)] = wishes.attention - beats }
  }

  Review { quality, misses }
}

fn misses_at(show: Show, beat: Int, picture: Framing) -> List<(WishKind, Int)> {
  var misses = List<(WishKind, Int)>()
  for at, line in show.lines {
    is_singing = line.beats.start <= beat < line.beats.end
    if is_singing and not picture.features.has(line.member) { misses.push((:singer, at)) }
  }

  for at, beats in show.key_moves {
    if beats.start <= beat < beats.end and not picture.is_wide { misses.push((:key_move, at)) }
  }

  misses
}

// Returns a plan's blocked beats, its repeats and the points that it loses. Less is better.
pub fn badness(show: Show, wishes: Wishes, shots: [Shot]) -> (Int, Int, Int) {
  Review { quality, misses } = review(show, wishes, shots)
  var blocked = 0, repeats = 0, lost = (shots.size - 1) * wishes.cut_weight - quality
  for (kind, _), beats in misses {
    match kind {
      :clear_view => blocked += beats
      :visible_cut => repeats += 1
      :singer => lost += beats * wishes.singer_weight
      :key_move => lost += beats * wishes.key_move_weight
      :attention => lost += beats * wishes.attention_weight
      :pace => lost += beats * wishes.drag_weight
    }
  }

  (blocked, repeats, lost)
}

test "a broad search finds the best plan, and refuses only if there's none" (seed: u32) {
  var rng = random.new(seed)
  min_shot = 1 + rng.below(3)
  show = random_show(edit rng, 2 + rng.below(4 * min_shot), min_shot)
  wishes = random_wishes(edit rng)
  with Crew = RandomCrew { seed } {
    plans = all_plans(show, [])
    planned = cuts.plan(show, wishes, Effort {
      breadth: 100_000,
      max_breadth: 100_000,
    }) catch refusal {
      expect plans.is_empty()
      expect refusal is :conflict(_) or (refusal is :unfilled(gap) and gap.is_certain)
      return
    }

    least = plans.map(shots => badness(show, wishes, shots)).min()
    expect plans.has(planned.shots)
    expect badness(show, wishes, planned.shots) == least
  }
}

test "a broad search only airs a blocked view or a repeat if no detour would avoid it" {
  set_time_limit(120s)
  for seed in u32(0)..1_000 {
    var rng = random.new(seed)
    (show, wishes) = (pinned_show(seed), random_wishes(edit rng))
    with Crew = JumpyCrew { seed } {
      plans = all_plans(show, [])
      least = plans.map(shots => badness(show, wishes, shots)).min() else continue
      planned = cuts.plan(show, wishes, Effort { breadth: 100_000, max_breadth: 100_000 })
      found = badness(show, wishes, planned.shots)
      expect (found.0, found.1) == (least.0, least.1)
      expect plans.all(shots => has_detour(show, shots) or found <= badness(show, wishes, shots))
    }
  }
}

test "more effort and a wish for attention never make a plan worse than the quickest" {
  set_time_limit(120s)
  var worse = List<u32>()
  for seed in u32(0)..3_000 {
    var rng = random.new(seed)
    show = Show { ..random_show(edit rng, 40, 1 + rng.below(3)), pins: [] }
    wishes = Wishes { ..random_wishes(edit rng), attention: 20 }
    with Crew = RandomCrew { seed, is_erratic: true } {
      quick = cuts.plan(show, Wishes { ..wishes, attention_weight: 0 }, Effort { breadth: 1 })
      if badness(show, wishes, cuts.plan(show, wishes).shots) > badness(show, wishes, quick.shots) {
        worse.push(seed)
      }
    }
  }

  expect worse == []
}

test "a narrow search is never wrongly certain that there's no plan" (seed: u32) {
  var rng = random.new(seed)
  show = random_show(edit rng, 12, 2)
  with Crew = RandomCrew { seed } {
    _ = cuts.plan(show, Wishes {}, Effort { breadth: 1, max_breadth: 1 }) catch refusal {
      if refusal is :unfilled(gap) and not gap.is_certain { return }
      expect all_plans(show, []).is_empty()
    }
  }
}

test "the narrowest search obeys the rules and reports every miss, whatever the crew says" (
  seed: u32,
) {
  var rng = random.new(seed)
  show = random_show(edit rng, 1 + rng.below(60), 1 + rng.below(3))
  wishes = random_wishes(edit rng)
  with Crew = RandomCrew { seed, is_erratic: true } {
    planned = cuts.plan(show, wishes, Effort { breadth: 1, max_breadth: 1 }) catch _ {
      // Without pins, a single shot would do.
      expect not show.pins.is_empty() or show.beat_times.size <= show.min_shot
      return
    }

    for at, shot in planned.shots { expect may_follow(show, planned.shots[..at], shot) }
    misses = review(show, wishes, planned.shots).misses
    expect planned.unmet.size == misses.size
    expect Map.of(planned.unmet, wish => ((wish.kind, Int(wish.subject)), Int(wish.beats)))
      == misses
  }
}

// A crew for which one camera's view is always blocked.
type ScreenedCrew { others: RandomCrew, camera: Size }

ScreenedCrew is Crew {
  fn view(self, models: Models, aim: Aim) -> View {
    if aim.camera == @camera { :blocked } else { @others.view(models, aim) }
  }

  fn move_time(self, models: Models, from: Aim, to: Aim) -> MoveTime {
    @others.move_time(models, from, to)
  }
}

test "whom a blocked picture would have featured makes no difference to the plan" (seed: u32) {
  var rng = random.new(seed), show = random_show(edit rng, 40, 2)
  (camera, start) = (show.cameras.size, 2 + rng.below(27))
  show.cameras.push(Camera { framings: [Framing {}] })
  show.pins = [Shot { camera, framing: 0, beats: Span { start, end: start + 10 } }]
  wishes = Wishes { ..random_wishes(edit rng), attention: rng.below(30) }
  with Crew = ScreenedCrew { others: RandomCrew { seed }, camera } {
    of_nobody = cuts.plan(show, wishes)
    show.cameras[camera].framings[0] = Framing { features: [0, 1, 2], is_wide: true }
    expect cuts.plan(show, wishes) == of_nobody
  }
}
