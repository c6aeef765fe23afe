// Compares the planner's refusals with a model that only looks for any plan, on small shows with
// many pins and a crew whose times follow no pattern. Random pins would mostly just overlap.

import random
import /crew { Aim, Crew, Models, MoveTime, View }
import /cuts
import /effort { Effort }
import /show { Shot, Show, Span }
import /studio { duo, shot }
import /wishes { Wishes }

// A third of all moves are instant, so many detours are quicker than the direct move.
pub data JumpyCrew { seed: u32 }

fn JumpyCrew.roll(self, aims: [Aim], sides: Int) -> Int {
  var key = Int(@seed)
  for aim in aims {
    key = key * 10_000 + aim.beat * 100 + aim.camera * 10 + aim.framing
  }

  var rng = random.new(key)
  rng.below(sides)
}

pub JumpyCrew is Crew {
  fn view(self, _models: Models, aim: Aim) -> View {
    roll = @roll([aim], 120)
    if roll > 100 { :blocked } else { :clear(roll) }
  }

  fn move_time(self, _models: Models, from: Aim, to: Aim) -> MoveTime {
    if from.camera != to.camera or from.beat >= to.beat { panic("no camera makes this move") }
    [0s, 1.5s, 1h][@roll([from, to], 3)]
  }
}

// Cuts the song into shots that are long enough, and pins about half of them.
pub fn pinned_show(seed: u32) -> Show {
  var rng = random.new(seed)
  min_shot = 1 + rng.below(3)
  var show = Show { ..duo(0, 1 + rng.below(3)), min_shot }, start = 0
  for edit camera in show.cameras { camera.framings.truncate(1 + rng.below(3)) }
  for _ in 0..3 + rng.below(3) {
    end = start + min_shot + rng.below(2)
    camera = rng.below(show.cameras.size)
    pin = shot(camera, rng.below(show.cameras[camera].framings.size), start, end)
    if rng.below(2) == 0 or start - (show.pins.last()?.beats.end else 0) > 2 * min_shot {
      show.pins.push(pin)
    }

    start = end
  }

  rng.shuffle(edit show.pins)
  Show { ..show, beat_times: duo(start, 0).beat_times }
}

fn can_move(show: Show, earlier: Shot, later: Shot) -> Bool {
  from = Aim { camera: earlier.camera, framing: earlier.framing, beat: earlier.beats.end - 1 }
  to = Aim { camera: later.camera, framing: later.framing, beat: later.beats.start }
  Crew.move_time(show.models, from, to) <= (later.beats.start - earlier.beats.end) * 500ms
}

// Whether any plan begins with these shots.
fn has_plan(show: Show, shots: List<Shot>) -> Bool {
  start = shots.last()?.beats.end else 0
  if show.pins.any(pin => pin.beats.start < start and not shots.has(pin)) { return false }
  for camera in 0..show.cameras.size {
    for framing in 0..show.cameras[camera].framings.size {
      for end in start + show.min_shot..show.beat_times.size {
        next = shot(camera, framing, start, end)
        if shots.last_where(other => other.camera == camera) is some(last)
            and not can_move(show, last, next) {
          continue
        }

        if has_plan(show, shots + [next]) { return true }
      }
    }
  }

  start == show.beat_times.size - 1
}

// Whether a camera has a shot from which it couldn't go straight to its next pin.
pub fn has_detour(show: Show, shots: [Shot]) -> Bool {
  for at, from in shots {
    pin = shots[at + 1..].first_where(to => to.camera == from.camera and show.pins.has(to))
      else continue
    if not can_move(show, from, pin) { return true }
  }

  false
}

// Whether these are all of the beats between two neighboring pins, or a pin and the song's edge.
fn is_gap(show: Show, beats: Span) -> Bool {
  beats.start < beats.end
    and show.pins.all(pin => pin.beats.end <= beats.start or beats.end <= pin.beats.start)
    and (beats.start == 0 or show.pins.any(pin => pin.beats.end == beats.start))
    and (beats.end == show.beat_times.size - 1
      or show.pins.any(pin => pin.beats.start == beats.end))
}

type Outcome = direct | detour | rushed | certain | uncertain

fn checked_outcome(seed: u32, max_breadth: Size) -> Outcome {
  show = pinned_show(seed)
  with Crew = JumpyCrew { seed } {
    planned = cuts.plan(show, Wishes {}, Effort { breadth: 1, max_breadth }) catch refusal {
      if refusal is :unfilled(gap) {
        expect is_gap(show, gap.beats)
        if not gap.is_certain { return :uncertain }
      } else {
        expect refusal is :conflict(:rushed(_))
      }

      expect not has_plan(show, [])
      return if refusal is :unfilled(_) { :certain } else { :rushed }
    }

    expect has_plan(show, [])
    if has_detour(show, planned.shots) { :detour } else { :direct }
  }
}

test "a search that may widen freely finds a plan, or is rightly certain that there's none" (
  seed: u32,
) {
  expect checked_outcome(seed, 1_000_000) != :uncertain
}

test "no refusal is wrongly certain, in enough shows to meet every outcome often" {
  var outcomes = List<Outcome>()
  for seed in 0..10_000 {
    outcomes.push(checked_outcome(u32(seed), 1))
    expect checked_outcome(u32(seed), 1_000_000) != :uncertain
  }

  for outcome in Outcome.all { expect outcomes.count(other => other == outcome) >= 10 }
}
