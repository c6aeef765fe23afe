// Small random shows, and crews to go with them.

import random
import /crew { Aim, Crew, Models, MoveTime, View }
import /paperwork { Plan }
import /show { Camera, Framing, Line, Shot, Show, Span }
import /studio { duo, listing, shot }
import /wishes { Wishes }

// Each framing is at some distance from the others, and drifts as the dancers move. An erratic crew
// gives unrelated times instead, so that a detour may be quicker than a direct move.
pub data RandomCrew { seed: u32, is_erratic: Bool = false }

fn RandomCrew.roll(self, key: Int, sides: Int) -> Int {
  var rng = random.new(Int(@seed) * 1_000_000_000 + key)
  rng.below(sides)
}

fn key_of(aim: Aim) -> Int { (aim.beat + 1) * 100 + aim.camera * 10 + aim.framing }

fn RandomCrew.place(self, aim: Aim) -> Int {
  @roll(aim.camera * 10 + aim.framing, 7) + if aim.framing == 0 { aim.beat % 2 } else { 0 }
}

pub RandomCrew is Crew {
  fn view(self, _models: Models, aim: Aim) -> View {
    roll = @roll(key_of(aim), 120)
    if roll > 100 { :blocked } else { :clear(roll) }
  }

  fn move_time(self, _models: Models, from: Aim, to: Aim) -> MoveTime {
    if @is_erratic { return @roll(key_of(from) * 10_000 + key_of(to), 20) * 250ms }
    ((@place(from) - @place(to)).abs() + @roll(90 + from.camera, 3)) * 250ms
  }
}

// A crew for which one camera's view is always blocked.
pub data ScreenedCrew { others: RandomCrew, camera: Size }

pub ScreenedCrew is Crew {
  fn view(self, models: Models, aim: Aim) -> View {
    if aim.camera == @camera { :blocked } else { @others.view(models, aim) }
  }

  fn move_time(self, models: Models, from: Aim, to: Aim) -> MoveTime {
    @others.move_time(models, from, to)
  }
}

pub fn random_span(edit rng: random.Rng, beats: Size) -> Span {
  start = rng.below(beats)
  Span { start, end: min(start + 1 + rng.below(4), beats) }
}

fn random_camera(edit rng: random.Rng) -> Camera {
  framings = List.filled_by(1 + rng.below(2), _ => Framing {
    features: [Size(0), 1, 2].filter(_ => rng.below(3) == 0),
    is_wide: rng.below(3) == 0,
  })

  Camera { framings }
}

pub fn random_show(edit rng: random.Rng, beats: Size, min_shot: Size) -> Show {
  var show = Show { ..duo(0, 0), member_count: 3, min_shot }
  for beat in 0..beats {
    show.beat_times.push(show.beat_times[beat] + (1 + rng.below(3)) * 250ms)
  }

  for _ in 0..=rng.below(3) { show.cameras.push(random_camera(edit rng)) }
  for _ in 0..rng.below(3) { show.key_moves.push(random_span(edit rng, beats)) }
  for _ in 0..rng.below(5) {
    show.lines.push(Line { member: rng.below(3), beats: random_span(edit rng, beats) })
  }

  for _ in 0..rng.below(4) {
    camera = rng.below(show.cameras.size)
    framing = rng.below(show.cameras[camera].framings.size)
    show.pins.push(Shot { camera, framing, beats: random_span(edit rng, beats) })
  }

  show
}

pub fn random_wishes(edit rng: random.Rng) -> Wishes {
  Wishes {
    attention: rng.below(5),
    longest_shot: rng.below(7),
    drag_weight: u16(rng.below(100)),
    cut_weight: u16(rng.below(60)),
  }
}

pub fn random_spans(edit rng: random.Rng, show: Show) -> List<Span> {
  List.filled_by(rng.below(2) * rng.below(4), _ => random_span(edit rng, show.beat_times.size - 1))
}

// Covers the song with no thought of the rules, or even of which cameras there are.
pub fn random_listing(edit rng: random.Rng, show: Show) -> Plan {
  var labeled = List<(Text, Shot)>(), start = 0
  while start < show.beat_times.size - 1 {
    beats = Span { start, end: min(start + 1 + rng.below(4), show.beat_times.size - 1) }
    labeled.push(("{start}", Shot { camera: rng.below(3), framing: rng.below(2), beats }))
    start = beats.end
  }

  listing(labeled)
}

// A third of all moves are instant, so many detours are quicker than the direct move.
pub data JumpyCrew { seed: u32 }

fn JumpyCrew.roll(self, aims: [Aim], sides: Int) -> Int {
  var key = Int(@seed)
  for aim in aims {
    key = key * 10_000 + aim.beat * 100 + aim.camera * 10 + aim.framing
  }

  var rng = random.new(key)
  rng.below(sides)
}

pub JumpyCrew is Crew {
  fn view(self, _models: Models, aim: Aim) -> View {
    roll = @roll([aim], 120)
    if roll > 100 { :blocked } else { :clear(roll) }
  }

  fn move_time(self, _models: Models, from: Aim, to: Aim) -> MoveTime {
    if from.camera != to.camera or from.beat >= to.beat { panic("no camera makes this move") }
    [0s, 1.5s, 1h][@roll([from, to], 3)]
  }
}

// Cuts the song into shots that are long enough, and pins about half of them.
pub fn pinned_show(seed: u32) -> Show {
  var rng = random.new(seed)
  min_shot = 1 + rng.below(3)
  var show = Show { ..duo(0, 1 + rng.below(3)), min_shot }, start = 0
  for edit camera in show.cameras { camera.framings.truncate(1 + rng.below(3)) }
  for _ in 0..3 + rng.below(3) {
    end = start + min_shot + rng.below(2)
    camera = rng.below(show.cameras.size)
    pin = shot(camera, rng.below(show.cameras[camera].framings.size), start, end)
    if rng.below(2) == 0 or start - (show.pins.last()?.beats.end else 0) > 2 * min_shot {
      show.pins.push(pin)
    }

    start = end
  }

  rng.shuffle(edit show.pins)
  Show { ..show, beat_times: duo(start, 0).beat_times }
}
