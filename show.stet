// What the crew's tool says about a performance. Beats, members, cameras and framings are known by
// their positions, from 0, and the tool keeps their names.

import ./crew { Aim, Models }

// The beats from `start` up to `end`, which isn't one of them.
pub data Span { start: Size, end: Size }

// One picture that a camera can make, such as a close-up of one member.
pub data Framing {
  // The members whom it draws the eye to. A view of the whole stage usually has none.
  features: List<Size> = [],
  // Whether it shows the whole dance.
  is_wide: Bool = false,
}

pub data Camera { framings: List<Framing> }

// A part that one member sings. Lines overlap where several sing together.
pub data Line { member: Size, beats: Span }

// A camera on air, with one of its own framings.
pub data Shot { camera: Size, framing: Size, beats: Span }

pub data Show {
  // When each beat begins, from the start of the track, and then when the last one ends.
  beat_times: List<Duration>,
  member_count: Size,
  lines: List<Line> = [],
  // The dance moves that should be seen wide.
  key_moves: List<Span> = [],
  cameras: List<Camera>,
  // The fewest beats that a shot may last.
  min_shot: Size,
  // The shots that the director insists on, in any order.
  pins: List<Shot> = [],
  // This is passed back with each question.
  models: Models,
}

pub fn Span.length(self) -> Int { @end - @start }

// Counts the beats that are in both spans.
pub fn Span.overlap(self, other: Span) -> Size {
  max(min(@end, other.end) - max(@start, other.start), 0)
}

pub fn Shot.aim_at(self, beat: Size) -> Aim { Aim { camera: @camera, framing: @framing, beat } }

pub fn Shot.first_aim(self) -> Aim { @aim_at(@beats.start) }

pub fn Shot.last_aim(self) -> Aim { @aim_at(@beats.end - 1) }

pub fn Shot.is_before(self, other: Shot) -> Bool { @beats.end <= other.beats.start }

// Whether a cut between these shots would change nothing on screen.
pub fn Shot.looks_like(self, other: Shot) -> Bool {
  @camera == other.camera and @framing == other.framing
}

pub fn Show.beat_count(self) -> Int { @beat_times.size - 1 }

pub fn Show.framing_of(self, shot: Shot) -> read Framing {
  @cameras[shot.camera].framings[shot.framing]
}

// Whether a span has at least one beat, and is inside the song.
pub fn Show.has_beats(self, beats: Span) -> Bool { beats.start < beats.end <= @beat_count() }

pub fn Show.has_framing(self, shot: Shot) -> Bool {
  shot.camera < @cameras.size and shot.framing < @cameras[shot.camera].framings.size
}

// Whether no pin has this beat.
pub fn Show.is_free(self, beat: Size) -> Bool {
  not @pins.any(pin => pin.beats.start <= beat < pin.beats.end)
}
