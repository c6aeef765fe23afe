// Scores shots. A search looks up each view once here, and any shot's score is then the difference
// between two running totals.

import ./baseline { Baseline }
import ./crew { Aim, Crew }
import ./show { Framing, Shot, Show, Span }
import ./wishes { Wishes }

// More is better. Scores are compared field by field, so no number of points can buy a blocked
// view, a repeat or a change to a rehearsed plan.
pub data Score {
  clear_beats: Int = 0,
  // This falls by one for each shot that repeats the picture before it.
  freshness: Int = 0,
  // This falls by one for each beat that a revision changes.
  steadiness: Int = 0,
  points: Int = 0,
}

pub Score is Ordered

pub fn Score.plus(self, other: Score) -> Score {
  Score {
    clear_beats: @clear_beats + other.clear_beats,
    freshness: @freshness + other.freshness,
    steadiness: @steadiness + other.steadiness,
    points: @points + other.points,
  }
}

pub fn Score.without_points(self) -> Score { Score { ..self, points: 0 } }

fn Score.minus(self, other: Score) -> Score {
  Score {
    clear_beats: @clear_beats - other.clear_beats,
    freshness: @freshness - other.freshness,
    steadiness: @steadiness - other.steadiness,
    points: @points - other.points,
  }
}

// One framing of one camera.
pub type Angle {
  pub readonly camera: Size,
  pub readonly framing: Size,
  // What it would have scored before each beat, had it been on air from the start.
  totals: List<Score>,
}

// There's an angle for each of the show's framings, and for nothing else.
pub spec fn are_angles_of(angles: [Angle], show: Show) -> Bool {
  (every angle in angles {
    angle.camera < show.cameras.size and angle.framing < show.cameras[angle.camera].framings.size
  })
    and every camera in 0..show.cameras.size {
      every framing in 0..show.cameras[camera].framings.size { has_angle(angles, camera, framing) }
    }
}

spec fn has_angle(angles: [Angle], camera: Int, framing: Int) -> Bool {
  any angle in angles { angle.camera == camera and angle.framing == framing }
}

pub proof fn shot_has_angle(angles: [Angle], show: Show, shot: Shot) {
  require are_angles_of(angles, show), show.has_framing(shot)
  claim any angle in angles { angle.has(shot) }
}

pub fn angles_of(show: Show, wishes: Wishes, baseline: Baseline = Baseline.empty()) -> List<Angle> {
  claim are_angles_of(result, show)

  var angles = List<Angle>()
  for camera in 0..show.cameras.size {
    for at, framing in show.cameras[camera].framings {
      var totals: List<Score> = [Score {}]
      for beat, bonus in bonuses(show, wishes, framing) {
        aim = Aim { camera, framing: at, beat }
        steadiness = if baseline.is_changed_by(aim) { -1 } else { 0 }
        totals.push(totals[beat].plus(Score { ..of_beat(aim, bonus, show), steadiness }))
      }

      angles.push(Angle { camera, framing: at, totals })
    }
  }

  angles
}

// Scores one beat of a first plan. The bonus is its framing's, at that beat.
pub fn of_beat(aim: Aim, bonus: Int, show: Show) -> Score {
  match Crew.view(show.models, aim) {
    :blocked => Score {}
    :clear(quality) => Score { clear_beats: 1, points: quality + bonus }
  }
}

// Scores the cut into a shot, and any beats that it drags.
pub fn of_pace(beats: Span, wishes: Wishes) -> Score {
  drag = max(beats.length() - wishes.longest_shot, 0) * wishes.drag_weight
  cut = if beats.start == 0 { 0 } else { wishes.cut_weight }
  Score { points: -(drag + cut) }
}

// Returns what a framing earns at each beat by showing the singers and the key moves.
pub fn bonuses(show: Show, wishes: Wishes, framing: Framing) -> List<Int> {
  var points = List.filled(show.beat_count(), 0)
  for line in show.lines {
    if framing.features.has(line.member) { award(edit points, line.beats, wishes.singer_weight) }
  }

  if framing.is_wide {
    for beats in show.key_moves { award(edit points, beats, wishes.key_move_weight) }
  }

  points
}

fn award(edit points: [Int], beats: Span, weight: Int) {
  for beat in beats.start..beats.end { points[beat] += weight }
}

pub fn Angle.shot(self, beats: Span) -> Shot { Shot { camera: @camera, framing: @framing, beats } }

pub spec fn Angle.has(self, shot: Shot) -> Bool {
  shot.camera == @camera and shot.framing == @framing
}

// Scores one beat, with no thought of cuts, dragging or attention.
pub fn Angle.score_at(self, beat: Size) -> Score { @totals[beat + 1].minus(@totals[beat]) }

// Scores a shot and the cut into it. That leaves out attention, which depends on the other shots.
pub fn Angle.score(self, beats: Span, wishes: Wishes) -> Score {
  @totals[beats.end].minus(@totals[beats.start]).plus(of_pace(beats, wishes))
}
