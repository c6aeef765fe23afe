// What the director would like, and the report of where a plan falls short of it.

import ./crew { Aim, Crew }
import ./rules
import ./show { Framing, Shot, Show, Span }

// A plan earns each beat's quality, which is up to 100 points. The weights are in the same points.
pub data Wishes {
  // How many beats each member should be featured for.
  attention: Size = 12,
  // How many beats a shot may last before it drags.
  longest_shot: Size = 8,
  // Earned for each beat of a line that features its singer.
  singer_weight: u16 = 60,
  // Earned for each beat of a key move that's seen wide. By default it's more than a singer's and
  // attention's together, since a member has other chances to be seen and a move doesn't.
  key_move_weight: u16 = 200,
  // Earned for each beat that features a member, until they've had their attention.
  attention_weight: u16 = 120,
  // Paid for each beat that a shot drags.
  drag_weight: u16 = 40,
  // Paid for each cut.
  cut_weight: u16 = 30,
}

pub type WishKind =
  // The subject is a shot whose view is blocked.
  | clear_view
  // The subject is a shot that repeats the picture before it, and so hides a pin's first or last
  // cut.
  | visible_cut
  // The subject is a line whose singer isn't featured.
  | singer
  // The subject is a key move that isn't seen wide.
  | key_move
  // The subject is a member who's featured too little.
  | attention
  // The subject is a shot that drags.
  | pace

pub data UnmetWish {
  kind: WishKind,
  // The position of the shot, line, key move or member.
  subject: Size,
  // How many beats the wish is missed by.
  beats: Size,
}

// The report has every wish that's missed, once, with the right number of beats, and no others.
pub spec fn Wishes.is_full_report(self, unmet: [UnmetWish], show: Show, shots: [Shot]) -> Bool {
  (every wish in unmet {
    0 < wish.beats and wish.beats == @shortfall(wish.kind, wish.subject, show, shots)
  })
    and every kind: WishKind {
      every subject: Size {
        times_reported(unmet, kind, subject)
          == if @shortfall(kind, subject, show, shots) > 0 { 1 } else { 0 }
      }
    }
}

spec fn times_reported(unmet: [UnmetWish], kind: WishKind, subject: Int) -> Int {
  unmet.count(wish => wish.kind == kind and wish.subject == subject)
}

// How many beats a wish is missed by. It's 0 or less if the wish is met, or there's no such
// subject.
spec fn Wishes.shortfall(self, kind: WishKind, subject: Size, show: Show, shots: [Shot]) -> Int {
  match kind {
    :clear_view => {
      shot = shots.get(subject) else return 0
      beats_in(shot.beats).count(beat => on_screen(show, shots, beat) is none)
    }
    :visible_cut => {
      shot = shots.get(subject) else return 0
      before = shots.get(subject - 1) else return 0
      if shot.camera == before.camera and shot.framing == before.framing {
        shot.beats.end - shot.beats.start
      } else {
        0
      }
    }
    :singer => {
      line = show.lines.get(subject) else return 0
      beats_in(line.beats).count(beat => not features(on_screen(show, shots, beat), line.member))
    }
    :key_move => {
      beats = show.key_moves.get(subject) else return 0
      beats_in(beats)
        .count(beat => not (on_screen(show, shots, beat) is some(framing) and framing.is_wide))
    }
    :attention => {
      if subject >= show.member_count { return 0 }
      @attention - range_list(0, show.beat_times.size - 1)
        .count(beat => features(on_screen(show, shots, beat), subject))
    }
    :pace => {
      shot = shots.get(subject) else return 0
      if show.pins.has(shot) { 0 } else { shot.beats.end - shot.beats.start - @longest_shot }
    }
  }
}

spec fn beats_in(beats: Span) -> [Int] { range_list(beats.start, beats.end) }

spec fn features(picture: Framing?, member: Size) -> Bool {
  picture is some(framing) and framing.features.has(member)
}

// The framing that's on air at a beat, unless its view is blocked.
spec fn on_screen(show: Show, shots: [Shot], beat: Int) -> Framing? {
  Shot { camera, framing, .. } =
    try shots.first_where(shot => shot.beats.start <= beat < shot.beats.end)
  if Crew.view(show.models, Aim { camera, framing, beat }) is :blocked { return none }
  (try show.cameras.get(camera)).framings.get(framing)
}

// Lists the unmet wishes by kind, and then by subject.
pub fn Wishes.unmet_by(self, show: Show, shots: [Shot]) -> List<UnmetWish> {
  proved require rules.is_running_list(show, shots) and rules.covers_every_beat_once(show, shots)
  claim @is_full_report(result, show, shots)

  pictures = pictures_of(show, shots)
  var unmet = List<UnmetWish>()
  for at, kind in WishKind.all {
    for subject in 0..kind.subject_count(show, shots) {
      invariant @is_report_up_to(at, subject, unmet, show, shots)

      beats = @missed_by(kind, subject, show, shots, pictures)
      if beats > 0 { unmet.push(UnmetWish { kind, subject, beats }) }
    }
  }

  unmet
}

// The report is true, and has just the wishes that come before this kind and subject.
spec fn Wishes.is_report_up_to(
  self,
  next_kind: Int,
  next_subject: Int,
  unmet: [UnmetWish],
  show: Show,
  shots: [Shot],
) -> Bool {
  (every wish in unmet {
    0 < wish.beats and wish.beats == @shortfall(wish.kind, wish.subject, show, shots)
  })
    and every kind: WishKind {
      every subject: Size {
        is_done = Int(kind) < next_kind or (Int(kind) == next_kind and subject < next_subject)
        is_missed = @shortfall(kind, subject, show, shots) > 0
        times_reported(unmet, kind, subject) == if is_done and is_missed { 1 } else { 0 }
      }
    }
}

fn WishKind.subject_count(self, show: Show, shots: [Shot]) -> Size {
  match self {
    :clear_view | :visible_cut | :pace => shots.size
    :singer => show.lines.size
    :key_move => show.key_moves.size
    :attention => show.member_count
  }
}

fn Wishes.missed_by(
  self,
  kind: WishKind,
  subject: Size,
  show: Show,
  shots: [Shot],
  pictures: [Framing?],
) -> Int {
  require subject < kind.subject_count(show, shots)
  claim if are_pictures_of(pictures, show, shots) {
    result == @shortfall(kind, subject, show, shots)
  }

  match kind {
    :clear_view => missed(pictures, shots[subject].beats, _ => true)
    :visible_cut => {
      shot = shots[subject]
      if subject > 0 and shot.looks_like(shots[subject - 1]) { shot.beats.length() } else { 0 }
    }
    :singer => {
      line = show.lines[subject]
      missed(pictures, line.beats, framing => framing.features.has(line.member))
    }
    :key_move => missed(pictures, show.key_moves[subject], framing => framing.is_wide)
    :attention => @attention
      - pictures.count(picture => picture is some(framing) and framing.features.has(subject))
    // A pinned shot is as long as the director wished.
    :pace if show.pins.has(shots[subject]) => 0
    :pace => shots[subject].beats.length() - @longest_shot
  }
}

spec fn are_pictures_of(pictures: [Framing?], show: Show, shots: [Shot]) -> Bool {
  pictures.size == max(show.beat_times.size - 1, 0)
    and every beat, picture in pictures { picture == on_screen(show, shots, beat) }
}

// Returns what the viewer sees at each beat, which is nothing while the view is blocked.
fn pictures_of(show: Show, shots: [Shot]) -> List<Framing?> {
  proved require rules.is_running_list(show, shots) and rules.covers_every_beat_once(show, shots)
  claim are_pictures_of(result, show, shots)

  proof rules.shots_are_in_order(show, shots)
  var pictures = List<Framing?>()
  for at, shot in shots {
    invariant pictures.size == if at == 0 { 0 } else { shots[at - 1].beats.end }
    invariant every done, picture in pictures { picture == on_screen(show, shots, done) }

    for beat in shot.beats.start..shot.beats.end {
      invariant pictures.size == beat

      is_blocked = Crew.view(show.models, shot.aim_at(beat)) is :blocked
      pictures.push(if is_blocked { none } else { show.framing_of(shot) })
    }
  }

  pictures
}

fn missed(pictures: [Framing?], beats: Span, is_wanted: fn(Framing) -> Bool) -> Int {
  during = pictures[beats.start..beats.end]
  during.count(picture => not (picture is some(framing) and is_wanted(framing)))
}
