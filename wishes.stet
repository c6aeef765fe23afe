// What the director would like, and the report of where a plan falls short of it.

import ./crew { Crew }
import ./show { Framing, Shot, Show, Span }

// A plan earns each beat's quality, which is up to 100 points. The weights are in the same points.
pub data Wishes {
  // How many beats each member should be featured for.
  attention: Size = 12,
  // How many beats a shot may last before it drags.
  longest_shot: Size = 8,
  // Earned for each beat of a line that features its singer.
  singer_weight: u16 = 60,
  // Earned for each beat of a key move that's seen wide. By default it's more than a singer's and
  // attention's together, since a member has other chances to be seen and a move doesn't.
  key_move_weight: u16 = 200,
  // Earned for each beat that features a member, until they've had their attention.
  attention_weight: u16 = 120,
  // Paid for each beat that a shot drags.
  drag_weight: u16 = 40,
  // Paid for each cut.
  cut_weight: u16 = 30,
}

pub type WishKind =
  // The subject is a shot whose view is blocked.
  | clear_view
  // The subject is a shot that repeats the picture before it, and so hides a pin's first or last
  // cut.
  | visible_cut
  // The subject is a line whose singer isn't featured.
  | singer
  // The subject is a key move that isn't seen wide.
  | key_move
  // The subject is a member who's featured too little.
  | attention
  // The subject is a shot that drags.
  | pace

pub data UnmetWish {
  kind: WishKind,
  // The position of the shot, line, key move or member.
  subject: Size,
  // How many beats the wish is missed by.
  beats: Size,
}

// Lists the unmet wishes by kind, and then by subject.
pub fn Wishes.unmet_by(self, show: Show, shots: [Shot]) -> List<UnmetWish> {
  pictures = pictures_of(show, shots)
  var unmet = List<UnmetWish>()
  for at, shot in shots {
    note(edit unmet, :clear_view, at, missed(pictures, shot.beats, _ => true))
  }

  for at, shot in shots {
    if at > 0 and shot.looks_like(shots[at - 1]) {
      note(edit unmet, :visible_cut, at, shot.beats.length())
    }
  }

  for at, line in show.lines {
    beats = missed(pictures, line.beats, framing => framing.features.has(line.member))
    note(edit unmet, :singer, at, beats)
  }

  for at, key_move in show.key_moves {
    note(edit unmet, :key_move, at, missed(pictures, key_move, framing => framing.is_wide))
  }

  for member in 0..show.member_count {
    seen = pictures.count(picture => picture is some(framing) and framing.features.has(member))
    note(edit unmet, :attention, member, @attention - seen)
  }

  for at, shot in shots {
    // A pinned shot is as long as the director wished.
    if not show.pins.has(shot) {
      note(edit unmet, :pace, at, shot.beats.length() - @longest_shot)
    }
  }

  unmet
}

// Returns what the viewer sees at each beat, which is nothing while the view is blocked.
fn pictures_of(show: Show, shots: [Shot]) -> List<Framing?> {
  var pictures = List<Framing?>()
  for shot in shots {
    for beat in shot.beats.start..shot.beats.end {
      is_blocked = Crew.view(show.models, shot.aim_at(beat)) is :blocked
      pictures.push(if is_blocked { none } else { show.framing_of(shot) })
    }
  }

  pictures
}

fn missed(pictures: [Framing?], beats: Span, is_wanted: fn(Framing) -> Bool) -> Int {
  during = pictures[beats.start..beats.end]
  during.count(picture => not (picture is some(framing) and is_wanted(framing)))
}

fn note(edit unmet: List<UnmetWish>, kind: WishKind, subject: Size, beats: Int) {
  if beats > 0 { unmet.push(UnmetWish { kind, subject, beats }) }
}
