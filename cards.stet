// Turns a running list into a cue card for each camera's operator.

import ./crew { Aim, Crew }
import ./rules { Move }
import ./show { Shot, Show }

pub data Cue {
  // The shot's position in the running list.
  number: Size,
  label: Text,
  shot: Shot,
  on_air: Duration,
  off_air: Duration,
  // The move that leads to this shot. A camera's first shot is set up before the song, and has
  // none.
  move: Move?,
}

pub data CueCard { cues: List<Cue> }

// The card has all of this camera's shots and no others, in order, each with its number, label and
// times.
pub spec fn is_card_for(
  card: CueCard,
  camera: Int,
  show: Show,
  shots: [Shot],
  labels: [Text],
) -> Bool {
  (every cue in card.cues {
    cue.shot.camera == camera and is_true_to(cue, show, shots, labels)
  })
    and (every at in 1..card.cues.size { card.cues[at - 1].number < card.cues[at].number })
    and every number, shot in shots {
      if shot.camera == camera {
        any cue in card.cues { cue.number == number }
      }
    }
}

spec fn is_true_to(cue: Cue, show: Show, shots: [Shot], labels: [Text]) -> Bool {
  shots.get(cue.number) == cue.shot
    and labels.get(cue.number) == cue.label
    and show.beat_times.get(cue.shot.beats.start) == cue.on_air
    and show.beat_times.get(cue.shot.beats.end) == cue.off_air
}

// The first cue has no move, and each other has the move from the cue above it.
pub spec fn has_true_moves(card: CueCard, show: Show) -> Bool {
  every at, cue in card.cues {
    if at == 0 { cue.move is none } else { has_move_from(card.cues[at - 1], cue, show) }
  }
}

spec fn has_move_from(above: Cue, cue: Cue, show: Show) -> Bool {
  move = cue.move else return false
  if above.shot.beats.end == 0 { return false }
  from = Aim {
    camera: above.shot.camera,
    framing: above.shot.framing,
    beat: above.shot.beats.end - 1,
  }

  to = Aim { camera: cue.shot.camera, framing: cue.shot.framing, beat: cue.shot.beats.start }
  move.needed == Crew.move_time(show.models, from, to)
    and move.available == cue.on_air - above.off_air
}

// An operator is never asked for a move that takes longer than the card allows.
pub spec fn is_never_rushed(card: CueCard) -> Bool {
  every cue in card.cues {
    if cue.move is some(move) { move.needed <= move.available }
  }
}

pub fn CueCard.is_rushed(self) -> Bool {
  claim result == not is_never_rushed(self)

  @cues.any(cue => cue.move is some(move) and not move.fits())
}

pub fn for_each_camera(show: Show, shots: [Shot], labels: [Text]) -> List<CueCard> {
  claim result.size == show.cameras.size
  claim every camera, card in result { is_card_for(card, camera, show, shots, labels) }
  claim every card in result { has_true_moves(card, show) }
  claim if rules.lets_cameras_reposition(show, shots) {
    every card in result { is_never_rushed(card) }
  }

  List.filled_by(show.cameras.size, camera => card_for(camera, show, shots, labels))
}

fn card_for(camera: Int, show: Show, shots: [Shot], labels: [Text]) -> CueCard {
  claim is_card_for(result, camera, show, shots, labels)
  claim has_true_moves(result, show)
  claim if rules.lets_cameras_reposition(show, shots) { is_never_rushed(result) }

  var cues = List<Cue>()
  for number, shot in shots {
    if shot.camera != camera { continue }
    move = cues.last().map(previous => rules.move_between(show, previous.shot, shot))
    (on_air, off_air) = (show.beat_times[shot.beats.start], show.beat_times[shot.beats.end])
    cues.push(Cue { number, label: labels[number], shot, on_air, off_air, move })
  }

  CueCard { cues }
}

// Gives each cue the label at its position.
pub fn CueCard.with_labels(self, labels: [Text]) -> CueCard {
  CueCard { cues: @cues.map(cue => Cue { ..cue, label: labels[cue.number] }) }
}

// The list has just the cameras whose operators would otherwise hold an outdated card, in order.
pub spec fn are_outdated(cameras: [Size], earlier: [CueCard], cards: [CueCard]) -> Bool {
  (every at in 1..cameras.size { cameras[at - 1] < cameras[at] })
    and (every camera in cameras { camera < cards.size })
    and every camera, card in cards {
      cameras.has(camera) != is_up_to_date(earlier.get(camera), card)
    }
}

spec fn is_up_to_date(held: CueCard?, card: CueCard) -> Bool {
  old_card = held else return card.cues.size == 0
  old_card.cues.size == card.cues.size
    and every at, cue in card.cues { Cue { ..old_card.cues[at], number: cue.number } == cue }
}

// Lists the cameras whose cards differ from the earlier ones in anything but positions.
pub fn to_reprint(earlier: [CueCard], cards: [CueCard]) -> List<Size> {
  claim are_outdated(result, earlier, cards)

  blank = CueCard { cues: [] }
  var cameras = List<Size>()
  for camera, card in cards {
    if not card.reads_like(earlier.get(camera) else blank) { cameras.push(camera) }
  }

  cameras
}

fn CueCard.reads_like(self, other: CueCard) -> Bool {
  @cues.map(cue => Cue { ..cue, number: 0 }) == other.cues.map(cue => Cue { ..cue, number: 0 })
}
