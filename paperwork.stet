// What the crew is handed. It's plain data, which their tool can store and bring back to revise.

import ./cards { CueCard }
import ./show { Shot }
import ./wishes { UnmetWish }

pub data Plan {
  // The running list.
  shots: List<Shot>,
  // What the crew calls each of those shots, such as "12" or "12A".
  labels: List<Text>,
  // The labels that have gone out of use so far, which are never used again.
  retired: List<Text>,
  // A card for each camera.
  cards: List<CueCard>,
  unmet: List<UnmetWish>,
}

// Returns the labels that are in use, and then the retired ones.
pub fn Plan.all_labels(self) -> List<Text> { @labels + @retired }

// Each shot has a label, and no label occurs twice, counting the retired ones.
pub spec fn Plan.is_labeled(self) -> Bool {
  @labels.size == @shots.size
    and @labels.all_distinct(label => label)
    and @retired.all_distinct(label => label)
    and every label in @labels { not @retired.has(label) }
}

// Each shot has a cue on its camera's card, and each cue has its shot's position and label.
pub spec fn Plan.has_true_cues(self) -> Bool {
  (every number, shot in @shots {
    shot.camera < @cards.size and any cue in @cards[shot.camera].cues { cue.number == number }
  })
    and every camera, card in @cards {
      every cue in card.cues {
        cue.shot.camera == camera
          and @shots.get(cue.number) == cue.shot
          and @labels.get(cue.number) == cue.label
      }
    }
}
