// One short song that has been rehearsed, for tests to revise and renumber.

import /crew { Aim, Crew, Models, MoveTime, View }
import /cuts { Revision }
import /paperwork { Plan }
import /show { Camera, Framing, Shot, Show, Span }
import /studio { duo, shot }
import /wishes { Wishes }

// Camera 1 needs `settling_time` between two shots of framing 0.
pub data StageCrew { blocked: List<Aim> = [], settling_time: MoveTime = 0s }

pub StageCrew is Crew {
  fn view(self, _models: Models, aim: Aim) -> View {
    if @blocked.has(aim) { :blocked } else { :clear([40, 80, 60][aim.camera]) }
  }

  fn move_time(self, _models: Models, from: Aim, to: Aim) -> MoveTime {
    if from.framing != to.framing { return 2s }
    if from.camera == 1 and from.framing == 0 { @settling_time } else { 0s }
  }
}

pub const no_attention = Wishes { attention: 0 }

pub fn song(pins: List<Shot> = []) -> Show {
  close_ups = Camera { framings: [Framing { features: [0] }, Framing { features: [1] }] }
  cameras: List<Camera> = [Camera { framings: [Framing { is_wide: true }] }, close_ups, close_ups]
  Show { ..duo(16, 0), cameras, pins }
}

pub fn rehearsed() -> Plan {
  pins = [shot(1, 0, 0, 4), shot(0, 0, 4, 8), shot(2, 1, 8, 12), shot(1, 0, 12, 16)]
  with Crew = StageCrew {} { cuts.plan(song(pins), no_attention) }
}

pub fn revise(show: Show, opened: [Span] = []) -> Revision {
  cuts.revise(show, no_attention, rehearsed(), opened)
}

pub fn listed(revision: Revision) -> Text {
  Plan { shots, labels, .. } = revision.plan
  List
    .filled_by(shots.size, at => {
      Shot { camera, framing, beats } = shots[at]
      "{labels[at]}: {camera}/{framing} {beats.start}-{beats.end}"
    })
    .join(", ")
}

pub fn changes_in(revision: Revision) -> Text {
  revision.changes.map(change => "{change.label} {change.kind.name}").join(", ")
}
