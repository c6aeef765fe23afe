// A draft is a plan for the first part of the song. Drafts that begin alike share those shots.

import ./outlook { Outlook }
import ./proofs/sequences
import ./rules
import ./scores { Score }
import ./show { Shot, Show }
import ./wishes { Wishes }

pub type Draft {
  history: Frozen<History>?,
  // Each camera's latest shot, which is where it has to move from.
  pub readonly latest: List<Shot?>,
  // How many more beats each member should be featured for.
  owed: List<Int>,
  // This leaves out attention, which `owed` accounts for.
  pub readonly score: Score,
}
  claim every camera, shot in @latest {
    shot == listed(@history).last_where(each => each.camera == camera)
  }

type History { shot: Shot, earlier: Frozen<History>? }

spec fn listed(history: Frozen<History>?) -> [Shot] {
  last = history else return []
  listed(last.earlier) + [last.shot]
}

// What `shots` returns, for claims.
pub spec fn Draft.list(self) -> [Shot] { listed(@history) }

pub data ScoredShot { shot: Shot, score: Score }

pub fn Draft.empty(show: Show, wishes: Wishes) -> Draft {
  claim result.list() == [] and result.latest.size == show.cameras.size

  Draft {
    history: none,
    latest: List<Shot?>.filled(show.cameras.size, none),
    // Nobody can be featured for longer than the song.
    owed: List.filled(show.member_count, min(wishes.attention, show.beat_count())),
    score: Score {},
  }
}

pub fn Draft.followed_by(self, next: ScoredShot, show: Show) -> Draft {
  claim result.list() == @list() + [next.shot] and result.latest.size == @latest.size

  owed = List.filled_by(@owed.size, member => @owed_with(next, member, show))
  var latest = copy @latest
  latest[next.shot.camera] = next.shot
  history = Frozen.of(History { shot: next.shot, earlier: @history })
  Draft { history, latest, owed, score: @score_with(next) }
}

pub fn Draft.ends_like(self, shot: Shot) -> Bool {
  @history is some(history) and history.shot.looks_like(shot)
}

// Whether a shot's camera has had time to reposition for it.
pub fn Draft.is_ready_for(self, shot: Shot, show: Show) -> Bool {
  claim if rules.is_running_list(show, @list()) and sequences.end_of(@list()) <= shot.beats.start {
    result == sequences.is_ready_after(show, @list(), shot)
  }

  latest = @latest[shot.camera] else return true
  rules.move_between(show, latest, shot).fits()
}

fn Draft.score_with(self, next: ScoredShot) -> Score {
  @score.plus(next.score).plus(Score { freshness: if @ends_like(next.shot) { -1 } else { 0 } })
}

fn Draft.owed_with(self, next: ScoredShot, member: Size, show: Show) -> Int {
  is_featured = show.framing_of(next.shot).features.has(member)
  if is_featured { max(@owed[member] - next.score.clear_beats, 0) } else { @owed[member] }
}

// Says how good the draft would be with one more shot, without the cost of making that draft.
pub fn Draft.merit_with(self, next: ScoredShot, show: Show, outlook: Outlook) -> Score {
  cost = outlook.cost(next.shot.beats.end, member => @owed_with(next, member, show))
  @score_with(next).plus(Score { points: -cost })
}

// Says how good a draft of the whole song is.
pub fn Draft.final_merit(self, wishes: Wishes) -> Score {
  @score.plus(Score { points: -@owed.sum() * wishes.attention_weight })
}

pub fn Draft.shots(self) -> List<Shot> {
  claim result == @list()

  var shots = List<Shot>(), rest = @history
  while rest is some(history) {
    decreases listed(rest).size
    invariant listed(rest) + shots.reversed() == @list()

    shots.push(history.shot)
    rest = history.earlier
  }

  shots.reversed()
}
