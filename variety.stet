// Orders the drafts that could lead to a shot, so that those which a search keeps are varied.
//
// Whether a draft can be finished depends only on where it leaves the cameras. The best drafts
// mostly differ in cuts that are long past, and would all meet the same dead end.

import ./crew { Aim }
import ./drafts { Draft }

// A camera's place is its last aim, and a lineup is all of the cameras' last framings. Some dead
// ends are avoided by one camera's being in the right place, and others only by the right lineup.
pub type Emphasis = places | lineups

pub fn Emphasis.other(self) -> Emphasis {
  if self is :places { :lineups } else { :places }
}

pub type Variety {
  // Where this camera was no longer matters.
  on_air: Size,
  emphasis: Emphasis,
  lineups: Set<List<Size?>> = Set(),
  places: Set<(Size, Aim?)> = Set(),
  // How many drafts have been added, and how many of them had anything new.
  count: Size = 0,
  pub readonly new_count: Size = 0,
}

pub fn Variety.new(on_air: Size, emphasis: Emphasis) -> Variety { Variety { on_air, emphasis } }

// Takes the next best draft, and returns where it belongs among the ones so far. Those with a new
// lineup come first if that's the emphasis, then those with a new place, and then the rest.
pub fn Variety.add(edit self, draft: Draft) -> Size {
  has_new_place = @add_places(draft)
  has_new_lineup = @emphasis is :lineups and @add_lineup(draft)
  @count += 1
  if has_new_lineup or has_new_place { @new_count += 1 }

  (if has_new_lineup { @lineups.size } else if has_new_place { @new_count } else { @count }) - 1
}

fn Variety.add_places(edit self, draft: Draft) -> Bool {
  before = @places.size
  for camera, latest in draft.latest {
    if camera != @on_air { @places.add((camera, latest.map(shot => shot.last_aim()))) }
  }

  @places.size > before
}

fn Variety.add_lineup(edit self, draft: Draft) -> Bool {
  var lineup: List<Size?> = draft.latest.map(latest => latest?.framing)
  lineup[@on_air] = none
  @lineups.add(lineup)
}
