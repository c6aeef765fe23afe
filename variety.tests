import ./drafts { ScoredShot }
import ./scores { Score }
import ./studio { duo, mina, shot, wide, yuna }
import ./wishes { Wishes }

// Each of three cameras has a shot in turn, and the cut from camera 1 to camera 2 is at `cut`.
fn draft_of(framings: [Size], cut: Size) -> Draft {
  show = duo(12, 3)
  edges = [0, 2, cut, 10]
  var draft = Draft.empty(show, Wishes {})
  for camera, framing in framings {
    next = shot(camera, framing, edges[camera], edges[camera + 1])
    draft = draft.followed_by(ScoredShot { shot: next, score: Score {} }, show)
  }

  draft
}

test "a draft that leaves the other cameras somewhere new goes ahead of one that doesn't" {
  emphasis = each(Emphasis.all)
  var others = Variety(0, emphasis)
  expect others.add(draft_of([mina, mina, mina], 4)) == 0
  expect others.add(draft_of([wide, mina, mina], 4)) == 1  // Only the camera on air differs.
  expect others.add(draft_of([mina, mina, mina], 6)) == 1
  expect others.add(draft_of([mina, yuna, yuna], 4)) == if emphasis is :places { 2 } else { 1 }

  // Both of these places have been seen, but not together.
  expect others.add(draft_of([mina, mina, yuna], 4)) == if emphasis is :places { 4 } else { 2 }
}
