# Notes

## Open questions about the spec
None.

## Rules that must always hold
1. Every beat of the song is in exactly one shot.
2. No shot is shorter than the minimum.
3. A camera is never put on air before it has had time to reposition.
4. The director's pinned shots are kept, or there's no plan.
5. An operator's cue card has all of that camera's shots, in order, and no others, with the time
   that each move needs and the time that it has.
6. The director is told of every wish that the plan doesn't meet.
7. A refusal's reason is true, and a show that has a plan is never told for certain that it has none.
8. A revision obeys every rule that a plan does.
9. Over any chain of revisions, including renumberings, a label never passes to another camera or
   framing, and a retired label never returns.
10. The changes turn the earlier list into the revised one exactly, and nobody is left holding an
    outdated card.
11. Renumbering changes no shot, position, time, move or unmet wish.
12. Every cue has the same label as its shot in the running list.
13. Opening beats never makes a revision worse than opening none, and never causes a refusal.

## Other rules
The owner has settled these:
- A blocked view may go on air as a last resort. It outweighs every wish and is always reported. The
  search can still miss a plan that avoids it.
- The minimum is in beats. Repositioning is in real time.
- A pinned shot is never lengthened, so pins that leave a gap shorter than the minimum get no plan.
- Each camera sets up its first shot before the song, so that shot needs no time to reposition.
- A show that has a plan may be refused, rarely. With tight pins and slow cameras, the search gives
  up at `max_breadth` and says that it isn't certain.
- Detours aren't searched just to gain points.
- A `breadth` above `max_breadth` is an error.
- A revision lists only the show's cameras to reprint, so the operator of one that has left has to be
  told from the dropped shots. A camera that's kept with no framings does get an empty card.
- An earlier shot with no beats is a mistake, and not just too short.
- A renumbering is a revision, so a first number that would bring back a retired label, or give a label
  to another camera or framing, is refused as a mistake. That rules out most renumbering from 0 or 1.
- A label may pass to another shot with the same camera and framing. It's then one shot's old label and
  another's new one, and isn't retired.

Planning:
- Plans in which each camera could go straight from every shot to its next pin are searched first.
  Detours through other shots are searched if none is found, or if the one that's found has a repeat
  or a blocked view that isn't pinned. The better plan wins. With a plan in hand, the questions that
  are spent on finding detours are limited by `breadth`, so one that's far from its pin may be missed.
- At a dead end, the few beats around it are searched alone, with the earlier pins dropped and the other
  cameras free to be anywhere. The show is refused if they certainly can't be filled, or if they aren't by
  `max_breadth` and are at most an eighth of the unpinned beats so far.
- A blocked beat counts for no singer, key move or member.
- Wishes count only the members that a framing lists, so a wide view needn't count as attention.
- Lines or key moves that overlap each count, so a duet favors a framing with both singers.
- A camera can follow itself on air only if the move takes no time. It repeats the same framing only
  beside a pin, as a last resort, and that's reported.
- A pinned shot is never reported as too long, but is reported if it's blocked.
- The same shot pinned twice is one pin.
- The same show, wishes, effort and answers always give the same plan.

Revising:
- A beat is changed if its camera or framing differs from the earlier plan's, unless it's opened. A
  revision prefers the fewest blocked beats, then repeats, then changed beats, then the most points.
- At any effort, an earlier list that still obeys the hard rules is never refused, and the revision
  is no worse in that order. If nothing is opened, that very list comes back, unless the revision
  has fewer blocked beats, or as many and fewer repeats.
- Valid input is refused only if planning afresh would be, and for the same reason. If the search
  for a revision finds nothing and the earlier list can't stay, the shots are planned afresh.
- With beats opened, the revision is the one with nothing opened, unless other shots are strictly
  better in that order, counting only changed beats outside the opened spans.
- Detours are also searched if a beat that isn't pinned would change.
- A label is a number with no leading zero, and perhaps capital letters. In a first plan it's the
  shot's position.
- In order, each shot of a revision inherits the label of the earliest earlier shot that has its
  camera and framing, shares a beat with it and hasn't passed its label on. Any other shot is new. It
  takes the number in the label before it (0 if it's first), with the first of A to Z, AA, AB and so
  on that gives a label which isn't in the earlier plan, retired or already given.
- Labels that nobody inherits are retired. A plan carries all of them, in the order that they retired.
- The changes are the new, dropped and retimed shots, by first beat (the new one, unless dropped),
  with dropped shots first in a tie.
- A camera's card is to be reprinted just if it differs from the earlier one in anything but
  positions. A missing earlier card counts as empty, and earlier cards are never trusted.
- These are mistakes: an earlier list that doesn't cover the song's beats exactly once, in order; a
  label that's missing, has no shot, is malformed or occurs twice, counting retired ones; and an opened
  span that's empty or runs past the song. An earlier shot that's now too short, or whose camera or
  framing has gone, is no mistake. Opened spans may overlap, and come in any order.

Renumbering:
- The labels count up by one from the first number, with no letters. Those that go out of use are
  retired, in running order, after those already retired.
- Each shot whose label changed is listed with its old and new label, in running order. The cards to
  reprint are just those of the cameras that have such a shot, in order.
- These are mistakes, and are looked for in this order: a stored list that's empty, doesn't start at
  beat 0, or has a gap, an overlap or a shot with no beats; stored labels that revising would refuse;
  cards that don't hold exactly the list's shots, each on its own camera's card, in order, with its
  position and label; and a first number that's negative, or would break rule 9.
- A camera with no shots may have an empty card, or none if no later camera has one.
- Times, moves and unmet wishes are copied unchecked.
