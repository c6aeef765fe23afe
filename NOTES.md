# Notes

## Open questions about the spec
None.

## Rules that must always hold
A revision is a plan, so every rule about plans holds for it too.

1. Every beat of the song is in exactly one shot.
2. No shot is shorter than the minimum.
3. A camera is never put on air before it has had time to reposition.
4. The director's pinned shots are kept, or there's no plan.
5. An operator's cue card has all of that camera's shots, in order, and no others. Each cue has its
   shot's label, the time that its move needs and the time that it has.
6. The director is told of every wish that the plan doesn't meet.
7. A refusal's reason is true, and a show that has a plan is never told for certain that it has none.
8. Along one chain of revisions and renumberings, a label never passes to another camera or framing,
   and a retired label never returns.
9. The changes turn the earlier list into the revised one exactly, and nobody who held a card of the
   earlier plan is left holding an outdated one.
10. Renumbering changes no shot, position, time, move or unmet wish.
11. Opening beats never causes a refusal. The revision is the one with nothing opened, unless other shots
    are strictly better by blocked beats, then repeats, then changed beats outside the opened spans, then
    points.

## Other rules
SPEC.md and README.md give the rest.

Planning:
- The minimum is in beats. Repositioning is in real time.
- Each camera sets up its first shot before the song, so that shot needs no time to reposition.
- A camera can follow itself on air only if the move takes no time. It repeats the same framing only
  beside a pin, as a last resort.
- A pinned shot is never lengthened, so pins that leave a gap shorter than the minimum get no plan.
- The same shot pinned twice is one pin.
- A blocked beat counts for no singer, key move or member, and is reported even if it's pinned.
- Wishes count only the members that a framing lists, so a wide view needn't count as attention.
- Lines or key moves that overlap each count, so a duet favors a framing with both singers.
- Plans in which each camera could go straight from every shot to its next pin are searched first.
  Detours through other shots are searched if none is found, or if the one that's found has a repeat,
  or a blocked or changed beat that isn't pinned. They aren't searched just to gain points. The better
  plan wins. With a plan in hand, the questions that are spent on finding detours are limited by
  `breadth`, so one that's far from its pin may be missed.
- At a dead end, the few beats around it are searched alone, with the earlier pins dropped and the other
  cameras free to be anywhere. The show is refused if they certainly can't be filled, or if they aren't by
  `max_breadth` and are at most an eighth of the unpinned beats so far.
- The same show, wishes, effort and answers always give the same plan.

Revising:
- If the search for a revision finds nothing and the earlier list can't stay, the shots are planned afresh,
  and then labeled and compared as usual. If that's refused too, the revision gives the same reason.
- A label is a number with no leading zero, and perhaps capital letters.
- In order, each shot of a revision inherits the label of the earliest earlier shot that has its
  camera and framing, shares a beat with it and hasn't passed its label on. Any other shot is new. It
  takes the number in the label before it (0 if it's first), with the first of A to Z, AA, AB and so
  on that gives a label which isn't in the earlier plan, retired or already given.
- Labels that nobody inherits are retired. A plan carries all of them, in the order that they retired.
- The changes are the new, dropped and retimed shots, by first beat (the new one, unless dropped),
  with dropped shots first in a tie.
- Earlier cards are never trusted. They only decide which cards to reprint, and a missing one counts as empty.
- These are mistakes: an earlier list that doesn't cover the song's beats exactly once, in order, or has a
  shot with no beats; a label that's missing, has no shot, is malformed or occurs twice, counting retired
  ones; and an opened span that's empty or runs past the song. An earlier shot that's now too short, or
  whose camera or framing has gone, is no mistake. Opened spans may overlap, and come in any order.

Renumbering:
- These are mistakes, and are looked for in this order: a stored list that's empty, doesn't start at
  beat 0, or has a gap, an overlap or a shot with no beats; stored labels that revising would refuse;
  cards that don't hold exactly the list's shots, each on its own camera's card, in order, with its
  position and label; and a first number that's negative, or would break rule 8.
- A camera with no shots may have an empty card, or none if no later camera has one.
- A label that passes to another shot with the same camera and framing is listed as one shot's old label
  and another's new one, and isn't retired.
