# Notes

## Open questions about the spec
- **May a blocked view go on air?** It isn't among the spec's hard rules, and a live show needs a
  plan. So it's a last resort, which outweighs every wish and is always reported. The search can
  still miss a plan that avoids it.
- **Is the minimum in beats or in seconds?** It's in beats. Repositioning is in real time.
- **May a pinned shot be lengthened?** No. It's kept exactly, so pins that leave a gap shorter than
  the minimum get no plan.
- **Where do the cameras start?** Each sets up its first shot before the song, so that shot needs no
  time to reposition.
- **May a show that has a plan be refused?** The spec allows it, and it's rare. With tight pins and
  slow cameras, the search gives up at `max_breadth` and says that it isn't certain. The alternative
  is an exhaustive search, with no useful limit on its time.
- **Is a detour worth looking for just to gain points?** No. With the demo's models at full size it
  gained about 0.1%, for twice the time and up to 60 times the questions to the crew's tool.

## Rules that must always hold
1. Every beat of the song is in exactly one shot.
2. No shot is shorter than the minimum.
3. A camera is never put on air before it has had time to reposition.
4. The director's pinned shots are kept, or there's no plan.
5. An operator's cue card has all of that camera's shots, in order, and no others, with the time
   that each move needs and the time that it has.
6. The director is told of every wish that the plan doesn't meet.
7. A refusal's reason is true, and a show that has a plan is never told for certain that it has none.

## Other rules
- Plans in which each camera could go straight from every shot to its next pin are searched first.
  Detours through other shots are searched if none is found, or if the one that's found has a repeat
  or a blocked view that isn't pinned. The better plan wins.
- A blocked beat counts for no singer, key move or member.
- Wishes count only the members that a framing lists, so a wide view needn't count as attention.
- Lines or key moves that overlap each count, so a duet favors a framing with both singers.
- A camera can follow itself on air only if the move takes no time. It repeats the same framing only
  beside a pin, as a last resort, and that's reported.
- A pinned shot is never reported as too long, but is reported if it's blocked.
- The same shot pinned twice is one pin.
- The same show, wishes, effort and answers always give the same plan.
