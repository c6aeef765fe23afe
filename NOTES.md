# Notes

## Open questions about the spec
- **May a blocked view go on air?** It isn't among the spec's hard rules, and a live show needs a
  plan. So it's a last resort, which outweighs every wish and is always reported.
- **Is the minimum in beats or in seconds?** It's in beats. Repositioning is in real time.
- **May a pinned shot be lengthened?** No. It's kept exactly, so pins that leave a gap shorter than
  the minimum get no plan.
- **Where do the cameras start?** Each sets up its first shot before the song, so that shot needs no
  time to reposition.

## Rules that must always hold
1. Every beat of the song is in exactly one shot.
2. No shot is shorter than the minimum.
3. A camera is never put on air before it has had time to reposition.
4. The director's pinned shots are kept, or there's no plan.
5. An operator's cue card has all of that camera's shots, in order, and no others.
6. The director is told of every wish that the plan doesn't meet.
