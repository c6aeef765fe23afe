# Reviews

## 2027-01-08, at 85e183a

One bug, which is a slow refusal. Nothing that I tried broke any of the twelve rules in NOTES.md.

"1/0 4–8" is camera 1 with framing 0, from beat 4 up to 8. `Rehearsal(beats, members, cameras)` is the
demo's show and models, in hosts/cpp/rehearsal.hpp. The wishes and effort are the defaults.

### What I tried
All of it was from C++, against a release built as README.md says.
- 60,000 random chains of planning, revising and renumbering, on four threads at once, checked by a model
  of my own. They had ties, uneven beats, impossible moves, lost cameras and first numbers up to 2^63 - 1.
  Half were also compared with every possible sequence. None of those was wrongly refused, or had a
  needless blocked beat, repeat or changed beat.
- Malformed and non-ASCII labels, damaged lists and cards, renumbering twice, models that throw or call
  the library, and 50,000 beats on a 128 KB stack.
- Shows built around a known plan, and 371 swaps of one shot, none of which changed another shot.
- Times at 500 beats, 13 members and 12 cameras, changing one wish, the minimum, the pins or the models.

### Bug: a few impossible pins late in the song take minutes to refuse
**Input.** Take `Rehearsal(500, 13, 4)`, and make every move take at least 4 s. Plan it. Then pin 0/0 490–492,
1/1 494–496 and 2/2 498–500, and plan again or revise.

**Right answer.** A refusal within seconds. Only camera 3 could fill either 492–494 or 496–498, and it has
0.96 s between them, so the last ten beats settle it. The same pins moved to 0–2, 4–6 and 8–10 are refused
for certain in 0.01 s. README.md says that giving up takes about half a minute, with 12 cameras.

**What it did.** It said "the search reached max_breadth…", which invites a still longer search, after:

| Show | Pins | `plan` with no pins | `plan` | `revise` |
|-|-|-|-|-|
| `Rehearsal(500, 13, 3)`, unchanged | 0/13 486–488, 2/0 490–492, 1/0 494–496, 0/0 498–500 | 0.3 s | 32 s | 65 s |
| the one above | the three above | 0.5 s | 42 s | 87 s |
| `Rehearsal(500, 13, 12)`, with moves of at least 12 s | 0/0 474–476, 1/1 478–480, then 2/2 to 10/10 for two beats each from 482 | 2 s | 142 s | 340 s |

### For the owner to decide
README.md or NOTES.md allows each of these, but they could hurt a crew.

1. **Should a director be able to renumber from 0 or 1?** The renumbering ticket's first plan is refused
   from 1, and its case 1 (labels 0, 0A, 1, 2, 3) from both 0 and 1. That keeps the rule about labels, but
   the ticket lists no such mistake. It's open in NOTES.md.
2. **Should a label move to a different moment?** Renumber that first plan from 3, and "3" goes from the last
   shot (1/0 12–16) to the first (1/0 0–4). It's listed as a change, but an old note on "3" now points at the
   wrong shot. That's open in NOTES.md too.
3. **May a revision air a blocked view that planning afresh avoids?** Take `Rehearsal(64, 5, 2)` with moves
   4 times slower, plan it and pin 0/1 36–40. `revise` airs a blocked beat and reports it, and `plan` airs none.
   With 0/0 28–32 pinned instead, revising a second time with nothing new makes 11 more changes. With the
   demo's own speeds, neither happened in 784 tries.
4. **Is an avoidable blocked view acceptable with no pins?** README.md spoke only of tight pins. I blocked
   60% of the views around a known clear plan, with moves 8 times slower, and 26 of 60 first plans aired
   a blocked view. At the demo's speeds none did, and 5 of 60 did with 90% blocked.
5. **May opened beats come back untouched, when better shots fit?** Take `Rehearsal(200, 5, 4)` with moves
   twice as slow, and plan it. Give each line in 112–152 to member (m + 3) % 5, and open those beats. Nothing
   changes. Pinning all the other shots too gains 1,822 points, so such shots exist. Where I knew of better
   shots, nothing changed in 1% of tries at the demo's speeds, 27% at 4 times slower and 61% at 8.

I also saw three gaps that the owner has already accepted. With moves 8 times slower, 5 of 3,011 pinned shows
that have a plan were refused as "not certain". A camera that's deleted from the show isn't listed to reprint.
And renumbering passes on a cue whose time is damaged, such as -5 s.
