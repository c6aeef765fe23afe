# Reviews

## 2027-01-08, at 85e183a

One bug, which is a slow refusal. Nothing that I tried broke any of the twelve rules in NOTES.md.

"1/0 4–8" is camera 1 with framing 0, from beat 4 up to 8. `Rehearsal(beats, members, cameras)` is the
demo's show and models, in hosts/cpp/rehearsal.hpp. The wishes and effort are the defaults.

### What I tried
All of it was from C++, against a release built as README.md says.
- 60,000 random chains of planning, revising and renumbering, on four threads at once, checked by a model
  of my own. They had ties, uneven beats, impossible moves, lost cameras and first numbers up to 2^63 - 1.
  Half were also compared with every possible sequence. None of those was wrongly refused, or had a
  needless blocked beat, repeat or changed beat.
- Malformed and non-ASCII labels, damaged lists and cards, renumbering twice, models that throw or call
  the library, and 50,000 beats on a 128 KB stack.
- Shows built around a known plan, and 371 swaps of one shot, none of which changed another shot.
- Times at 500 beats, 13 members and 12 cameras, changing one wish, the minimum, the pins or the models.

### Bug: a few impossible pins late in the song take minutes to refuse
**Input.** Take `Rehearsal(500, 13, 4)`, and make every move take at least 4 s. Plan it. Then pin 0/0 490–492,
1/1 494–496 and 2/2 498–500, and plan again or revise.

**Right answer.** A refusal within seconds. Only camera 3 could fill either 492–494 or 496–498, and it has
0.96 s between them, so the last ten beats settle it. The same pins moved to 0–2, 4–6 and 8–10 are refused
for certain in 0.01 s. README.md says that giving up takes about half a minute, with 12 cameras.

**What it did.** It said "the search reached max_breadth…", which invites a still longer search, after:

| Show | Pins | `plan` with no pins | `plan` | `revise` |
|-|-|-|-|-|
| `Rehearsal(500, 13, 3)`, unchanged | 0/13 486–488, 2/0 490–492, 1/0 494–496, 0/0 498–500 | 0.3 s | 32 s | 65 s |
| the one above | the three above | 0.5 s | 42 s | 87 s |
| `Rehearsal(500, 13, 12)`, with moves of at least 12 s | 0/0 474–476, 1/1 478–480, then 2/2 to 10/10 for two beats each from 482 | 2 s | 142 s | 340 s |

### For the owner to decide
README.md or NOTES.md allows each of these, but they could hurt a crew.

1. **Should a director be able to renumber from 0 or 1?** The renumbering ticket's first plan is refused
   from 1, and its case 1 (labels 0, 0A, 1, 2, 3) from both 0 and 1. That keeps the rule about labels, but
   the ticket lists no such mistake. It's open in NOTES.md.
2. **Should a label move to a different moment?** Renumber that first plan from 3, and "3" goes from the last
   shot (1/0 12–16) to the first (1/0 0–4). It's listed as a change, but an old note on "3" now points at the
   wrong shot. That's open in NOTES.md too.
3. **May a revision air a blocked view that planning afresh avoids?** Take `Rehearsal(64, 5, 2)` with moves
   4 times slower, plan it and pin 0/1 36–40. `revise` airs a blocked beat and reports it, and `plan` airs none.
   With 0/0 28–32 pinned instead, revising a second time with nothing new makes 11 more changes. With the
   demo's own speeds, neither happened in 784 tries.
4. **Is an avoidable blocked view acceptable with no pins?** README.md spoke only of tight pins. I blocked
   60% of the views around a known clear plan, with moves 8 times slower, and 26 of 60 first plans aired
   a blocked view. At the demo's speeds none did, and 5 of 60 did with 90% blocked.
5. **May opened beats come back untouched, when better shots fit?** Take `Rehearsal(200, 5, 4)` with moves
   twice as slow, and plan it. Give each line in 112–152 to member (m + 3) % 5, and open those beats. Nothing
   changes. Pinning all the other shots too gains 1,822 points, so such shots exist. Where I knew of better
   shots, nothing changed in 1% of tries at the demo's speeds, 27% at 4 times slower and 61% at 8.

I also saw three gaps that the owner has already accepted. With moves 8 times slower, 5 of 3,011 pinned shows
that have a plan were refused as "not certain". A camera that's deleted from the show isn't listed to reprint.
And renumbering passes on a cue whose time is damaged, such as -5 s.

## 2027-01-08, at 6413b15

A second review of the same code, which looked where the first didn't. One new bug, which is a slow revision.
I saw no answer that the spec or the notes rule out. The notation and the defaults are as above.

### What I tried
All of it was from C++, against a release built as README.md says.
- Long songs with cameras that can never make some moves (`Time::max()`), counting the questions to the models.
  I also pinned 960 such shows from a known plan. None was refused or gained a blocked beat, and doubling the
  pins or shuffling them and the lines changed no beat.
- 1,500 plans and 1,500 revisions of up to 440 beats, with instant moves and no attention, against the exact
  best. None had a needless blocked beat or changed beat. 5% lost points, and at most 244.
- Who gets attention, when a member is visible for only part of the song, or the song is short.
- Revising with a new pin and opened beats together, and after a change of tempo, start time, minimum, cameras
  or framings. Revising one plan in two ways.
- Time and memory with all views tied, 101 members, 39 framings a camera, 2,000 quarter beats or a breadth
  of 128. The slowest plan took 36 s, and the most memory that I measured was 56 MB. Memory didn't grow over
  3,000 rounds of planning, revising, renumbering and throwing from a model.
- The largest weights, numbers and answers out of range, a move that's 1 µs too slow, and the demo as a plug-in.

### Bug: if some moves are impossible, a small revision takes minutes
**Input.** Each camera's lens is chosen before the song, from three. Take `Rehearsal(500, 13, 12)`, and give
every camera 39 framings, none wide, where framing f features member f % 13 through lens f / 13. `view` and
`move_time` ask the demo's models about framing f % 13, but `move_time` then returns `Time::max()` if the lenses
differ, as cuts.hpp says to. For each camera c, pin c/c from beat 2c up to 2c + 2, and plan. The last shot is
0/2 493–500. Now also pin 0/2 496–500, and revise.

**Right answer.** The last two shots are retimed, within about 20 s. Planning that show afresh takes 6 s, and
README.md says that a revision takes up to about three times as long as a first plan.

**What it did.** It gave those two changes after 134 s, which is 22 times as long, and asked 184 times as many
questions about moves. So each microsecond that the crew's `move_time` takes would cost 16 minutes.

| Show | `plan` | Its calls of `move_time` | `revise` | Its calls of `move_time` |
|-|-|-|-|-|
| the one above | 6 s | 5 million | 134 s | 945 million |
| with two lenses, so 26 framings | 4 s | 3 million | 72 s | 473 million |
| with three lenses that take 10 s to change | 7 s | 2 million | 19 s | 9 million |

The first revision still takes 28 s if the model returns `Time::max()` before it does any other work.

### For the owner to decide
README.md or NOTES.md allows each of these, but they could hurt a crew.

6. **May a member go unseen because their only chances come early?** Take 400 beats, which member 0 sings, and
   3 cameras, each with a framing on member 0 and one on member 1. Every quality is 70, and moves take no time.
   If member 1 is clear only on beats 0–100, they're never shown, and that's reported. If they're clear only on
   60–160, they get all 12 beats. Pinning them on 0–12 in the first show gains 690 points.
7. **Should opening early beats give a member the attention that they lack?** Plan `Rehearsal(500, 13, 12)`, and
   raise `attention` to 20, which leaves member 12 short by 8. Opening 8–72 changes nothing, even at a breadth
   of 128, although shots that meet the wish fit there and gain 328 points. Opening 392–456 meets it. README.md
   warns of this only for slow cameras, and these are the demo's.
8. **May opening a few beats change shots all over the song?** Take `Rehearsal(400, 7, 6)`, where camera 0 can
   never change its framing, and plan it. Give line 0 (beats 8–16) to member 3, and pin 4/0 384–392. Revising
   makes 2 changes. Opening 8–16 as well makes 21, with 48 needlessly changed beats from 56 to the end. With the
   demo's own models, opening beats made a pinned revision worse in 72 of 1,000 tries, by a changed beat or two
   in those that I looked at.
9. **How should a crew take out one framing?** Plan `Rehearsal(64, 5, 4)`, delete camera 2's framing 0 from the
   show and the models, and revise. Framings are known by position, so shots 2, 4, 8 and 10 now show other
   members, with the same labels and no listed change. README.md only says how to take out a whole camera.
10. **May a director go back to an earlier plan once cards are printed?** Revise that same first plan with
    3/3 36–40 pinned, and then revise the first plan again with 1/3 36–40 instead. 7A is 1/0 in one and 1/3 in
    the other. The second doesn't list card 3, which the first changed. Rules 9 and 10 hold only along one chain.
11. **Should everyone be seen before anyone gets all 12 beats?** In `Rehearsal(128, 13, 4)`, which is about a
    minute long, five members get 12 beats and member 12 gets none. That's reported, but SPEC.md favors "some
    attention for every member".
