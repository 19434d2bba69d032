# Reviews

## 2027-01-07, at 9fde549
One bug was found.

### What I tried
- 2,920 generated gardens with 1 to 23 tines, each to and fro, one way and as a one-way stage. A
  checker of my own read the picture and the list. It found no panic, no grooves that cross, no route
  over a rock, a solid wall or an earlier groove, no line pulled backward, and no list that differs
  from its picture. Only slivers along rocks and walls went unmarked. I didn't check that a stage's
  walks are the shortest.
- The joins in 2,000 empty yards, and in 2,600 gardens against their own mirror images.
- The largest gardens, 255 rings, 2,500 tines, 1,000 pebbles, finely traced rocks and walls, and the
  ends of the ranges of coordinates, seeds, angles and passes.
- A garden file that's cut short or has a repeated or misspelled key, `--out` through a link or to
  where it can't be written, and piping the program into itself.

### Bug: `--one-way` cuts a line into 16 passes where 2 joins in all would do
Save this as g.json, and run `rake g.json --seed 1 --angle 0 --lines straight --rings 2 --one-way --steps`.

    {"boundary": [[0,0],[14400,0],[14400,4800],[0,4800]], "gate": [0,1600], "rake": {"width": 400},
     "rocks": [[[1500,3600],[2200,3700],[2300,3100],[1700,2900]],
               [[3900,3600],[4600,3700],[4700,3100],[4100,2900]],
               [[6300,3600],[7000,3700],[7100,3100],[6500,2900]],
               [[8700,3600],[9400,3700],[9500,3100],[8900,2900]],
               [[11100,3600],[11800,3700],[11900,3100],[11300,2900]]]}

**The right answer** has at most 47 passes, which is 2 joins. The ticket says "Every join shows, so
keep each line in as few passes as you can". NOTES.md takes that as the fewest joins in all, and
README.md says that the plan takes you round a ripple where it can. The program itself shows that 2
are enough: turn the garden over, with 4800 - y for every y, and it gives `47 passes, all finished`.
So does moving the gate 50 mm, to [0,1650]. To and fro, the garden has 45 passes and no join.

**The program** says `60 passes, all finished`. Passes 45 to 60 are all pieces of the line at y = 1400,
so 15 joins run right across the open ground, and nothing warns of it.

In 600 gardens with one to seven rocks in a row, 28 differed from their mirror image by 3 to 21 joins.
With up to three scattered rocks, 6 of 2,000 did, by up to 6. README.md allowed "a join or two".

### Gaps for the owner to decide
These look deliberate or are named in the notes, but could hurt. The rake is 400 mm with five tines,
and the options are `--seed 1 --angle 0 --lines straight`, unless others are given.

1. **Should a piped garden be protected from `--out`?** `cat g.json | rake - -o g.json` replaces the
   garden with its picture, without a word. So does `rake - -o g.json <> g.json`. Only `<` is refused.
2. **With `--one-way`, may she walk back over nearly all of a pass?** Take a yard of 6000 by 4000 with
   the gate at [0,2000]. Pass 12 rakes from x = 3680 to 4560, and the dots then lead from 4360 straight
   back along it. Passes 11 to 16 are all like that. It's within the eight steps, but she can only rake
   those footprints out by pulling against the angle. The summary says "all finished".
3. **Should a gateway that's too narrow be named as the cause?** Each of these gets 0 passes, with the
   ground in red and exit code 0, though it has no rocks.
   - A wall with two kinks of 1 mm: [[0,0],[6000,0],[6000,4000],[1100,4000],[1100,4001],[900,4001],
     [900,4000],[0,4000]], with the gate at [1000,4001]. So did 2 of 20 gates in a round wall of 6 m
     across, traced with 500 corners that were up to 15 mm out.
   - A gate on a sharp corner: [[0,0],[6000,0],[6000,3400]], with the gate at [0,0].
4. **Should passes overlap, or shift, to finish narrow ground?** An empty yard of 6000 by 1150 gets
   two passes, and a strip 350 mm wide is left between them. A wing 700 mm wide keeps 1.98 m² unraked
   in [[0,0],[4000,0],[4000,1250],[9000,1250],[9000,1950],[4000,1950],[4000,4000],[0,4000]], with the
   gate at [1000,4000]. Both are marked.
5. **Do joins matter with one tine?** An empty yard of 6800 by 6200, with a 450 mm rake of one tine
   and the gate at [2983,6200], gets 5 joins from `--seed 1283 --angle 90 --lines wavy --one-way`,
   though its lines end at the gate's wall. It gets 1 to and fro, and none with the gate at [6050,6200].
6. **Is three minutes too long for the largest garden?** An empty one of 200 by 200 m, with the gate at
   [0,0] and `--seed 1 --angle 45`, takes 15 s, and 176 s with `--one-way`.

## 2027-01-07, second review, at 31713ce
Two more bugs were found. The code hasn't changed since the review above, so its bug is still open.

### What I tried
- Whether a real rake could make each pass beside a dividing wall or a narrow rock, and the order of
  ripples and lines. Those gave the bugs.
- How much gets raked, to and fro and one way, in 3,000 generated gardens with wings, dividing walls
  and rocks on the wall. None panicked. Of those with any passes, I looked at the 14 with the largest
  share of red, and rocks had shut that ground off.
- 750 of those against a build from before `--one-way`. Each picture, list or refusal was the same.
- 874 stages in rectangular gardens, against a search of my own. Each had the whole plan's grooves,
  and its walks in and out were the shortest, to within the two steps that the picture can show.
- 1,200 lone rocks with 5 to 300 corners, whose rings were all whole. 900 groups of up to four rocks,
  in either order and finely traced, where neither added a pass of ripples.
- About 1,600 empty yards, and the list for the largest garden with wavy lines, which took 28 s.
- A byte order mark, UTF-16, two gardens in one file, repeated and malformed options, a hard link as
  `--out`, and a full or closed output. Nothing was wrong.

### Bug 1: one pass rakes both sides of a solid wall at once
Save this as g.json, and run `rake g.json --seed 1 --angle 90 --lines straight --passes 10`. It has a
dividing wall, 120 mm thick, from y = 2400 to 4000.

    {"boundary": [[0,0],[6000,0],[6000,4000],[3060,4000],[3060,2400],[2940,2400],[2940,4000],[0,4000]],
     "gate": [1000,4000], "rake": {"width": 400}}

**The right answer** has no pass with a wall or a rock between two tines that are down, since the
rake's head would have to go through it. NOTES.md lets the rake be tipped, but tipping lifts one end,
and can't lift the middle while both ends rake. The strips beside the wall should be raked some other
way, or marked, as SPEC.md says of "areas that cannot be finished".

**The program** says `15 passes, all finished`. In pass 10, the three middle grooves stop at the wall's
end, at about y = 2360. The outer two, at x = 2840 and 3160, run on to y = 3960, one on each side of
the wall for 1.56 m. She can't rake that, and nothing warns her. `--one-way` does the same in pass 8.

- With the dividing wall of the owner's own case, [[0,0],[6000,0],[6000,4000],[3050,4000],[3050,1200],
  [2950,1200],[2950,4000],[0,4000]], the gate at [2600,4000] and this rake, 10 of the seeds from 1 to
  100 do it with no other option. One is `--seed 26`, in pass 14. With her 750 mm rake, I saw none.
- It happens with a rock too. Put [[2900,1400],[3100,1400],[3100,2600],[2900,2600]] in a plain yard of
  6000 by 4000 with the first gate and options, and add `--rings 0`. Passes 3 and 11 each have a groove
  on both sides of the rock for 600 mm.

### Bug 2: a rock by the gate puts other rocks' ripples after the ground lines
Save this as g.json, and run `rake g.json --seed 1 --rings 3 --angle 0 --lines straight --steps`.

    {"boundary": [[0,0],[12000,0],[12000,6000],[0,6000]], "gate": [1000,6000], "rake": {"width": 400},
     "rocks": [[[1500,5300],[2000,5200],[2100,5700],[1600,5800]],
               [[7700,2700],[8400,2600],[8500,3200],[7900,3400]]]}

**The right answer** has rock 2's rings as passes 1 to 3. NOTES.md says "Ripples are raked before the
ground lines wherever the way out allows". Rock 1's rings cover the gate and have to wait, but rock 2
stands in the open, 7 m away. The way out does allow it: in a scratch copy that orders the passes
differently, those rings come first, there are still 35 passes, all finished, and the proved checks on
the route accept the plan.

**The program** makes them passes 26 to 28, after 25 of the 29 ground lines. So she ends most of the
lines around rock 2 against a ripple that isn't there yet. The plan is safe, and only its order is
wrong. In 151 of 796 generated gardens with ripples, the copy raked more ripples before the first
line, with the same summary. It didn't with seeds 0 to 99 in either garden in gardens/.

### Gaps for the owner to decide
The numbers go on from those above. What's left bare in these is marked.

7. **May `--one-way` leave ground that to and fro finishes?** Take the empty yard [[0,0],[5800,0],
   [5800,6900],[2900,6900],[2900,5200],[2600,5200],[2600,6900],[0,6900]], with the gate at [5800,0], a
   500 mm rake and `--seed 765 --angle 90`. It's all finished to and fro, and has 0.06 m² of red one
   way. With one tine and rocks, I saw up to 0.6 m² more left.
8. **Which empty yards should be finished?** README.md says those whose lines follow the walls, unless
   they're under four rake widths across. These two are wider, and aren't finished.
   - The L-shaped [[0,0],[8000,0],[8000,6000],[3900,6000],[3900,3000],[0,3000]], with the gate at
     [1000,0], a 400 mm rake and `--seed 1 --angle 0 --lines straight`, keeps 0.22 m².
   - A yard of 3600 by 1900, with the gate at [900,0], a 400 mm rake of one tine and
     `--seed 624 --angle 0 --lines wavy`, keeps 0.09 m². With more tines, every rectangle that I
     tried was finished.
