# Reviews

## 2027-01-07, at 9fde549
One bug was found.

### What I tried
- 2,920 generated gardens with 1 to 23 tines, each to and fro, one way and as a one-way stage. A
  checker of my own read the picture and the list. It found no panic, no grooves that cross, no route
  over a rock, a solid wall or an earlier groove, no line pulled backward, and no list that differs
  from its picture. Only slivers along rocks and walls went unmarked. I didn't check that a stage's
  walks are the shortest.
- The joins in 2,000 empty yards, and in 2,600 gardens against their own mirror images.
- The largest gardens, 255 rings, 2,500 tines, 1,000 pebbles, finely traced rocks and walls, and the
  ends of the ranges of coordinates, seeds, angles and passes.
- A garden file that's cut short or has a repeated or misspelled key, `--out` through a link or to
  where it can't be written, and piping the program into itself.

### Bug: `--one-way` cuts a line into 16 passes where 2 joins in all would do
Save this as g.json, and run `rake g.json --seed 1 --angle 0 --lines straight --rings 2 --one-way --steps`.

    {"boundary": [[0,0],[14400,0],[14400,4800],[0,4800]], "gate": [0,1600], "rake": {"width": 400},
     "rocks": [[[1500,3600],[2200,3700],[2300,3100],[1700,2900]],
               [[3900,3600],[4600,3700],[4700,3100],[4100,2900]],
               [[6300,3600],[7000,3700],[7100,3100],[6500,2900]],
               [[8700,3600],[9400,3700],[9500,3100],[8900,2900]],
               [[11100,3600],[11800,3700],[11900,3100],[11300,2900]]]}

**The right answer** has at most 47 passes, which is 2 joins. The ticket says "Every join shows, so
keep each line in as few passes as you can". NOTES.md takes that as the fewest joins in all, and
README.md says that the plan takes you round a ripple where it can. The program itself shows that 2
are enough: turn the garden over, with 4800 - y for every y, and it gives `47 passes, all finished`.
So does moving the gate 50 mm, to [0,1650]. To and fro, the garden has 45 passes and no join.

**The program** says `60 passes, all finished`. Passes 45 to 60 are all pieces of the line at y = 1400,
so 15 joins run right across the open ground, and nothing warns of it.

In 600 gardens with one to seven rocks in a row, 28 differed from their mirror image by 3 to 21 joins.
With up to three scattered rocks, 6 of 2,000 did, by up to 6. README.md allowed "a join or two".

### Gaps for the owner to decide
These look deliberate or are named in the notes, but could hurt. The rake is 400 mm with five tines,
and the options are `--seed 1 --angle 0 --lines straight`, unless others are given.

1. **Should a piped garden be protected from `--out`?** `cat g.json | rake - -o g.json` replaces the
   garden with its picture, without a word. So does `rake - -o g.json <> g.json`. Only `<` is refused.
2. **With `--one-way`, may she walk back over nearly all of a pass?** Take a yard of 6000 by 4000 with
   the gate at [0,2000]. Pass 12 rakes from x = 3680 to 4560, and the dots then lead from 4360 straight
   back along it. Passes 11 to 16 are all like that. It's within the eight steps, but she can only rake
   those footprints out by pulling against the angle. The summary says "all finished".
3. **Should a gateway that's too narrow be named as the cause?** Each of these gets 0 passes, with the
   ground in red and exit code 0, though it has no rocks.
   - A wall with two kinks of 1 mm: [[0,0],[6000,0],[6000,4000],[1100,4000],[1100,4001],[900,4001],
     [900,4000],[0,4000]], with the gate at [1000,4001]. So did 2 of 20 gates in a round wall of 6 m
     across, traced with 500 corners that were up to 15 mm out.
   - A gate on a sharp corner: [[0,0],[6000,0],[6000,3400]], with the gate at [0,0].
4. **Should passes overlap, or shift, to finish narrow ground?** An empty yard of 6000 by 1150 gets
   two passes, and a strip 350 mm wide is left between them. A wing 700 mm wide keeps 1.98 m² unraked
   in [[0,0],[4000,0],[4000,1250],[9000,1250],[9000,1950],[4000,1950],[4000,4000],[0,4000]], with the
   gate at [1000,4000]. Both are marked.
5. **Do joins matter with one tine?** An empty yard of 6800 by 6200, with a 450 mm rake of one tine
   and the gate at [2983,6200], gets 5 joins from `--seed 1283 --angle 90 --lines wavy --one-way`,
   though its lines end at the gate's wall. It gets 1 to and fro, and none with the gate at [6050,6200].
6. **Is three minutes too long for the largest garden?** An empty one of 200 by 200 m, with the gate at
   [0,0] and `--seed 1 --angle 45`, takes 15 s, and 176 s with `--one-way`.
