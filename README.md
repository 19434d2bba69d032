# Raked gravel garden

`rake` is for the keeper of a gravel garden who wants fresh patterns for the same rocks. It surrounds
the rocks with ripples, merges the ripples that meet, and fills the rest of the ground with straight
or wavy lines. Each pull of the rake is a *pass*. The program orders the passes so that you can walk
out without stepping on a groove, and gives you the plan as an SVG picture or a written list.

## Making a plan
Run these in the project's folder, and then open tmp/plan.svg in a browser.

    stet build -o tmp/rake
    tmp/rake gardens/yard.json --seed 1 -o tmp/plan.svg

The picture is saved in the file that `-o` or `--out` names, or printed if you name none. A summary
goes to standard error:

    seed 1: 24 passes, all finished

Leave out `--seed` to get a fresh pattern. To get that one again, give the seed from its summary and
the same options. The seed chooses whichever of these you leave out:

- `--rings` gives each rock that many rings, from 0 to 255.
- `--lines` makes the ground lines `straight` or `wavy`.
- `--angle` gives their direction, in degrees clockwise from the x axis.

With `--bare`, the picture shows just the raked garden, as in this larger example.

    tmp/rake gardens/temple.json --seed 3 --rings 2 --lines wavy --angle 0 --bare -o tmp/waves.svg

## Reading the picture
Start at the gate, and follow the blue dots to pass 1. Walk backward the way that its number points,
pulling the rake over your footprints, and follow the dots to the next number. After the last pass,
the green line leads back to the gate. Numbers that are crowded together are drawn smaller, so you
may have to zoom in.

You start and stop half a rake's width inside the ends of a pass, and reach out for the rest.

Ripples come before the ground lines. One waits only if it's your way out from some of those lines, as
when it covers the gate. You may tip the rake, so that each groove runs right up to whatever stops it,
but no pass has a wall or a rock between two tines that are down. One side goes on, and ground that's
left bare on the other is marked.

Amber ground is too tight for the rake to follow this pattern, though another seed or angle may reach
it. Red ground has room for the pattern, but no way was found to rake it and still walk out.

The rulers along the top and left are in your file's millimeters. A dark plate that says R2 marks the
second rock in the file. A bare picture has neither.

## Describing your garden
A garden is a JSON file. This is gardens/yard.json:

    {
      "boundary": [[0, 0], [6000, 0], [6000, 4000], [0, 4000]],
      "gate": [1000, 4000],
      "rake": {"width": 400, "tines": 5},
      "rocks": [[[2700, 1700], [3400, 1600], [3500, 2200], [2900, 2400]]]
    }

Lengths are whole millimeters, with x to the right and y down, up to a kilometer either way. The
boundary and the rocks are polygons that don't cross themselves, and rocks may overlap the wall or
each other. The gate is a point on the boundary, and one that's given within a rake's width of the
boundary is moved onto it. The rake's width is that of the strip which one pass covers. It has five
tines unless you say otherwise, and needs at least 10 mm for each. A *tine spacing* is the rake's
width divided by its tines.

Only the gate's own wall is open. From the gate, the gateway follows the boundary each way until it's
a rake's width from the gate, or until it reaches a corner where the wall turns by more than 40
degrees. A gate that's exactly on such a corner opens both walls that meet there. All other wall is
solid, however near the gate, and the picture shows it solid. You start and end outside the gateway
itself.

## Working in stages
To rake a plan over several visits, draw one stage of it at a time. `--passes` needs `--seed`, so that
each stage is of the same plan.

    tmp/rake gardens/yard.json --seed 1 --passes 2-4 -o tmp/stage.svg

`--passes 7` is just pass 7, and a stage that ends past the last pass ends with the last.

The stage's grooves are bold and pink, and only they have numbers. Earlier passes show as finished
grooves, and later ones as plain gravel. The dots come in from the gate by the shortest way that's
still unraked, and after the stage, the green line leads back by the shortest way. The whole plan's
unfinished ground is marked. With `--bare`, you get the garden as it stands after the stage.

## The written list
`--steps` gives a list in place of the picture, for the whole plan or for the stage in `--passes`.

    tmp/rake gardens/yard.json --seed 1 --passes 2-4 --steps

That command prints:

    seed 1: 24 passes, all finished
    2. ring 2 of rock 1 from (3540, 2819) heading 162° via (2829, 2996) (2448, 2795) (2186, 2086) (2113, 1575) (2347, 1215) (2887, 1067) (3582, 1028) (3907, 1279) (4100, 2218) (3934, 2614) to (3869, 2673), 7.45 m
    3. line from (5800, 3760) heading 270° to (5800, 240), 3.92 m
    4. line from (5431, 200) heading 93° via (5394, 1600) to (5407, 3800), 3.93 m
    total 15.30 m

The first row sums up the whole plan. Rings count outward, and a ring's rock is the nearest to its
start. `from` and `to` are the ends of your track, and the heading is the way that the pass's number
points, in degrees clockwise from the x axis. A string through the pegs after `via` stays within a
tenth of the rake's width of your track. The length is that of the pass's longest groove.

If a row's `from` and `to` are the same, the pass is too short to walk along, and you rake it from one
spot. Stand there, and pull the rake the way of the heading.

## Pulling one way
A plan has you rake to and fro, which can leave stripes like a lawn's. With `--one-way`, you pull every
ground line the way that `--angle` points: to the right at 0, down the picture at 90, to the left at
180, and up at 270 or -90.

    tmp/rake gardens/yard.json --seed 1 --angle 180 --one-way -o tmp/even.svg

A wavy line sways about that heading. The rings and lanes are the same as without `--one-way`, and
ripples still go either way round. It works with `--passes`, `--steps` and `--bare`, so give it for
every stage.

A *join* is where a line is cut into two passes. You get the fewest if the lines end at the gate's
wall. Otherwise you have to work back from their ends to the gate. Expect a join for about every two
rake widths of open ground on that way, mostly along one line. Ripples are your way back wherever they
save joins, even if you have to cross to them with a join in each lane. So a row of rocks from near the
gate to near the far wall takes only about two. The plan looks ahead for such a way, but may not find
the very fewest joins.

Keeping lines whole comes first, so a ripple that's your way back is raked after them. `--one-way` can
also leave a little more ground unfinished than raking to and fro.

## Limits and refusals
A garden that can't be finished still gets its plan, with exit code 0. If rocks shut the whole gateway,
that plan has no passes. A run that's refused says why, gives no picture or list, and leaves the file
named by `--out` as it was.

**Exit code 1** means that there's a mistake in the garden. Besides fitting the description above, it
has to meet these limits.

- A garden's size is its boundary's width in x or its height in y, whichever is larger. That has to be
  at least one rake's width, and at most 500 rake widths and 2,500 tine spacings.
- A rock may lie outside the wall, but no corner may be more than the garden's size beyond the
  boundary's least or greatest x or y. Exactly that far is allowed. The first rock that's farther is
  named, as in "rock 2 is too far outside".
- There has to be room to stand outside the gate.
- If there's ground to rake and the walls alone keep you from all of it, the way in is "too narrow".
  You need about three quarters of a rake's width. Even a kink of 1 mm can end the gateway, and a sharp
  corner may leave no room, so move the gate or straighten the wall there.

**Exit code 2** means that the garden's file can't be read, or that an option is wrong. You can't give
`--passes` without `--seed`, `--one-way` without `--angle`, or `--steps` with `--bare`. A range of
passes is refused if it's malformed, has a 0, runs backward or starts past the last pass. `--out` may
not name the garden's own file, even if that's given as `- < FILE`. A garden that's piped in, as by
`cat`, has no such protection.

**Exit code 3** means that the picture or the list can't be written.

With the yard's rake, a garden may be 200 m across. One of 25 by 25 m takes under a second, and one of
200 by 200 m with 400 rocks takes a minute or two and 1.4 GB. With `--one-way`, allow three minutes
or so, and 1.6 GB.

## What's proved and what's tested
The program works out a plan, and then checks it. Your route is a series of steps between squares,
each a quarter of the rake's width.

**Checked on every run.** It's proved that the checks let no plan through that breaks one of these
rules. Such a plan would stop the program, with no picture or list. It's only tested that plans do
pass the checks.
- Every part of every groove is inside the wall and outside every rock, and touches neither.
- Your route goes from the gate and back to it, one open square at a time. It never enters a square
  that holds any part of an earlier pass's groove.
- You can stop after any pass, and still walk to the gate in that way.
- No square that you step on holds any of the wall, except in the gateway.
- A stage's route keeps the three rules above, and the grooves of earlier stages count as raked.
- With `--one-way`, your track along a ground line sets off within 90 degrees of the lines' direction.
  It ends farther that way, unless you rake the pass from one spot.

**Proved outright.** These hold without any check.
- Every pass has exactly one groove for each tine.
- A stage has exactly the whole plan's grooves for its passes, in order, so stages that follow one
  another rake each groove once. Between its passes, you walk as in the whole plan.
- Once a range of passes has been read, it's refused only if it starts past the last pass.

None of this says how much gets raked, or that what's left is marked. Nor does it limit your steps
over the pass that you're raking.

**Only tested.** The rest is tried in examples and in generated gardens.
- The route's rules rely on several things that aren't proved: which walls are the gateway and how far
  it reaches, that the gate's square is just outside it, that an open square has no rock in it, and
  that the ridges between grooves count as raked.
- A pass's grooves lie side by side, a tine spacing apart, and no wall or rock comes between two tines
  that are down.
- No ripple could be raked before a line that it waits for, with the other passes as they are.
- The proofs stop at the plan, so tests read the picture back and follow it as you would.
  It has your garden and the very grooves that were checked. One unbroken route runs through the
  numbers in order, and crosses no rock, solid wall or earlier groove, except as you step off the pass
  that you're finishing. Solid wall is drawn solid. Each number is on its pass, isn't covered, and
  points the way to go. Bare ground is marked, in the color that says why.
- A stage's walks in and out are the shortest, and you step off its last pass within eight steps. Its
  picture is followed in the same way, and compared with the whole plan's.
- The list agrees with the picture. The rulers and the rocks' numbers are right, and they hide neither
  a pass's number nor the gateway.
- A one-way picture's arrows, tracks and grooves go the way of `--angle`, and its list agrees. You
  cross to a ripple, rather than work along a whole line beside it. An empty yard loses no groove by
  `--one-way` and has the fewest joins, which is tried only in examples.
- Grooves don't cut across each other or themselves, and they keep their distance from rocks and walls.
  Ripples are evenly spaced and merge, a finely traced rock's rings are whole, and each pass is within
  reach of the route.
- An empty yard is finished when the lines follow its walls, even if they're a little out of true.
  Passes don't overlap, so a yard under four rake widths across may keep a marked strip. So may an
  empty L-shaped yard, or one with wavy lines and a rake of one tine.
- Rocks at the gate don't keep you out if there's a way in. The order isn't always the shortest, and in
  a cramped spot it may leave out a whole pass that a cleverer one would finish.
- A way in is called too narrow only if the walls are to blame.
- The garden and the options are read and refused as this page says, and `--out` doesn't replace the
  garden's file. The summary is right, and the same seed gives the same picture.
