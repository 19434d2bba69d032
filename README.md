# Raked gravel garden

`rake` makes fresh patterns for the same rocks. It surrounds them with ripples, merges the ripples
that meet, and fills the rest of the ground with straight or wavy lines. Then it orders the passes so
that you can walk out without stepping on a groove, and draws the plan as SVG.

Build it with `stet build -o tmp/rake`, and try:

    tmp/rake gardens/temple.json -o tmp/fresh.svg
    tmp/rake gardens/temple.json --seed 3 --rings 2 --lines wavy --angle 0 -o tmp/waves.svg
    tmp/rake gardens/courtyard.json --seed 4 --bare > tmp/bare.svg
    tmp/rake gardens/temple.json --seed 1 --passes 11-20 -o tmp/stage.svg
    tmp/rake gardens/temple.json --seed 1 --passes 11-20 --steps
    tmp/rake gardens/temple.json --seed 1 --angle 180 --one-way -o tmp/even.svg

Each run reports its seed, as in `seed 4: 68 passes, about 0.49 m² unfinished`. Give `--seed` and
the same options to get that pattern again. The seed chooses whatever you leave out of `--rings`,
`--lines` and `--angle`. `--bare` draws just the raked garden.

The exit code is 1 for a mistake in the garden, 2 for a wrong option or a file that can't be read,
and 3 if the picture or the list can't be written.

## Describing a garden

    {
      "boundary": [[0, 0], [6000, 0], [6000, 4000], [0, 4000]],
      "gate": [1000, 4000],
      "rake": {"width": 400, "tines": 5},
      "rocks": [[[2700, 1700], [3400, 1600], [3500, 2200], [2900, 2400]]]
    }

Lengths are whole millimeters, with x to the right and y down, up to a kilometer either way. The
boundary and the rocks are polygons that don't cross themselves, and rocks may overlap the wall or
each other. The gate is a point on the boundary. The rake's width is that of the strip which one pass
covers. It has five tines unless you say otherwise, and needs at least 10 mm for each.

Only the gate's own wall is open. From the gate, the gateway follows the boundary each way until it's
a rake's width from the gate, or until it reaches a corner where the wall turns by more than 40
degrees. A gate that's exactly on such a corner opens both walls that meet there. All other wall is
solid, however near the gate, and the picture shows it solid. You start and end outside the gateway
itself. If rocks shut the whole gateway, you get no passes, and a gate with no room to stand outside
it is refused.

If there's ground to rake and the walls alone keep you from all of it, the garden is refused, because
the way in is "too narrow". You need about three quarters of a rake's width. Even a kink of 1 mm can
end the gateway, and a sharp corner may leave no room, so move the gate or straighten the wall there.
The exit code is 1, there's no picture or list, and the file named by `--out` is left as it was.

A garden's size is its boundary's width in x or its height in y, whichever is larger. That has to be
at least one rake's width, and at most 500 rake widths and 2,500 tine spacings. A tine spacing is the
rake's width divided by its tines. Any other size is refused at once, with exit code 1 and no picture,
and the file named by `--out` is left as it was.

A rock may lie outside the wall, but no corner may be more than the garden's size beyond the boundary's
least or greatest x or y. Exactly that far is allowed. Otherwise the garden is refused in the same way,
and the first such rock is named, as in "rock 2 is too far outside".

With the rake above, a garden may be 200 m. One of 25 by 25 m takes under a second, and one of 200
by 200 m with 400 rocks takes a minute or two and 1.4 GB. With `--one-way`, allow three minutes
or so, and 1.6 GB.

## Reading the picture
Start at the gate, and follow the blue dots to pass 1. Walk backward the way that its number points,
pulling the rake over your footprints, and follow the dots to the next number. After the last pass,
the green line leads back to the gate. Numbers that are crowded together are drawn smaller, so you
may have to zoom in.

Ripples come before the ground lines. One waits only if it's your way out from some of those lines, as
when it covers the gate. You may tip the rake, so that each groove runs right up to whatever stops it,
but no pass has a wall or a rock between two tines that are down. One side goes on, and ground that's
left bare on the other is marked.

Amber ground is too tight for the rake to follow this pattern, though another seed or angle may reach
it. Red ground has room for the pattern, but no way was found to rake it and still walk out.

The rulers along the top and left are in your file's millimeters. A dark plate that says R2 marks the
second rock in the file. A bare picture has neither.

## Pulling one way
A plan has you rake to and fro, which can leave stripes like a lawn's. With `--one-way`, you pull every
ground line the way that `--angle` points: to the right at 0, down the picture at 90, to the left at
180, and up at 270 or -90. A wavy line sways about that heading. The rings and lanes are the same as
without it, and ripples still go either way round. It works with `--passes`, `--steps` and `--bare`,
so give it for every stage.

You get the fewest joins if the lines end at the gate's wall. Otherwise you have to work back from
their ends to the gate. Expect a join for about every two rake widths of open ground on that way,
mostly along one line. Ripples are your way back wherever they save joins, even if you have to cross
to them with a join in each lane. So a row of rocks from near the gate to near the far wall takes
only about two. The plan looks ahead for such a way, but may not find the very fewest joins.

Keeping lines whole comes first, so a ripple that's your way back is raked after them. `--one-way` can
also leave a little more ground unfinished than raking to and fro.

`--one-way` without `--angle` is refused with exit code 2, and leaves the file named by `--out` as it
was.

## Working in stages
`--passes 11-20` draws one stage of the plan, and needs `--seed`. `--passes 7` is just pass 7, and a
stage that ends past the last pass ends with the last.

The stage's grooves are bold and pink, and only they have numbers. Earlier passes show as finished
grooves, and later ones as plain gravel. The dots come in from the gate by the shortest way that's
still unraked, and after the stage, the green line leads back by the shortest way. The whole plan's
unfinished ground is marked. With `--bare`, you get the garden as it stands after the stage.

## The written list
`--steps` gives a list in place of the picture, for the whole plan or for the stage in `--passes`.

    seed 1: 19 passes, all finished
    9. line from (4240, 936) heading 2° via (5480, 1053) to (5800, 1000), 2.23 m
    10. line from (5800, 600) heading 175° to (3760, 597), 2.61 m
    total 4.84 m

The first line sums up the whole plan. A ripple says `ring 2 of rock 1` in place of `line`. Rings
count outward, and the rock is the nearest to its start. `from` and `to` are the ends of your track,
and the heading is the way that the pass's number points, in degrees clockwise from the x axis. A
string through the pegs after `via` stays within a tenth of the rake's width of your track. The length
is that of the pass's longest groove.

These are refused with exit code 2, and leave the file named by `--out` as it was: `--passes` without
`--seed`, a range that's malformed, has a 0, runs backward or starts past the last pass, and `--steps`
with `--bare`.

## What's proved and what's tested
The program works out a plan, and then checks it. Your route is a series of steps between squares,
each a quarter of the rake's width.

**Checked on every run.** It's proved that the checks let no plan through that breaks one of these
rules. Such a plan would stop the program, with no picture or list. It's only tested that plans do
pass the checks.
- Every part of every groove is inside the wall and outside every rock, and touches neither.
- Your route goes from the gate and back to it, one open square at a time. It never enters a square
  that holds any part of an earlier pass's groove.
- You can stop after any pass, and still walk to the gate in that way.
- No square that you step on holds any of the wall, except in the gateway.
- A stage's route keeps the three rules above, and the grooves of earlier stages count as raked.
- With `--one-way`, your track along a ground line sets off within 90 degrees of the lines' direction.
  It ends farther that way, unless you rake the pass from one spot.

**Proved outright**
- Every pass has exactly one groove for each tine.
- A stage has exactly the whole plan's grooves for its passes, in order, so stages that follow one
  another rake each groove once. Between its passes, you walk as in the whole plan.
- Once a range of passes has been read, it's refused only if it starts past the last pass.

None of this says how much gets raked, or that what's left is marked. Nor does it limit your steps
over the pass that you're raking.

**Only tested,** by examples and in generated gardens
- What the route's rules rely on: which walls are the gateway and how far it reaches, that the gate's
  square is just outside it, that an open square has no rock in it, and that the ridges between
  grooves count as raked.
- That a pass's grooves lie side by side, a tine spacing apart, and that no wall or rock comes between
  two tines that are down.
- That no ripple could be raked before a line that it waits for, with the other passes as they are.
- The picture, since the proofs stop at the plan. Tests read the SVG back and follow it as you would.
  It has your garden and the very grooves that were checked. One unbroken route runs through the
  numbers in order, and crosses no rock, solid wall or earlier groove, except as you step off the pass
  that you're finishing. Solid wall is drawn solid. Each number is on its pass, isn't covered, and
  points the way to go. Bare ground is marked, in the color that says why.
- That a stage's walks in and out are the shortest, and that it steps off its last pass within eight
  steps. Its picture is followed in the same way, and compared with the whole plan's.
- The list, which is read back and compared with the picture. The rulers and the rocks' numbers, and
  that they hide neither a pass's number nor the gateway.
- That a one-way picture's arrows, tracks and grooves go the way of `--angle`, and that its list agrees.
  That an empty yard loses no groove by it, and has the fewest joins, is tried only in examples. That
  you cross to a ripple, rather than work along a whole line beside it, is tried in generated yards.
- That grooves don't cut across each other or themselves, that they keep their distance from rocks
  and walls, that ripples are evenly spaced and merge, that a finely traced rock's rings are whole,
  and that each pass is within reach of the route.
- That an empty yard is finished when the lines follow its walls, even if they're a little out of
  true. Passes don't overlap, so a yard under four rake widths across may keep a marked strip. So may
  an empty L-shaped yard, or one with wavy lines and a rake of one tine.
- That rocks at the gate don't keep you out if there's a way in. The order isn't always the shortest,
  and in a cramped spot it may leave out a whole pass that a cleverer one would finish.
- That a way in is called too narrow only if the walls are to blame.
- Reading the garden and the options, the limits on size and on stray rocks, the summary, getting the
  same picture from the same seed, and that `--out` doesn't replace the garden's file. A garden that's
  piped in, as by `cat`, has no such protection.
