# Notes

## Open questions about the spec
None.

## Rules that must always hold
1. No groove enters a rock or leaves the garden.
2. Every pass has exactly one groove for each tine.
3. Grooves may meet, but never cut across one another.
4. No pass has a wall or a rock between two tines that are down at once. The side with more left to
   rake goes on, and the other stops. Both sides may go on past a ripple.
5. After every pass, the keeper can still reach the gate over unraked ground.
6. In the whole plan and in any stage, she walks in from the gate and out again without standing on a
   rock, or stepping on or over anything that's raked by then. The one exception is the pass that she's
   finishing, which she steps off in at most eight steps.
7. Her route never crosses the boundary except in the gateway, and it starts and ends outside the
   gateway.
8. To and fro, ripples are raked before the ground lines, and one waits only for lines that she needs
   it to get out from. Where either of two would do, just one waits. Lines get more cuts to spare a
   ripple its wait only if that costs no length of groove. With `--one-way`, keeping a line whole comes
   first, so a ripple may also wait as her way back from the lines' ends.
9. With `--one-way`, she pulls the ground lines the way that the angle points.
10. Areas that are left unraked are marked, including those that rule 4 leaves.
11. Stages that follow one another rake exactly the whole plan's grooves, each once.
12. The list agrees with the picture, in any stage and with `--one-way` too.
13. The same garden, seed and options give the same picture, or the same list.

## Other rules

### The pattern
- The seed gives a rock one to three rings, and gives as many to rocks whose ripples might meet.
- Ripples go by straight distance, so one can come from a rock beyond the wall or round a corner.
- Tracing a rock finely doesn't break its rings. Where it would, the ring passes over the outline's
  slightest dents, and may lie up to 1.5 mm farther out. A rock counts as finely traced if it has 24
  corners, or 12 with an edge that's under a twentieth of the rake's width.
- Ground lines most often follow the longest wall. They're spread to reach both sides of the garden,
  and waves flatten toward those sides. Where a side's wall is uneven or a little aslant, the outer
  lane is set in far enough to clear it. A narrow wing gets no lanes of its own.
- Grooves keep half a tine spacing from rocks and walls. That's measured every half spacing or so
  along a groove, so a sharp corner may come up to a fifth nearer, and rounding may take 1.5 mm more.
- Every pass has a stretch with all its tines down. Where the rake is tipped, a tine goes on for at
  most four rake widths after another is lifted.

### The gate
- A gate that's moved onto the boundary counts as on a corner if that's where it lands. The gateway's
  reach is measured in a straight line from there.
- She starts straight in front of the gateway. If that's no use, she may start just past one of its
  corners, but no nearer to solid wall. If rocks divide the gateway, she uses the part that leads to
  the most ground.

### The order and the route
- A pass may be cut in two, shortened or left out to keep the way out open.
- Any gap that's less than about three quarters of the rake's width may be too narrow for her.
- Footprints on ground that's never raked stay there.
- With `--one-way`, the aim is the fewest joins in all. She leaves the line that she's working back
  along, for another or to cut a ripple, only if that saves a pass and costs no length of groove.
- With `--one-way`, a cut leaves at least a rake's width of the line beyond it, if any cut that she can
  step back from does. With one tine, she stops a tenth of a rake's width sooner before such a join,
  and reaches out.
- A stage's walks in and out are the shortest in steps from square to square, even where the green
  line then differs from the whole plan's. Of two ways out that are as short, she takes the one that's
  off her last pass sooner.

### Unfinished ground
- Gravel is unfinished if it's more than one and a half tine spacings, and more than one square, from
  every groove. With fewer than four tines, it's half a spacing plus one square. That's judged at the
  middle of each square, and along walls and rocks.
- A crevice may go unmarked if it's under 3 mm wide or half a square long, or within a square and a
  half more of a groove. There's no such square and a half along a wall or a rock where rule 4 stopped
  a tine, so even one missing groove can be marked.
- The summary counts a marked crevice as whole squares. Wherever its figure would be 0.00, it says
  "under 0.01 m² unfinished", in the picture too. A plan with no passes is never called finished.

### The picture and the list
- A number's arrow points along the first half a rake's width of her track.
- A pass's number has the same place in a stage as in the whole plan, and so does a rock's. It shrinks
  only so that it and the other numbers of that picture don't hide one another.
- Every rock is numbered, even one beyond the wall or under another. If its number has no room on it,
  that stands aside, with a line to the rock.
- The rulers span all that's drawn, with rocks beyond the wall. Both have labels the same distance
  apart, which is 1, 2 or 5 times a power of ten. One that's too short for two labels is lengthened.
- A wall has no thickness, though it's drawn with some on its outer side. So beside a post, the route
  may be drawn over that.
- The key calls a stage of one pass "passes 7-7 of 19".
- The list's rock is the nearest to the start as it's printed. Each stretch of string reaches as far
  along the track as it can.

### Refusals
- A garden's size is judged before its outlines and gate are. If a fraction or a coordinate that's out
  of range makes the file unreadable, the message names a wrong size too. A stray rock is named only
  once the size, the outlines and the gate's place are right.
- The way in is too narrow if she could rake nothing even with the rocks taken away. The pinch may be
  at the gate or farther in, and a rock that shuts the gateway as well doesn't excuse it. But a garden
  where no pass of this pattern fits gets its picture and exit code 0, however narrow its way in.
