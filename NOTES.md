# Notes

## Open questions about the spec
- **May the rake be tipped?** I took it that it may, so that each groove can run right up to a wall
  or a ripple. Every pass still has a stretch with all its tines down, and one unbroken groove for
  each. A rake that's always level would leave a staircase of bare triangles around each ripple.
- **May the gardener stand on a rock, or stride over grooves?** I took it that she may not.
- **How much room does she need?** The spec gives only the rake's width, so the walking grid's
  squares are a quarter of that, which is about a foot's width for an ordinary rake. A gap
  that's less than about three quarters of the rake's width may be too narrow for her.
- **May she step back over the pass that she's finishing?** She may, for up to eight steps, which is
  two rake widths. That assumes she can reach that far to rake over her footprints, and the picture
  doesn't show where she has to. Without it, more passes would be cut in two or left out.
- **How wide is the gate?** The spec gives only the gate, so every wall within a rake's width of it
  counts as open. That includes a dividing wall that ends beside the gate, and the route may cross it
  there. The garden's file could give the gate's two posts instead.
- **Should a narrow wing get lanes of its own?** One set of lanes runs across the whole garden. So a
  wing that's under two rake widths wide, or a strip beside an inner wall, may be left amber though
  the rake would fit. Lanes of its own would fill it, but wouldn't line up with the rest.
- **How large may a garden be?** There's no limit, so a huge one runs out of memory. A limit would
  refuse it at once, and also refuse some that a large machine could plan.

## Rules that must always hold
1. No groove enters a rock or leaves the garden.
2. Every pass has exactly one groove for each tine.
3. After every pass, I can still reach the gate over unraked ground.
4. The route never takes me over an earlier pass, a rock, or a wall outside the gateway, and it starts
   and ends at the gate.
5. Grooves may meet, but never cut across one another.
6. Areas that are left unraked are marked.
7. The same garden, seed and options give the same picture.

## Other rules
- Grooves keep half a tine spacing from rocks and walls. That's measured every half spacing or so
  along a groove, so a sharp corner may come up to a fifth nearer, and rounding may take 1.5 mm more.
- When the rake is tipped, a tine goes on for at most four rake widths after another is lifted.
- The seed gives a rock one to three rings, and gives as many to rocks whose ripples might meet.
  `--rings` takes 0 to 255.
- Ripples go by straight distance, so one can come from a rock beyond the wall or round a corner.
- Ground lines most often follow the longest wall. They're spread to reach both sides of the garden,
  and waves flatten toward those sides. Where a side's wall is uneven or a little aslant, the outer
  lane is set in far enough to clear it.
- A rock whose corners are only a few millimeters apart may get each ring in several passes.
- Ripples are raked before the ground lines wherever the way out allows.
- A pass may be cut in two, shortened or left out to keep the way out open.
- She starts and stops half a rake's width inside the ends of a pass, and takes at most eight steps
  from there to unraked ground. Footprints on ground that's never raked stay there.
- A number's arrow points along the first half a rake's width of her track. Where two passes start
  close together, their numbers shrink, so that neither is hidden.
- A gate that's given within a rake's width of the boundary is moved onto it. The wall is open for a
  rake's width to each side. A gate with no room to stand outside it is refused. If rocks divide the
  gateway, she uses the part that leads to the most ground.
- Gravel is unfinished if it's more than one and a half tine spacings, and more than one square, from
  every groove. With fewer than four tines, it's half a spacing plus one square. That's judged
  at the middle of each square, and along walls and rocks. A crevice may go unmarked if it's under
  3 mm wide or half a square long, or within a square and a half more of a groove. One that's marked
  counts as whole squares in the summary. A plan with no passes is never called finished.
- A garden that can't be finished, or even entered, still gets its picture and exit code 0.
- The summary goes to standard error. `--out` may not name the garden's own file, even if that's
  given as `- < FILE`.
