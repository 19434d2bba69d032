# Notes

## Open questions about the spec
- **May the rake be tipped?** I took it that it may, so that each groove can run right up to a wall
  or a ripple. Every pass still has a stretch with all its tines down, and one unbroken groove for
  each. A rake that's always level would leave a staircase of bare triangles around each ripple.
- **May the gardener stand on a rock, or stride over grooves?** I took it that she may not.
- **How much room does she need?** The spec gives only the rake's width, so the walking grid's
  squares are a quarter of that, which is about a foot's width for an ordinary rake.

## Rules that must always hold
1. No groove enters a rock or leaves the garden.
2. Every pass has exactly one groove for each tine.
3. After every pass, I can still reach the gate over unraked ground.
4. The route never takes me over raked ground, a rock or a wall, and it starts and ends at the gate.
5. No groove crosses another.
6. Gravel that's left unraked is marked.
7. The same garden, seed and options give the same picture.
