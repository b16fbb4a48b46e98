# Notes

## Open questions about the spec
- **Does the rain cost a neighbour one item's points, or the whole line's?** We take "washing" item
  by item, so a soaked sock loses all that it earned and the sheet that's indoors keeps its own.
- **Is "the best stampede" the match with the most lead changes?** We take it to be. The size of the
  stampede only breaks ties, so now and then the inquiry finds that nobody followed anybody.

## Rules that must always hold
1. My washing earns points for every moment that it hangs dry, and an item that gets wet is worth
   nothing. What I've got indoors is safe.
2. Nobody acts on what they can't see: not a runner behind a sheet, not weather that's yet to come,
   and not a paddling pool behind an armful.
3. Everyone faces the same storms, and has each garden, the upwind one too, once in each.
4. The replay shows the match that was scored, down to the last sock.
5. No match of the season had more lead changes than the one that's replayed.
6. The inquiry circles someone who set off unprompted, and only blames them for neighbours who
   really followed.
7. The neighbour I enter follows the rule that I wrote, or I'm told what's wrong with it.
