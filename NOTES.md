# Notes

## Open questions about the spec
- **Does the rain cost a neighbour one item's points, or the whole line's?** We take "washing" item
  by item, so a soaked sock loses all that it earned and the sheet that's indoors keeps its own.
- **Is "the best stampede" the match with the most lead changes?** We take it to be. The size of the
  stampede only breaks ties, so now and then the inquiry finds that nobody followed anybody.
- **Should the downpour count as drops?** We count only the warning drops and the pigeon. So someone
  who's entered with `run when drops 14` sits through the rain. Counting it would save none of their
  washing, but their run would alarm others.
- **Does carried washing get wet where it is, or where it hung?** We go by its peg, wherever it has
  been taken. So it can turn wet up to about 0.6 s before the rain on screen reaches its carrier, or
  stay dry for a second or two in it. Going by the carrier would change the scores for every seed.
- **Should names that only look alike be refused?** "Dot" with a Cyrillic o is let in as a new name.
  Refusing it would take a table of look-alike letters, and could turn away real names.

## Rules that must always hold
1. My washing earns points for every moment that it hangs dry, and an item that gets wet is worth
   nothing. What I've got indoors is safe.
2. Nobody acts on what they can't see: not a runner behind a sheet, not weather that's yet to come,
   and not a paddling pool behind an armful.
3. Everyone faces the same storms, and has each garden, the upwind one too, once in each.
4. The replay shows the match that was scored, down to the last sock.
5. No match of the season had more lead changes than the one that's replayed.
6. The inquiry circles someone who set off unprompted, and only blames them for neighbours who
   really followed.
7. The neighbour I enter follows the rule that I wrote, or I'm told what's wrong with it.

## Other rules
- The seven regulars always play. Two neighbours can't share a name, even in different case, with
  wider gaps between its words or with invisible characters added. A name can't be blank.
- A seed's storms and gardens don't change when neighbours are entered. Who lives next to whom is
  drawn again for each storm.
- Everyone looks at the same instant and then moves. Once they've set off for real, they don't turn
  back, and they fetch wet washing too.
- Someone counts as a runner while they're fetching or carrying washing, or strolling toward the line
  with an empty basket. They don't while they're startled, in the pool or sauntering back.
- People can see all round them, at any distance. Only sheets and their own armful get in the way.
- A fall in the pool costs what was piled above the eyes. The rest is held clear of the water.
- The lead changes when someone is ahead outright who isn't the last one who was. The first lead of a
  match isn't a change, and nor is drawing level. A match that ends level has no winner.
- Between matches with as many lead changes, the highlight is the bigger stampede, then the earlier.
- Someone has followed others only if their rule wouldn't have fired with nobody in sight. The culprit
  is whoever drew out the most neighbours, directly or through others, and then the earliest, and
  then the furthest upwind. A bluff and the bluffer's real run are judged separately. The film shows
  the first four followers.
- In the league, wins separate those who are level on points, and after that they share a position.
  "Soaked" counts the items that the rain got, unless they ended up in the pool, and "Stampedes" the
  matches in which they were the culprit and were followed.
- The SVG replaces any file of the same name. A wrong option or entry exits with 2, and output that
  can't be written with 1.
- If the SVG goes to standard output, as with `-o /dev/stdout`, the results go to standard error.
