# Notes

## Open questions about the spec
- Whom has someone followed on `runners 2 or Dot runs`, if both parts hold at once? Dot alone would
  have sent them, but rule 11 is read as being about the `or` part that did. That's the first, so
  it's every runner in sight.
- Should a name that's 8 units high or more be shrunk if it overruns? Its size goes by an average
  letter, so one made of the widest, such as `dbgdbg…`, can be up to an eighth over its room. For now
  it isn't, as text of that size was to stay as it is.

## Rules that must always hold
1. My washing earns points for every moment that it hangs dry, and an item that gets wet is worth
   nothing. What I've got indoors is safe.
2. Nobody acts on what they can't see: not a runner behind a sheet, not weather that's yet to come,
   and not a paddling pool behind an armful.
3. Everyone faces the same storms, and has each garden, the upwind one too, once in each.
4. Whichever match I watch, the film shows what was scored, down to the last sock.
5. No match of the season had more lead changes than the highlight.
6. The inquiry circles someone who set off unprompted, and only blames them for neighbours who
   really followed.
7. The neighbour I enter follows the rule that I wrote, or I'm told what's wrong with it.
8. Every point that my neighbour earned is counted once, as kept, rained on or lost in the pool, and
   their totals agree with the league.
9. Following or watching changes no match and no league row.
10. A name in my rule means the same neighbour in every match, whichever garden they have.
11. Someone whose rule needed only the neighbours that it names has followed nobody else.
12. No caption puts anyone in front who isn't when it appears.

## Other rules
- The rain costs points item by item, so a sheet that's indoors keeps its own when a sock is soaked.
- The highlight goes by lead changes, so now and then its inquiry finds that nobody followed anybody.
- Only the warning drops and the pigeon count as drops. The downpour adds none. The pundits name the
  pigeon only if its offering lands in the moment of the run, and call an earlier one a drop.
- Carried washing gets wet by its peg, wherever it has been taken.
- A look-alike letter, such as a Cyrillic o in "Dot", makes a new name.
- The seven regulars always play. Two neighbours can't share a name, even in different case, with
  wider gaps between its words or with invisible characters added, within the limits that README.md
  gives. A name can't be blank.
- A seed's storms and gardens don't change when neighbours are entered. Who lives next to whom is
  drawn again for each storm.
- Everyone looks at the same instant and then moves. Once they've set off for real, they don't turn
  back, and they fetch wet washing too.
- Someone counts as a runner while they're fetching or carrying washing, or strolling toward the line
  with an empty basket. They don't while they're startled, in the pool or sauntering back.
- People can see all round them, at any distance. Only sheets and their own armful get in the way.
- A fall in the pool costs what was piled above the eyes. The rest is held clear of the water.
- The lead changes when someone is ahead outright who isn't the last one who was. The first lead of a
  match isn't a change, and nor is drawing level. A match that ends level has no winner.
- A new leader is announced only at a moment when they have the crown, though the caption may outlast
  it. A lead that's gone before there's room for its caption goes unannounced.
- Between matches with as many lead changes, the highlight is the bigger stampede, then the earlier.
- Someone has followed others only if their rule wouldn't have fired with nobody in sight. The culprit
  is whoever drew out the most neighbours, directly or through others, and then the earliest, and
  then the furthest upwind. A bluff and the bluffer's real run are judged separately. The film shows
  the first four followers.
- Whom they followed goes by the `or` part that sent them, on a run or a bluff. It's just those whom
  it names, if they're enough to meet every `runners N` in it, and otherwise every runner in sight. A
  name that's written twice counts once.
- A bluff's captions say whom the bluffer saw only if that part names someone. A caption counts three
  or more runners, but still names any who were copied, as in "saw Dot and 2 others".
- A name in a trigger is compared as entries' are, and shown as the league has it. An unknown name, or
  the entry's own, is a wrong entry.
- If a habit has the word `runs` and a bad trigger, even just a number that's out of range, its
  refusal adds that a name with `and`, `or` or a comma in it can't be used in a trigger.
- In the league, wins separate those who are level on points, and after that they share a position.
  "Soaked" counts the items that the rain got, unless they ended up in the pool, and "Stampedes" the
  matches in which they were the culprit and were followed.
- `--follow` compares names as entries do, and shows the name as the league has it.
- An item loses what it had earned to whichever wet it first, or to the pool if both did in one
  moment. So a rained-on item that ends up in the pool is under Rain in the form, though the match's
  table says "pool" and the league doesn't count it as soaked.
- In the form, a place is one more than the number who scored more. A run is put down to the first
  `or` part that held with nobody in sight, or else the first that held. A bluff isn't a run, and a
  repeated part's matches go to its first row.
- `--watch best` goes by the highest place, outright before shared, and then the most points. `worst`
  goes by the most points lost, and then the fewest kept. The earliest match takes any tie that's left.
- A followed neighbour's star never hides washing. After full time, one caption says why they ran or
  that they didn't, and another what they kept and lost.
- An inquiry's freeze frames are drawn from above, with the lawn shaded wherever a sheet hid it from
  the witness, so a sight line is seen to go through its gap. When a cloud or a pigeon gets the blame,
  the camera stays wide enough to show it and the culprit.
- On the scoreboard and in the film's league, a name or habit shrinks to fit, but not below 8 units.
  After that it's wrapped at 8, onto two lines on the scoreboard or as many as a league row holds, and
  what's left is cut short with "…". It's whole when printed.
- The SVG replaces any file of the same name. A wrong option or entry exits with 2, and output that
  can't be written with 1.
- If the SVG goes to standard output, as with `-o /dev/stdout`, the results go to standard error.
