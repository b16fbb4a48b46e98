# Notes

## Rules that must always hold
1. My washing earns points for every moment that it hangs dry, and an item that gets wet is worth
   nothing. What I've got indoors is safe.
2. Nobody acts on what they can't see: not a runner behind a sheet, not weather that's yet to come,
   and not a paddling pool behind an armful.
3. Everyone faces the same storms, and has each garden, the upwind one too, once in each.
4. Whichever match I watch, the film shows what was scored, down to the last sock.
5. No match of the season had more lead changes than the highlight.
6. The inquiry circles someone who set off unprompted, and only blames them for neighbours who
   really followed.
7. The neighbour I enter follows the rule that I wrote, or I'm told what's wrong with it.
8. Every point that my neighbour earned is counted once, as kept, rained on or lost in the pool, and
   their totals agree with the league.
9. Following or watching changes no match and no league row.
10. A name in my rule means the same neighbour in every match, whichever garden they have.
11. Whom someone followed, on a run or a bluff, goes by the `or` part that sent them, even if a later
    part also held. If that part needed only the neighbours that it names, they've followed nobody
    else. A name that's written twice counts once.
12. No caption puts anyone in front who doesn't have the crown when it appears. The caption may
    outlast the lead, and a lead that's gone before there's room for its caption goes unannounced.

## Other rules

### Names and entries
- Names are compared in the same way in an entry, in a trigger and after `--follow`, and are shown as
  the league has them. A look-alike letter, such as a Cyrillic o in "Dot", makes a new name.
- A blank name is a wrong entry, and so is a trigger that names nobody on the terrace.
- If a habit has the word `runs` and a bad trigger, even just a number that's out of range, its
  refusal adds that a name with `and`, `or` or a comma in it can't be used in a trigger.

### A match
- Everyone looks at the same instant and then moves. They can see all round them, at any distance,
  and only sheets and their own armful get in the way.
- Someone counts as a runner while they're fetching or carrying washing, or strolling toward the line
  with an empty basket. They don't while they're startled, in the pool or sauntering back.
- The `or` part that sends someone is the first that holds with nobody in sight, or else the first
  that holds.
- People fetch wet washing too.
- A fall in the pool costs what was piled above the eyes. The rest is held clear of the water.
- The lead changes when someone is ahead outright who isn't the last one who was. The first lead of a
  match isn't a change, and nor is drawing level. A match that ends level has no winner.
- The inquiry judges a bluff and the bluffer's real run separately. Between two who set off in the
  same moment and drew out as many, it blames the one who's further upwind.

### The season and its results
- A seed gives the same storms and gardens whoever is entered. Who lives next to whom is drawn again
  for each storm.
- In the league, those who are level on points and wins share a position. "Soaked" counts the items
  that the rain got, unless they ended up in the pool, and "Stampedes" the matches in which they were
  the culprit and were followed.
- A rained-on item that ends up in the pool is under Rain in the form, though the match's table says
  "pool".
- In the form, a place is one more than the number who scored more, and a repeated part's matches go
  to its first row.
- Between matches with the same place, `--watch best` takes an outright one before a shared one, and
  then the most points. Between those with as many points lost, `worst` takes the fewest kept.

### The film
- The pundits name the pigeon only if its offering lands in the moment of the run, and call an
  earlier one a drop.
- A bluff's captions say whom the bluffer saw only if the part that sent them names someone. A
  caption counts three or more runners, but still names any who were copied, as in "saw Dot and 2
  others".
- A followed neighbour's star never hides washing. The captions on why they ran, or that they didn't,
  and on what they kept and lost come after full time.
- The inquiry shows the first four followers. Its freeze frames are drawn from above, with the lawn
  shaded wherever a sheet hid it from the witness. When a cloud or a pigeon gets the blame, the camera
  stays wide enough to show it and the culprit.
- On the scoreboard and in the film's league, a name or habit shrinks to fit, going by an average
  letter. One line that's 8 units high or more isn't shrunk further, even if its letters are wide.
  What would be smaller is wrapped at 8, onto two lines on the scoreboard or as many as a league row
  holds, and what's left is cut short with "…". It's whole when printed.

### Output
- The SVG replaces any file of the same name. If it goes to standard output, as with
  `-o /dev/stdout`, the results go to standard error.
- A wrong option or entry exits with 2, and output that can't be written with 1.
