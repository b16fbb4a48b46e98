# Reviews

## 2027-01-07, at d0090c0
No bugs found.

Tried, on the built program:
- 60 seasons of random entries, with every match watched. The rota, the league, the highlight, the
  form, its totals, and `best` and `worst` all agreed with a recount from the printed matches.
- 240 films of random entries, through test/replay.py. It passed 236. In the other four, the captions
  are as NOTES.md says, and the script's are wrong: it looks for copied names in the whole rule, and
  not in the `or` part that fired. Three more films were looked at in Chromium.
- Odd names, entered, copied and followed: markup, emoji, right-to-left and invisible characters,
  5,000 letters, and words such as "runs" and "drops 2". Broken habits, one of 3,000 parts, and the
  ends of each number's range.
- Saving to links, a pipe, a folder and standard output, and from two runs at once.
- 20 seasons without `NAME runs`, which print and film byte for byte as they did before the ticket.
- 3,000 storms, in which no careful runner met the pool, and those who left in the first two seconds
  always beat the rain. 100 neighbours took a minute.

For the owner to decide. README.md or NOTES.md gives each of the first four:
1. **The inquiry can blame someone whom a copier didn't need.** `Gran: run when Bald Derek runs` and
   `Gran: run when Bald Derek runs and runners 1` play the same matches, since Derek is the one
   runner. But the second also follows everyone else in sight, and 35 of the 96 verdicts differ. With
   `--watch 81`, the first says that Bald Derek started it, and the second that The Major did.
2. **A copier misses a neighbour who's behind a sheet.** The ticket says that the trigger holds while
   the neighbour is running, and the spec that people act only on what they see. With
   `-e "Gran: run when Bald Derek runs" --follow Gran`, she never runs in 15 of the 96 matches.
3. **Carried washing can be soaked before the rain on screen reaches it.** In 120 films, that happened
   to 83 of the 698 items that got wet in someone's arms, by up to 0.6 s of the match clock. With
   `--seed 31 --storms 1`, it's Sly Sid's first sock, at 22.6.
4. **A name with `and` in it is refused as if it were a typo.** `Gran: run when Tom and Jerry runs`
   gets "expected a trigger such as 'drops 2', but found 'tom'", even when Tom and Jerry is entered.
5. **The film's text can be too small to read.** A habit of 115 characters is drawn under 3 units high
   on the scoreboard, and under 5 in the league. With 40 neighbours in a window 1,440 pixels wide,
   the whole film is a strip 150 high, and its captions are under 5.
