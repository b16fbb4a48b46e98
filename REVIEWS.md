# Reviews

## 2027-01-07, at d0090c0
No bugs found.

Tried, on the built program:
- 60 seasons of random entries, with every match watched. The rota, the league, the highlight, the
  form, its totals, and `best` and `worst` all agreed with a recount from the printed matches.
- 240 films of random entries, through test/replay.py. It passed 236. In the other four, the captions
  are as NOTES.md says, and the script's are wrong: it looks for copied names in the whole rule, and
  not in the `or` part that fired. Three more films were looked at in Chromium.
- Odd names, entered, copied and followed: markup, emoji, right-to-left and invisible characters,
  5,000 letters, and words such as "runs" and "drops 2". Broken habits, one of 3,000 parts, and the
  ends of each number's range.
- Saving to links, a pipe, a folder and standard output, and from two runs at once.
- 20 seasons without `NAME runs`, which print and film byte for byte as they did before the ticket.
- 3,000 storms, in which no careful runner met the pool, and those who left in the first two seconds
  always beat the rain. 100 neighbours took a minute.

For the owner to decide. README.md or NOTES.md gives each of the first four:
1. **The inquiry can blame someone whom a copier didn't need.** `Gran: run when Bald Derek runs` and
   `Gran: run when Bald Derek runs and runners 1` play the same matches, since Derek is the one
   runner. But the second also follows everyone else in sight, and 35 of the 96 verdicts differ. With
   `--watch 81`, the first says that Bald Derek started it, and the second that The Major did.
2. **A copier misses a neighbour who's behind a sheet.** The ticket says that the trigger holds while
   the neighbour is running, and the spec that people act only on what they see. With
   `-e "Gran: run when Bald Derek runs" --follow Gran`, she never runs in 15 of the 96 matches.
3. **Carried washing can be soaked before the rain on screen reaches it.** In 120 films, that happened
   to 83 of the 698 items that got wet in someone's arms, by up to 0.6 s of the match clock. With
   `--seed 31 --storms 1`, it's Sly Sid's first sock, at 22.6.
4. **A name with `and` in it is refused as if it were a typo.** `Gran: run when Tom and Jerry runs`
   gets "expected a trigger such as 'drops 2', but found 'tom'", even when Tom and Jerry is entered.
5. **The film's text can be too small to read.** A habit of 115 characters is drawn under 3 units high
   on the scoreboard, and under 5 in the league. With 40 neighbours in a window 1,440 pixels wide,
   the whole film is a strip 150 high, and its captions are under 5.

## 2027-01-07, at 0c631e0
One small bug, in the captions. No wrong score was found.

**A caption can announce a leader who has already lost the lead.**
- Input: `--seed 131`, from 30.2 to 33.3 s into the film, which is 20.7 to 22.9 on the match clock.
- Right answer: nobody is said to be in front who isn't when it's said. SPEC.md has the replay match
  the scored result, and NOTES.md's rule 4 has the film show what was scored. Bald Derek leads for
  the whole of that time.
- What it did: Peg says "And now Sly Sid is in front! Bald Derek has been hung out to dry." The
  scoreboard above it has the crown on Derek, who leads by 2150 to 2146 as the caption appears, and
  by 963 to 0 as it goes. Sid last led at 20.1. Seen in Chromium.
- How often: in the highlights of seeds 1 to 300, 8 of the 411 captions about the lead name someone
  who isn't ahead when they appear. Three stay wrong until they go: seeds 131, 148 (at 32.4 s) and
  191 (at 30.5 s).

Tried, on the built program, where the last review didn't look:
- 10 films stepped through in Chromium, some on a later loop. Each item was scored from what the
  browser showed, and agreed with the scoreboard at every moment and with what was printed. No text
  overran its room, with wide, Japanese and Hebrew names among them.
- The captions about the lead, getting home and losing the lot, against the picture, in 300 films.
- 60 seasons each of: twins, who score alike garden by garden; more neighbours, who change no points
  of someone who watches nobody; reordered rules, which score the same; and more storms, which leave
  the earlier matches alone. No storm was repeated among 1,700 from 85 seeds, the extremes included.
- Noncharacters, bytes that aren't UTF-8 and other alphabets' capitals in names. Repeated, joined and
  empty options. A closed standard output, and a save cut short, which leaves the old film whole.
- 8,000 storms with `--follow`, which took 15 s and 51 MB, and grew in proportion.
- Not on the program, but on a Python copy of its steps: a careful runner's way between the door and
  every peg, and the way home after a fall, for every place that the pool can be. Nobody gets stuck.

For the owner to decide:
1. **The inquiry blames a pigeon that's out of shot.** With `--seed 41`, at 36.5 s, Les says "Watch
   this, Peg. Bald Derek mistook a pigeon's offering for rain", and the camera has closed in below
   the bird. It was so in all six such inquiries among the 300. A blamed cloud is kept in shot.
2. **A pigeon can be reported as "a drop".** NOTES.md counts it as one, but the pundits name it only
   if it lands in the very moment of the run. With `-e "Gran: run when drops 1 and seconds 12"
   --follow Gran --watch 4`, she "felt a drop, and ran at 12.0", and only the pigeon's has fallen.
3. **Names are matched wrongly in two corners.** Turkish capitals make a new name, so `İpek` and
   `ipek` can both be entered, though NOTES.md says that case doesn't count. The flags of England and
   Scotland count as the same, so `--follow` with one finds the neighbour who has the other.
