# Reviews

## 2027-01-06, of commit 5e91378

**No bug found.**

### What I tried
- About 25,000 crowded random terms, most with tests or leeway, played to their end through the built
  program (239,000 runs), with cancellations and lessons that went differently. None crashed or
  failed the check before saving, and no lesson that was taught as planned moved anything.
- 4,780 terms with and without leeway, against my own reading of the ticket. All 1,268 early reviews
  were where I expected in the saved file, and nothing else in its plan changed.
- Odd text: an empty file, a byte order mark, a last line that's cut short or ends in CR, a lesson
  pasted twice, a mistyped year, and names such as `C#`, `#1`, `after all`, `all topics` and emoji.
- Files: a symbolic link, a hard link, a read-only file, a folder, a pipe, the report fed back in, and
  output to a full disk.
- Size, with topics just longer than a lesson and tests that cover all of them: 200 topics and 40
  tests took 0.2 s, 1,000 and 40 took 4 s, and 2,000 and 200 took 36 s. No real term is that large.

### For the owner to decide
I saw each of these. README.md and NOTES.md allow them, but they could hurt a teacher. Worst first:

1. **A lesson that's commented out with an indent and a remark hands its plan to the lesson above.**
   Here 20 min of B count as taught, with no note and "Nothing moved". Without `snow:`, or with the
   `#` at the margin, the file is refused. Should this one be too?

       lesson 2027-01-11 | 50 | taught
         new A | 30
         # snow: lesson 2027-01-12 | 20
         new B | 20

2. **Correcting a lesson's lines but forgetting `| taught` loses the correction.** `new A | 30` goes
   back to 50 min, and only "What moved" shows it.
3. **Comments among a planned lesson's lines all move below them,** even when "Nothing moved". So
   `# the one above is hard`, written under `new A`, ends up under `new B`. Neither page says so.
4. **A half-taught topic stops altogether if its rest doesn't fit.** With 70 min to go and one lesson
   of 50 left, the topic is named and that lesson stays empty.
5. **Editing a lesson's date isn't listed as a move.** A review can go from 2 days after its topic
   to 9, with "Nothing moved".
6. **Leeway can leave a review out beside an empty lesson, and the reason doesn't say why.** With
   `gaps 2, 7`, `leeway 3` and lessons on days 0, 5 and 10, review 2 "needs a gap of 7 days". Its 5
   days are within the leeway, but no wider than the gap before, and the line doesn't mention that.

These also behave as described, and the owner's tickets have already settled them:
- A review can cost a later topic or a later review, and avoiding a short last part can cost a review.
- A topic doesn't go ahead of an earlier one to use an empty lesson.
- A review can give way for a covered topic that can't fit anyway.
- The minutes "left for" a topic include any that an early review then takes.
- Lost output loses the summary, and saving replaces a file that's hard-linked or, as root, read-only.
