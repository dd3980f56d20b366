# Reviews

Nothing below is still open. The first review's points 1 and 3 are fixed, as are the second's bug and
its points 2 and 3. The owner has settled the rest as the program behaves.

## 2027-01-06, of commit 5e91378

**No bug found.**

### What I tried
- About 25,000 crowded random terms, most with tests or leeway, played to their end through the built
  program (239,000 runs), with cancellations and lessons that went differently. None crashed or
  failed the check before saving, and no lesson that was taught as planned moved anything.
- 4,780 terms with and without leeway, against my own reading of the ticket. All 1,268 early reviews
  were where I expected in the saved file, and nothing else in its plan changed.
- Odd text: an empty file, a byte order mark, a last line that's cut short or ends in CR, a lesson
  pasted twice, a mistyped year, and names such as `C#`, `#1`, `after all`, `all topics` and emoji.
- Files: a symbolic link, a hard link, a read-only file, a folder, a pipe, the report fed back in, and
  output to a full disk.
- Size, with topics just longer than a lesson and tests that cover all of them: 200 topics and 40
  tests took 0.2 s, 1,000 and 40 took 4 s, and 2,000 and 200 took 36 s. No real term is that large.

### For the owner to decide
I saw each of these. README.md and NOTES.md allow them, but they could hurt a teacher. Worst first:

1. **A lesson that's commented out with an indent and a remark hands its plan to the lesson above.**
   Here 20 min of B count as taught, with no note and "Nothing moved". Without `snow:`, or with the
   `#` at the margin, the file is refused. Should this one be too?

       lesson 2027-01-11 | 50 | taught
         new A | 30
         # snow: lesson 2027-01-12 | 20
         new B | 20

2. **Correcting a lesson's lines but forgetting `| taught` loses the correction.** `new A | 30` goes
   back to 50 min, and only "What moved" shows it.
3. **Comments among a planned lesson's lines all move below them,** even when "Nothing moved". So
   `# the one above is hard`, written under `new A`, ends up under `new B`. Neither page says so.
4. **A half-taught topic stops altogether if its rest doesn't fit.** With 70 min to go and one lesson
   of 50 left, the topic is named and that lesson stays empty.
5. **Editing a lesson's date isn't listed as a move.** A review can go from 2 days after its topic
   to 9, with "Nothing moved".
6. **Leeway can leave a review out beside an empty lesson, and the reason doesn't say why.** With
   `gaps 2, 7`, `leeway 3` and lessons on days 0, 5 and 10, review 2 "needs a gap of 7 days". Its 5
   days are within the leeway, but no wider than the gap before, and the line doesn't mention that.

These also behave as described, and the owner's tickets have already settled them:
- A review can cost a later topic or a later review, and avoiding a short last part can cost a review.
- A topic doesn't go ahead of an earlier one to use an empty lesson.
- A review can give way for a covered topic that can't fit anyway.
- The minutes "left for" a topic include any that an early review then takes.
- Lost output loses the summary, and saving replaces a file that's hard-linked or, as root, read-only.

## 2027-01-06, a second review, of commit f64a9b9

**One small bug found,** in matching names. I found none in planning or saving.

### The bug
**Turkish names with a dotless ı don't match in another case.**

    topic Işık | 5
    topic B | 5 | after IŞIK

- **Right answer:** B comes after Işık. `IŞIK` is that word in capitals, and NOTES.md says that names
  "match whatever their case".
- **What it did:** it exited with 1 and `there's no topic "IŞIK"`, and refused `after ışık` likewise.
  It also accepts `topic Işık | 20` beside `topic IŞIK | 20` and plans both, where it should refuse
  the second.

### What I tried
- 11,509 random terms (173,000 runs) against my own model of the whole report and the saved file. It
  judges harm to a test by refilling the lessons, and borrows the code's way of choosing a split.
  Between runs I added, removed, reordered and resized topics, changed prerequisites, settings, tests
  and lessons' lengths, and recorded lessons that ignored the plan. Nothing differed, including the
  notes, "What moved" and the 23,000 runs in which a review was left out for a test.
- Files during a run: replaced, rewritten, appended to, deleted, and a link pointed elsewhere. Also
  six runs at once, a killed run and a save stopped by a size limit. No edit was lost.
- A saved file cut short at every byte, and 30,000 files with stray control characters, Unicode spaces
  and line breaks. None crashed. Odd file names, misspelled options, and the years 0000 and 9999.
- Other shapes of large term: a chain of 50,000 topics, 500 that each need all before them, 499 gaps,
  and 1,000 lessons on one day each took under 1 s. 3,000 short topics with 38 tests took 7 s.

### For the owner to decide
I saw each of these, and the first review doesn't list them. Worst first:

1. **A lesson's line that's repeated is a second lesson, with no note.** Paste a taught lesson with
   `new A | 50` twice, and a 100 min topic counts as finished. Add `lesson 2027-01-12 | 50 | canceled`
   at the end instead of marking that lesson's own line, and it keeps its plan, with "Nothing moved".
   Only a `#2` in the heading shows it.
2. **A test can land far from its date, with "Everything fits".** A 45 min mock for 13 January passed
   over two 35 min lessons to 26 March, ten weeks after the 30 min final. A final whose year was
   mistyped as 2026 took the term's first lesson. It covered no topic, so nothing was short.
3. **"Nothing moved" leaves out changes inside a lesson.** It's printed when two topics in one lesson
   swap places, and when a new `review-length` changes every review from 5 min to 10.
4. **Raising a finished topic's minutes undoes its reviews.** Going from 30 to 35 makes two taught
   reviews "too early to count", and they start again. Each gets a note.

Too small to need a decision: a right-to-left mark in a name is printed as `�`, a `chmod` during a
run is undone, and a last lesson ending in a lone CR turns the plan's lines to CRLF on the second run.
