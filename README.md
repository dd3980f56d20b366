# Spaced Review Lesson Sequencer

This command plans a term for a teacher. You list your topics and lessons in a text file, and it fits
each topic into the lessons, with short reviews at widening gaps. It can plan your tests too. As the
term goes on, you mark lessons as taught or canceled and run it again. It leaves what you've taught
alone, plans the rest, and tells you what moved and what no longer fits.

## Plan a term

Build the command once, from the top of this project, with `stet build -o tmp/sequencer`. Then save
this as `tmp/term.txt`. It asks for two reviews of each topic, one at least 2 days after the topic is
finished, and another at least 4 days after that.

```text
gaps 2, 4 days

topic Fractions | 45 min
topic Decimals | 30 min | after Fractions

lesson 2027-01-11 | 50 min
lesson 2027-01-13 | 50 min
lesson 2027-01-15 | 50 min
lesson 2027-01-20 | 50 min
```

Run `tmp/sequencer tmp/term.txt`, and it prints the plan.

```text
Mon 2027-01-11  (45 of 50 min)
   45 min  new       Fractions
Wed 2027-01-13  (35 of 50 min)
    5 min  review 1  Fractions (after 2 days)
   30 min  new       Decimals
Fri 2027-01-15  (5 of 50 min)
    5 min  review 1  Decimals (after 2 days)
Wed 2027-01-20  (10 of 50 min)
    5 min  review 2  Fractions (after 7 days)
    5 min  review 2  Decimals (after 5 days)

There was no earlier plan to compare with.

Everything fits.
```

**It also writes the plan into your file,** under each lesson, so reload the file if it's open in an
editor. With `--dry-run` it only prints.

## Plan again

Suppose that Monday went as planned and Wednesday was canceled. Add `| taught` and `| canceled` to
those lessons' lines, and leave the rest of the file as it is. The two lessons now look like this.

```text
lesson 2027-01-11 | 50 min | taught
  new Fractions | 45 min
lesson 2027-01-13 | 50 min | canceled
  review Fractions | 5 min
  new Decimals | 30 min
```

Run `tmp/sequencer tmp/term.txt` again.

```text
Mon 2027-01-11  (taught, 45 of 50 min)
   45 min  new       Fractions
Wed 2027-01-13  (canceled)
Fri 2027-01-15  (35 of 50 min)
    5 min  review 1  Fractions (after 4 days)
   30 min  new       Decimals
Wed 2027-01-20  (10 of 50 min)
    5 min  review 2  Fractions (after 5 days)
    5 min  review 1  Decimals (after 5 days)

What moved
  Fractions
    reviews   was  Wed 2027-01-13, Wed 2027-01-20
              now  Fri 2027-01-15, Wed 2027-01-20
  Decimals
    teaching  was  Wed 2027-01-13 (30 min)
              now  Fri 2027-01-15 (30 min)
    reviews   was  Fri 2027-01-15, Wed 2027-01-20
              now  Wed 2027-01-20

Doesn't fit
  Decimals, review 2: needs a gap of 6 days from Wed 2027-01-20 to keep widening, but no lesson is that late
```

Monday stays as it was, and Wednesday's work moves to Friday. One review no longer has a lesson, so
it's named with the reason. That's the whole job, and [examples/term.txt](examples/term.txt) is a
longer term to try. The rest of this page gives the finer rules, and then says
[what's proved, checked and tested](#whats-proved-checked-and-tested). [NOTES.md](NOTES.md) has the
rarer cases.

## The finer rules

### Settings and names

Each setting has a line of its own, and a line that starts with `#` is a comment.

| Setting | Default | Meaning |
|-|-|-|
| `gaps` | 2, 7, 14 days | A topic gets one review for each gap. The first counts from the day it's finished, and each other from the review before. |
| `leeway` | none | A review that would be left out may come this many days sooner than its gap. |
| `review-length` | 5 min | Each review takes this long. |
| `shortest-part` | 10 min | A topic may run on into later lessons, but only its last part may be shorter than this. |

A topic may have several prerequisites, each with its own `| after`.

The names of topics and tests match whatever their case and spacing. So that Turkish names do too, I,
i, İ and ı count as one letter. The limit is that Sınır and Sinir are then one name, so a file that has
both as topics is refused, even an old one, until you rename one of them.

### How it plans

- Topics go in the order you list them, with prerequisites pulled ahead where needed. A half-taught
  topic is finished first.
- Tests get their time first, then reviews, and new material fills the rest.
- A review slides to the first lesson with room where it harms no test, however late that is. Later
  gaps grow if they must, so that each is wider than the last.
- A topic that can't be finished in the term is left out whole, with the topics that need it, and
  later topics may use its time. The time "left for it" is what the tests, the topics ahead of it and
  their reviews leave free, from the lesson in which the last of those topics ends. The reason names
  that topic, if there is one, so moving yours ahead of it may help.

### Recording what happened

The command never reads the clock, so only your marks say what's past. It refuses a file in which an
unmarked lesson comes before a taught one.

**Mark a lesson on its own line, and not on a copy.** A repeated `lesson` line is a second lesson on
that date, shown with `#2`. So a canceled copy cancels nothing, and a taught lesson that's pasted
twice counts twice.

The lines under a taught lesson are your record, and the command never changes them. If the lesson
went differently, correct them, and whatever you didn't get to is planned again. If a topic went
faster than expected, lower the minutes on its `topic` line too. The lines under other lessons are
replaced on every run.

A taught review doesn't count if its topic wasn't finished, or if it's on the same date as that
topic's last teaching or counted review. It's shown as "too early to count" and gets a note. Any other
counts, and the next is spaced from it, but it gets a note if it came sooner than a planned one could.

"What moved" lists the tests and topics that moved, and then any that you've removed. If there are
none, it lists the lessons whose work changed in order or minutes. So "Nothing moved." means that
every lesson has the same plan as the file had for it.

### Comments in lessons

You can write indented comments among a lesson's lines. They keep their places if its plan comes out
the same, in order and minutes too, and otherwise they go below the new lines.

**If you comment out a lesson's line, comment out or delete the lines under it too.** Otherwise the
file is refused, so that they can't count toward the lesson above. A comment counts as a commented-out
lesson if it has `lesson`, a date and `|` in a row anywhere in it, whatever the case or spacing, as
`# snow: lesson 2027-01-12 | 20 min` does. It also counts if it has nothing but `lesson`, a date and
`#` signs, up to its end or its first `|`.

That's the limit of the rule. Any other indented comment, such as `# lesson 2027-01-14 needs rulers`,
is only a comment, and the lines after it belong to the lesson above. So put your remark before
`lesson` and leave the rest whole, since `# lesson 2027-01-12 (snow) | 20 min` isn't recognized.

### Tests

A test covers the topics it names, all topics, or none. It can't share a name with a topic or another
test.

    test Unit 1 | 2027-01-15 | 30 min | covers Fractions | covers Decimals
    test Final | 2027-03-26 | 45 min | all topics
    test Baseline | 2027-01-11 | 15 min

Tests take their lessons in order of date, and then as listed. Each goes whole into the first unmarked
lesson on or after its date that has room, ahead of that lesson's other work, and is saved as
`sit Unit 1 | 30 min`. Under a taught lesson, that line means that the test is done, so delete it if
the test didn't happen.

A covered topic is *short* by its minutes that are still untaught when a planned test begins. Reviews
give way to prevent that. A review passes over a lesson if taking it would make a topic shorter for a
test, or would push out of the term an unfinished covered topic or one ahead of it.

When that isn't enough, the test keeps its lesson and the topic is taught in its turn, so you may want
to list that topic earlier or move the test. "Doesn't fit" names each short topic, each test that has
no lesson, and each test that's planned more than 7 days after its date.

### Leeway

A line such as `leeway 3 days` lets a review come a little early rather than not at all. The term is
first planned without it, and all of that stays where it is. Then each topic that has a review left
out gets a turn, in the order of "Doesn't fit". Its first missing review goes at the end of the latest
lesson with room that's at most that many days too soon, though its gap still has to be wider than the
one before. The topic's later reviews stay left out.

### Saving and exit codes

The file is saved before the report is printed, so if the output is lost, so is the summary of what
moved. Saving replaces the file, so a hard link to it keeps the old contents. A read-only file is
refused, unless you run the command as root.

The exit code is 0 for a plan, even if something doesn't fit, 1 for a mistake in the file, 2 for a
wrong option or a file that can't be read or saved, and 3 if the output was lost.

## What's proved, checked and tested

A rule that's **proved** holds for every term that the command accepts. The proofs begin with the term
as it was read and end with the plan in memory. Reading the file, writing it and wording the report
aren't proved, apart from the few rules under the last two headings. The proofs are about runs that
finish, and they rely on the claims of Stet's own libraries. Most of the rules are stated in
src/rules.stet and src/exam_rules.stet.

A rule that's **checked on every run** is checked by src/audit.stet, which reads the new file back
before it's saved. If a check ever fails, the command stops and the file stays as it was.

A rule that's **only tested** was tried on examples or on generated terms. Many of those are played to
their last lesson and compared with a slow model of the planner, in src/slow_model.tests.

### Lessons
- **Proved, and checked on every run:** Taught lessons are as they were, a canceled lesson has nothing,
  and no other lesson has more than its time.
- **Only tested:** A lesson that's taught as planned moves nothing, even if it held a test or an early
  review.

### Topics
- **Proved, and checked on every run:** No part of a topic is planned until its prerequisites have had
  all their minutes. Every topic is there in full with all its reviews, or what's missing is named.
  None is planned for longer than it takes, and one that doesn't fit has no part planned.
- **Proved:** A topic is left out only if it can't be split, within `shortest-part`, over the time left
  for it, or if it builds on a topic that can't. Its reason gives the true minutes that it needs, or
  names that topic. The minutes "left for it", and the topic that they come after, are right when it
  has its turn.
- **Only tested:** That number and that name reach the finished plan unchanged. Topics go in the order
  given above, pass over free time only to avoid a short part, and aren't left out if filling each
  lesson would have fitted them. The time left for a topic depends on those choices, and another
  arrangement of the term may fit more, as NOTES.md shows.

### Reviews
- **Proved, and checked on every run:** A planned review follows a finished topic. It comes at least
  your gap, less any leeway, after that topic's last teaching or review, and its gap is wider than the
  one before. A review on the same date as that teaching or review doesn't count in these rules.
- **Proved:** A review is left out only if the one before it is, if no lesson that's late enough has
  room in the finished plan, or for the sake of a test. "Late enough" counts from wherever the topic's
  last teaching or review was put. Its reason has the right number, date and gap. A test is blamed
  only if some lesson is late enough and some test covers an unfinished topic.
- **Only tested:** Reviews get their time before new material, slide no further than they must, and
  give way only when they would really harm a test. Recording a review on the day of its topic's last
  teaching or review changes nothing that's planned.

### Leeway
- **Proved:** Leeway only adds reviews, at the ends of lessons. A topic's first missing review stays
  left out only if every lesson with room is sooner than the leeway allows, or too soon for its gap to
  widen.
- **Only tested:** Early reviews take the latest lessons in turn, and no other line of "Doesn't fit"
  changes.

### Tests
- **Proved, and checked on every run:** Every test is done, planned once and whole and no earlier than
  its date, or has no lesson. The plan has the true minutes that each covered topic is short.
- **Proved:** A test comes ahead of its lesson's reviews and teaching. It takes the first lesson on or
  after its date in which the tests ahead of it leave room, and has no lesson only if there's none.
- **Checked on every run:** No covered topic is shorter for a test, or left out of the term, unless it
  would be so with no reviews planned.
- **Only tested:** Tests take their turns in order of date, and then as listed.

### The report
- **Proved:** The summary is "Nothing moved." only if every lesson has the work that was read for it,
  in the same order and for the same minutes. The last section is never "Everything fits." if a test
  is planned more than 7 days after its date.
- **Only tested:** The rest of the report is true of the saved file. That covers the lessons, the notes
  on taught ones, what moved and each line of "Doesn't fit", and that "Nothing moved." is printed
  whenever it's so.

### Your file
- **Proved:** The lessons are read into date order. A dry run writes no file.
- **Checked on every run:** Every byte that you wrote is unchanged, apart from the plan's own lines and
  the ending of an unfinished last line.
- **Only tested:** The rest of the file is read correctly, including names, commented-out lessons and
  line endings. Comments keep their places, `--dry-run` asks for a dry run, and no file crashes the
  command. Hard links, read-only files and lost output are handled as described above. In simulation,
  a crash while saving leaves the old file or the new one, and two runs at once act as if one came
  after the other.
