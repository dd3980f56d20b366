# Spaced Review Lesson Sequencer

A command that fits topics and increasingly spaced reviews into a term's lessons, then replans
around cancellations while leaving taught lessons untouched. It also plans your tests, and has their
topics taught in time.

    stet build -o tmp/sequencer
    cp examples/term.txt tmp/term.txt
    tmp/sequencer tmp/term.txt

It prints the plan lesson by lesson, what moved since the last run, and what doesn't fit and why.
**It also writes the plan into your file,** under each lesson, so reload the file if it's open in an
editor. With `--dry-run` it only prints.

The file is saved before the report is printed, so if the output is lost, so is the summary of what
moved. Saving replaces the file, even if it has a hard link, whose other name keeps the old contents.
It's replaced even if it's read-only, when you run the command as root. Other users are refused a
file that they may not write.

## The file

    # A line that starts with # is a comment.
    gaps 2, 7, 14 days
    review-length 5 min

    topic Fractions | 45 min
    topic Place value | 30 min
    topic Decimals | 60 min | after Fractions | after Place value

    lesson 2027-01-11 | 50 min
    lesson 2027-01-13 | 50 min
    lesson 2027-01-15 | 35 min

| Setting | Default | Meaning |
|-|-|-|
| `gaps` | 2, 7, 14 days | One review for each gap. The first counts from the day the topic is finished, and each other from the review before. The line may end in `days` or `day`. |
| `leeway` | none | How much sooner than its gap a review may come, if it would otherwise be left out. It's one number, written as a gap is. See [Leeway](#leeway). |
| `review-length` | 5 min | How long each review takes. |
| `shortest-part` | 10 min | A topic runs on from one lesson to the next, but not in parts shorter than this. Only its last part may be, if no better split is at hand, and neither it nor a later topic is ever left out just to avoid that. |

The names of topics and tests match whatever their case and spacing. So that Turkish names do too, I,
i, İ and ı count as one letter. The limit is that Sınır and Sinir are then one name, so a file that has
both as topics is refused, even an old one, until you rename one of them.

## As the term goes on

Add `| taught` or `| canceled` to a lesson's line, and run the command again.

    lesson 2027-01-11 | 50 min | taught
      new Fractions | 45 min
    lesson 2027-01-13 | 50 min | canceled

**Mark a lesson on its own line, and not on a copy.** A repeated `lesson` line is a second lesson on
that date, shown with `#2`. So a canceled copy cancels nothing, and a taught lesson that's pasted
twice counts twice.

The lines under a taught lesson are your record, and the command never changes them. If the lesson
went differently, correct them: delete what you didn't get to, add what you did, or lower the
minutes, and the rest of that topic is planned again. If a topic went faster than expected, lower
the minutes on its `topic` line too. The lines under other lessons are replaced on every run.

You can write indented comments among those lines. When a lesson's plan comes out the same, in order
and minutes too, each comment keeps its place, whatever happens in other lessons. A name's case or
spacing is no change. When its plan changes, its comments go below the new lines.

"What moved" lists the topics and tests that moved. If there are none, but some lessons' lines changed
in order or minutes, a test's minutes included, it lists those lessons instead. So "Nothing moved."
means that every lesson has the same plan as the file had for it.

    What moved
      Mon 2027-01-11: order or minutes changed

If you comment out a lesson's line, comment out or delete the lines under it too. Otherwise the file
is refused, so that they can't count toward the lesson above. A comment counts as a commented-out
lesson if it has `lesson`, a date and `|` in a row anywhere in it, whatever the case or spacing, as
`# snow: lesson 2027-01-12 | 20 min` does, or if it has nothing but `lesson` and a date.

That's the limit of the rule. Any other indented comment, such as `# lesson 2027-01-14 needs rulers`,
is only a comment, and the lines after it belong to the lesson above. So put your remark before
`lesson` and leave the rest whole, since `# lesson 2027-01-12 (snow) | 20 min` isn't recognized.

A review that you taught doesn't count if its topic wasn't finished, or if it's on the same date as
that topic's last teaching or last counted review, even in another lesson. It stays in your record
and uses its minutes, but it's shown as "too early to count" and gets a note, and the topic's reviews
are numbered and planned without it.

A review on a later date counts however soon it came, and the next is spaced from it. It gets a note
if it came sooner than a planned one could have, which is your gap for it less any leeway, or one day
more than the gap before, whichever is larger. An extra review, beyond your last gap, is never too
soon.

## Leeway

    leeway 3 days

This lets a review come a little early rather than not at all. The term is first planned without
it, and all of that stays where it is. Then each topic that has a review left out, whatever the
reason, gets a turn, in the order of "Doesn't fit". Its first missing review may come up to that many
days sooner than your gap for it, though its gap still has to be wider than the one before. It goes
at the end of the latest lesson that's late enough and still has room, and is printed, saved and
summarized like any other review.

The topic's later reviews stay left out, and their reason counts from this one. Every other line of
"Doesn't fit" stays as it is, including that of a review for which the leeway finds no lesson. So a
reason always gives the full gap, and the minutes that are "left for" a topic are counted before any
early review takes some.

## Tests

    test Unit 1 | 2027-01-15 | 30 min | covers Fractions | covers Decimals
    test Final | 2027-03-26 | 45 min | all topics
    test Baseline | 2027-01-11 | 15 min

A test covers the topics it names, all topics, or none. It can't share a name with a topic or another
test.

**Its lesson.** Tests get their time before anything else, in order of date and then as listed. Each
goes whole into the first lesson on or after its date that isn't taught or canceled and has room, and
comes ahead of that lesson's reviews and teaching. A test is never a review, and never changes the
order of topics. It's saved under its lesson as `sit Unit 1 | 30 min`.

Under a taught lesson, that line is your record, and the test is done, whatever the date or minutes.
Each covered topic that wasn't finished by that line gets a note. If the test didn't happen, delete
the line, and it's planned again.

**Reviews give way.** A covered topic is short by its minutes that are still untaught when a planned
test begins. A review passes over a lesson if taking it would do either of these:

- Make any topic shorter for a planned test.
- Push out of the term an unfinished covered topic, or one ahead of it, even if its test is done or
  has no lesson.

That's judged by filling the lessons with the remaining topics and no more reviews, with and without
this one. The review takes the first lesson where it does no harm, and its gaps still widen. If it
passed over a lesson and found none, its reason ends "but a test's topics need the time". Avoiding a
short last part never makes a topic shorter for a test either.

**When that isn't enough,** the test keeps its lesson and the topic is taught in its turn, so you may
want to list that topic earlier or move the test. "Doesn't fit" then begins with lines like these:

    Unit 1: Fractions is 20 min short on Fri 2027-01-15
    Mock: needs 90 min, but no lesson on or after Sat 2027-01-16 has room

**A test that's planned more than 7 days after its date** keeps its lesson, but is named there too, in
its turn among the tests and ahead of its own short topics. One that's done never is.

    Mock: is set for Wed 2027-01-13, but comes 72 days later, on Fri 2027-03-26

"What moved" lists tests first. One that you've removed comes at the end, with any removed topics.

## How it plans

- Topics go in the order you list them, with prerequisites pulled ahead where needed. A half-taught
  topic is finished first.
- Tests get their time first, then reviews, and new material fills the rest.
- A review slides to the first lesson with room where it harms no test, however late that is, and
  later gaps grow if they must so that each is wider than the last. It comes early only if there's no
  such lesson and you've set a leeway.
- A topic that can't be finished in the term is left out whole, with the topics that need it. Later
  topics may use its time. The time that's "left for it" is what the tests, the topics ahead of it
  and their reviews leave free, from the lesson in which the last of those topics ends. The reason
  names that topic, as in "0 min left for it after Fractions", so moving yours ahead of it may help.
  It names none if no topic ahead has teaching planned.

The exit code is 0 for a plan, even if something doesn't fit, 1 for a mistake in the file, 2 for a
wrong option or a file that can't be read or saved, and 3 if the output was lost.

## What's proved, checked and tested

**Proved** of the planner's finished plan, for every term that the reader accepts (see
`is_sound` in src/rules.stet, src/exam_rules.stet, and the claims on `add_topic` in src/booking.stet
and `make_plan` in src/planner.stet):
- Taught lessons are as they were, a canceled lesson has nothing, and no other lesson has more than
  its time.
- No part of a topic is planned until its prerequisites have had all their minutes, even within one
  lesson.
- A planned review follows a finished topic. It's at least the chosen gap, less any leeway, after
  that topic's last teaching or review, whether that was really taught or is planned, and its gap is
  wider than the one before.
- A review on the same date as its topic's last teaching or review doesn't count in any of these
  rules.
- Every topic is either there in full with all its reviews, or is named as left out. None is planned
  for longer than it takes, and one that doesn't fit has no part planned.
- A review is left out only if no lesson that's late enough has room for it, if the one before it is
  left out, or for the sake of a test. Its reason has the right review number, date and gap. A test is
  blamed only if some lesson is late enough and some test covers an unfinished topic. That the review
  would really have harmed a test is only tested.
- Leeway only adds reviews, at the ends of lessons. All that would be planned without it stays where
  it is.
- With leeway, a topic's first missing review stays left out only if every lesson with room is too
  soon: sooner than the leeway allows, or too soon for its gap to widen. Which topic gets which lesson
  is only tested.
- A topic is left out only if it can't be split, within `shortest-part`, over the time left for it,
  or if it builds on a topic that can't. Its reason gives the true minutes that it needs, or names the
  topic that it builds on.
- A test that was sat is done, and isn't planned again. Any other is planned once and whole, ahead of
  its lesson's reviews and teaching. It takes the first lesson on or after its date in which the tests
  ahead of it leave room, and is named as having no lesson only if there's none.
- For each planned test, the plan has the true number of minutes that each covered topic is short.

**Also proved:**
- A dry run writes no file. That `--dry-run` asks for one is only tested.
- The report's last section is never "Everything fits." if a test is planned more than 7 days after
  its date. That each such test gets its own line, and what that says, is only tested.
- The summary is "Nothing moved." only if every lesson has the work that was read for it, in the same
  order and for the same minutes. That it's printed whenever that's so, that your comments then stay
  put, and what any other summary lists, are only tested.

**Where those proofs stop:**
- They begin with the term as it was read and end with the plan in memory. Of the reader, only the
  order of the lessons is proved, and not that of the tests. Writing the file and wording the report
  aren't proved, apart from the two phrases above.
- They're about runs that finish. That the planner never crashes is only tested.
- "The time left for it" depends on which topics went ahead and where they were put, and that's only
  tested. "Late enough" counts from where the review before was put. Another arrangement of the term
  may fit more, and NOTES.md has examples.
- In a reason such as "0 min left for it after Fractions", the number and the name are proved right
  when that topic has its turn. That they reach the finished plan unchanged is only tested.
- Whether a lesson has room for a review is judged in the finished plan. That reviews get their time
  before new material, and slide no further than they must, is only tested.
- They rely on the claims of Stet's own libraries, such as its topological sort.

**Checked on every run,** by reading the new file back before it's saved: every byte that you wrote
is unchanged apart from the plan's own lines and the ending of an unfinished last line, no planned
lesson is overfull, no topic is planned before its prerequisites, reviews are spaced from the real
teaching day at widening gaps and are early by no more than the leeway, and every topic and review
is either planned or named as left out.
Every test is done, planned whole and no earlier than its date, or named, and the minutes that its
topics are short are true. No covered topic is shorter for a test, or left out of the term, unless it
would be so with no reviews planned. If any of that ever fails, the command stops and the file stays
as it was.

**Only tested:**
- On generated terms, played from the first lesson to the last: that the printed reasons match a slow
  model's, that topics go in the order given above, that reviews go in the earliest lesson they can,
  that a topic passes over time that's left for it only to avoid a short part, that no topic is left
  out if filling each lesson would have fitted it, that a lesson taught as planned moves nothing, and
  that comments, blank lines, LF or CRLF and lessons out of date order make no difference to the plan.
- On those terms too: that the saved file holds the plan that's printed, that every taught review
  that doesn't count or came too soon gets its note, and that adding a review on the day of its
  topic's last teaching or review changes nothing that's planned.
- On those terms, half of which have tests: that a review gives way just when filling the lessons with
  and without it shows harm, that each test's notes and its lines in "Doesn't fit" are printed, and
  that a lesson that held a test moves nothing when it's taught as planned.
- On those terms, half of which have leeway, and on others that end too soon for their gaps: that
  early reviews take the latest lessons in turn, that no other line of "Doesn't fit" changes, that
  notes allow for the leeway, and that an early review moves nothing when it's taught as planned.
- On generated files: that neither a commented-out lesson, with any remark before it, nor an unusual
  line break is misread, and that comments keep their places in a lesson whose plan is the same.
- On generated names: that case, and which of I, i, İ and ı is used, make no difference wherever
  names are compared.
- On examples: reading the file, which split is preferred, the printed plan and summary, and saving
  a file that has a hard link or whose report is lost.
- By simulation: that a crash while saving leaves the old file or the new one, that two runs at once
  act as if one came after the other, and who may replace a read-only file.
