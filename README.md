# Spaced Review Lesson Sequencer

A command that fits topics and increasingly spaced reviews into a term's lessons, then replans
around cancellations while leaving taught lessons untouched.

    stet build -o tmp/sequencer
    cp examples/term.txt tmp/term.txt
    tmp/sequencer tmp/term.txt

It prints the plan lesson by lesson, what moved since the last run, and what doesn't fit and why.
**It also writes the plan into your file,** under each lesson, so reload the file if it's open in an
editor. With `--dry-run` it only prints.

## The file

    # A line that starts with # is a comment.
    gaps 2, 7, 14 days
    review-length 5 min

    topic Fractions | 45 min
    topic Place value | 30 min
    topic Decimals | 60 min | after Fractions | after Place value

    lesson 2027-01-11 | 50 min
    lesson 2027-01-13 | 50 min
    lesson 2027-01-15 | 35 min

| Setting | Default | Meaning |
|-|-|-|
| `gaps` | 2, 7, 14 days | One review for each gap. The first counts from the day the topic is finished, and each other from the review before. |
| `review-length` | 5 min | How long each review takes. |
| `shortest-part` | 10 min | A topic runs on from one lesson to the next, but not in parts shorter than this. Only its last part may be, if no better split is at hand. |

## As the term goes on

Add `| taught` or `| canceled` to a lesson's line, and run the command again.

    lesson 2027-01-11 | 50 min | taught
      new Fractions | 45 min
    lesson 2027-01-13 | 50 min | canceled

The lines under a taught lesson are your record, and the command never changes them. If the lesson
went differently, correct them: delete what you didn't get to, add what you did, or lower the
minutes, and the rest of that topic is planned again. If a topic went faster than expected, lower
the minutes on its `topic` line too. The lines under other lessons are replaced on every run.

## How it plans

- Topics go in the order you list them, with prerequisites pulled ahead where needed. A half-taught
  topic is finished first.
- Reviews get their time first, and new material fills the rest.
- A review never comes early. It slides to the first lesson with room, however late that is, and
  later gaps grow if they must so that each is wider than the last.
- A topic that can't be finished in the term is left out whole, with the topics that need it. Later
  topics may use its time.

The exit code is 0 for a plan, even if something doesn't fit, 1 for a mistake in the file, 2 for a
wrong option or a file that can't be read or saved, and 3 if the output was lost.

## What's proved, checked and tested

**Proved,** for every input:
- The planner leaves taught lessons as they were, puts nothing in a canceled lesson, and gives no
  other lesson more than its time.
- Given a topic's last visit, each review is at least the chosen gap after the visit before, each
  gap is wider than the last, and a review is left out only if no lesson far enough on still has room.
  Finding that last visit is checked as below.
- When a topic is split, its parts add up to the minutes to be split.
- A dry run writes no file.

**Checked on every run,** by reading the new file back before it's saved: taught lessons are
unchanged, no planned lesson is overfull, no topic is planned before its prerequisites, reviews are
spaced from the real teaching day at widening gaps, and every topic and review is either planned or
named as left out. If that ever fails, the command stops and the file stays as it was.

**Only tested:** reading the file, keeping your comments and layout, the printed plan, summary and
reasons, that things go in the earliest lesson they can, that a lesson taught as planned moves
nothing, and that a crash while saving leaves the old file or the new one.
