# Notes

## Open questions
None.

## Rules that must always hold
1. What I've already taught stays exactly where it was, and nothing else that I wrote in my file is
   lost or changed, apart from the plan for lessons not yet taught.
2. No topic is planned before its prerequisites have been taught in full.
3. No lesson is given more than its time allows, and a canceled lesson is given nothing.
4. A topic's reviews are spaced from the day I really taught it. None is planned more than my leeway
   sooner than my gap for it, and each gap is wider than the one before, however far a review had to
   slide.
5. Nothing vanishes: every topic and review is in the plan, or is named with the reason. What's
   named really can't fit in the time left for it, and the reason is true.
6. If a lesson goes as planned, marking it taught moves nothing, even when it held a test.
7. Recording a review on the same day as that topic's previous teaching or review never changes
   what's planned.
8. Every taught review that doesn't count, or that came too soon, is pointed out to me.
9. Reviews never cost me a test: no covered topic is shorter for it, or left out of the term, unless
   it would be so with no reviews planned.
10. Every test is done, planned whole and no earlier than its date, or named with the reason. I'm
    told of every topic that's short for one, and of every test that's planned more than 7 days after
    its date.
11. Leeway only adds reviews. Everything that would be planned without it stays where it is.
12. When I put `#` and any remark before a lesson's line, its work never counts toward another lesson.
13. When I'm told "Nothing moved.", every lesson holds the same work, in the same order and for the
    same minutes, and my comments are where I put them.

## Other rules
- Lessons may be listed in any order. Two on one date are taken in the file's order.
- Gaps and the leeway are in calendar days. They and minutes are whole numbers from 1 to 1,000,000,
  so `leeway 0` is refused. The leeway is one number, and either line may end in `days` or `day`.
- The names of topics and tests can't contain `|`.
- A removed topic or test is listed once, as its first line spells it, however its others do.
- Naming a prerequisite or a covered topic twice is the same as naming it once, and so is saying
  `all topics` twice.
- A lesson's `new`, `review` and `sit` lines end at a blank line, a comment at the margin or a lesson
  that's commented out. Any other indented comment may stand among them.
- A planned line is rewritten with the usual spacing, and with the name as its `topic` or `test` line
  has it, even when the lesson's plan is the same. A name's case or spacing is no change of plan.
- Lines end with LF or CRLF. Any other line break inside a line is refused, since a comment would
  hide what follows it.
- A taught lesson that names an unknown topic is refused, so a renamed topic isn't taught twice.
- If a taught lesson itself breaks a rule (it ran over, or took a topic before its prerequisite),
  rule 1 wins: the lesson stays and gets a note. Rules 2 to 4 bind only what is still to be taught.
- Raising a finished topic's minutes makes it unfinished, so its taught reviews no longer count.
- A taught review that doesn't count still uses its minutes, and the topic's reviews are numbered and
  planned without it. One beyond my last gap is never too soon.
- Teaching a topic again restarts its reviews. Those before it keep their numbers and any notes.
- Notes on taught lessons come in the order of the lessons and their lines. A review gets at most
  one, and if its topic wasn't finished, that's what the note says.
- A `sit` line under a taught lesson makes its test done, whatever the date or minutes. Each covered
  topic that wasn't finished by that line gets a note, in the topics' listed order, and a test that's
  recorded twice gets them for each line.
- "Doesn't fit" begins with the tests, in their order. A late one is named ahead of its own short
  topics, and one that's done is never named.
- A covered topic that's left out of the term is short by all that's left of it. Nothing is short for
  a test that's done or has no lesson.
- If a topic was taught before its prerequisite, the topics that build on it still wait for that
  prerequisite.
- Reviews of earlier topics win over new material, so a crowded term loses a topic before it loses
  a review, unless a test covers that topic or an unfinished one after it.
- A review's harm to a test is judged by filling the lessons with the remaining topics and no more
  reviews, with and without it. If it passed over a lesson and found none, its reason ends "but a
  test's topics need the time".
- An unfinished covered topic protects itself and the topics ahead of it even if its test is done or
  has no lesson, or it can't fit either way. So a review may give way and gain the test nothing.
- A topic never goes ahead of an earlier one just to fit, or for a test. With lessons of 9 and 50 min,
  a 50 min topic takes the second, and a 5 min topic listed after it is left out, though the first is
  empty.
- Each review takes the first lesson it can, even if that costs a later one. With the default gaps
  and lessons on days 0, 2, 7, 21 and 37, reviews go on days 2 and 21 and the third is left out,
  though 7, 21 and 37 would hold all three.
- When a review doesn't fit, that topic's later reviews are left out with it. When the rest of a
  half-taught topic doesn't fit, none of the rest is planned.
- A split looks only one lesson ahead to avoid a short last part, so 30 min in three lessons of 12
  become 12, 10 and 8. If holding time back would lose that topic or a later one, or make one shorter
  for a test, the lesson is filled instead, so 55 min in lessons of 50 and 8 become 50 and 5. If
  there's time for only some topics to hold back, the earlier ones do. Holding back may cost a review:
  with `gaps 1`, topics of 55 and 45 min and three daily lessons of 50, the second ends in the last
  lesson and has no review.
- A review may use the leeway whatever the reason that it was left out, and the reason for its topic's
  later reviews then counts from it. No other line of "Doesn't fit" changes, so a reason always gives
  the full gap, and the minutes "left for" a topic are counted before any early review takes some.
- The summary compares with the plan in the file, so a lesson whose date is edited takes its lines
  along, and that isn't listed as a move.
