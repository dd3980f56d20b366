# Notes

## Open questions
- When time is short, reviews of earlier topics win over new material, so a crowded term loses a
  topic before it loses a review. SPEC.md leaves this to the builder. Would teachers rather lose the
  review?
- If a taught lesson itself breaks a rule (it ran over, or took a topic before its prerequisite),
  rule 1 wins: the lesson stays and gets a note. Rules 2 to 4 bind only what is still to be taught.

## Rules that must always hold
1. What I've already taught stays exactly where it was.
2. No topic is planned before its prerequisites have been taught in full.
3. No lesson is given more than its time allows, and a canceled lesson is given nothing.
4. A topic's reviews are spaced from the day I really taught it, and each gap is wider than the one
   before, however far a review had to slide.
5. Nothing vanishes: every topic and review is in the plan, or is named with the reason.
6. If a lesson goes as planned, marking it taught moves nothing.
7. What I wrote in my file is never lost or changed, apart from the plan for lessons not yet taught.
