part of early_reviews

// All that `is_sound` says of what's left out.
spec fn names_all_misfits(table: Timetable, left_out: [LeftOut]) -> Bool {
  rules.accounts_for_all(table.term, table.lessons, left_out)
    and left_out.all_distinct(named => named.topic)
    and rules.blames_only_misfits(left_out)
    and has_true_reasons(table, left_out)
}

// The first of the `waiting` lines has had its turn, and has become `rest`.
proof fn one_line_changes(
  before: Timetable,
  after: Timetable,
  done: [LeftOut],
  waiting: [LeftOut],
  rest: LeftOut?,
) {
  require waiting.size > 0 and names_all_misfits(before, done + waiting)
  require every named in done { is_beyond_leeway(before.term, before.lessons, named) }
  require changes_only(waiting[0].topic, before, after)
  require rest == waiting[0] or waiting[0].reason is :review(_, _)
  require if rest is some(named) {
    named.topic == waiting[0].topic
      and is_true_reason(after.term, after.lessons, named)
      and (named == waiting[0] or named.reason is :review(_, :term_ends | :lessons_full))
  } else {
    is_complete(after.term, after.lessons, waiting[0].topic)
  }

  claim if rest is some(named) {
    names_all_misfits(after, done + [named] + waiting[1..])
  } else {
    names_all_misfits(after, done + waiting[1..])
  }

  claim every named in done { is_beyond_leeway(after.term, after.lessons, named) }

  reasons_stay_true(waiting[0].topic, before, after, done)
  reasons_stay_true(waiting[0].topic, before, after, waiting[1..])
}

proof fn lesson_teaches_the_same(before: Lesson, after: Lesson, at: Int, count: Int, id: Int) {
  require only_adds_reviews([before], [after]) and 0 <= count <= after.activities.size

  claim teaching_minutes(visits_in(after, at, count, id))
    == teaching_minutes(visits_in(before, at, min(count, before.activities.size), id))

  if count > 0 { lesson_teaches_the_same(before, after, at, count - 1, id) }
}

proof fn lessons_teach_the_same(before: [Lesson], after: [Lesson], count: Int, id: Int) {
  require only_adds_reviews(before, after) and 0 <= count <= before.size

  claim teaching_minutes(visits(after[..count], id))
    == teaching_minutes(visits(before[..count], id))

  if count > 0 {
    at = count - 1
    lessons_teach_the_same(before, after, at, id)
    lesson_teaches_the_same(before[at], after[at], at, after[at].activities.size, id)
  }
}

proof fn outcome_stays_true(
  term: Term,
  before: [Lesson],
  after: [Lesson],
  id: Int,
  outcome: Outcome,
) {
  require only_adds_reviews(before, after) and is_true_outcome(term, before, id, outcome)

  claim is_true_outcome(term, after, id, outcome)

  if outcome is :planned(at, _) {
    prove every topic in term.exams[id].covers {
      teaching_minutes(visits(after[..at], topic)) == teaching_minutes(visits(before[..at], topic))
    } by {
      lessons_teach_the_same(before, after, at, topic)
    }
  }
}

proof fn outcomes_stay_true(term: Term, plan: Plan, after: [Lesson]) {
  require accounts_for_exams(term, plan.lessons, plan.outcomes) and seats_exams(term, after)
  require only_adds_reviews(plan.lessons, after) and rules.respects(term.lessons, after)

  claim accounts_for_exams(term, after, plan.outcomes)

  prove every id, outcome in plan.outcomes { is_true_outcome(term, after, id, outcome) } by {
    outcome_stays_true(term, plan.lessons, after, id, outcome)
  }
}

spec fn is_in_date_order(story: [Visit]) -> Bool {
  every index in 1..story.size { story[index - 1].day <= story[index].day }
}

proof fn gap_is_never_negative(story: [Visit]) {
  require is_in_date_order(story)

  claim last_gap(story) >= 0

  if story.size >= 2 { gap_is_never_negative(story[..story.size - 1]) }
}

proof fn visits_are_in_order(lessons: [Lesson], id: Int) {
  require is_in_order(lessons)

  claim is_in_date_order(visits(lessons, id)) and last_gap(visits(lessons, id)) >= 0

  if lessons.size > 0 { visits_are_in_order(lessons[..lessons.size - 1], id) }
  gap_is_never_negative(visits(lessons, id))
}
