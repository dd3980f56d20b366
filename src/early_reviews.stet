// Uses the teacher's leeway to add reviews that a finished plan had to leave out. They only take
// time that the plan left free, so they can't move anything or cost a test.
import ./exam_rules { accounts_for_exams, is_true_outcome, seats_exams }
import ./plan { Due, LeftOut, Outcome, Plan }
import ./reviews
import ./rules {
  is_beyond_leeway, is_complete, is_named, is_sound, is_true_reason, only_adds_reviews,
}
import ./term { Activity, Lesson, Term, is_in_order }
import ./timetable { Timetable, changes_only, has_true_reasons, reasons_stay_true }
import ./visits { Visit, last_gap, teaching_minutes, visits, visits_in }

part proofs/early_reviews

// Books the topic's first missing review, if it has one and the leeway finds it a lesson. Returns
// what's still left out of the topic.
fn add_review(edit timetable: Timetable, term: Term, named: LeftOut) -> LeftOut? {
  proved require identical(timetable.term, term) and is_true_reason(term, timetable.lessons, named)

  claim changes_only(named.topic, old timetable, timetable)
  claim only_adds_reviews((old timetable).lessons, timetable.lessons)
  claim if result is some(rest) {
    rest.topic == named.topic
      and is_true_reason(term, timetable.lessons, rest)
      and is_beyond_leeway(term, timetable.lessons, rest)
      and (rest == named or rest.reason is :review(_, :term_ends | :lessons_full))
  } else {
    is_complete(term, timetable.lessons, named.topic)
  }

  claim if is_beyond_leeway(term, (old timetable).lessons, named) {
    result == named and timetable.lessons == (old timetable).lessons
  }

  :review(due, _) = named.reason else return named
  (wanted, minutes) = (term.gaps[due.number - 1] - term.leeway, term.review_minutes)
  at = reviews.latest_review(timetable.lessons, due.last, wanted, minutes) else return named
  proof visits_are_in_order(timetable.lessons, named.topic)
  spec story = visits(timetable.lessons, named.topic)
  prove story.last() is some(visit)
    and visit.day < timetable.lessons[at].date.day_number()
    and visit.at < at
  timetable.book(at, Activity { work: :review(named.topic), minutes })
  if due.number == term.gaps.size { return none }

  // No later lesson has room, so there's no need to look for one.
  next = Due.of(term, due.number + 1, due.last.followed_on(term.lessons[at].date))
  LeftOut { topic: named.topic, reason: next.lack_of_lessons(term) }
}

pub fn added_to(term: Term, plan: Plan) -> Plan {
  proved require is_in_order(term.lessons) and is_sound(term, plan)

  claim is_sound(term, result) and only_adds_reviews(plan.lessons, result.lessons)
  claim every named in result.left_out { is_beyond_leeway(term, result.lessons, named) }

  var timetable = Timetable.resume(term, plan.lessons), left_out = List<LeftOut>()
  for place, named in plan.left_out {
    // The lines that have had their turn, and those still waiting, are true of the lessons so far.
    invariant names_all_misfits(timetable, left_out + plan.left_out[place..])

    spec before = timetable
    still_out = add_review(edit timetable, term, named)
    proof one_line_changes(before, timetable, left_out, plan.left_out[place..], still_out)
    if still_out is some(rest) { left_out.push(rest) }
  }

  proof outcomes_stay_true(term, plan, timetable.lessons)
  Plan { lessons: timetable.lessons, left_out, outcomes: plan.outcomes }
}
