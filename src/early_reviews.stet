// Uses the teacher's leeway to add reviews that a finished plan had to leave out. They only take
// time that the plan left free, so they can't move anything or cost a test.
import ./planner { Due, LeftOut, Plan }
import ./reviews
import ./term { Activity, Term }
import ./timetable { Timetable }

// Books the topic's first missing review, if it has one and the leeway finds it a lesson. Returns
// what's still left out of the topic.
fn add_review(edit timetable: Timetable, term: Term, named: LeftOut) -> LeftOut? {
  due = named.reason.missing_review() else return named
  (wanted, minutes) = (term.gaps[due.number - 1] - term.leeway, term.review_minutes)
  at = reviews.latest_review(timetable.lessons, due.last, wanted, minutes) else return named
  timetable.book(at, Activity { work: :review(named.topic), minutes })
  if due.number == term.gaps.size { return none }

  // No later lesson has room, so there's no need to look for one.
  next = Due.of(term, due.number + 1, due.last.followed_on(term.lessons[at].date))
  LeftOut { topic: named.topic, reason: next.lack_of_lessons(term) }
}

pub fn added_to(term: Term, take plan: Plan) -> Plan {
  var timetable = Timetable.resume(term, plan.lessons), left_out = List<LeftOut>()
  for named in plan.left_out {
    if add_review(edit timetable, term, named) is some(rest) { left_out.push(rest) }
  }

  Plan { lessons: timetable.lessons, left_out, outcomes: plan.outcomes }
}
