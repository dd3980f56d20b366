// What's claimed of the tests in a plan. Like rules.stet, it's written apart from the code.
import ./plan { Outcome }
import ./term { Lesson, Term }
import ./visits { minutes_owed, visits }

pub spec fn holds_exam(lesson: Lesson, id: Int) -> Bool {
  any activity in lesson.activities { activity.work is :sit(exam) and exam == id }
}

pub spec fn was_sat(lessons: [Lesson], id: Int) -> Bool {
  any lesson in lessons { lesson.status == :taught and holds_exam(lesson, id) }
}

// The lesson is late enough for the test, and has room if only the tests ahead of it are counted.
pub spec fn suits_exam(term: Term, lesson: Lesson, id: Int) -> Bool {
  taken = lesson.activities.sum(activity => {
    if activity.work is :sit(other) and other < id { activity.minutes } else { 0 }
  })

  lesson.status == :open
    and term.exams.get(id) is some(exam)
    and lesson.date.day_number() >= exam.date.day_number()
    and taken + exam.minutes <= lesson.minutes
}

// Unless the test was sat, it's in the first lesson that suits it, if there's one, and in no other.
pub spec fn is_seated(term: Term, planned: [Lesson], id: Int) -> Bool {
  every at, lesson in planned {
    (if lesson.status != :taught and holds_exam(lesson, id) {
      not was_sat(term.lessons, id)
        and suits_exam(term, lesson, id)
        and every earlier in 0..at { not suits_exam(term, planned[earlier], id) }
    })
      and if suits_exam(term, lesson, id) and not was_sat(term.lessons, id) {
        any first in 0..at + 1 {
          planned[first].status == :open and holds_exam(planned[first], id)
        }
      }
  }
}

// Each planned test is whole, and only the tests ahead of it come before it in its lesson.
pub spec fn begins_with_exams(term: Term, lesson: Lesson) -> Bool {
  lesson.status == :taught or every slot, activity in lesson.activities {
    if activity.work is :sit(id) {
      term.exams.get(id) is some(exam)
        and activity.minutes == exam.minutes
        and every earlier in 0..slot {
          lesson.activities[earlier].work is :sit(other) and other < id
        }
    }
  }
}

pub spec fn seats_exams(term: Term, planned: [Lesson]) -> Bool {
  (every lesson in planned { begins_with_exams(term, lesson) })
    and every id in 0..term.exams.size { is_seated(term, planned, id) }
}

// `short` has what each topic that the test covers is still owed after these lessons.
pub spec fn is_shortfall(term: Term, before: [Lesson], id: Int, short: [Int]) -> Bool {
  term.exams.get(id) is some(exam)
    and short.size == exam.covers.size
    and every index, topic in exam.covers {
      short[index] == max(minutes_owed(term, topic, visits(before, topic)), 0)
    }
}

pub spec fn is_true_outcome(term: Term, planned: [Lesson], id: Int, outcome: Outcome) -> Bool {
  match outcome {
    :done => was_sat(planned, id)
    :planned(at, short) => {
      at < planned.size
        and planned[at].status != :taught
        and holds_exam(planned[at], id)
        and is_shortfall(term, planned[..at], id, short)
    }
    :no_room => every lesson in planned { not holds_exam(lesson, id) }
  }
}

// Rule 10, apart from naming late tests. Each test has its outcome, and one has no room only if no
// lesson suits it.
pub spec fn accounts_for_exams(term: Term, planned: [Lesson], outcomes: [Outcome]) -> Bool {
  seats_exams(term, planned)
    and outcomes.size == term.exams.size
    and every id, outcome in outcomes {
      is_true_outcome(term, planned, id, outcome)
        and if outcome is :no_room {
          every lesson in planned { not suits_exam(term, lesson, id) }
        }
    }
}
