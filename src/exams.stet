// Gives each test its lesson, and works out how each one fares in a finished plan.
import ./exam_rules {
  begins_with_exams, holds_exam, is_seated, is_true_outcome, seats_exams, suits_exam, was_sat,
}
import ./plan { Outcome }
import ./rules { respects }
import ./term { Activity, Exam, Lesson, Term }
import ./visits { minutes_owed, visits, visits_in }

// The outcome of each of the term's tests in these lessons.
pub fn outcomes(term: Term, lessons: [Lesson]) -> List<Outcome> {
  proved require every lesson in lessons { begins_with_exams(term, lesson) }

  claim result.size == term.exams.size
  claim every id, outcome in result { is_true_outcome(term, lessons, id, outcome) }

  var found = List.filled(term.exams.size, Outcome.no_room)
  var owed = term.topics.map(topic => Int(topic.minutes))
  for at, lesson in lessons {
    invariant every id in 0..term.topics.size {
      owed[id] == minutes_owed(term, id, visits(lessons[..at], id))
    }

    for slot, activity in lesson.activities {
      invariant every id in 0..term.topics.size {
        story = visits(lessons[..at], id) + visits_in(lesson, at, slot, id)
        owed[id] == minutes_owed(term, id, story)
      }

      invariant every id, outcome in found {
        if outcome is :no_room {
          (every earlier in 0..at { not holds_exam(lessons[earlier], id) })
            and every earlier in 0..slot { lesson.activities[earlier].work != :sit(id) }
        } else {
          is_true_outcome(term, lessons, id, outcome)
        }
      }

      match activity.work {
        :new(id) => owed[id] -= activity.minutes
        :review(_) => {}
        :sit(id) if lesson.status == :taught => found[id] = :done
        :sit(id) => found[id] = :planned(at, term.exams[id].covers.map(it => max(owed[it], 0)))
      }
    }
  }

  found
}

fn first_with_room(lessons: [Lesson], exam: Exam) -> Size? {
  lessons.find_where(lesson => {
    lesson.date.day_number() >= exam.date.day_number() and lesson.free_minutes() >= exam.minutes
  })
}

// Nothing is planned but tests, and those are among the first `count`.
pub spec fn has_only_exams(lessons: [Lesson], count: Int) -> Bool {
  every lesson in lessons {
    lesson.status == :taught
      or every activity in lesson.activities { activity.work is :sit(id) and id < count }
  }
}

// The term's lessons with nothing planned in them but its tests.
pub fn seated(term: Term) -> List<Lesson> {
  claim respects(term.lessons, result) and has_only_exams(result, term.exams.size)
  claim seats_exams(term, result)

  var lessons = term.lessons.map(lesson => {
    if lesson.status == :taught { lesson } else { Lesson { ..lesson, activities: [] } }
  })

  before_seating = outcomes(term, lessons)
  for id, exam in term.exams {
    invariant respects(term.lessons, lessons) and has_only_exams(lessons, id)
    invariant every ahead in 0..id { is_seated(term, lessons, ahead) }

    if before_seating[id] is :done { continue }

    // The lessons hold only the tests ahead of this one, so it may have all of their free time.
    prove every lesson in lessons {
      suits_exam(term, lesson, id)
        == (lesson.date.day_number() >= exam.date.day_number()
          and lesson.time_left() >= exam.minutes)
    }

    at = first_with_room(lessons, exam) else continue
    spec before = lessons
    lessons[at].activities.push(Activity { work: :sit(id), minutes: exam.minutes })
    prove every other, lesson in before {
      every ahead in 0..id + 1 {
        suits_exam(term, lessons[other], ahead) == suits_exam(term, lesson, ahead)
      }
    }
  }

  lessons
}
