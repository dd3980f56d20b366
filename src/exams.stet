// Gives each test its lesson, and works out how each one fares in a finished plan.
import ./rules { respects }
import ./term { Activity, Exam, Lesson, Term }

// `minutes_short` has, for each topic that the test covers, what's still untaught when it begins.
pub type Outcome = done | planned(at: Size, minutes_short: List<Int>) | no_room

// The outcome of each of the term's tests in these lessons.
pub fn outcomes(term: Term, lessons: [Lesson]) -> List<Outcome> {
  var found = List.filled(term.exams.size, Outcome.no_room)
  var owed = term.topics.map(topic => Int(topic.minutes))
  for at, lesson in lessons {
    for activity in lesson.activities {
      match activity.work {
        :new(id) => owed[id] -= activity.minutes
        :review(_) => {}
        :sit(id) if lesson.status == :taught => found[id] = :done
        :sit(id) => found[id] = :planned(at, term.exams[id].covers.map(it => max(owed[it], 0)))
      }
    }
  }

  found
}

// Whether some topic is shorter for the test here than in another plan.
pub fn Outcome.is_shorter_than(self, other: Outcome) -> Bool {
  (:planned(_, short), :planned(_, other_short)) = (self, other) else return false
  any index in 0..short.size { short[index] > other_short[index] }
}

fn first_with_room(lessons: [Lesson], exam: Exam) -> Size? {
  lessons.find_where(lesson => {
    lesson.date.day_number() >= exam.date.day_number() and lesson.free_minutes() >= exam.minutes
  })
}

pub spec fn has_only_exams(lessons: [Lesson]) -> Bool {
  every lesson in lessons {
    lesson.status == :taught or every activity in lesson.activities { activity.work is :sit(_) }
  }
}

// The term's lessons with nothing planned in them but its tests.
pub fn seated(term: Term) -> List<Lesson> {
  claim respects(term.lessons, result) and has_only_exams(result)

  var lessons = term.lessons.map(lesson => {
    if lesson.status == :taught { lesson } else { Lesson { ..lesson, activities: [] } }
  })

  so_far = outcomes(term, lessons)
  for id, exam in term.exams {
    invariant respects(term.lessons, lessons) and has_only_exams(lessons)

    if so_far[id] is :done { continue }
    at = first_with_room(lessons, exam) else continue
    lessons[at].activities.push(Activity { work: :sit(id), minutes: exam.minutes })
  }

  lessons
}
