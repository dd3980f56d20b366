// A term's lessons while they're being filled. Every change to one goes through `book`.
import ./term { Activity, Lesson }

// What a plan may make of a lesson that it was given.
spec fn is_fair_plan(given: Lesson, planned: Lesson) -> Bool {
  planned == Lesson { ..given, activities: planned.activities } and match given.status {
    :taught => planned.activities == given.activities
    :canceled => planned.activities.size == 0
    :open => planned.activities.sum(activity => activity.minutes) <= given.minutes
  }
}

// Taught lessons are untouched, canceled ones are empty, and no other holds more than its time.
pub spec fn respects(given: [Lesson], planned: [Lesson]) -> Bool {
  planned.size == given.size and every at in 0..given.size { is_fair_plan(given[at], planned[at]) }
}

pub type Timetable { pub readonly given: List<Lesson>, pub readonly lessons: List<Lesson> }
  claim respects(@given, @lessons)

pub fn Timetable.new(given: [Lesson]) -> Timetable {
  lessons = given.map(lesson => {
    if lesson.status == :taught { lesson } else { Lesson { ..lesson, activities: [] } }
  })

  Timetable { given, lessons }
}

pub fn Timetable.book(edit self, at: Size, activity: Activity) {
  proved require at < @lessons.size and activity.minutes <= @lessons[at].free_minutes()

  @lessons[at].activities.push(activity)
}
