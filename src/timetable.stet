// A term's lessons while they're being filled. Every change to one goes through `book`.
import ./term { Activity, Lesson }

pub type Timetable { pub readonly lessons: List<Lesson> }
  // No lesson is given more than its time allows.
  claim every lesson in @lessons {
    lesson.activities.sum(each => each.minutes) <= lesson.minutes
  }

pub fn Timetable.new(lessons: [Lesson]) -> Timetable {
  Timetable { lessons: lessons.map(lesson => Lesson { ..lesson, activities: [] }) }
}

pub fn Timetable.book(edit self, at: Size, activity: Activity) {
  require at < @lessons.size and activity.minutes <= @lessons[at].free_minutes()

  @lessons[at].activities.push(activity)
}
