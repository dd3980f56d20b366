// Words the plan for the teacher.
import zone
import ./term { Lesson, Term }

// Lessons that share a date are numbered from the second on.
fn lesson_label(lessons: [Lesson], at: Size) -> Text {
  date = lessons[at].date
  day = zone.format("%a %F", date.start_of_day())
  first_that_day = lessons.partition_point(lesson => lesson.date < date)
  if at == first_that_day { day } else { "{day} #{at - first_that_day + 1}" }
}

pub fn plan_text(term: Term) -> Text {
  var text = ""
  for at, lesson in term.lessons {
    text.add("{lesson_label(term.lessons, at)}  {lesson.minutes} min\n")
  }

  text
}
