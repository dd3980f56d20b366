part of exams

// At a test's turn, the lessons hold only the tests ahead of it, so all of their free time is its.
proof fn free_time_suits(term: Term, lesson: Lesson, id: Int) {
  require 0 <= id < term.exams.size
  require lesson.status == :taught
    or every activity in lesson.activities { activity.work is :sit(other) and other < id }

  claim suits_exam(term, lesson, id)
    == (lesson.date.day_number() >= term.exams[id].date.day_number()
      and lesson.time_left() >= term.exams[id].minutes)
}
