part of timetable

proof fn only_taught_visits_remain(given: [Lesson], seated: [Lesson], id: Int) {
  require seated.size == given.size
  require every at, lesson in given {
    if lesson.status == :taught {
      seated[at] == lesson
    } else {
      every activity in seated[at].activities { activity.work is :sit(_) }
    }
  }

  claim visits(seated, id) == taught_visits(given, id)
  claim every visit in visits(seated, id) { not visit.is_planned }

  if given.size > 0 {
    only_taught_visits_remain(given[..given.size - 1], seated[..given.size - 1], id)
  }
}

proof fn same_start_same_visits(before: Lesson, after: Lesson, at: Int, count: Int, id: Int) {
  require before.date == after.date and before.status == after.status
  require 0 <= count <= before.activities.size and before.activities.is_prefix_of(after.activities)

  claim visits_in(after, at, count, id) == visits_in(before, at, count, id)

  if count > 0 { same_start_same_visits(before, after, at, count - 1, id) }
}

proof fn booking_adds_a_visit(
  before: [Lesson],
  after: [Lesson],
  at: Int,
  activity: Activity,
  id: Int,
) {
  require is_booking(before, after, at, activity)
  require not activity.is_visit_to(id) or every visit in visits(before, id) { visit.at <= at }

  claim if activity.is_visit_to(id) {
    visits(after, id) == visits(before, id) + [next_visit(before, at, activity)]
  } else {
    visits(after, id) == visits(before, id)
  }

  last = before.size - 1
  if at == last {
    same_start_same_visits(before[at], after[at], at, before[at].activities.size, id)
  } else {
    booking_adds_a_visit(before[..last], after[..last], at, activity, id)
  }
}
