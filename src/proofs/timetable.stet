part of timetable

proof fn only_taught_visits_remain(given: [Lesson], seated: [Lesson], id: Int) {
  require seated.size == given.size
  require every at, lesson in given {
    if lesson.status == :taught {
      seated[at] == lesson
    } else {
      every activity in seated[at].activities { activity.work is :sit(_) }
    }
  }

  claim visits(seated, id) == taught_visits(given, id)
  claim every visit in visits(seated, id) { not visit.is_planned }

  if given.size > 0 {
    only_taught_visits_remain(given[..given.size - 1], seated[..given.size - 1], id)
  }
}

proof fn same_start_same_visits(before: Lesson, after: Lesson, at: Int, count: Int, id: Int) {
  require before.date == after.date and before.status == after.status
  require 0 <= count <= before.activities.size and before.activities.is_prefix_of(after.activities)

  claim visits_in(after, at, count, id) == visits_in(before, at, count, id)

  if count > 0 { same_start_same_visits(before, after, at, count - 1, id) }
}

proof fn booking_adds_a_visit(
  before: [Lesson],
  after: [Lesson],
  at: Int,
  activity: Activity,
  id: Int,
) {
  require is_booking(before, after, at, activity)
  require not activity.is_visit_to(id) or every visit in visits(before, id) { visit.at <= at }

  claim if activity.is_visit_to(id) {
    visits(after, id) == visits(before, id) + [next_visit(before, at, activity)]
  } else {
    visits(after, id) == visits(before, id)
  }

  last = before.size - 1
  if at == last {
    same_start_same_visits(before[at], after[at], at, before[at].activities.size, id)
  } else {
    booking_adds_a_visit(before[..last], after[..last], at, activity, id)
  }
}

// Between two timetables, no topic but this one has gained or lost a visit, and no time has been
// freed.
pub spec fn changes_only(id: TopicId, before: Timetable, after: Timetable) -> Bool {
  identical(after.term, before.term)
    and visits(before.lessons, id).is_prefix_of(visits(after.lessons, id))
    and after.lessons.size == before.lessons.size
    and (every at, lesson in before.lessons { after.lessons[at].time_left() <= lesson.time_left() })
    and every other in 0..before.term.topics.size {
      other == id or visits(after.lessons, other) == visits(before.lessons, other)
    }
}

pub spec fn has_true_reasons(table: Timetable, left_out: [LeftOut]) -> Bool {
  every named in left_out { is_true_reason(table.term, table.lessons, named) }
}

// Booking one topic doesn't make room for another that was left out.
pub proof fn reasons_stay_true(
  id: TopicId,
  before: Timetable,
  after: Timetable,
  left_out: [LeftOut],
) {
  require changes_only(id, before, after) and not is_named(left_out, id)
  require has_true_reasons(before, left_out)

  claim has_true_reasons(after, left_out)

  prove every from: Size {
    if is_taught_by(after.term, after.lessons, from) {
      is_taught_by(before.term, before.lessons, from)
    }
  }
}
