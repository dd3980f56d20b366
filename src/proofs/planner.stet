part of planner

// No new material is planned after the lesson at this position.
spec fn is_taught_by(table: Timetable, at: Int) -> Bool {
  every id in 0..table.term.topics.size {
    every visit in visits(table.lessons, id) {
      if visit.is_planned and visit.kind == :new { visit.at <= at }
    }
  }
}

// All of the topic is taught or planned.
spec fn is_covered(table: Timetable, id: Int) -> Bool {
  0 <= id < table.term.topics.size and minutes_owed(table.term, id, visits(table.lessons, id)) <= 0
}

// Between two timetables, no topic but this one has gained or lost a visit, and no time has been
// freed.
spec fn changes_only(id: TopicId, before: Timetable, after: Timetable) -> Bool {
  identical(after.term, before.term)
    and after.lessons.size == before.lessons.size
    and (every at, lesson in before.lessons { after.lessons[at].time_left() <= lesson.time_left() })
    and every other in 0..before.term.topics.size {
      other == id or visits(after.lessons, other) == visits(before.lessons, other)
    }
}

spec fn Planner.has_not_touched(self, id: Int) -> Bool {
  visits(@timetable.lessons, id) == taught_visits(@timetable.term.lessons, id)
    and not is_named(@left_out, id)
}

spec fn Planner.has_settled(self, id: Int) -> Bool {
  is_complete(@timetable.term, @timetable.lessons, id) != is_named(@left_out, id)
}

// The topic has been named, with a true reason, if it isn't complete, and nothing else has.
spec fn settles(id: TopicId, before: Planner, after: Planner) -> Bool {
  if is_complete(after.timetable.term, after.timetable.lessons, id) {
    return after.left_out == before.left_out
  }

  after.left_out.last() is some(named)
    and named.topic == id
    and is_true_reason(after.timetable.term, after.timetable.lessons, named)
    and after.left_out == before.left_out + [named]
}

spec fn has_true_reasons(table: Timetable, left_out: [LeftOut]) -> Bool {
  every named in left_out { is_true_reason(table.term, table.lessons, named) }
}

// Booking one topic doesn't make room for another that was left out.
proof fn reasons_stay_true(id: TopicId, before: Timetable, after: Timetable, left_out: [LeftOut]) {
  require changes_only(id, before, after) and not is_named(left_out, id)
  require has_true_reasons(before, left_out)

  claim has_true_reasons(after, left_out)
}
