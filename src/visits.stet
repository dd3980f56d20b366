// A topic's story in some lessons: each time that it's taught or reviewed, in order. This is what
// the claims about a plan are written in, and none of it runs.
import ./term { Activity, Lesson, Term }

pub type Kind = new | review

// `at` is the lesson's position in the term, and `slot` is the activity's in that lesson.
pub spec data Visit { at: Int, slot: Int, day: Int, is_planned: Bool, kind: Kind, minutes: Int }

pub spec fn Visit.of(lesson: Lesson, at: Int, slot: Int, activity: Activity) -> Visit {
  Visit {
    at,
    slot,
    day: lesson.date.day_number(),
    is_planned: lesson.status != :taught,
    kind: if activity.work is :new(_) { :new } else { :review },
    minutes: activity.minutes,
  }
}

// The topic's visits among the first `count` activities of one lesson.
pub spec fn visits_in(lesson: Lesson, at: Int, count: Int, id: Int) -> [Visit] {
  claim every visit in result {
    visit.at == at
      and 0 <= visit.slot < count
      and visit.day == lesson.date.day_number()
      and visit.is_planned == (lesson.status != :taught)
  }

  claim result.size == 0 or any slot in 0..count {
    lesson.activities.get(slot) is some(activity) and activity.work is not :sit(_)
  }

  decreases max(count, 0)

  activity = lesson.activities.get(count - 1) else return []
  earlier = visits_in(lesson, at, count - 1, id)
  if activity.is_visit_to(id) {
    earlier + [Visit.of(lesson, at, count - 1, activity)]
  } else {
    earlier
  }
}

pub spec fn visits(lessons: [Lesson], id: Int) -> [Visit] {
  claim every visit in result {
    lessons.get(visit.at) is some(lesson)
      and 0 <= visit.slot < lesson.activities.size
      and visit.day == lesson.date.day_number()
      and visit.is_planned == (lesson.status != :taught)
  }

  claim every visit in result { visit.at <= result[result.size - 1].at }

  lesson = lessons.last() else return []
  at = lessons.size - 1
  visits(lessons[..at], id) + visits_in(lesson, at, lesson.activities.size, id)
}

// The same, going by the taught lessons alone.
pub spec fn taught_visits(lessons: [Lesson], id: Int) -> [Visit] {
  claim every visit in result { not visit.is_planned }

  lesson = lessons.last() else return []
  at = lessons.size - 1
  earlier = taught_visits(lessons[..at], id)
  if lesson.status != :taught { return earlier }
  earlier + visits_in(lesson, at, lesson.activities.size, id)
}

pub spec fn teaching_minutes(story: [Visit]) -> Int {
  story.sum(visit => if visit.kind == :new { visit.minutes } else { 0 })
}

// The minutes of a topic that are still to be taught after these visits, if it's above 0.
pub spec fn minutes_owed(term: Term, id: Int, story: [Visit]) -> Int {
  topic = term.topics.get(id) else return 0
  topic.minutes - teaching_minutes(story)
}

// Whether the last visit is on the same day as the one before it.
spec fn ends_in_repeat(story: [Visit]) -> Bool {
  story.size >= 2 and story[story.size - 1].day == story[story.size - 2].day
}

// The reviews that count, which are those that come on a day of their own.
pub spec fn reviews_since_teaching(story: [Visit]) -> Int {
  claim result >= 0

  last = story.last() else return 0
  if last.kind == :new { return 0 }
  reviews_since_teaching(story[..story.size - 1]) + if ends_in_repeat(story) { 0 } else { 1 }
}

// The days that led up to the last review that counts, if there's been one since any teaching.
pub spec fn last_gap(story: [Visit]) -> Int {
  if story.size < 2 or story[story.size - 1].kind == :new { return 0 }
  if ends_in_repeat(story) { return last_gap(story[..story.size - 1]) }
  story[story.size - 1].day - story[story.size - 2].day
}
