// The rules in NOTES.md, as they apply to a whole plan. The planner is proved to keep them. They're
// written apart from its code and the audit's, so that one slip can't change two of the three.
import ./exam_rules { accounts_for_exams }
import ./plan { Due, LeftOut, Plan }
import ./teaching { cannot_fit }
import ./term { Lesson, Term, TopicId }
import ./visits { Visit, last_gap, minutes_owed, reviews_since_teaching, taught_visits, visits }

// What a plan may make of a lesson that it was given.
spec fn is_fair_plan(given: Lesson, planned: Lesson) -> Bool {
  planned == Lesson { ..given, activities: planned.activities } and match given.status {
    :taught => planned.activities == given.activities
    :canceled => planned.activities.size == 0
    :open => planned.activities.sum(activity => activity.minutes) <= given.minutes
  }
}

// Taught lessons are untouched, canceled ones are empty, and no other holds more than its time.
pub spec fn respects(given: [Lesson], planned: [Lesson]) -> Bool {
  planned.size == given.size and every at in 0..given.size { is_fair_plan(given[at], planned[at]) }
}

// Whether the next review may be on this day: at least the teacher's gap for it, less `leeway`,
// after the last visit, and further from that than it was from the one before.
pub spec fn is_late_enough(term: Term, story: [Visit], day: Int, leeway: Int) -> Bool {
  story.last() is some(last)
    and term.gaps.get(reviews_since_teaching(story)) is some(wanted)
    and day - last.day >= wanted - leeway
    and day - last.day > last_gap(story)
}

// A topic is never planned for longer than it takes, and is only reviewed once it's finished.
pub spec fn may_follow(term: Term, id: Int, story: [Visit], next: Visit) -> Bool {
  match next.kind {
    :new => next.minutes <= minutes_owed(term, id, story)
    :review => {
      minutes_owed(term, id, story) <= 0
        and next.minutes == term.review_minutes
        and is_late_enough(term, story, next.day, term.leeway)
    }
  }
}

// Each planned visit may follow all that came before it, whether that was taught or planned.
pub spec fn is_well_spaced(term: Term, id: Int, story: [Visit]) -> Bool {
  every index, visit in story {
    if visit.is_planned { may_follow(term, id, story[..index], visit) }
  }
}

pub spec fn spaces_reviews(term: Term, planned: [Lesson]) -> Bool {
  every id in 0..term.topics.size { is_well_spaced(term, id, visits(planned, id)) }
}

// The topic has had all its minutes, and none of its teaching comes at or after this visit.
pub spec fn is_finished_before(term: Term, lessons: [Lesson], id: Int, visit: Visit) -> Bool {
  0 <= id < term.topics.size
    and minutes_owed(term, id, visits(lessons, id)) <= 0
    and every part in visits(lessons, id) {
      part.kind != :new or part.at < visit.at or (part.at == visit.at and part.slot < visit.slot)
    }
}

// No part of a topic is planned before its prerequisites are finished, even within one lesson.
pub spec fn follows_prerequisites(term: Term, planned: [Lesson]) -> Bool {
  every id, topic in term.topics {
    every visit in visits(planned, id) {
      if visit.is_planned and visit.kind == :new {
        every earlier in topic.prerequisites { is_finished_before(term, planned, earlier, visit) }
      }
    }
  }
}

// All of the topic, and each of its reviews, is taught or planned.
pub spec fn is_complete(term: Term, lessons: [Lesson], id: Int) -> Bool {
  minutes_owed(term, id, visits(lessons, id)) <= 0
    and reviews_since_teaching(visits(lessons, id)) >= term.gaps.size
}

pub spec fn is_named(left_out: [LeftOut], id: Int) -> Bool {
  any named in left_out { named.topic == id }
}

// Each topic is either complete or named as left out, and never both.
pub spec fn accounts_for_all(term: Term, planned: [Lesson], left_out: [LeftOut]) -> Bool {
  every id in 0..term.topics.size { is_complete(term, planned, id) != is_named(left_out, id) }
}

// `due` says which review is the first without a place, and the least gap that it may have.
spec fn is_next_review(term: Term, id: Int, story: [Visit], due: Due) -> Bool {
  minutes_owed(term, id, story) <= 0
    and due.number == reviews_since_teaching(story) + 1
    and term.gaps.get(due.number - 1) is some(wanted)
    and due.gap == max(wanted, last_gap(story) + 1)
    and story.last() is some(last)
    and due.last.date.day_number() == last.day
    and due.last.gap == last_gap(story)
}

// Some of the topic is still owed, and the plan has none of it.
spec fn is_left_out_whole(term: Term, id: Int, story: [Visit]) -> Bool {
  minutes_owed(term, id, story) > 0 and every visit in story { not visit.is_planned }
}

// No new material is planned after the lesson at this position.
pub spec fn is_taught_by(term: Term, planned: [Lesson], at: Int) -> Bool {
  every id in 0..term.topics.size {
    every visit in visits(planned, id) {
      if visit.is_planned and visit.kind == :new { visit.at <= at }
    }
  }
}

// The last new material that's planned is this topic's, or there's no such topic and none is
// planned.
pub spec fn is_planned_last(term: Term, planned: [Lesson], topic: TopicId?) -> Bool {
  id = topic else return is_taught_by(term, planned, -1)
  id < term.topics.size and any last in visits(planned, id) {
    last.is_planned and last.kind == :new and every other in 0..term.topics.size {
      every visit in visits(planned, other) {
        if visit.is_planned and visit.kind == :new {
          visit.at < last.at or (visit.at == last.at and visit.slot <= last.slot)
        }
      }
    }
  }
}

// The topic needs these minutes, and they can't be split over the time that's free from the lesson
// in which the plan's last topic ends.
spec fn lacks_time(term: Term, planned: [Lesson], id: Int, needed: Int) -> Bool {
  is_left_out_whole(term, id, visits(planned, id))
    and needed == minutes_owed(term, id, visits(planned, id))
    and every from: Size {
      if is_taught_by(term, planned, from) { cannot_fit(planned, from, needed, term.shortest_part) }
    }
}

// The length of a chain of prerequisites. `any steps: Int` would range over only 64 bits, so the
// proof that a chain can always grow by one would fail. An Int in a `spec data` has no such limit.
pub spec data Steps { count: Int }

pub spec fn builds_on_within(term: Term, id: Int, base: Int, steps: Int) -> Bool {
  decreases max(steps, 0)

  steps > 0 and term.topics.get(id) is some(topic) and any earlier in topic.prerequisites {
    earlier == base or builds_on_within(term, earlier, base, steps - 1)
  }
}

// Some chain of prerequisites leads from the topic to `base`.
pub spec fn builds_on(term: Term, id: Int, base: Int) -> Bool {
  any steps: Steps { builds_on_within(term, id, base, steps.count) }
}

// Some test covers a topic that the taught lessons haven't finished.
pub spec fn has_exam_to_teach_for(term: Term) -> Bool {
  any exam in term.exams {
    any id in exam.covers { minutes_owed(term, id, taught_visits(term.lessons, id)) > 0 }
  }
}

// Whether the reason is true of the finished plan.
pub spec fn is_true_reason(term: Term, planned: [Lesson], named: LeftOut) -> Bool {
  story = visits(planned, named.topic)
  named.topic < term.topics.size and match named.reason {
    :topic(:waits_for(missing)) => {
      is_left_out_whole(term, named.topic, story) and builds_on(term, named.topic, missing)
    }
    :topic(:no_time(needed, free, _)) =>
      free < needed and lacks_time(term, planned, named.topic, needed)
    :topic(:only_scraps(needed, free, _)) =>
      free >= needed and lacks_time(term, planned, named.topic, needed)
    :review(due, :term_ends) => {
      is_next_review(term, named.topic, story, due) and every lesson in term.lessons {
        not is_late_enough(term, story, lesson.date.day_number(), leeway: 0)
      }
    }
    :review(due, :lessons_full) => {
      is_next_review(term, named.topic, story, due)
        and (any lesson in term.lessons {
          is_late_enough(term, story, lesson.date.day_number(), leeway: 0)
        })
        and every lesson in planned {
          not is_late_enough(term, story, lesson.date.day_number(), leeway: 0)
            or lesson.time_left() < term.review_minutes
        }
    }
    :review(due, :exams_need_time) => {
      is_next_review(term, named.topic, story, due)
        and (any lesson in term.lessons {
          is_late_enough(term, story, lesson.date.day_number(), leeway: 0)
        })
        and has_exam_to_teach_for(term)
    }
  }
}

pub spec fn is_named_for_time(left_out: [LeftOut], id: Int) -> Bool {
  any named in left_out {
    named.topic == id and named.reason is :topic(:no_time(_, _, _) | :only_scraps(_, _, _))
  }
}

// A topic only ever waits for one that is itself named for lack of time.
pub spec fn blames_only_misfits(left_out: [LeftOut]) -> Bool {
  every named in left_out {
    if named.reason is :topic(:waits_for(missing)) { is_named_for_time(left_out, missing) }
  }
}

// If it's a review that's named, no lesson within the leeway has room for it.
pub spec fn is_beyond_leeway(term: Term, planned: [Lesson], named: LeftOut) -> Bool {
  if named.reason is :review(_, _) {
    every lesson in planned {
      not is_late_enough(term, visits(planned, named.topic), lesson.date.day_number(), term.leeway)
        or lesson.time_left() < term.review_minutes
    }
  }
}

// Each lesson begins with all that it had before, and anything after that is a review.
pub spec fn only_adds_reviews(before: [Lesson], after: [Lesson]) -> Bool {
  after.size == before.size and every at, lesson in before {
    after[at] == Lesson { ..lesson, activities: after[at].activities }
      and lesson.activities.is_prefix_of(after[at].activities)
      and every slot in lesson.activities.size..after[at].activities.size {
        after[at].activities[slot].work is :review(_)
      }
  }
}

// Rules 1 to 5 and 10 hold, apart from what they say of the file and the report, and nothing is
// left out without cause. A plan that left everything out would fail the last two parts.
pub spec fn is_sound(term: Term, plan: Plan) -> Bool {
  respects(term.lessons, plan.lessons)
    and follows_prerequisites(term, plan.lessons)
    and spaces_reviews(term, plan.lessons)
    and accounts_for_all(term, plan.lessons, plan.left_out)
    and plan.left_out.all_distinct(named => named.topic)
    and accounts_for_exams(term, plan.lessons, plan.outcomes)
    and blames_only_misfits(plan.left_out)
    and every named in plan.left_out { is_true_reason(term, plan.lessons, named) }
}
