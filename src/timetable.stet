// A term's lessons while they're being filled. They start with its tests, and every change
// after that goes through `book`.
import ./exam_rules { seats_exams }
import ./exams
import ./plan { LeftOut }
import ./rules {
  follows_prerequisites, is_finished_before, is_named, is_taught_by, is_true_reason, may_follow,
  respects, spaces_reviews,
}
import ./term { Activity, Lesson, Term, TopicId, is_in_order }
import ./visits { Visit, taught_visits, visits, visits_in }

part proofs/timetable

pub type Timetable { pub readonly term: ProofOnly<Term>, pub readonly lessons: List<Lesson> }
  claim is_in_order(@lessons)
  claim respects(@term.lessons, @lessons)
  claim spaces_reviews(@term, @lessons)
  claim follows_prerequisites(@term, @lessons)
  claim seats_exams(@term, @lessons)

pub fn Timetable.new(term: Term) -> Timetable {
  proved require is_in_order(term.lessons)

  claim identical(result.term, term)
  claim every id in 0..term.topics.size {
    visits(result.lessons, id) == taught_visits(term.lessons, id)
  }

  lessons = exams.seated(term)
  prove every id in 0..term.topics.size {
    visits(lessons, id) == taught_visits(term.lessons, id)
      and every visit in visits(lessons, id) { not visit.is_planned }
  } by {
    only_taught_visits_remain(term.lessons, lessons, id)
  }

  Timetable { term: proof_only(term), lessons }
}

// Goes on from lessons that are already planned.
pub fn Timetable.resume(term: Term, take lessons: List<Lesson>) -> Timetable {
  proved require is_in_order(term.lessons) and respects(term.lessons, lessons)
  proved require spaces_reviews(term, lessons) and follows_prerequisites(term, lessons)
  proved require seats_exams(term, lessons)

  claim identical(result.term, term) and result.lessons == old lessons

  Timetable { term: proof_only(term), lessons }
}

// The visit that booking this activity would add.
pub spec fn next_visit(lessons: [Lesson], at: Int, activity: Activity) -> Visit {
  require 0 <= at < lessons.size

  Visit.of(lessons[at], at, lessons[at].activities.size, activity)
}

// `after` is `before` with one more activity at the end of one lesson.
pub spec fn is_booking(before: [Lesson], after: [Lesson], at: Int, activity: Activity) -> Bool {
  0 <= at < before.size
    and after.size == before.size
    and after[at] == Lesson { ..before[at], activities: after[at].activities }
    and after[at].activities == before[at].activities + [activity]
    and every other in 0..before.size { other == at or after[other] == before[other] }
}

pub fn Timetable.book(edit self, at: Size, activity: Activity) {
  proved require activity.topic() is not none
  spec topic = activity.topic() else 0
  proved require at < @lessons.size and activity.minutes <= @lessons[at].time_left()

  proved require topic < @term.topics.size

  // A topic's visits are booked in order, and each one keeps the rules.
  proved require every visit in visits(@lessons, topic) { visit.at <= at }
  proved require may_follow(
    @term,
    topic,
    visits(@lessons, topic),
    next_visit(@lessons, at, activity),
  )

  proved require activity.work is not :new(_)
    or every earlier in @term.topics[topic].prerequisites {
      is_finished_before(@term, @lessons, earlier, next_visit(@lessons, at, activity))
    }

  claim identical(@term, old @term) and is_booking(old @lessons, @lessons, at, activity)
  claim visits(@lessons, topic)
    == visits(old @lessons, topic) + [next_visit(old @lessons, at, activity)]
  claim every id in 0..@term.topics.size {
    id == topic or visits(@lessons, id) == visits(old @lessons, id)
  }

  spec before = @lessons
  @lessons[at].activities.push(activity)
  proof booking_adds_a_visit(before, @lessons, at, activity, topic)
  prove every id in 0..@term.topics.size {
    id == topic or visits(@lessons, id) == visits(before, id)
  } by {
    booking_adds_a_visit(before, @lessons, at, activity, id)
  }
}
