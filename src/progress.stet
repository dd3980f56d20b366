// How far each topic has got.
import time { Date }
import ./reviews { LastVisit }
import ./term { Activity, Minutes, Term, Topic }
import ./visits {
  Visit, last_gap, reviews_since_teaching, taught_visits, teaching_minutes, visits_in,
}

pub data Progress {
  minutes_taught: Int = 0,
  // These two are about the time since the topic was taught in full. Until then there's no visit.
  last_visit: LastVisit? = none,
  reviews_done: Int = 0,
}

// Whether `last` is the end of this story, which has had `reviews_done` reviews.
pub spec fn is_end_of(story: [Visit], last: LastVisit, reviews_done: Int) -> Bool {
  story.last() is some(visit)
    and last.date.day_number() == visit.day
    and last.gap == last_gap(story)
    and reviews_done == reviews_since_teaching(story)
}

// Whether this is how far a topic of `minutes` has got, after these visits.
pub spec fn Progress.sums_up(self, story: [Visit], minutes: Int) -> Bool {
  @minutes_taught == teaching_minutes(story)
    and (@last_visit is not none) == (teaching_minutes(story) >= minutes)
    and if @last_visit is some(last) { is_end_of(story, last, @reviews_done) } else { true }
}

// Teaching a topic again starts its reviews afresh.
pub fn Progress.record_teaching(edit self, minutes: Minutes, topic: Topic, date: Date) {
  @minutes_taught += minutes
  @reviews_done = 0
  if @minutes_taught >= topic.minutes { @last_visit = LastVisit { date } }
}

// A review doesn't count until the whole topic has been taught, nor on the day of its last visit.
pub fn Progress.record_review(edit self, date: Date) {
  if @last_visit is some(last) and last.days_until(date) != 0 {
    @last_visit = last.followed_on(date)
    @reviews_done += 1
  }
}

pub fn record(edit topics: List<Progress>, term: Term, activity: Activity, date: Date) {
  match activity.work {
    :new(id) => topics[id].record_teaching(activity.minutes, term.topics[id], date)
    :review(id) => topics[id].record_review(date)
    :sit(_) => {}
  }
}

pub fn Progress.is_finished(self) -> Bool { @last_visit is not none }

// Each topic's progress, going by the taught lessons alone.
pub fn so_far(term: Term) -> List<Progress> {
  claim result.size == term.topics.size
  claim every id, topic in term.topics {
    result[id].sums_up(taught_visits(term.lessons, id), topic.minutes)
  }

  var topics = List.filled(term.topics.size, Progress {})
  for at, lesson in term.lessons {
    invariant every id, topic in term.topics {
      topics[id].sums_up(taught_visits(term.lessons[..at], id), topic.minutes)
    }

    if lesson.status != :taught { continue }
    for slot, activity in lesson.activities {
      invariant every id, topic in term.topics {
        story = taught_visits(term.lessons[..at], id) + visits_in(lesson, at, slot, id)
        topics[id].sums_up(story, topic.minutes)
      }

      record(edit topics, term, activity, lesson.date)
    }
  }

  topics
}
