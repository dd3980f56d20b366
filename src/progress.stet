// How far each topic has got.
import time { Date }
import ./reviews { LastVisit }
import ./term { Activity, Term }

pub data Progress {
  minutes_taught: Int = 0,
  // These two are about the time since the topic was taught in full. Until then there's no visit.
  last_visit: LastVisit? = none,
  reviews_done: Int = 0,
}

// Teaching a topic again starts its reviews afresh, and a review doesn't count until the whole
// topic has been taught.
pub fn Progress.record(edit self, term: Term, activity: Activity, date: Date) {
  match activity.kind {
    :new => {
      @minutes_taught += activity.minutes
      @reviews_done = 0
      if @minutes_taught >= term.topics[activity.topic].minutes { @last_visit = LastVisit { date } }
    }
    :review => if @last_visit is some(last) {
      @last_visit = last.followed_on(date)
      @reviews_done += 1
    }
  }
}

pub fn Progress.is_finished(self) -> Bool { @last_visit is not none }

// Each topic's progress, going by the taught lessons alone.
pub fn so_far(term: Term) -> List<Progress> {
  var topics = List.filled(term.topics.size, Progress {})
  for lesson in term.lessons {
    if lesson.status != :taught { continue }
    for activity in lesson.activities { topics[activity.topic].record(term, activity, lesson.date) }
  }

  topics
}
