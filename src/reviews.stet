// Decides which lessons a topic's reviews go in.
import time { Date }
import ./term { Days, Lesson, Minutes, is_in_order }

// The day a topic was last taught or reviewed, and the gap that led up to it (0 after teaching).
pub data LastVisit { date: Date, gap: i32 = 0 }

pub fn LastVisit.days_until(self, date: Date) -> Int { date.day_number() - @date.day_number() }

pub fn LastVisit.followed_on(self, date: Date) -> LastVisit {
  LastVisit { date, gap: i32(@days_until(date)) }
}

// The next gap is the one that the teacher wants, unless a slide has made the last one as wide.
pub fn LastVisit.least_gap(self, wanted: Days) -> Int { max(wanted, Int(@gap) + 1) }

// The earliest lesson that's far enough from the last visit and has room.
fn next_review(lessons: [Lesson], last: LastVisit, wanted: Days, minutes: Minutes) -> Size? {
  least_gap = last.least_gap(wanted)
  first = lessons.partition_point(lesson => last.days_until(lesson.date) < least_gap)
  first + try lessons[first..].find_where(lesson => lesson.free_minutes() >= minutes)
}

// The day of the visit before review `index`, and the gap before that review, for the claims below.
pub spec fn day_before(lessons: [Lesson], start: LastVisit, chosen: [Size], index: Int) -> Int {
  if index <= 0 { start.date.day_number() } else { lessons[chosen[index - 1]].date.day_number() }
}

pub spec fn gap_before(lessons: [Lesson], start: LastVisit, chosen: [Size], index: Int) -> Int {
  if index < 0 { return start.gap }
  day_before(lessons, start, chosen, index + 1) - day_before(lessons, start, chosen, index)
}

// Returns a lesson's position for each of `gaps`, up to the first review that has no place.
pub fn space_reviews(
  lessons: [Lesson],
  start: LastVisit,
  gaps: [Days],
  minutes: Minutes,
) -> List<Size> {
  proved require is_in_order(lessons)

  claim result.size <= gaps.size and every at in result { at < lessons.size }

  // Each review has a lesson to itself, with room for it.
  claim every at in result { lessons[at].time_left() >= minutes }
  claim every later in 0..result.size {
    every earlier in 0..later { result[earlier] != result[later] }
  }

  // No review comes sooner than the teacher asked, and each gap is wider than the one before.
  claim every index in 0..result.size { gap_before(lessons, start, result, index) >= gaps[index] }
  claim every index in 0..result.size {
    gap_before(lessons, start, result, index) > gap_before(lessons, start, result, index - 1)
  }

  // A review is left out only if no lesson could take it.
  claim if result.size < gaps.size {
    every lesson in lessons {
      gap = lesson.date.day_number() - day_before(lessons, start, result, result.size)
      gap < gaps[result.size]
        or gap <= gap_before(lessons, start, result, result.size - 1)
        or lesson.time_left() < minutes
    }
  }

  var chosen = List<Size>(), last = start
  for done, wanted in gaps {
    invariant chosen.size == done and every at in chosen { at < lessons.size }
    invariant every at in chosen {
      lessons[at].time_left() >= minutes and lessons[at].date.day_number() <= last.date.day_number()
    }

    invariant last.date.day_number() == day_before(lessons, start, chosen, done)
    invariant last.gap == gap_before(lessons, start, chosen, done - 1)
    invariant every index in 0..done {
      gap_before(lessons, start, chosen, index) >= gaps[index]
        and gap_before(lessons, start, chosen, index)
          > gap_before(lessons, start, chosen, index - 1)
    }

    at = next_review(lessons, last, wanted, minutes) else break
    chosen.push(at)
    last = last.followed_on(lessons[at].date)
  }

  chosen
}
