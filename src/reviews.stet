// Decides which lessons a topic's reviews go in.
import time { Date }
import ./term { Days, Lesson, Minutes, is_in_order }

// The day a topic was last taught or reviewed, and the gap that led up to it (0 after teaching).
pub data LastVisit { date: Date, gap: i32 = 0 }

pub fn LastVisit.days_until(self, date: Date) -> Int { date.day_number() - @date.day_number() }

pub fn LastVisit.followed_on(self, date: Date) -> LastVisit {
  LastVisit { date, gap: i32(@days_until(date)) }
}

// The next gap is the one that the teacher wants, unless a slide has made the last one as wide.
pub fn LastVisit.least_gap(self, wanted: Int) -> Int { max(wanted, Int(@gap) + 1) }

// The earliest lesson that's far enough from the last visit and has room.
pub fn next_review(lessons: [Lesson], last: LastVisit, wanted: Days, minutes: Minutes) -> Size? {
  proved require is_in_order(lessons)

  // No review comes sooner than the teacher asked, and each gap is wider than the one before.
  claim if result is some(at) {
    at < lessons.size and can_take_review(lessons[at], last, wanted, minutes)
  }

  // No lesson that could take it is overlooked.
  claim every at in 0..(result else lessons.size) {
    not can_take_review(lessons[at], last, wanted, minutes)
  }

  least_gap = last.least_gap(wanted)
  first = lessons.partition_point(lesson => last.days_until(lesson.date) < least_gap)
  first + try lessons[first..].find_where(lesson => lesson.free_minutes() >= minutes)
}

// The latest lesson that's far enough from the last visit and has room.
pub fn latest_review(lessons: [Lesson], last: LastVisit, wanted: Int, minutes: Minutes) -> Size? {
  proved require is_in_order(lessons)

  claim if result is some(at) {
    at < lessons.size and can_take_review(lessons[at], last, wanted, minutes)
  }

  claim every at, lesson in lessons {
    if can_take_review(lesson, last, wanted, minutes) { result is some(latest) and at <= latest }
  }

  at = try lessons.find_last_where(lesson => lesson.free_minutes() >= minutes)
  if last.days_until(lessons[at].date) >= last.least_gap(wanted) { at } else { none }
}

spec fn can_take_review(lesson: Lesson, last: LastVisit, wanted: Int, minutes: Int) -> Bool {
  gap = lesson.date.day_number() - last.date.day_number()
  gap >= wanted and gap > last.gap and lesson.time_left() >= minutes
}
