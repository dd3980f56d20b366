// Decides which lessons a topic's new material goes in.
import ./term { Lesson, Minutes }

part proofs/teaching

// Some minutes in the lesson at this position.
pub data Part { at: Size, minutes: Minutes }

pub spec fn is_ascending(parts: [Part]) -> Bool {
  every later in 0..parts.size {
    every earlier in 0..later { parts[earlier].at < parts[later].at }
  }
}

pub spec fn has_room(lessons: [Lesson], part: Part) -> Bool {
  part.at < lessons.size and part.minutes <= lessons[part.at].time_left()
}

pub spec fn time_left_from(lessons: [Lesson], from: Int) -> Int {
  range_list(from, lessons.size)
    .sum(at => if lessons.get(at) is some(lesson) { max(lesson.time_left(), 0) } else { 0 })
}

// The minutes in those openings that are long enough for any part.
pub spec fn usable_time(openings: [Part], shortest_part: Int) -> Int {
  openings.sum(opening => if opening.minutes >= shortest_part { opening.minutes } else { 0 })
}

// The free time in each lesson that has any, from the lesson at `from` on. It stops at twice what a
// topic of `minutes` needs, since no split holds back as much as the topic's own length.
pub fn openings(
  lessons: [Lesson],
  from: Size,
  minutes: Minutes,
  shortest_part: Minutes,
) -> List<Part> {
  claim is_ascending(result) and every opening in result { has_room(lessons, opening) }
  claim every opening in result { opening.at >= from }

  // No free minute is overlooked, unless there's plenty.
  claim if usable_time(result, shortest_part) < 2 * minutes {
    result.sum(opening => opening.minutes) == time_left_from(lessons, from)
      and every at in from..lessons.size {
        lessons[at].time_left() <= 0 or any opening in result {
          opening.at == at and opening.minutes == lessons[at].time_left()
        }
      }
  }

  var found = List<Part>(), usable = 0
  for at in from..lessons.size {
    invariant usable == usable_time(found, shortest_part)
    invariant found.sum(opening => opening.minutes) + time_left_from(lessons, at)
      == time_left_from(lessons, from)

    free = lessons[at].free_minutes()
    if free > 0 { found.push(Part { at, minutes: free }) }
    if free >= shortest_part { usable += free }
    if usable >= 2 * minutes { break }
  }

  found
}

spec fn is_inside(part: Part, openings: [Part]) -> Bool {
  any opening in openings { opening.at == part.at and part.minutes <= opening.minutes }
}

// The parts add up to `minutes`, each has a lesson to itself, and only the last may be short.
pub spec fn is_split(parts: [Part], minutes: Int, shortest_part: Int) -> Bool {
  parts.sum(part => part.minutes) == minutes
    and is_ascending(parts)
    and every index in 0..parts.size - 1 { parts[index].minutes >= shortest_part }
}

// There's no way to split `minutes` over the free time from the lesson at `from` on.
pub spec fn cannot_fit(lessons: [Lesson], from: Int, minutes: Int, shortest_part: Int) -> Bool {
  every parts: List<Part> {
    not (is_split(parts, minutes, shortest_part)
      and every part in parts { part.at >= from and has_room(lessons, part) })
  }
}

// Whether `minutes` can be taught in these openings at all, if none of their time is held back.
fn can_finish(minutes: Int, openings: [Part], shortest_part: Minutes) -> Bool {
  claim if minutes > 0 { result == (minutes <= capacity(openings, shortest_part)) }

  var left = minutes
  for index, opening in openings {
    invariant if minutes > 0 {
      left > 0
        and (left <= capacity(openings[index..], shortest_part))
          == (minutes <= capacity(openings, shortest_part))
    }

    if left <= opening.minutes { return true }
    if opening.minutes >= shortest_part { left -= opening.minutes }
  }

  false
}

// How many of a topic's `left` minutes it's best to teach in an opening of `free` minutes.
fn minutes_to_teach(left: Int, free: Int, free_next: Int, shortest_part: Minutes) -> Int {
  if left <= free { return left }
  if free < shortest_part { return 0 }

  // Hold some back, so that the topic's last part isn't a scrap either.
  if left >= 2 * shortest_part { return min(free, left - shortest_part) }

  // Any split now leaves a scrap, which is only better than holding up the course.
  if left <= free_next { 0 } else { shortest_part }
}

// Spreads a topic over the earliest openings. Returns none if it can't be finished in them. Unless
// it may hold time back, it fills each opening that it uses, however short that leaves its last
// part.
pub fn split_topic(
  minutes: Minutes,
  openings: [Part],
  shortest_part: Minutes,
  may_hold_back: Bool,
) -> List<Part>? {
  proved require is_ascending(openings)

  // A topic that's planned gets exactly the time that it takes, in time that was free.
  claim if result is some(parts) {
    is_split(parts, minutes, shortest_part) and every part in parts { is_inside(part, openings) }
  }

  // It gives up only if there's no way at all to split the topic over these openings.
  claim if result is none { usable_time(openings, shortest_part) < minutes }
  claim if result is none {
    every parts: List<Part> {
      not (is_split(parts, minutes, shortest_part)
        and every part in parts { is_inside(part, openings) })
    }
  }

  var parts = List<Part>(), left: Int = minutes
  for index, opening in openings {
    invariant left > 0 and parts.sum(part => part.minutes) + left == minutes
    invariant is_ascending(parts) and every part in parts { is_inside(part, openings[..index]) }
    invariant minutes > capacity(openings, shortest_part)
      or left <= capacity(openings[index..], shortest_part)

    later = openings[index + 1..]
    free_next = if later.first() is some(next) { next.minutes } else { 0 }
    var now = minutes_to_teach(left, opening.minutes, free_next, shortest_part)

    // A short last part is better than losing the topic.
    is_holding_back = shortest_part <= opening.minutes and now < min(left, opening.minutes)
    if is_holding_back and not (may_hold_back and can_finish(left - now, later, shortest_part)) {
      now = opening.minutes
    }

    if now > 0 { parts.push(Part { at: opening.at, minutes: now }) }
    left -= now
    if left == 0 { return parts }
  }

  prove every other: List<Part> {
    if is_split(other, minutes, shortest_part)
        and every part in other { is_inside(part, openings) } {
      minutes <= capacity(openings, shortest_part)
    }
  } by {
    no_split_beats_capacity(other, minutes, openings, shortest_part)
  }

  none
}
