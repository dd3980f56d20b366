// Decides which lessons a topic's new material goes in.
import ./term { Lesson, Minutes }

// Some minutes in the lesson at this position.
pub data Part { at: Size, minutes: Minutes }

pub spec fn is_ascending(parts: [Part]) -> Bool {
  every later in 0..parts.size {
    every earlier in 0..later { parts[earlier].at < parts[later].at }
  }
}

pub spec fn has_room(lessons: [Lesson], part: Part) -> Bool {
  part.at < lessons.size and part.minutes <= lessons[part.at].free_minutes()
}

// The free time in each lesson that has any, from the lesson at `from` on.
pub fn openings(lessons: [Lesson], from: Size) -> List<Part> {
  claim is_ascending(result) and every opening in result { has_room(lessons, opening) }

  var found = List<Part>()
  for at in from..lessons.size {
    free = lessons[at].free_minutes()
    if free > 0 { found.push(Part { at, minutes: free }) }
  }

  found
}

spec fn is_inside(part: Part, openings: [Part]) -> Bool {
  any opening in openings { opening.at == part.at and part.minutes <= opening.minutes }
}

// How many of a topic's `left` minutes to teach in an opening of `free` minutes.
fn minutes_to_teach(left: Int, free: Int, free_next: Int, shortest_part: Minutes) -> Int {
  if left <= free { return left }
  if free < shortest_part { return 0 }

  // Hold some back, so that the topic's last part isn't a scrap either.
  if left >= 2 * shortest_part { return min(free, left - shortest_part) }

  // Any split now leaves a scrap, which is only better than holding up the course.
  if left <= free_next { 0 } else { shortest_part }
}

// Spreads a topic over the earliest openings. Returns none if it can't be finished in them.
pub fn split_topic(minutes: Minutes, openings: [Part], shortest_part: Minutes) -> List<Part>? {
  proved require is_ascending(openings)

  // A topic that's planned gets exactly the time that it takes.
  claim if result is some(parts) { parts.sum(part => part.minutes) == minutes }

  // Each part is inside an opening of its own.
  claim if result is some(parts) {
    is_ascending(parts) and every part in parts { is_inside(part, openings) }
  }

  var parts = List<Part>(), left: Int = minutes
  for index, opening in openings {
    invariant left > 0 and parts.sum(part => part.minutes) + left == minutes
    invariant is_ascending(parts) and every part in parts { is_inside(part, openings[..index]) }

    free_next = if openings.get(index + 1) is some(next) { next.minutes } else { 0 }
    now = minutes_to_teach(left, opening.minutes, free_next, shortest_part)
    if now > 0 { parts.push(Part { at: opening.at, minutes: now }) }
    left -= now
    if left == 0 { return parts }
  }

  none
}
