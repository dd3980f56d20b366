// What a teacher says about a term: its lessons, its topics and how to review them.
import time { Date }

// Far above any real length or gap, and low enough that no total can overflow.
pub const max_number = 1_000_000

pub type Minutes = Int where 1 <= it <= max_number

pub data Topic { name: Text, minutes: Minutes }

pub data Lesson { date: Date, minutes: Minutes }

pub data Term {
  topics: List<Topic> = [],
  lessons: List<Lesson> = [],  // in date order
}
