// Compares the plan that was in the file with the new one.
import ./fields { name_key }
import ./teaching { Part }
import ./term { Dropped, Lesson, Subject, SubjectKind, Term }

// Where a topic or a test is planned. Taught lessons aren't included, since they never move.
pub data Places {
  teaching: List<Part> = [],
  reviews: List<Size> = [],
  sittings: List<Size> = [],  // An edited file may have had a test in several lessons.
}

pub data Move { subject: Subject, was: Places, now: Places }

pub type Summary =
  | no_earlier_plan
  | moved(moves: List<Move>, removed: List<Dropped>)
  | changed_within(lessons: List<Size>)  // in nothing but the order or minutes of their work
  | nothing_moved

// The tests and then the topics, which is the order that their moves are listed in.
fn subjects(term: Term) -> List<Subject> {
  List.filled_by(term.exams.size, id => Subject.exam(id))
    + List.filled_by(term.topics.size, id => Subject.topic(id))
}

// One for each of `subjects`.
fn planned_places(term: Term, lessons: [Lesson]) -> List<Places> {
  var exams = List.filled(term.exams.size, Places {})
  var topics = List.filled(term.topics.size, Places {})
  for at, lesson in lessons {
    if lesson.status == :taught { continue }
    for activity in lesson.activities {
      match activity.work {
        :new(id) => topics[id].teaching.push(Part { at, minutes: activity.minutes })
        :review(id) => topics[id].reviews.push(at)
        :sit(id) => exams[id].sittings.push(at)
      }
    }
  }

  exams.append(topics)
  exams
}

fn find_moves(term: Term, planned: [Lesson]) -> List<Move> {
  (was, now) = (planned_places(term, term.lessons), planned_places(term, planned))
  var moves = List<Move>()
  for index, subject in subjects(term) {
    if was[index] != now[index] {
      moves.push(Move { subject, was: was[index], now: now[index] })
    }
  }

  moves
}

// Each topic or test that was removed, once, as its first line in the file spells it.
pub fn find_removed(term: Term) -> List<Dropped> {
  var removed = List<Dropped>(), seen = Set<(SubjectKind, Text)>()
  for _, lines in term.dropped {
    for line in lines {
      if seen.add((line.kind, name_key(line.name))) { removed.push(line) }
    }
  }

  removed
}

pub spec fn has_same_work(given: [Lesson], planned: [Lesson]) -> Bool {
  every at, was in given {
    planned.get(at) is some(now) and now.activities == was.activities
  }
}

fn changed_lessons(term: Term, planned: [Lesson]) -> List<Size> {
  claim if result.is_empty() { has_same_work(term.lessons, planned) }

  var changed = List<Size>()
  for at in 0..term.lessons.size {
    if not term.is_unchanged_at(at, planned[at]) { changed.push(at) }
  }

  changed
}

pub fn compare(term: Term, planned: [Lesson]) -> Summary {
  if term.dropped.is_empty() and term.lessons.all(lesson => lesson.activities.is_empty()) {
    return :no_earlier_plan
  }

  moves = find_moves(term, planned)
  if not (moves.is_empty() and term.dropped.is_empty()) { return :moved(moves, find_removed(term)) }

  changed = changed_lessons(term, planned)
  if changed.is_empty() { :nothing_moved } else { :changed_within(changed) }
}
