// Compares the plan that was in the file with the new one.
import ./teaching { Part }
import ./term { ExamId, Lesson, Term, TopicId }

// Where a topic is planned. Taught lessons aren't included, since they never move.
pub data Places { teaching: List<Part> = [], reviews: List<Size> = [] }

pub data Move { topic: TopicId, was: Places, now: Places }

fn planned_places(topic_count: Size, lessons: [Lesson]) -> List<Places> {
  var topics = List.filled(topic_count, Places {})
  for at, lesson in lessons {
    if lesson.status == :taught { continue }
    for activity in lesson.activities {
      match activity.work {
        :new(id) => topics[id].teaching.push(Part { at, minutes: activity.minutes })
        :review(id) => topics[id].reviews.push(at)
        :sit(_) => {}
      }
    }
  }

  topics
}

pub fn find_moves(term: Term, planned: [Lesson]) -> List<Move> {
  before = planned_places(term.topics.size, term.lessons)
  after = planned_places(term.topics.size, planned)
  var moves = List<Move>()
  for topic, was in before {
    if was != after[topic] { moves.push(Move { topic, was, now: after[topic] }) }
  }

  moves
}

// The lessons in which a test is planned. An edited file may have had it in several.
pub data ExamMove { exam: ExamId, was: List<Size>, now: List<Size> }

fn planned_sittings(exam_count: Size, lessons: [Lesson]) -> List<List<Size>> {
  var exams = List.filled(exam_count, List<Size>())
  for at, lesson in lessons {
    if lesson.status == :taught { continue }
    for activity in lesson.activities {
      if activity.work is :sit(id) { exams[id].push(at) }
    }
  }

  exams
}

pub fn find_exam_moves(term: Term, planned: [Lesson]) -> List<ExamMove> {
  before = planned_sittings(term.exams.size, term.lessons)
  after = planned_sittings(term.exams.size, planned)
  var moves = List<ExamMove>()
  for exam, was in before {
    if was != after[exam] { moves.push(ExamMove { exam, was, now: after[exam] }) }
  }

  moves
}
