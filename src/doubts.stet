// Finds the taught lessons that break a rule. They stay as they are, but the cause may be a slip,
// such as marking a lesson taught without replanning after an earlier one was canceled.
import time { Date }
import ./progress { Progress }
import ./term { ExamId, Term, TopicId }

pub type Fault =
  | lists_nothing
  | overfull
  | early_teaching(topic: TopicId, unfinished: TopicId)
  | early_review(topic: TopicId, how: EarlyReview)
  | early_exam(exam: ExamId, unfinished: TopicId)

// Only the last of these counts as a review.
pub type EarlyReview = topic_unfinished | same_day | too_soon(gap: Int, needed: Int)

// Something that's wrong with the lesson at this position.
pub data Doubt { at: Size, fault: Fault }

// What's wrong with a review on this date, of a topic that had got this far.
fn judge_review(term: Term, before: Progress, date: Date) -> EarlyReview? {
  last = before.last_visit else return :topic_unfinished
  gap = last.days_until(date)
  if gap == 0 { return :same_day }

  wanted = try term.gaps.get(before.reviews_done)  // An extra review is never too soon.
  needed = last.least_gap(wanted - term.leeway)
  if gap >= needed { return none }
  :too_soon(gap, needed)
}

// In the order of the lessons and their lines.
pub fn find(term: Term) -> List<Doubt> {
  var found = List<Doubt>(), topics = List.filled(term.topics.size, Progress {})
  for at, lesson in term.lessons {
    if lesson.status != :taught { continue }
    if lesson.activities.is_empty() and topics.any(topic => not topic.is_finished()) {
      found.push(Doubt { at, fault: :lists_nothing })
    }

    if lesson.used_minutes() > lesson.minutes { found.push(Doubt { at, fault: :overfull }) }
    for activity in lesson.activities {
      match activity.work {
        :new(id) => for earlier in term.topics[id].prerequisites {
          if topics[earlier].is_finished() { continue }
          found.push(Doubt { at, fault: :early_teaching(id, earlier) })
        }
        :review(id) => if judge_review(term, topics[id], lesson.date) is some(how) {
          found.push(Doubt { at, fault: :early_review(id, how) })
        }
        :sit(id) => for covered in term.exams[id].covers {
          if topics[covered].is_finished() { continue }
          found.push(Doubt { at, fault: :early_exam(id, covered) })
        }
      }

      progress.record(edit topics, term, activity, lesson.date)
    }
  }

  found
}
