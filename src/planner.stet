// Makes a term's plan. It tries passes of booking.stet to find which topics may hold time back to
// avoid a short last part, and then uses any leeway.
import ./booking { plan_with, planning_order }
import ./early_reviews
import ./pace { Pace }
import ./plan { LeftOut, Plan }
import ./progress
import ./rules { has_exam_to_teach_for, is_true_reason }
import ./term { Lesson, Term, TopicId, is_in_order }

part proofs/planner

// What the tests need of the teaching. That includes a test that's done or has no lesson, and the
// topics ahead of a covered one, so that the answer is the same once a lesson has been taught.
fn pace_for_exams(term: Term, order: [TopicId]) -> Pace {
  proved require is_in_order(term.lessons)

  claim result.goal == 0 or has_exam_to_teach_for(term)

  so_far = progress.so_far(term)
  covered = Set.of(term.exams.flat_map(exam => exam.covers))
  last = order.find_last_where(id => covered.has(id) and not so_far[id].is_finished())
    else return Pace.unhurried()
  unreviewed = plan_with(Term { ..term, gaps: [] }, Pace.unhurried(), Set())
  Pace.of(term, unreviewed.lessons, order[..last + 1])
}

// The topics that are split, and whose last part is short.
fn ending_in_scraps(term: Term, plan: Plan) -> Set<TopicId> {
  var begun = Set<TopicId>(), found = Set<TopicId>()
  for lesson in plan.lessons {
    if lesson.status != :open { continue }
    for activity in lesson.activities {
      :new(id) = activity.work else continue
      is_first_part = begun.add(id)
      if not is_first_part and activity.minutes < term.shortest_part { _ = found.add(id) }
    }
  }

  found
}

// Time that a topic holds back is lost to the ones after it. So this starts by filling every
// lesson, and lets each topic in turn hold time back only if no topic then drops out or is shorter
// for a test. Each choice looks only at what comes after it, so it's made the same way once the
// earlier lessons have been taught.
fn plan_at_full_gaps(term: Term) -> Plan {
  proved require is_in_order(term.lessons)

  claim rules.is_sound(term, result)

  order = planning_order(term, progress.so_far(term))
  pace = pace_for_exams(term, order)
  var holding_back = Set<TopicId>(), plan = plan_with(term, pace, holding_back)
  var scrappy = ending_in_scraps(term, plan)
  for id in order {
    if not scrappy.has(id) { continue }
    _ = holding_back.add(id)
    tidier = plan_with(term, pace, holding_back)
    if tidier.costs_more_than(plan) {
      _ = holding_back.swap_remove(id)
    } else {
      plan = tidier
      scrappy = ending_in_scraps(term, plan)
    }
  }

  plan
}

pub fn make_plan(term: Term) -> Plan {
  proved require is_in_order(term.lessons)

  claim rules.is_sound(term, result)
  claim if term.leeway > 0 {
    every named in result.left_out { rules.is_beyond_leeway(term, result.lessons, named) }
  }

  // Rule 11: leeway only adds reviews to the plan that the same term gets without it.
  claim rules.only_adds_reviews(
    plan_at_full_gaps(Term { ..term, leeway: 0 }).lessons,
    result.lessons,
  )
  claim if term.leeway == 0 { result == plan_at_full_gaps(term) }

  plan = plan_at_full_gaps(Term { ..term, leeway: 0 })
  proof leeway_keeps_a_plan_sound(term, plan)
  if term.leeway == 0 { plan } else { early_reviews.added_to(term, plan) }
}
