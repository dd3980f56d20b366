// Fits a term's topics and reviews into its lessons. It takes one topic at a time and books all of
// its reviews before it turns to the next, so new material gets the time that reviews leave.
import time { Date }
import ./reviews { LastVisit }
import ./teaching
import ./term { Activity, Lesson, Term, TopicId }
import ./timetable { Timetable }

// Why something isn't in the plan.
pub type Reason =
  | waits_for(prerequisite: TopicId)
  | no_time(needed: Int, free: Int)
  | only_scraps(needed: Int, free: Int)
  | term_ends(Due)
  | lessons_full(Due)

// A review that has to come at least `gap` days after `since`. Later reviews are left out with it.
pub data Due { number: Int, since: Date, gap: Int }

pub data LeftOut { topic: TopicId, reason: Reason }

pub data Plan { lessons: List<Lesson>, left_out: List<LeftOut> }

type Planner {
  timetable: Timetable,
  // The lesson in which the latest topic ends. No topic starts before it, so prerequisites, which
  // are planned first, are also taught first.
  frontier: Size = 0,
  // For each topic that can't be built on, the prerequisite that has no place, which may be itself.
  missing: Map<TopicId, TopicId> = Map(),
  left_out: List<LeftOut> = [],
}

fn Planner.add_topic(edit self, term: Term, id: TopicId) {
  topic = term.topics[id]
  if topic.prerequisites.filter_map(earlier => @missing.get(earlier)).first() is some(missing) {
    @missing[id] = missing
    @left_out.push(LeftOut { topic: id, reason: :waits_for(missing) })
    return
  }

  needed = topic.minutes
  openings = teaching.openings(@timetable.lessons, @frontier)
  parts = teaching.split_topic(needed, openings, term.shortest_part) else {
    free = openings.sum(opening => Int(opening.minutes))
    reason: Reason = if free < needed { :no_time(needed, free) } else { :only_scraps(needed, free) }
    @missing[id] = id
    @left_out.push(LeftOut { topic: id, reason })
    return
  }

  for part in parts {
    @timetable.book(part.at, Activity { kind: :new, topic: id, minutes: part.minutes })
    @frontier = part.at
  }

  @add_reviews(term, id, LastVisit { date: term.lessons[@frontier].date })
}

fn Planner.add_reviews(edit self, term: Term, id: TopicId, start: LastVisit) {
  minutes = term.review_minutes
  var last = start, done = 0
  for at in reviews.space_reviews(@timetable.lessons, start, term.gaps, minutes) {
    @timetable.book(at, Activity { kind: :review, topic: id, minutes })
    last = last.followed_on(term.lessons[at].date)
    done += 1
  }

  wanted = term.gaps.get(done) else return
  due = Due { number: done + 1, since: last.date, gap: last.least_gap(wanted) }
  is_in_term = term.lessons.any(lesson => last.days_until(lesson.date) >= due.gap)
  reason: Reason = if is_in_term { :lessons_full(due) } else { :term_ends(due) }
  @left_out.push(LeftOut { topic: id, reason })
}

pub fn make_plan(term: Term) -> Plan {
  order = term.teaching_order() catch _ { panic("the reader refuses circular prerequisites") }
  var planner = Planner { timetable: Timetable(term.lessons) }
  for id in order { planner.add_topic(term, id) }

  Plan { lessons: planner.timetable.lessons, left_out: planner.left_out }
}
