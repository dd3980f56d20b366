// Fits a term's topics and reviews into its lessons. It takes one topic at a time and books all of
// its reviews before it turns to the next, so new material gets the time that reviews leave.
import time { Date }
import ./progress { Progress }
import ./reviews { LastVisit }
import ./teaching { Part }
import ./term { Activity, Lesson, Minutes, Term, Topic, TopicId, is_valid_order }
import ./timetable { Timetable }

// Why something isn't in the plan.
pub type Reason =
  | waits_for(prerequisite: TopicId)
  | no_time(needed: Int, free: Int)
  | only_scraps(needed: Int, free: Int)
  | term_ends(Due)
  | lessons_full(Due)

// A review that has to come at least `gap` days after `since`. Later reviews are left out with it.
pub data Due { number: Int, since: Date, gap: Int }

pub data LeftOut { topic: TopicId, reason: Reason }

pub data Plan { lessons: List<Lesson>, left_out: List<LeftOut> }

type Planner {
  timetable: Timetable,
  // The lesson in which the latest topic ends. No topic starts before it, so prerequisites, which
  // are planned first, are also taught first.
  frontier: Size = 0,
  // For each topic that can't be built on, the prerequisite that has no place, which may be itself.
  missing: Map<TopicId, TopicId> = Map(),
  left_out: List<LeftOut> = [],
}

fn Planner.add_topic(edit self, term: Term, id: TopicId, so_far: Progress) {
  topic = term.topics[id]
  if topic.prerequisites.filter_map(earlier => @missing.get(earlier)).first() is some(missing) {
    @missing[id] = missing
    if not so_far.is_finished() {
      @left_out.push(LeftOut { topic: id, reason: :waits_for(missing) })
    }

    return
  }

  if so_far.is_finished() { return }

  needed = Minutes(topic.minutes - so_far.minutes_taught)
  openings = teaching.openings(@timetable.lessons, @frontier)
  parts = teaching.split_topic(needed, openings, term.shortest_part) else {
    free = openings.sum(opening => Int(opening.minutes))
    reason: Reason = if free < needed { :no_time(needed, free) } else { :only_scraps(needed, free) }
    @missing[id] = id
    @left_out.push(LeftOut { topic: id, reason })
    return
  }

  for part in parts {
    @timetable.book(part.at, Activity { kind: :new, topic: id, minutes: part.minutes })
    @frontier = part.at
  }

  @add_reviews(term, id, LastVisit { date: term.lessons[@frontier].date }, 0)
}

fn Planner.add_reviews(edit self, term: Term, id: TopicId, start: LastVisit, reviews_done: Int) {
  if reviews_done >= term.gaps.size { return }

  minutes = term.review_minutes
  var last = start, done = reviews_done
  chosen = reviews.space_reviews(@timetable.lessons, start, term.gaps[reviews_done..], minutes)
  for index, at in chosen {
    invariant every later in index..chosen.size {
      teaching.has_room(@timetable.lessons, Part { at: chosen[later], minutes })
    }

    @timetable.book(at, Activity { kind: :review, topic: id, minutes })
    last = last.followed_on(term.lessons[at].date)
    done += 1
  }

  wanted = term.gaps.get(done) else return
  due = Due { number: done + 1, since: last.date, gap: last.least_gap(wanted) }
  is_in_term = term.lessons.any(lesson => last.days_until(lesson.date) >= due.gap)
  reason: Reason = if is_in_term { :lessons_full(due) } else { :term_ends(due) }
  @left_out.push(LeftOut { topic: id, reason })
}

// The topics that have been taught, in the order of their last teaching. That's the order in which
// their reviews were first booked, so a lesson that goes as planned moves nothing.
fn taught_order(term: Term) -> List<TopicId> {
  var seen = Set<TopicId>()
  for lesson in reverse term.lessons {
    if lesson.status != :taught { continue }
    for activity in reverse lesson.activities {
      if activity.kind == :new { _ = seen.add(activity.topic) }
    }
  }

  seen.keys().reversed()
}

// Whether each topic is half taught, or is one that a half-taught topic builds on.
fn urgent_topics(topics: [Topic], order: [TopicId], so_far: [Progress]) -> List<Bool> {
  proved require is_valid_order(topics, order) and so_far.size == topics.size

  claim result.size == topics.size
  claim every id, topic in topics {
    if result[id] {
      every earlier in topic.prerequisites { result[earlier] }
    }
  }

  var is_urgent = so_far.map(topic => topic.minutes_taught > 0 and not topic.is_finished())
  for place, id in reverse order {
    invariant is_urgent.size == topics.size
    invariant every done in order[place..] {
      if is_urgent[done] {
        every earlier in topics[done].prerequisites { is_urgent[earlier] }
      }
    }

    if not is_urgent[id] { continue }
    for earlier in topics[id].prerequisites { is_urgent[earlier] = true }
  }

  is_urgent
}

// The teaching order, but with half-taught topics and their prerequisites first.
fn planning_order(term: Term, so_far: [Progress]) -> List<TopicId> {
  proved require so_far.size == term.topics.size

  claim is_valid_order(term.topics, result)

  order = term.teaching_order() catch _ { panic("the reader refuses circular prerequisites") }
  is_urgent = urgent_topics(term.topics, order, so_far)
  order.sorted_by(id => not is_urgent[id])
}

pub fn make_plan(term: Term) -> Plan {
  claim timetable.respects(term.lessons, result.lessons)

  so_far = progress.so_far(term)
  var planner = Planner { timetable: Timetable(term.lessons) }
  for id in taught_order(term) {
    last_visit = so_far[id].last_visit else continue
    planner.add_reviews(term, id, last_visit, so_far[id].reviews_done)
  }

  for id in planning_order(term, so_far) { planner.add_topic(term, id, so_far[id]) }

  Plan { lessons: planner.timetable.lessons, left_out: planner.left_out }
}
