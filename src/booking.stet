// Books a term's topics and reviews in one pass. It takes one topic at a time and books all of its
// reviews before it turns to the next, so new material gets the time that reviews leave. Tests get
// their time before either, and a review gives way to the topics that they depend on.
import ./exams
import ./pace { Pace }
import ./plan { Due, LeftOut, Plan, TopicReason }
import ./progress { Progress, is_end_of }
import ./reviews { LastVisit }
import ./rules {
  Steps, blames_only_misfits, builds_on, builds_on_within, has_exam_to_teach_for, is_complete,
  is_named, is_named_for_time, is_planned_last, is_taught_by, is_true_reason,
}
import ./teaching { Part }
import ./term { Activity, Minutes, Term, Topic, TopicId, is_in_order, is_valid_order }
import ./timetable { Timetable, changes_only, has_true_reasons, reasons_stay_true }
import ./visits { minutes_owed, taught_visits, teaching_minutes, visits, visits_in }

part proofs/booking

type Pass {
  timetable: Timetable,
  pace: Pace,
  latest_topic: TopicId? = none,  // the last whose teaching was booked
  // The lesson in which the latest topic ends. No topic starts before it, so prerequisites, which
  // are planned first, are also taught first.
  frontier: Size = 0,
  // For each topic that can't be built on, the prerequisite that has no place, which may be itself.
  missing: Map<TopicId, TopicId> = Map(),
  left_out: List<LeftOut> = [],
}
  claim is_taught_by(@timetable.term, @timetable.lessons, @frontier)
  // The frontier is no later than it has to be, or topics would be refused time that's free.
  claim every at in 0..@frontier { not is_taught_by(@timetable.term, @timetable.lessons, at) }

  claim is_planned_last(@timetable.term, @timetable.lessons, @latest_topic)

  claim @pace.goal == 0 or has_exam_to_teach_for(@timetable.term)

  claim blames_only_misfits(@left_out)
  claim every id, base in @missing {
    is_named_for_time(@left_out, base) and (base == id or builds_on(@timetable.term, id, base))
  }

fn Pass.add_topic(edit self, term: Term, id: TopicId, so_far: Progress, may_hold_back: Bool) {
  proved require identical(@timetable.term, term) and id < term.topics.size
  proved require so_far.sums_up(taught_visits(term.lessons, id), term.topics[id].minutes)
  proved require if so_far.is_finished() {
    has_all_minutes(@timetable, id)
  } else {
    @has_not_touched(id)
  }

  proved require every earlier in term.topics[id].prerequisites {
    has_all_minutes(@timetable, earlier) or @missing.has(earlier)
  }

  claim changes_only(id, old @timetable, @timetable)
  claim if so_far.is_finished() {
    @timetable.lessons == (old @timetable).lessons and @left_out == old @left_out
  } else {
    settles(id, old self, self)
  }

  claim has_all_minutes(@timetable, id) or @missing.has(id)
  claim every other, _ in old @missing { @missing.has(other) }

  // A topic is left out for lack of time only if it can't fit in what the topics ahead of it have
  // left. Its reason gives that number of minutes, and names the last of those topics.
  claim every named in @left_out[(old @left_out).size..] {
    if named.reason is :topic(:no_time(needed, free, after) | :only_scraps(needed, free, after)) {
      free == teaching.time_left_from((old @timetable).lessons, old @frontier)
        and teaching.cannot_fit((old @timetable).lessons, old @frontier, needed, term.shortest_part)
        and is_planned_last(term, (old @timetable).lessons, after)
    }
  }

  topic = term.topics[id]
  if topic.prerequisites.filter_map(earlier => @missing.get(earlier)).first() is some(missing) {
    proof chains_extend(term, id, missing)
    @missing[id] = missing
    if not so_far.is_finished() {
      @left_out.push(LeftOut { topic: id, reason: :topic(:waits_for(missing)) })
    }

    return
  }

  if so_far.is_finished() { return }

  needed = Minutes(topic.minutes - so_far.minutes_taught)
  openings = teaching.openings(@timetable.lessons, @frontier, needed, term.shortest_part)
  parts = teaching.split_topic(needed, openings, term.shortest_part, may_hold_back) else {
    free = openings.sum(opening => Int(opening.minutes))
    reason: TopicReason = if free < needed {
      :no_time(needed, free, @latest_topic)
    } else {
      :only_scraps(needed, free, @latest_topic)
    }

    @missing[id] = id
    @left_out.push(LeftOut { topic: id, reason: :topic(reason) })
    return
  }

  @add_teaching(id, parts)
  @add_reviews(term, id, LastVisit { date: term.lessons[@frontier].date }, 0)
}

fn Pass.add_teaching(edit self, id: TopicId, parts: [Part]) {
  spec term = (old @timetable).term
  proved require id < term.topics.size and parts.size > 0 and teaching.is_ascending(parts)
  proved require every part in parts {
    teaching.has_room(@timetable.lessons, part) and part.at >= @frontier
  }

  proved require every earlier in term.topics[id].prerequisites {
    earlier != id and has_all_minutes(@timetable, earlier)
  }

  proved require every visit in visits(@timetable.lessons, id) { not visit.is_planned }
  proved require parts.sum(part => part.minutes)
    == minutes_owed(term, id, visits(@timetable.lessons, id))

  claim changes_only(id, old @timetable, @timetable)
  claim identical(@missing, old @missing) and @left_out == old @left_out
  claim minutes_owed(term, id, visits(@timetable.lessons, id)) == 0
  claim visits(@timetable.lessons, id).last() is some(visit)
    and visit.kind == :new
    and visit.at == @frontier

  for index, part in parts {
    invariant changes_only(id, old @timetable, @timetable)
    invariant is_taught_by(@timetable.term, @timetable.lessons, @frontier)
    invariant every later in index..parts.size { parts[later].at >= @frontier }
    invariant every later in index..parts.size {
      teaching.has_room(@timetable.lessons, parts[later])
        and every visit in visits(@timetable.lessons, id) { visit.at < parts[later].at }
    }

    invariant parts[index..].sum(it => it.minutes)
      == minutes_owed(term, id, visits(@timetable.lessons, id))
    invariant index == 0
      or (visits(@timetable.lessons, id).last() is some(visit)
        and visit.kind == :new
        and visit.at == @frontier)

    @timetable.book(part.at, Activity { work: :new(id), minutes: part.minutes })
    @pace.record_teaching(part.at, part.minutes)
    @frontier = part.at
    @latest_topic = id
  }
}

fn Pass.add_reviews(edit self, term: Term, id: TopicId, start: LastVisit, reviews_done: Int) {
  proved require identical(@timetable.term, term) and id < term.topics.size
  proved require minutes_owed(term, id, visits(@timetable.lessons, id)) <= 0
  proved require is_end_of(visits(@timetable.lessons, id), start, reviews_done)

  claim changes_only(id, old @timetable, @timetable)
  claim settles(id, old self, self)
  claim every named in @left_out[(old @left_out).size..] { named.reason is :review(_, _) }

  claim has_all_minutes(@timetable, id) and identical(@missing, old @missing)

  if reviews_done >= term.gaps.size { return }

  minutes = term.review_minutes
  var last = start
  for done in reviews_done..term.gaps.size {
    invariant changes_only(id, old @timetable, @timetable) and @left_out == old @left_out
    invariant minutes_owed(term, id, visits(@timetable.lessons, id)) <= 0
    invariant is_taught_by(@timetable.term, @timetable.lessons, @frontier)
    invariant is_planned_last(@timetable.term, @timetable.lessons, @latest_topic)
    invariant is_end_of(visits(@timetable.lessons, id), last, done)
    invariant @pace.goal == (old @pace).goal

    due = Due.of(term, done + 1, last)
    first = reviews.next_review(@timetable.lessons, last, term.gaps[done], minutes) else {
      @left_out.push(LeftOut { topic: id, reason: due.lack_of_lessons(term) })
      return
    }

    at = @pace.first_to_spare(@timetable.lessons, first, minutes) else {
      @left_out.push(LeftOut { topic: id, reason: :review(due, :exams_need_time) })
      return
    }

    @timetable.book(at, Activity { work: :review(id), minutes })
    @pace.record_review(@timetable.lessons, at)
    last = last.followed_on(term.lessons[at].date)
  }
}

// The topics that have been taught, in the order of their last teaching. That's the order in which
// their reviews were first booked, so a lesson that goes as planned moves nothing.
fn taught_order(term: Term) -> List<TopicId> {
  claim result.all_distinct(id => id)
  claim every id in 0..term.topics.size {
    result.has(id) or teaching_minutes(taught_visits(term.lessons, id)) == 0
  }

  var seen = Set<TopicId>()
  for at, lesson in reverse term.lessons {
    invariant every id in 0..term.topics.size {
      seen.has(id)
        or teaching_minutes(taught_visits(term.lessons, id))
          == teaching_minutes(taught_visits(term.lessons[..at], id))
    }

    if lesson.status != :taught { continue }
    for slot, activity in reverse lesson.activities {
      invariant every id in 0..term.topics.size {
        seen.has(id)
          or teaching_minutes(taught_visits(term.lessons, id)) == teaching_minutes(
            taught_visits(term.lessons[..at], id) + visits_in(lesson, at, slot, id)
          )
      }

      if activity.work is :new(id) { _ = seen.add(id) }
    }
  }

  seen.keys().reversed()
}

// Whether each topic is half taught, or is one that a half-taught topic builds on.
fn urgent_topics(topics: [Topic], order: [TopicId], so_far: [Progress]) -> List<Bool> {
  proved require is_valid_order(topics, order) and so_far.size == topics.size

  claim result.size == topics.size
  claim every id, topic in topics {
    if result[id] {
      every earlier in topic.prerequisites { result[earlier] }
    }
  }

  var is_urgent = so_far.map(topic => topic.minutes_taught > 0 and not topic.is_finished())
  for place, id in reverse order {
    invariant every done in order[place..] {
      if is_urgent[done] {
        every earlier in topics[done].prerequisites { is_urgent[earlier] }
      }
    }

    if not is_urgent[id] { continue }
    for earlier in topics[id].prerequisites { is_urgent[earlier] = true }
  }

  is_urgent
}

// The teaching order, but with half-taught topics and their prerequisites first.
pub fn planning_order(term: Term, so_far: [Progress]) -> List<TopicId> {
  proved require so_far.size == term.topics.size

  claim is_valid_order(term.topics, result)

  order = term.teaching_order() catch _ { panic("the reader refuses circular prerequisites") }
  is_urgent = urgent_topics(term.topics, order, so_far)
  order.sorted_by(id => not is_urgent[id])
}

// The plan in which only these topics hold time back to avoid a short last part.
pub fn plan_with(term: Term, pace: Pace, holding_back: Set<TopicId>) -> Plan {
  proved require is_in_order(term.lessons)
  proved require pace.goal == 0 or has_exam_to_teach_for(term)

  claim rules.is_sound(term, result)

  so_far = progress.so_far(term)
  var pass = Pass { timetable: Timetable(term), pace }
  taught = taught_order(term)
  for place, id in taught {
    invariant identical(pass.timetable.term, term)
    invariant has_true_reasons(pass.timetable, pass.left_out)
    invariant pass.left_out.all_distinct(named => named.topic)
    invariant every other in 0..term.topics.size {
      if so_far[other].is_finished() and taught[..place].has(other) {
        pass.has_settled(other) and has_all_minutes(pass.timetable, other)
      } else {
        pass.has_not_touched(other)
      }
    }

    last_visit = so_far[id].last_visit else continue
    spec before = pass
    pass.add_reviews(term, id, last_visit, so_far[id].reviews_done)
    proof reasons_stay_true(id, before.timetable, pass.timetable, before.left_out)
  }

  order = planning_order(term, so_far)
  for place, id in order {
    invariant identical(pass.timetable.term, term)
    invariant has_true_reasons(pass.timetable, pass.left_out)
    invariant pass.left_out.all_distinct(named => named.topic)
    invariant every other in 0..term.topics.size {
      if so_far[other].is_finished() {
        pass.has_settled(other) and has_all_minutes(pass.timetable, other)
      } else if order[..place].has(other) {
        pass.has_settled(other)
          and (has_all_minutes(pass.timetable, other) or pass.missing.has(other))
      } else {
        pass.has_not_touched(other)
      }
    }

    spec before = pass
    pass.add_topic(term, id, so_far[id], holding_back.has(id))
    prove if not so_far[id].is_finished() { has_true_reasons(pass.timetable, before.left_out) } by {
      reasons_stay_true(id, before.timetable, pass.timetable, before.left_out)
    }
  }

  outcomes = exams.outcomes(term, pass.timetable.lessons)
  Plan { lessons: pass.timetable.lessons, left_out: pass.left_out, outcomes }
}
