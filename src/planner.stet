// Fits a term's topics into its lessons, one topic at a time.
import ./teaching
import ./term { Activity, Lesson, Term, TopicId }
import ./timetable { Timetable }

// Why something isn't in the plan.
pub type Reason =
  | waits_for(prerequisite: TopicId)
  | no_time(needed: Int, free: Int)
  | only_scraps(needed: Int, free: Int)

pub data LeftOut { topic: TopicId, reason: Reason }

pub data Plan { lessons: List<Lesson>, left_out: List<LeftOut> }

type Planner {
  timetable: Timetable,
  // The lesson in which the latest topic ends. No topic starts before it, so prerequisites, which
  // are planned first, are also taught first.
  frontier: Size = 0,
  // For each topic that can't be built on, the prerequisite that has no place, which may be itself.
  missing: Map<TopicId, TopicId> = Map(),
  left_out: List<LeftOut> = [],
}

fn Planner.add_topic(edit self, term: Term, id: TopicId) {
  topic = term.topics[id]
  if topic.prerequisites.filter_map(earlier => @missing.get(earlier)).first() is some(missing) {
    @missing[id] = missing
    @left_out.push(LeftOut { topic: id, reason: :waits_for(missing) })
    return
  }

  needed = topic.minutes
  openings = teaching.openings(@timetable.lessons, @frontier)
  parts = teaching.split_topic(needed, openings, term.shortest_part) else {
    free = openings.sum(opening => Int(opening.minutes))
    reason: Reason = if free < needed { :no_time(needed, free) } else { :only_scraps(needed, free) }
    @missing[id] = id
    @left_out.push(LeftOut { topic: id, reason })
    return
  }

  for part in parts {
    @timetable.book(part.at, Activity { topic: id, minutes: part.minutes })
    @frontier = part.at
  }
}

pub fn make_plan(term: Term) -> Plan {
  order = term.teaching_order() catch _ { panic("the reader refuses circular prerequisites") }
  var planner = Planner { timetable: Timetable(term.lessons) }
  for id in order { planner.add_topic(term, id) }

  Plan { lessons: planner.timetable.lessons, left_out: planner.left_out }
}
