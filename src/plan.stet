// What a plan is: its lessons, what it leaves out and why, and how each test fares.
import ./reviews { LastVisit }
import ./term { Lesson, Term, TopicId }

// What's missing from the plan, and why: the topic itself, or its reviews from this one on.
pub type Reason = topic(TopicReason) | review(Due, ReviewReason)

// `after` is the last topic ahead that has teaching planned, and the free minutes are counted from
// the lesson in which it ends.
pub type TopicReason =
  | waits_for(prerequisite: TopicId)
  | no_time(needed: Int, free: Int, after: TopicId?)
  | only_scraps(needed: Int, free: Int, after: TopicId?)

pub type ReviewReason = term_ends | lessons_full | exams_need_time

// A review that has to come at least `gap` days after the last visit, unless it's given leeway.
// Later reviews are left out with it.
pub data Due { number: Int, last: LastVisit, gap: Int }

pub fn Due.of(term: Term, number: Int, last: LastVisit) -> Due {
  Due { number, last, gap: last.least_gap(term.gaps[number - 1]) }
}

// The reason to give if no lesson that's late enough has room.
pub fn Due.lack_of_lessons(self, term: Term) -> Reason {
  is_in_term = term.lessons.last() is some(lesson) and @last.days_until(lesson.date) >= @gap
  :review(self, if is_in_term { :lessons_full } else { :term_ends })
}

pub data LeftOut { topic: TopicId, reason: Reason }

// `minutes_short` has, for each topic that the test covers, what's still untaught when it begins.
pub type Outcome = done | planned(at: Size, minutes_short: List<Int>) | no_room

// Whether some topic is shorter for the test here than in another plan.
fn Outcome.is_shorter_than(self, other: Outcome) -> Bool {
  (:planned(_, short), :planned(_, other_short)) = (self, other) else return false
  any index in 0..short.size { short[index] > other_short[index] }
}

// `outcomes` has one for each test.
pub data Plan { lessons: List<Lesson>, left_out: List<LeftOut>, outcomes: List<Outcome> }

fn Plan.lost_topics(self) -> Set<TopicId> {
  Set.of(@left_out.filter(named => named.reason is :topic(_)).map(named => named.topic))
}

// Whether this plan loses a topic that the other has, or leaves one shorter for a test.
pub fn Plan.costs_more_than(self, other: Plan) -> Bool {
  not other.lost_topics().has_all(@lost_topics())
    or any id in 0..@outcomes.size { @outcomes[id].is_shorter_than(other.outcomes[id]) }
}
