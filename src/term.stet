// What a teacher says about a term: its lessons, its topics, how to review them and its tests.
import graph
import time { Date }

// Far above any real length or gap, and low enough that no total can overflow.
pub const max_number = 1_000_000

pub type Minutes = Int where 1 <= it <= max_number
pub type Days = Int where 1 <= it <= max_number

// How many days sooner than its gap a review may come. It's 0 if the teacher hasn't set one.
pub type Leeway = Int where 0 <= it <= max_number

// A topic's position in `Term.topics`.
pub type TopicId = Size

pub data Topic { name: Text, minutes: Minutes, prerequisites: List<TopicId> = [] }

// A test's position in `Term.exams`.
pub type ExamId = Size

// What the teacher calls a test. The code says "exam", since "test" is Stet's word for its own.
pub data Exam {
  name: Text,
  date: Date,  // the earliest that it may be sat
  minutes: Minutes,
  covers: List<TopicId> = [],  // each once, in the order that the topics are listed
}

// A topic or a test.
pub type Subject = topic(TopicId) | exam(ExamId)

pub table SubjectKind | noun: Str {
  topic               | "topic"
  exam                | "test"
}

// What some of a lesson's time is spent on.
pub type Work = new(TopicId) | review(TopicId) | sit(ExamId)
pub data Activity { work: Work, minutes: Minutes }

// The word that begins an activity's line, and what that line names. The file spells each word as
// its case is spelled here.
pub table Keyword | kind: SubjectKind {
  new             | :topic
  review          | :topic
  sit             | :exam
}

pub fn Work.keyword(self) -> Keyword {
  match self {
    :new(_) => :new
    :review(_) => :review
    :sit(_) => :sit
  }
}

pub fn Work.subject(self) -> Subject {
  match self {
    :new(id) | :review(id) => :topic(id)
    :sit(id) => :exam(id)
  }
}

pub fn Activity.topic(self) -> TopicId? {
  match @work {
    :new(id) | :review(id) => id
    :sit(_) => none
  }
}

pub spec fn Activity.is_visit_to(self, id: Int) -> Bool {
  @work is :new(topic) | :review(topic) and topic == id
}

pub type Status = open | taught | canceled

pub data Lesson {
  date: Date,
  minutes: Minutes,
  status: Status = :open,
  // What was really taught, if the lesson is marked so. Otherwise it's only a plan.
  activities: List<Activity> = [],
  line_number: Int,
}

pub fn Lesson.used_minutes(self) -> Int { @activities.sum(activity => activity.minutes) }

// For claims, so that none of them takes the code's word for how full a lesson is.
pub spec fn Lesson.time_left(self) -> Int {
  if @status != :open { return 0 }
  @minutes - @activities.sum(activity => activity.minutes)
}

pub fn Lesson.free_minutes(self) -> Int {
  claim result == @time_left()

  if @status == :open { @minutes - @used_minutes() } else { 0 }
}

// Lessons are in date order, and none that's still to be taught comes before one that has been.
pub spec fn is_in_order(lessons: [Lesson]) -> Bool {
  every later in 0..lessons.size {
    every earlier in 0..later {
      lessons[earlier].date.day_number() <= lessons[later].date.day_number()
        and not (lessons[earlier].status == :open and lessons[later].status == :taught)
    }
  }
}

// A line of the last plan that names a topic or a test that's no longer in the file.
pub data Dropped { kind: SubjectKind, name: Text }

pub data Term {
  gaps: List<Days> = [2, 7, 14],  // before each review, counted from the visit before it
  leeway: Leeway = 0,
  review_minutes: Minutes = 5,
  shortest_part: Minutes = 10,  // the least of a topic that's worth splitting off
  topics: List<Topic> = [],
  exams: List<Exam> = [],      // in order of date, and then as listed
  lessons: List<Lesson> = [],  // in date order
  // The lines that `Lesson.activities` has to leave out, in the file's order. The key is their
  // lesson's line number, and a lesson that has none isn't here.
  dropped: Map<Int, List<Dropped>> = Map(),
  plan_lines: Set<Int> = Set(),  // the numbers of the lines that hold the last plan, for the audit
}

// Whether `planned` is just the work that the file listed for this lesson, in order and minutes
// too.
pub fn Term.is_unchanged_at(self, at: Size, planned: Lesson) -> Bool {
  @lessons[at].activities == planned.activities and not @dropped.has(@lessons[at].line_number)
}

pub fn Term.name_of(self, subject: Subject) -> Str {
  match subject {
    :topic(id) => @topics[id].name
    :exam(id) => @exams[id].name
  }
}

// Every topic comes once, and after all of its prerequisites.
pub spec fn is_valid_order(topics: [Topic], order: [TopicId]) -> Bool {
  (every id in order { id < topics.size })
    and (every id in 0..topics.size { order.has(id) })
    and order.all_distinct(id => id)
    and every place, id in order {
      every earlier in topics[id].prerequisites { order[..place].has(earlier) }
    }
}

// `Graph.of` would be shorter, but only `from_edges` says which edges the graph has.
fn prerequisite_graph(topics: [Topic]) -> graph.Graph {
  claim result.node_count == topics.size
  claim every id, topic in topics {
    every earlier in topic.prerequisites {
      earlier < topics.size and result.has_edge(id, u32.wrap(earlier))
    }
  }

  var edges = List<(Int, Int)>()
  for id, topic in topics {
    invariant every done in 0..id {
      every earlier in topics[done].prerequisites { edges.has((done, earlier)) }
    }

    edges.append(topic.prerequisites.map(earlier => (Int(id), Int(earlier))))
  }

  graph.Graph.from_edges(topics.size, edges) else panic("every prerequisite is a topic")
}

// The topics in the order they're listed, except that a prerequisite that's listed too late is
// pulled ahead of the first topic that needs it. Fails if prerequisites go round in a circle.
pub fn Term.teaching_order(self) -> List<TopicId> {
  claim if succeeds { is_valid_order(@topics, result) }

  order = prerequisite_graph(@topics).reverse_toposort().map(id => TopicId(id))
  prove every id in 0..@topics.size { order.has(id) }
  proof pigeonhole(range_list(0, @topics.size), id => id, order.map(id => Int(id)))
  order
}
