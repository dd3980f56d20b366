// Tells which lessons can spare the time for a review, without harm to a test.
//
// The rule is to fill the lessons with the remaining topics, with and without the review, and to
// compare. But less time never gets a topic taught sooner, and no harmful review is ever booked. So
// filling without the review always does as well for the tests as a plan with no reviews at all,
// and the topics that matter are that plan's, in its order. This lays those end to end as one
// course, so that how far the teaching has got is just a number of minutes.
import ./term { Lesson, Minutes, Term, TopicId }

// `ends` has the minutes into the course at which each of its topics ends.
data Course { ends: List<Int> = [], shortest_part: Minutes = 1 }

// Where the topic that follows this point starts, or the one that it's in.
fn Course.topic_start(self, point: Int) -> Int {
  @ends.get(@ends.partition_point(end => end <= point) - 1) else 0
}

// How far the course gets if a lesson's free minutes are filled, from `taught` on.
fn Course.after_lesson(self, taught: Int, free: Int) -> Int {
  reach = taught + free
  start = max(taught, @topic_start(reach))
  if reach - start >= @shortest_part { reach } else { start }
}

// The least that has to be taught before such a lesson, for it to get as far as `goal`.
fn Course.before_lesson(self, goal: Int, free: Int) -> Int {
  end = @ends.get(@ends.partition_point(it => it < goal)) else return goal
  by_finishing = end - free
  if free < @shortest_part { return min(goal, by_finishing) }

  by_splitting = max(goal, @topic_start(goal - 1) + @shortest_part) - free
  min(by_finishing, by_splitting)
}

pub type Pace {
  course: Course = Course {},
  // How much of the course has to be taught by the end of the term. Nothing after that matters.
  pub readonly goal: Int = 0,
  // How much has to be taught before each lesson, for the tests in that lesson.
  due: List<Int> = [],
  // The same for all that's still to come, given the time that's free now. It has one more, for the
  // end of the term, and is only kept up to date for the lessons after `from`.
  needed: List<Int> = [],
  // Whether each lesson has been found unable to spare a review. Time only gets scarcer, so that
  // lasts.
  is_tight: List<Bool> = [],
  from: Size = 0,  // the first lesson that can take more teaching
  taught: Size = 0,
}

// For a term in which no test depends on any teaching.
pub fn Pace.unhurried() -> Pace { Pace {} }

// `unreviewed` is the plan with no reviews, in which each lesson is filled. None of the `protected`
// topics that it holds may be pushed out of the term.
pub fn Pace.of(term: Term, unreviewed: [Lesson], protected: [TopicId]) -> Pace {
  var reached = List.filled(term.topics.size, 0), taught = 0
  var due = List.filled(unreviewed.size, 0), free = List.filled(unreviewed.size, 0)
  for at, lesson in unreviewed {
    if lesson.status != :open { continue }
    free[at] = lesson.minutes
    for activity in lesson.activities {
      match activity.work {
        :new(id) => {
          taught += activity.minutes
          reached[id] = taught
        }
        :review(_) => panic("the plan has no reviews")
        :sit(id) => {
          free[at] -= activity.minutes
          for covered in term.exams[id].covers { due[at] = max(due[at], reached[covered]) }
        }
      }
    }
  }

  course = Course {
    ends: reached.filter(end => end > 0).sorted(),
    shortest_part: term.shortest_part,
  }

  goal = protected.map(id => reached[id]).max() else 0
  var needed = due + [goal]
  for at in reverse 0..due.size {
    needed[at] = max(due[at], course.before_lesson(needed[at + 1], free[at]))
  }

  from = unreviewed.find_where(lesson => lesson.status == :open) else unreviewed.size
  Pace { course, goal, due, needed, is_tight: List.filled(due.size, false), from }
}

pub fn Pace.record_teaching(edit self, at: Size, minutes: Minutes) {
  @from = at
  @taught += minutes
}

// `lessons` already have the review.
pub fn Pace.record_review(edit self, lessons: [Lesson], review_at: Size) {
  if @taught >= @goal { return }
  for at in reverse @from + 1..review_at + 1 {
    needed = max(@due[at], @course.before_lesson(@needed[at + 1], lessons[at].free_minutes()))
    if needed == @needed[at] { return }
    @needed[at] = needed
  }
}

// The first lesson in which a review does no harm, starting from `first`, which has room for one.
pub fn Pace.first_to_spare(edit self, lessons: [Lesson], first: Size, minutes: Minutes) -> Size? {
  proved require first < lessons.size and lessons[first].time_left() >= minutes

  claim @goal == old @goal
  claim if result is some(at) {
    first <= at < lessons.size and lessons[at].time_left() >= minutes
  }

  claim if @goal == 0 { result == first }

  if @taught >= @goal { return first }

  var taught: Int = @taught, next = @from
  for at in first..lessons.size {
    if @is_tight[at] { continue }
    for lesson in lessons[next..at] { taught = @course.after_lesson(taught, lesson.free_minutes()) }
    next = at
    left = lessons[at].free_minutes() - minutes
    if left >= 0 and @course.after_lesson(taught, left) >= @needed[at + 1] { return at }
    @is_tight[at] = true
  }

  none
}
