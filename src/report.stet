// Words the plan for the teacher.
import printf
import time { Date }
import zone
import ./doubts { Doubt, EarlyReview }
import ./moves { Move, has_same_work }
import ./plan { Due, LeftOut, Outcome, Plan, ReviewReason, TopicReason }
import ./progress { Progress }
import ./teaching { Part }
import ./term { Activity, Dropped, ExamId, Lesson, Term, TopicId }

// A test that's planned more days than this after its date is named under "Doesn't fit".
const max_exam_delay = 7

fn date_label(date: Date) -> Text { zone.format("%a %F", date.start_of_day()) }

fn days_label(days: Int) -> Text { days.with_noun("day", "days") }

// Lessons that share a date are numbered from the second on.
fn lesson_label(lessons: [Lesson], at: Size) -> Text {
  date = lessons[at].date
  day = date_label(date)
  first_that_day = lessons.partition_point(lesson => lesson.date < date)
  if at == first_that_day { day } else { "{day} #{at - first_that_day + 1}" }
}

fn topic_name(term: Term, id: TopicId) -> Text {
  printf.replace_control_chars(term.topics[id].name)
}

fn exam_name(term: Term, id: ExamId) -> Text { printf.replace_control_chars(term.exams[id].name) }

fn lesson_heading(lessons: [Lesson], at: Size) -> Text {
  lesson = lessons[at]
  time_used = "{lesson.used_minutes()} of {lesson.minutes} min"
  state = match lesson.status {
    :open => time_used
    :taught => "taught, {time_used}"
    :canceled => "canceled"
  }

  "{lesson_label(lessons, at)}  ({state})"
}

// Words the next activity, and records it in its topic's progress.
fn activity_text(term: Term, edit topics: List<Progress>, activity: Activity, date: Date) -> Text {
  match activity.work {
    :new(id) => {
      label = if topics[id].minutes_taught == 0 { "new" } else { "more" }
      topics[id].record_teaching(activity.minutes, term.topics[id], date)
      rest = if topics[id].is_finished() { "" } else { " (to be continued)" }
      "{label.pad_end(8)}  {topic_name(term, id)}{rest}"
    }
    :review(id) => {
      done_before = topics[id].reviews_done
      topics[id].record_review(date)
      (name, after) = (topic_name(term, id), topics[id])
      if after.reviews_done > done_before and after.last_visit is some(visit) {
        "review {after.reviews_done}  {name} (after {days_label(visit.gap)})"
      } else {
        "review    {name} (too early to count)"
      }
    }
    :sit(id) => "test      {exam_name(term, id)}"
  }
}

fn lessons_text(term: Term, lessons: [Lesson]) -> Text {
  var text = "", topics = List.filled(term.topics.size, Progress {})
  for at, lesson in lessons {
    text.add("{lesson_heading(lessons, at)}\n")
    for activity in lesson.activities {
      length = "{activity.minutes}".pad_start(5)
      text.add("{length} min  {activity_text(term, edit topics, activity, lesson.date)}\n")
    }
  }

  text
}

fn reviews_label(term: Term, due: Due) -> Text {
  last = term.gaps.size
  if due.number == last { "review {last}" } else { "reviews {due.number} to {last}" }
}

fn due_text(term: Term, due: Due) -> Text {
  widened = if due.gap > term.gaps[due.number - 1] { " to keep widening" } else { "" }
  "needs a gap of {days_label(due.gap)} from {date_label(due.last.date)}{widened}"
}

fn time_left_text(term: Term, free: Int, after: TopicId?) -> Text {
  ahead = if after is some(id) { " after {topic_name(term, id)}" } else { "" }
  "{free} min left for it{ahead}"
}

fn topic_reason_text(term: Term, reason: TopicReason) -> Text {
  match reason {
    :waits_for(missing) => "has to come after {topic_name(term, missing)}, which doesn't fit"
    :no_time(needed, free, after) =>
      "needs {needed} min, but the term has {time_left_text(term, free, after)}"
    :only_scraps(needed, free, after) => {
      "needs {needed} min, but the {time_left_text(term, free, after)} can't be used "
        + "without a part shorter than {term.shortest_part} min"
    }
  }
}

fn review_reason_text(term: Term, reason: ReviewReason) -> Text {
  match reason {
    :term_ends => "no lesson is that late"
    :lessons_full => "no lesson that late has {term.review_minutes} min free"
    :exams_need_time => "a test's topics need the time"
  }
}

fn left_out_text(term: Term, left_out: LeftOut) -> Text {
  name = topic_name(term, left_out.topic)
  match left_out.reason {
    :topic(reason) => "{name}: {topic_reason_text(term, reason)}"
    :review(due, reason) => {
      obstacle = review_reason_text(term, reason)
      "{name}, {reviews_label(term, due)}: {due_text(term, due)}, but {obstacle}"
    }
  }
}

fn was_and_now(heading: Str, was: [Text], now: [Text]) -> Text {
  if was == now { return "" }
  "    {heading.pad_end(8)}  was  {places_text(was)}\n              now  {places_text(now)}\n"
}

fn places_text(places: [Text]) -> Text {
  if places.is_empty() { "not planned" } else { places.join(", ") }
}

fn part_label(lessons: [Lesson], part: Part) -> Text {
  "{lesson_label(lessons, part.at)} ({part.minutes} min)"
}

fn move_text(term: Term, move: Move) -> Text {
  teaching = was_and_now(
    "teaching",
    move.was.teaching.map(part => part_label(term.lessons, part)),
    move.now.teaching.map(part => part_label(term.lessons, part)),
  )
  reviews = was_and_now(
    "reviews",
    move.was.reviews.map(at => lesson_label(term.lessons, at)),
    move.now.reviews.map(at => lesson_label(term.lessons, at)),
  )
  sittings = was_and_now(
    "test",
    move.was.sittings.map(at => lesson_label(term.lessons, at)),
    move.now.sittings.map(at => lesson_label(term.lessons, at)),
  )
  "  {printf.replace_control_chars(term.name_of(move.subject))}\n{teaching}{reviews}{sittings}"
}

fn removal_text(dropped: Dropped) -> Text {
  name = printf.replace_control_chars(dropped.name)
  "  {name}\n    removed, as it's no longer a {dropped.kind.noun}\n"
}

fn moves_text(term: Term, plan: Plan) -> Text {
  // Rule 13, as far as the lessons' work goes.
  claim if result == "Nothing moved.\n" {
    term.dropped.is_empty() and has_same_work(term.lessons, plan.lessons)
  }

  entries = match moves.compare(term, plan.lessons) {
    :no_earlier_plan => return "There was no earlier plan to compare with.\n"
    :nothing_moved => return "Nothing moved.\n"
    :moved(moved, removed) => moved.map(move => move_text(term, move)) + removed.map(removal_text)
    :changed_within(lessons) =>
      lessons.map(at => "  {lesson_label(term.lessons, at)}: order or minutes changed\n")
  }

  "What moved\n{entries.join("")}"
}

// The test is planned more than 7 days after its date, so rule 10 says that it has to be named.
spec fn is_late(term: Term, id: Int, outcome: Outcome) -> Bool {
  outcome is :planned(at, _)
    and term.exams.get(id) is some(exam)
    and term.lessons.get(at) is some(lesson)
    and lesson.date.day_number() > exam.date.day_number() + 7
}

fn exam_misfits(term: Term, id: ExamId, outcome: Outcome) -> List<Text> {
  (name, exam) = (exam_name(term, id), term.exams[id])
  match outcome {
    :done => []
    :planned(at, minutes_short) => {
      var lines = List<Text>()
      lesson = lesson_label(term.lessons, at)
      delay = term.lessons[at].date.day_number() - exam.date.day_number()
      if delay > max_exam_delay {
        date = date_label(exam.date)
        lines.push("{name}: is set for {date}, but comes {days_label(delay)} later, on {lesson}")
      }

      for index, minutes in minutes_short {
        if minutes == 0 { continue }
        topic = topic_name(term, exam.covers[index])
        lines.push("{name}: {topic} is {minutes} min short on {lesson}")
      }

      lines
    }
    :no_room => {
      date = date_label(exam.date)
      ["{name}: needs {exam.minutes} min, but no lesson on or after {date} has room"]
    }
  }
}

fn misfits_text(term: Term, plan: Plan) -> Text {
  claim if result == "Everything fits.\n" {
    every id, outcome in plan.outcomes { not is_late(term, id, outcome) }
  }

  var lines = List<Text>()
  for id, outcome in plan.outcomes { lines.append(exam_misfits(term, id, outcome)) }
  for each in plan.left_out { lines.push(left_out_text(term, each)) }
  if lines.is_empty() { return "Everything fits.\n" }
  "Doesn't fit\n" + lines.map(line => "  {line}\n").join("")
}

fn early_review_text(how: EarlyReview) -> Text {
  match how {
    :topic_unfinished => "before it was finished, so that review doesn't count"
    :same_day => "again on the same day, so that review doesn't count"
    :too_soon(gap, needed) =>
      "after {days_label(gap)}, though it needed a gap of {days_label(needed)}"
  }
}

fn doubt_text(term: Term, doubt: Doubt) -> Text {
  lesson = term.lessons[doubt.at]
  match doubt.fault {
    :lists_nothing => "lists nothing, so no topic counts as taught in it"
    :overfull => "lists {lesson.used_minutes()} min, but was {lesson.minutes} min long"
    :early_teaching(id, unfinished) =>
      "teaches {topic_name(term, id)} before {topic_name(term, unfinished)} was finished"
    :early_review(id, how) => "reviews {topic_name(term, id)} {early_review_text(how)}"
    :early_exam(id, unfinished) =>
      "has {exam_name(term, id)} before {topic_name(term, unfinished)} was finished"
  }
}

fn doubts_text(term: Term) -> Text {
  found = doubts.find(term)
  lines = found.map(it => "  {lesson_label(term.lessons, it.at)} {doubt_text(term, it)}\n")
  if lines.is_empty() { "" } else { "Kept as taught, but worth checking\n{lines.join("")}" }
}

pub fn plan_text(term: Term, plan: Plan) -> Text {
  sections = [
    lessons_text(term, plan.lessons),
    doubts_text(term),
    moves_text(term, plan),
    misfits_text(term, plan),
  ]
  sections.filter(section => not section.is_empty()).join("\n")
}
