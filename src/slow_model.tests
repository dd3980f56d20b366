// A slow model of the planner. It works out from a saved file where the tests, topics and reviews
// have to go, and what "Doesn't fit" has to say, from README.md and NOTES.md alone. Only the reader
// is shared with the program, so that one slip can't change both.
import random
import time { Date }
import ./random_terms { play_term, printed_misfits, random_short_term, random_term, without_leeway }
import ./reader
import ./revision { Revision }
import ./term { Activity, ExamId, Lesson, Term, TopicId }

pub fn new_minutes(lessons: [Lesson], id: TopicId) -> Int {
  lessons.sum(lesson => {
    lesson.activities.sum(it => if it.work == :new(id) { Int(it.minutes) } else { 0 })
  })
}

fn owed_minutes(term: Term, id: TopicId) -> Int {
  term.topics[id].minutes - new_minutes(term.lessons.filter(it => it.status == :taught), id)
}

// All of the topic is taught or planned.
pub fn has_all_minutes(term: Term, id: TopicId) -> Bool {
  new_minutes(term.lessons, id) >= term.topics[id].minutes
}

fn add_with_prerequisites(term: Term, id: TopicId, edit order: List<TopicId>) {
  for earlier in term.topics[id].prerequisites { add_with_prerequisites(term, earlier, edit order) }
  order.push_unique(id)
}

// The order in which topics get their time.
fn model_order(term: Term) -> List<TopicId> {
  var listed = List<TopicId>(), urgent = List<TopicId>()
  for id, topic in term.topics {
    add_with_prerequisites(term, id, edit listed)
    if 0 < owed_minutes(term, id) < topic.minutes { add_with_prerequisites(term, id, edit urgent) }
  }

  listed.filter(id => urgent.has(id)) + listed.filter(id => not urgent.has(id))
}

fn missing_prerequisite(term: Term, id: TopicId) -> TopicId? {
  for earlier in term.topics[id].prerequisites {
    if missing_prerequisite(term, earlier) is some(missing) { return missing }
    if not has_all_minutes(term, earlier) { return earlier }
  }

  none
}

// The minutes that a lesson had for a topic, and those that it went on to give it.
data Room { free: Int, given: Int }

// What each lesson has left after the topics ahead, from the one in which the last of them ends.
fn rooms(term: Term, id: TopicId, ahead: [TopicId]) -> List<Room> {
  var found = List<Room>()
  for lesson in term.lessons {
    if lesson.status != :open { continue }
    held = lesson.activities.filter(it => {
      other = it.topic() else return true
      ahead.has(other) or owed_minutes(term, other) <= 0
    })

    if held.any(it => it.work is :new(_)) { found.clear() }
    free = lesson.minutes - held.sum(it => Int(it.minutes))
    found.push(Room { free, given: new_minutes([lesson], id) })
  }

  found
}

// A topic that took its time would push later ones out of the term, each with a true reason. It may
// only pass over free minutes if using them would make a short part.
fn expect_no_needless_delay(term: Term, id: TopicId, ahead: [TopicId]) {
  var left = max(owed_minutes(term, id), 0)
  for room in rooms(term, id, ahead) {
    if room.given != min(left, room.free) {
      expect left > room.free and min(room.free, left - room.free) < term.shortest_part
    }

    left -= room.given
  }

  expect left == 0
}

// Tries every length for every part.
fn can_be_split(minutes: Int, free: [Int], shortest_part: Int) -> Bool {
  var rests = Set.of([minutes])
  for room in free {
    if rests.any(rest => rest <= room) { return true }
    for rest in rests.keys() {
      for part in shortest_part..=room { _ = rests.add(rest - part) }
    }
  }

  false
}

fn topic_reason(term: Term, id: TopicId, ahead: [TopicId]) -> Text {
  if missing_prerequisite(term, id) is some(missing) {
    return "has to come after {term.topics[missing].name}, which doesn't fit"
  }

  (owed, free) = (owed_minutes(term, id), rooms(term, id, ahead).map(room => room.free))
  expect not can_be_split(owed, free, term.shortest_part)
  still_to_teach = term.lessons.filter(it => it.status != :taught)
  last_ahead = ahead.last_where(other => new_minutes(still_to_teach, other) > 0)
  after = if last_ahead is some(other) { " after {term.topics[other].name}" } else { "" }
  if free.sum() < owed {
    return "needs {owed} min, but the term has {free.sum()} min left for it{after}"
  }

  "needs {owed} min, but the {free.sum()} min left for it{after} can't be used "
    + "without a part shorter than {term.shortest_part} min"
}

// The lessons of a topic's last teaching and of each review since that counts.
pub fn visits(term: Term, id: TopicId) -> List<Size> {
  var found = List<Size>()
  for at, lesson in term.lessons {
    for activity in lesson.activities.filter(it => it.topic() == id) {
      if activity.work is :new(_) { found.clear() }
      if not found.any(earlier => term.lessons[earlier].date == lesson.date) { found.push(at) }
    }
  }

  found
}

pub fn days_between(term: Term, from: Size, to: Size) -> Int {
  term.lessons[to].date.day_number() - term.lessons[from].date.day_number()
}

pub fn least_gap(term: Term, visited: [Size], number: Int, leeway: Int = 0) -> Int {
  wanted = term.gaps[number - 1] - leeway
  if number == 1 { return max(wanted, 1) }
  max(wanted, days_between(term, visited[number - 2], visited[number - 1]) + 1)
}

fn free_minutes(lesson: Lesson) -> Int {
  if lesson.status != :open { return 0 }
  lesson.minutes - lesson.activities.sum(it => Int(it.minutes))
}

fn has_room_for_review(term: Term, lesson: Lesson) -> Bool {
  free_minutes(lesson) >= term.review_minutes
}

// The lessons that are late enough for this review.
fn late_enough(term: Term, visited: [Size], number: Int, leeway: Int = 0) -> List<Int> {
  gap = least_gap(term, visited, number, leeway)
  List
    .filled_by(term.lessons.size, at => Int(at))
    .filter(at => days_between(term, visited[number - 1], at) >= gap)
}

fn day_text(date: Date) -> Text {
  weekday = ["Mon", "Tue", "Wed", "Thu", "Fri", "Sat", "Sun"][(date.day_number() + 3) % 7]
  "{weekday} {date}"
}

pub fn label_of(term: Term, at: Size) -> Text {
  date = term.lessons[at].date
  that_day = term.lessons[..at + 1].count(it => it.date == date)
  day_text(date) + if that_day > 1 { " #{that_day}" } else { "" }
}

pub fn days_text(days: Int) -> Text { "{days} day{if days == 1 { "" } else { "s" }}" }

fn reviews_reason(term: Term, visited: [Size], gave_way: Bool) -> Text {
  (number, last) = (visited.size, term.gaps.size)
  late = late_enough(term, visited, number)
  expect gave_way or not late.any(at => has_room_for_review(term, term.lessons[at]))

  since = term.lessons[visited[number - 1]].date
  gap = least_gap(term, visited, number)
  which = if number == last { "review {last}" } else { "reviews {number} to {last}" }
  widened = if gap == term.gaps[number - 1] { "" } else { " to keep widening" }
  lacking = if gave_way {
    "a test's topics need the time"
  } else if late.is_empty() {
    "no lesson is that late"
  } else {
    "no lesson that late has {term.review_minutes} min free"
  }

  "{which}: needs a gap of {days_text(gap)} from {day_text(since)}" + "{widened}, but {lacking}"
}

// The minutes that a topic lacks before the lesson at `at`.
fn minutes_short(term: Term, id: TopicId, at: Size) -> Int {
  max(term.topics[id].minutes - new_minutes(term.lessons[..at], id), 0)
}

fn has_exam(lesson: Lesson, id: ExamId) -> Bool { lesson.activities.any(it => it.work == :sit(id)) }

fn planned_at(term: Term, id: ExamId) -> Size? {
  term.lessons.find_where(lesson => lesson.status == :open and has_exam(lesson, id))
}

// Checks each test's lesson too. The reader has put the tests in order.
fn expected_exam_misfits(term: Term) -> List<Text> {
  var lines = List<Text>(), seats = List.filled(term.lessons.size, List<Activity>())
  for id, exam in term.exams {
    if term.lessons.any(lesson => lesson.status == :taught and has_exam(lesson, id)) { continue }
    at = List.filled_by(seats.size, it => it).find_where(it => {
      lesson = Lesson { ..term.lessons[it], activities: seats[it] }
      lesson.date >= exam.date and free_minutes(lesson) >= exam.minutes
    }) else {
      lacking = "no lesson on or after {day_text(exam.date)} has room"
      lines.push("  {exam.name}: needs {exam.minutes} min, but {lacking}")
      continue
    }

    seats[at].push(Activity { work: :sit(id), minutes: exam.minutes })
    delay = term.lessons[at].date.day_number() - exam.date.day_number()
    if delay >= 8 {
      comes = "comes {delay} days later, on {label_of(term, at)}"
      lines.push("  {exam.name}: is set for {day_text(exam.date)}, but {comes}")
    }

    for topic_id, topic in term.topics {
      short = minutes_short(term, topic_id, at)
      if short == 0 or not exam.covers.has(topic_id) { continue }
      lines.push("  {exam.name}: {topic.name} is {short} min short on {label_of(term, at)}")
    }
  }

  for at, lesson in term.lessons {
    if lesson.status != :open { continue }
    expect lesson.activities == seats[at] + lesson.activities.filter(it => it.work is not :sit(_))
  }

  lines
}

// The order in which topics get their reviews: those that were finished in a taught lesson, as they
// were last taught, and then the rest.
fn booking_order(term: Term) -> List<TopicId> {
  var finished = List<TopicId>()
  for lesson in term.lessons.filter(it => it.status == :taught) {
    for activity in lesson.activities {
      :new(id) = activity.work else continue
      finished.retain(other => other != id)
      if owed_minutes(term, id) <= 0 { finished.push(id) }
    }
  }

  finished + model_order(term).filter(id => not finished.has(id))
}

// Books a topic's reviews again, in the plan as it stood at their turn, and expects the same
// lessons. Returns whether a review passed over a lesson and found none.
fn expect_same_reviews(planned: Term, id: TopicId) -> Bool {
  order = booking_order(planned)
  later = order[(order.find(id) else panic("every topic has a turn")) + 1..]
  var term = without_topics(planned, later)
  for edit lesson in term.lessons {
    if lesson.status == :open { lesson.activities.retain(it => it.work != :review(id)) }
  }

  gave_way = fill_in_reviews(edit term, id, later)
  expect visits(term, id) == visits(planned, id)
  gave_way
}

fn expected_misfits(term: Term) -> List<Text> {
  order = model_order(term)
  var lines = List<Text>()
  for place, id in order {
    name = term.topics[id].name
    if not has_all_minutes(term, id) {
      lines.push("  {name}: {topic_reason(term, id, order[..place])}")
      continue
    }

    visited = visits(term, id)
    expect_no_needless_delay(term, id, order[..place])
    gave_way = expect_same_reviews(term, id)
    if visited.size <= term.gaps.size {
      lines.push("  {name}, {reviews_reason(term, visited, gave_way)}")
    }
  }

  lines
}

// Gives a topic every free minute that it may use from the lesson at `from` on. Returns the lesson
// in which it ends, or none, with nothing changed, if it doesn't fit.
fn fill_in_topic(edit term: Term, id: TopicId, from: Size) -> Size? {
  var lessons = term.lessons, left = owed_minutes(term, id)
  for at in from..lessons.size {
    minutes = min(left, free_minutes(lessons[at]))
    if minutes < min(left, term.shortest_part) { continue }
    lessons[at].activities.push(Activity { work: :new(id), minutes })
    left -= minutes
    if left == 0 {
      term.lessons = lessons
      return at
    }
  }

  none
}

fn without_topics(take term: Term, ids: [TopicId]) -> Term {
  for edit lesson in term.lessons {
    if lesson.status != :open { continue }
    lesson.activities.retain(it => not (it.topic() is some(id) and ids.has(id)))
  }

  term
}

// Adds a topic after those that are planned, filling each lesson. Returns whether it was added.
fn add_filled(edit term: Term, id: TopicId) -> Bool {
  if owed_minutes(term, id) <= 0 or missing_prerequisite(term, id) is not none { return false }
  from = term.lessons.find_last_where(lesson => {
    lesson.status == :open and lesson.activities.any(it => it.work is :new(_))
  })

  fill_in_topic(edit term, id, from else 0) is not none
}

fn filled_without_reviews(take term: Term, remaining: [TopicId]) -> Term {
  for id in remaining { _ = add_filled(edit term, id) }
  term
}

// Whether `reviewed`, which has one more review than `term`, does worse for the tests.
fn does_harm(term: Term, reviewed: Term, remaining: [TopicId]) -> Bool {
  if term.exams.is_empty() { return false }

  without = filled_without_reviews(term, remaining)
  with_it = filled_without_reviews(reviewed, remaining)
  for id, exam in term.exams {
    at = planned_at(term, id) else continue
    if exam.covers.any(it => minutes_short(with_it, it, at) > minutes_short(without, it, at)) {
      return true
    }
  }

  for place, id in remaining {
    if has_all_minutes(with_it, id) or not has_all_minutes(without, id) { continue }
    is_needed = remaining[place..].any(it => {
      owed_minutes(term, it) > 0 and term.exams.any(exam => exam.covers.has(it))
    })

    if is_needed { return true }
  }

  false
}

fn with_review(take term: Term, id: TopicId, at: Int) -> Term {
  term.lessons[at].activities.push(Activity { work: :review(id), minutes: term.review_minutes })
  term
}

// Returns whether a review passed over a lesson and found none.
fn fill_in_reviews(edit term: Term, id: TopicId, remaining: [TopicId]) -> Bool {
  for number in visits(term, id).size..term.gaps.size + 1 {
    roomy = late_enough(term, visits(term, id), number)
      .filter(it => has_room_for_review(term, term.lessons[it]))
    at = roomy.first_where(it => not does_harm(term, with_review(term, id, it), remaining))
      else return not roomy.is_empty()
    term = with_review(term, id, at)
  }

  false
}

// The plan if these topics, which come last, had filled each lesson and not minded a short last
// part.
fn filled_plan(planned: Term, last_topics: [TopicId]) -> Term {
  redone = last_topics.filter(id => owed_minutes(planned, id) > 0)
  var term = without_topics(planned, redone)
  for place, id in redone {
    if add_filled(edit term, id) { _ = fill_in_reviews(edit term, id, redone[place + 1..]) }
  }

  term
}

// No topic is lost to the time that others held back, however far ahead of it they are.
fn expect_no_needless_loss(term: Term) {
  order = model_order(term)
  lost = order.filter(id => not has_all_minutes(term, id))
  if lost.is_empty() { return }
  for place in 0..order.size {
    filled = filled_plan(term, order[place..])
    expect lost.filter(id => has_all_minutes(filled, id)) == []
  }
}

// For a term with no leeway.
fn expect_true_misfits(saved: Term, misfits: [Text]) {
  about_exams = expected_exam_misfits(saved)
  expect misfits.first_items(about_exams.size) == about_exams
  expect misfits[about_exams.size..].sorted() == expected_misfits(saved).sorted()
  expect_no_needless_loss(saved)
}

// Gives leeway to the review that this line of "Doesn't fit" names, if it names one. Returns what
// becomes of the line.
fn fill_in_early_review(edit term: Term, line: Text, leeway: Int) -> Text? {
  id = term.topics.find_where(topic => line.starts_with("  {topic.name}, review")) else return line
  number = visits(term, id).size
  at = late_enough(term, visits(term, id), number, leeway)
      .last_where(it => has_room_for_review(term, term.lessons[it]))
    else return line
  term = with_review(term, id, at)
  if number == term.gaps.size { return none }
  "  {term.topics[id].name}, {reviews_reason(term, visits(term, id), gave_way: false)}"
}

// `strict` is a run on the same file with no leeway. Checks that, and then adds the early reviews.
fn expect_early_reviews(saved: Term, misfits: [Text], strict: Revision) {
  var term = reader.read_term(strict.file), lines = List<Text>()
  expect_true_misfits(term, printed_misfits(strict))
  for line in printed_misfits(strict) {
    if fill_in_early_review(edit term, line, saved.leeway) is some(rest) { lines.push(rest) }
  }

  expect saved.lessons.map(it => it.activities) == term.lessons.map(it => it.activities)
  expect misfits == lines
}

// Checks each run of a whole term, and returns all the reasons that were printed.
fn check_term(seed: u64, make_term: fn(edit random.Rng) -> Text) -> List<Text> {
  var rng = random.new(seed), printed = List<Text>()
  for (file, run) in play_term(edit rng, make_term) {
    (saved, misfits) = (reader.read_term(run.file), printed_misfits(run))
    if saved.leeway == 0 {
      expect_true_misfits(saved, misfits)
    } else {
      expect_early_reviews(saved, misfits, revision.revise(without_leeway(file)))
    }

    expect misfits.is_empty() == run.report.ends_with("Everything fits.\n")
    printed.append(misfits)
  }

  printed
}

test "all term, what's named can't fit, and its reason is true of the saved file" (seed: u64) {
  set_time_limit(120s)
  _ = check_term(seed, random_term)
}

test "early reviews take the latest lessons in turn, and no other reason changes" (seed: u64) {
  set_time_limit(120s)
  _ = check_term(seed, random_short_term)
}

test "generated terms reach every kind of reason" {
  set_time_limit(120s)
  var printed = List<Text>()
  for seed in 0..130 { printed.append(check_term(u64(seed), random_term)) }
  for words in ["come after", "term has", "shorter than", "for it after", "for it can't"] {
    expect printed.any(line => line.contains(words))
  }

  for words in ["is that late", "min free", "widening", "need the time"] {
    expect printed.any(line => line.contains(words))
  }

  for words in ["min short on", "has room", "comes 8 days later"] {
    expect printed.any(line => line.contains(words))
  }
}
