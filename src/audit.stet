// Checks a finished plan against the rules in NOTES.md. It shares no logic with the planner or
// the writer, so that one slip can't fool both.
import ./plan { LeftOut, Outcome }
import ./term { Activity, ExamId, Lesson, Term, TopicId }

pub table Rule  | broken: Str {
  record        | "changes a taught lesson, or something else that the teacher wrote"
  capacity      | "gives a lesson more than it has time for"
  prerequisites | "teaches a topic before its prerequisites"
  spacing       | "has a review that's too soon, or that wasn't asked for"
  accounting    | "loses a topic or a review without saying so, or names one wrongly"
  exams         | "misplaces a test, or is wrong about how one fares"
  readiness     | "lets reviews cost a test some of its teaching"
}

// A file, and what the reader made of it.
pub data TermFile { text: Str, term: Term }

// Every byte but the lines that were read as a plan.
fn teachers_text(file: TermFile) -> Text {
  lines = file.text.split('\n').list()
  var kept = ""
  for index, line in lines {
    if file.term.plan_lines.has(index + 1) { continue }
    kept.add(line)
    if index + 1 < lines.size { kept.add("\n") }
  }

  kept
}

fn keeps_text(given: TermFile, revised: TermFile) -> Bool {
  kept = teachers_text(revised)
  added = kept.strip_prefix(teachers_text(given)) else return false

  // A last line needs an ending before a plan can follow it.
  added == "" or (not given.text.ends_with("\n") and (added == "\n" or added == "\r\n"))
}

fn keeps_lesson(given: Lesson, revised: Lesson) -> Bool {
  (given.date, given.minutes, given.status) == (revised.date, revised.minutes, revised.status)
    and (given.status != :taught or given.activities == revised.activities)
}

fn keeps_record(given: Term, revised: Term) -> Bool {
  (given.gaps, given.review_minutes, given.shortest_part, given.topics)
      == (revised.gaps, revised.review_minutes, revised.shortest_part, revised.topics)
    and given.leeway == revised.leeway
    and given.exams == revised.exams
    and given.lessons.size == revised.lessons.size
    and every at in 0..given.lessons.size { keeps_lesson(given.lessons[at], revised.lessons[at]) }
}

fn fits_its_time(lesson: Lesson) -> Bool {
  match lesson.status {
    :taught => true
    :canceled => lesson.activities.is_empty()
    :open => lesson.activities.sum(activity => Int(activity.minutes)) <= lesson.minutes
  }
}

fn follows_prerequisites(term: Term) -> Bool {
  var owed = term.topics.map(topic => Int(topic.minutes))
  for lesson in term.lessons {
    for activity in lesson.activities {
      :new(id) = activity.work else continue
      is_early = term.topics[id].prerequisites.any(earlier => owed[earlier] > 0)
      if is_early and lesson.status != :taught { return false }
      owed[id] -= activity.minutes
    }
  }

  true
}

data Visit { day: Int, is_planned: Bool, activity: Activity }

// Leaves out a taught review on the same day as the visit before, since that doesn't count.
fn visits_by_topic(term: Term) -> List<List<Visit>> {
  var topics = List.filled(term.topics.size, List<Visit>())
  for lesson in term.lessons {
    for activity in lesson.activities {
      id = activity.topic() else continue
      (day, is_planned) = (lesson.date.day_number(), lesson.status != :taught)
      is_repeat = topics[id].last() is some(last) and last.day == day
      if is_repeat and activity.work is :review(_) and not is_planned { continue }
      topics[id].push(Visit { day, is_planned, activity })
    }
  }

  topics
}

fn teaching_minutes(visits: [Visit]) -> Int {
  visits.sum(visit => if visit.activity.work is :new(_) { Int(visit.activity.minutes) } else { 0 })
}

// The position of the visit that reviews are spaced from, if the topic is ever taught in full.
fn last_teaching(term: Term, id: TopicId, visits: [Visit]) -> Size? {
  if teaching_minutes(visits) < term.topics[id].minutes { return none }
  visits.find_last_where(visit => visit.activity.work is :new(_))
}

fn is_well_spaced(term: Term, id: TopicId, visits: [Visit]) -> Bool {
  for at, visit in visits {
    if not visit.is_planned or visit.activity.work is not :review(_) { continue }
    start = last_teaching(term, id, visits) else return false
    wanted = term.gaps.get(at - start - 1) else return false
    gap = visit.day - visits[at - 1].day
    if gap + term.leeway < wanted or visit.activity.minutes != term.review_minutes { return false }
    if at - 1 > start and gap <= visits[at - 1].day - visits[at - 2].day { return false }
  }

  true
}

// `named` is what the report says is left out of this topic.
fn is_accounted_for(term: Term, id: TopicId, visits: [Visit], named: [LeftOut]) -> Bool {
  first_reviews_named = named.map(each => match each.reason {
    :review(due, _) => due.number
    :topic(_) => 0
  })

  start = last_teaching(term, id, visits)
    else return first_reviews_named == [0] and not visits.any(visit => visit.is_planned)
  if visits[start].is_planned and teaching_minutes(visits) != term.topics[id].minutes {
    return false
  }

  reviews = visits.size - start - 1
  if reviews < term.gaps.size { first_reviews_named == [reviews + 1] } else { named.is_empty() }
}

// A line for a test, and what each topic that the test covers still lacked at that line.
data Sitting { at: Size, minutes: Int, lacking: List<Int> }

// Each test's sittings, and what each topic lacks at the end of the term.
data Readiness { sittings: List<List<Sitting>>, lacking: List<Int> }

fn Readiness.of(term: Term, lessons: [Lesson]) -> Readiness {
  var sittings = List.filled(term.exams.size, List<Sitting>())
  var lacking = term.topics.map(topic => Int(topic.minutes))
  for at, lesson in lessons {
    for activity in lesson.activities {
      if activity.work is :new(id) { lacking[id] -= min(lacking[id], activity.minutes) }
      :sit(id) = activity.work else continue
      covered = term.exams[id].covers.map(topic => lacking[topic])
      sittings[id].push(Sitting { at, minutes: activity.minutes, lacking: covered })
    }
  }

  Readiness { sittings, lacking }
}

// `outcome` is what the report says of this test.
fn is_exam_accounted_for(term: Term, id: ExamId, sittings: [Sitting], outcome: Outcome) -> Bool {
  exam = term.exams[id]
  planned = sittings.filter(sitting => term.lessons[sitting.at].status != :taught)
  match outcome {
    :done => planned.is_empty() and not sittings.is_empty()
    :no_room => sittings.is_empty()
    :planned(at, minutes_short) => {
      sittings == [Sitting { at, minutes: exam.minutes, lacking: minutes_short }]
        and planned.size == 1
        and term.lessons[at].date >= exam.date
    }
  }
}

// Half-taught topics and their prerequisites come first. `lacking` goes by the taught lessons.
fn filling_order(term: Term, lacking: [Int]) -> List<TopicId> {
  listed = term.teaching_order() catch _ { panic("the reader refuses circular prerequisites") }
  var first = Set<TopicId>()
  for id in listed.reversed() {
    if 0 < lacking[id] < term.topics[id].minutes { _ = first.add(id) }
    if first.has(id) { first.extend(term.topics[id].prerequisites) }
  }

  listed.filter(id => first.has(id)) + listed.filter(id => not first.has(id))
}

// Gives a topic all the time that it can use from the lesson at `from` on. Returns the lesson in
// which it ends, or none, with nothing changed, if it doesn't fit.
fn fill_in(edit term: Term, id: TopicId, lacking: Int, from: Size) -> Size? {
  var parts = List<(Size, Int)>(), left = lacking
  for at in from..term.lessons.size {
    lesson = term.lessons[at]
    if lesson.status != :open { continue }
    minutes = min(left, lesson.minutes - lesson.activities.sum(activity => Int(activity.minutes)))
    if minutes < min(left, term.shortest_part) { continue }
    parts.push((at, minutes))
    left -= minutes
    if left > 0 { continue }

    for (place, length) in parts {
      term.lessons[place].activities.push(Activity { work: :new(id), minutes: length })
    }

    return at
  }

  none
}

// The lessons as they'd be with the same tests, but with no reviews planned.
fn without_reviews(take term: Term) -> List<Lesson> {
  for edit lesson in term.lessons {
    if lesson.status == :open {
      lesson.activities.retain(activity => activity.work is :sit(_))
    }
  }

  lacking = Readiness.of(term, term.lessons).lacking
  var blocked = Set<TopicId>(), from: Size = 0
  for id in filling_order(term, lacking) {
    if term.topics[id].prerequisites.any(earlier => blocked.has(earlier)) {
      _ = blocked.add(id)
    } else if lacking[id] > 0 {
      if fill_in(edit term, id, lacking[id], from) is some(end) {
        from = end
      } else {
        _ = blocked.add(id)
      }
    }
  }

  term.lessons
}

fn costs_no_exam(term: Term, planned: Readiness) -> Bool {
  if term.exams.is_empty() { return true }

  best = Readiness.of(term, without_reviews(term))
  for id, exam in term.exams {
    if exam.covers.any(topic => planned.lacking[topic] > best.lacking[topic]) { return false }
    for index, sitting in planned.sittings[id] {
      least = best.sittings[id][index].lacking
      if any place in 0..least.size { sitting.lacking[place] > least[place] } { return false }
    }
  }

  true
}

pub fn broken_rule(
  old_file: TermFile,
  new_file: TermFile,
  left_out: [LeftOut],
  outcomes: [Outcome],
) -> Rule? {
  revised = new_file.term
  if not (keeps_text(old_file, new_file) and keeps_record(old_file.term, revised)) {
    return :record
  }

  if not revised.lessons.all(fits_its_time) { return :capacity }
  if not follows_prerequisites(revised) { return :prerequisites }

  var named = List.filled(revised.topics.size, List<LeftOut>())
  for each in left_out { named[each.topic].push(each) }
  for id, visits in visits_by_topic(revised) {
    if not is_well_spaced(revised, id, visits) { return :spacing }
    if not is_accounted_for(revised, id, visits, named[id]) { return :accounting }
  }

  readiness = Readiness.of(revised, revised.lessons)
  for id, sittings in readiness.sittings {
    if not is_exam_accounted_for(revised, id, sittings, outcomes[id]) { return :exams }
  }

  if not costs_no_exam(revised, readiness) { return :readiness }

  none
}
