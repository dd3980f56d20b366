// Checks a finished plan against the rules in NOTES.md. It shares no logic with the planner or
// the writer, so that one slip can't fool both.
import ./planner { LeftOut }
import ./term { Activity, Lesson, Term, TopicId }

pub table Rule  | broken: Str {
  record        | "changes a taught lesson, or something else that the teacher wrote"
  capacity      | "gives a lesson more than it has time for"
  prerequisites | "teaches a topic before its prerequisites"
  spacing       | "has a review that's too soon, or that wasn't asked for"
  accounting    | "loses a topic or a review without saying so, or names one wrongly"
}

// A file, and what the reader made of it.
pub data TermFile { text: Str, term: Term }

// Every byte but the lines that were read as a plan.
fn teachers_text(file: TermFile) -> Text {
  lines = file.text.split('\n').list()
  var kept = ""
  for index, line in lines {
    if file.term.plan_lines.has(index + 1) { continue }
    kept.add(line)
    if index + 1 < lines.size { kept.add("\n") }
  }

  kept
}

fn keeps_text(given: TermFile, revised: TermFile) -> Bool {
  kept = teachers_text(revised)
  added = kept.strip_prefix(teachers_text(given)) else return false

  // A last line needs an ending before a plan can follow it.
  added == "" or (not given.text.ends_with("\n") and (added == "\n" or added == "\r\n"))
}

fn keeps_lesson(given: Lesson, revised: Lesson) -> Bool {
  (given.date, given.minutes, given.status) == (revised.date, revised.minutes, revised.status)
    and (given.status != :taught or given.activities == revised.activities)
}

fn keeps_record(given: Term, revised: Term) -> Bool {
  (given.gaps, given.review_minutes, given.shortest_part, given.topics)
      == (revised.gaps, revised.review_minutes, revised.shortest_part, revised.topics)
    and given.exams == revised.exams
    and given.lessons.size == revised.lessons.size
    and every at in 0..given.lessons.size { keeps_lesson(given.lessons[at], revised.lessons[at]) }
}

fn fits_its_time(lesson: Lesson) -> Bool {
  match lesson.status {
    :taught => true
    :canceled => lesson.activities.is_empty()
    :open => lesson.activities.sum(activity => Int(activity.minutes)) <= lesson.minutes
  }
}

fn follows_prerequisites(term: Term) -> Bool {
  var owed = term.topics.map(topic => Int(topic.minutes))
  for lesson in term.lessons {
    for activity in lesson.activities {
      :new(id) = activity.work else continue
      is_early = term.topics[id].prerequisites.any(earlier => owed[earlier] > 0)
      if is_early and lesson.status != :taught { return false }
      owed[id] -= activity.minutes
    }
  }

  true
}

data Visit { day: Int, is_planned: Bool, activity: Activity }

// Leaves out a taught review on the same day as the visit before, since that doesn't count.
fn visits_by_topic(term: Term) -> List<List<Visit>> {
  var topics = List.filled(term.topics.size, List<Visit>())
  for lesson in term.lessons {
    for activity in lesson.activities {
      id = activity.topic() else continue
      (day, is_planned) = (lesson.date.day_number(), lesson.status != :taught)
      is_repeat = topics[id].last() is some(last) and last.day == day
      if is_repeat and activity.work is :review(_) and not is_planned { continue }
      topics[id].push(Visit { day, is_planned, activity })
    }
  }

  topics
}

fn teaching_minutes(visits: [Visit]) -> Int {
  visits.sum(visit => if visit.activity.work is :new(_) { Int(visit.activity.minutes) } else { 0 })
}

// The position of the visit that reviews are spaced from, if the topic is ever taught in full.
fn last_teaching(term: Term, id: TopicId, visits: [Visit]) -> Size? {
  if teaching_minutes(visits) < term.topics[id].minutes { return none }
  visits.find_last_where(visit => visit.activity.work is :new(_))
}

fn is_well_spaced(term: Term, id: TopicId, visits: [Visit]) -> Bool {
  for at, visit in visits {
    if not visit.is_planned or visit.activity.work is not :review(_) { continue }
    start = last_teaching(term, id, visits) else return false
    wanted = term.gaps.get(at - start - 1) else return false
    gap = visit.day - visits[at - 1].day
    if gap < wanted or visit.activity.minutes != term.review_minutes { return false }
    if at - 1 > start and gap <= visits[at - 1].day - visits[at - 2].day { return false }
  }

  true
}

// `named` is what the report says is left out of this topic.
fn is_accounted_for(term: Term, id: TopicId, visits: [Visit], named: [LeftOut]) -> Bool {
  first_reviews_named = named.map(each => match each.reason {
    :term_ends(due) | :lessons_full(due) | :exams_need_time(due) => due.number
    :waits_for(_) | :no_time(_, _, _) | :only_scraps(_, _, _) => 0  // the topic itself
  })

  start = last_teaching(term, id, visits)
    else return first_reviews_named == [0] and not visits.any(visit => visit.is_planned)
  if visits[start].is_planned and teaching_minutes(visits) != term.topics[id].minutes {
    return false
  }

  reviews = visits.size - start - 1
  if reviews < term.gaps.size { first_reviews_named == [reviews + 1] } else { named.is_empty() }
}

pub fn broken_rule(old_file: TermFile, new_file: TermFile, left_out: [LeftOut]) -> Rule? {
  revised = new_file.term
  if not (keeps_text(old_file, new_file) and keeps_record(old_file.term, revised)) {
    return :record
  }

  if not revised.lessons.all(fits_its_time) { return :capacity }
  if not follows_prerequisites(revised) { return :prerequisites }

  var named = List.filled(revised.topics.size, List<LeftOut>())
  for each in left_out { named[each.topic].push(each) }
  for id, visits in visits_by_topic(revised) {
    if not is_well_spaced(revised, id, visits) { return :spacing }
    if not is_accounted_for(revised, id, visits, named[id]) { return :accounting }
  }

  none
}
