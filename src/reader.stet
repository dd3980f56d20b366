// Reads a term file. README.md describes the format.
import ./fields { Line, Mistake, name_key }
import ./term {
  Activity, Days, Dropped, Exam, ExamId, Keyword, Lesson, Status, Term, Topic, TopicId, Work,
  is_in_order,
}

const settings: List<Text> = ["gaps", "leeway", "review-length", "shortest-part"]

// Finds a topic by its name, whatever the case.
type TopicNames { positions: Map<Text, TopicId> = Map() }

fn TopicNames.of(lines: [Line]) -> TopicNames {
  var names = TopicNames {}
  for line in lines {
    if line.keyword != "topic" { continue }
    name = line.fields[0]
    if names.find(name) is not none { fail line.mistake("there's already a topic \"{name}\"") }
    names.positions[name_key(name)] = names.positions.size
  }

  names
}

fn TopicNames.find(self, name: Str) -> TopicId? { @positions.get(name_key(name)) }

// Finds what an activity's line names.
type Names { topics: TopicNames, exams: Map<Text, ExamId> = Map() }

fn Names.of(topics: TopicNames, exams: [Exam]) -> Names {
  var names = Names { topics }
  for id, exam in exams { names.exams[name_key(exam.name)] = id }
  names
}

fn Names.work(self, keyword: Keyword, name: Str) -> Work? {
  match keyword {
    :new => :new(try @topics.find(name))
    :review => :review(try @topics.find(name))
    :sit => :sit(try @exams.get(name_key(name)))
  }
}

// The numbers in a setting such as "2, 7, 14 days", as they're written.
fn day_words(line: Line) -> List<Text> {
  field = line.only_field()
  numbers = field.strip_suffix("days") else field.trim_suffix("day")
  numbers.replace(",", " ").words().map(word => copy word)
}

fn read_gaps(line: Line) -> List<Days> {
  var gaps = List<Days>()
  for word in day_words(line) {
    gap = line.days(word)
    if gaps.last() is some(before) and gap <= before {
      fail line.mistake("gaps have to widen, but {gap} comes after {before}")
    }

    gaps.push(gap)
  }

  if gaps.is_empty() { fail line.mistake("expected \"gaps 2, 7, 14 days\"") }
  gaps
}

fn read_leeway(line: Line) -> Days {
  [word] = day_words(line) else fail line.mistake("expected \"leeway 3 days\"")
  line.days(word)
}

fn read_topic(line: Line, names: TopicNames) -> Topic {
  [name, length, ..] = line.fields else fail line.mistake("expected \"topic NAME | 40 min\"")
  if name.is_empty() { fail line.mistake("the topic has no name") }

  var topic = Topic { name, minutes: line.minutes(length) }
  for field in line.fields[2..] {
    some(("after", earlier)) =
      fields.cut_keyword(field) else fail line.mistake("expected \"after TOPIC\", not \"{field}\"")
    id = names.find(earlier) else fail line.mistake("there's no topic \"{earlier}\"")
    topic.prerequisites.push(id)
  }

  topic.prerequisites.sort()
  topic.prerequisites.dedup()
  topic
}

// `choices` are the fields after a test's length.
fn read_coverage(line: Line, choices: [Text], names: TopicNames) -> List<TopicId> {
  var covers = List<TopicId>(), is_all = false
  for field in choices {
    if field.lower_ascii() == "all topics" {
      is_all = true
    } else if fields.cut_keyword(field) is some(("covers", name)) {
      covers.push(names.find(name) else fail line.mistake("there's no topic \"{name}\""))
    } else {
      fail line.mistake("expected \"covers TOPIC\" or \"all topics\", not \"{field}\"")
    }
  }

  if is_all {
    if not covers.is_empty() { fail line.mistake("\"covers\" can't go with \"all topics\"") }
    return names.positions.values()
  }

  covers.sort()
  covers.dedup()
  covers
}

fn read_exam(line: Line, names: TopicNames) -> Exam {
  [name, date, length, ..] =
    line.fields else fail line.mistake("expected \"test NAME | 2027-01-31 | 30 min\"")
  if name.is_empty() { fail line.mistake("the test has no name") }
  if names.find(name) is not none { fail line.mistake("there's already a topic \"{name}\"") }

  Exam {
    name,
    date: line.date(date),
    minutes: line.minutes(length),
    covers: read_coverage(line, line.fields[3..], names),
  }
}

fn read_exams(lines: [Line], names: TopicNames) -> List<Exam> {
  var exams = List<Exam>(), seen = Set<Text>()
  for line in lines {
    if line.keyword != "test" { continue }
    exam = read_exam(line, names)
    if not seen.add(name_key(exam.name)) {
      fail line.mistake("there's already a test \"{exam.name}\"")
    }

    exams.push(exam)
  }

  exams.sort_by(exam => exam.date.day_number())
  exams
}

fn refuse_circles(term: Term) {
  _ = term.teaching_order() catch circle {
    names = circle.nodes.map(id => "\"{term.topics[id].name}\"")
    chain = "{names.join(" after ")} after {names[0]}"
    fail Mistake { line_number: none, message: "prerequisites go round in a circle: {chain}" }
  }
}

fn read_status(line: Line) -> Status {
  mark = line.fields[2..].join(" | ")
  match mark.lower_ascii() {
    "" => :open
    "taught" => :taught
    "canceled" | "cancelled" => :canceled
    else => fail line.mistake("expected \"taught\" or \"canceled\", not \"{mark}\"")
  }
}

fn read_lesson(line: Line) -> Lesson {
  [date, length, ..] = line.fields else fail line.mistake("expected \"lesson 2027-01-31 | 50 min\"")
  Lesson {
    date: line.date(date),
    minutes: line.minutes(length),
    status: read_status(line),
    line_number: line.number,
  }
}

// Adds a "new", "review" or "sit" line to the latest lesson.
fn read_activity(edit term: Term, keyword: Keyword, line: Line, names: Names) {
  edit lesson = term.lessons[term.lessons.size - 1]
  noun = keyword.kind.noun
  [name, length] =
    line.fields else fail line.mistake("expected \"{keyword} {noun.upper_ascii()} | 10 min\"")
  minutes = line.minutes(length)
  if lesson.status != :taught { _ = term.plan_lines.add(line.number) }
  if names.work(keyword, name) is some(work) {
    lesson.activities.push(Activity { work, minutes })
  } else if lesson.status == :taught {
    verb = if keyword == :sit { "sat" } else { "taught" }
    fail line.mistake("\"{name}\" was {verb}, but there's no such {noun}; was it renamed?")
  } else {
    term.dropped.get_or_insert(lesson.line_number, []).push(Dropped { kind: keyword.kind, name })
  }
}

// A plan can't go into the past, and what happened in such a lesson isn't ours to guess.
fn refuse_unmarked_past(lessons: [Lesson]) {
  latest = lessons.find_last_where(lesson => lesson.status == :taught) else return
  unmarked = lessons[..latest].first_where(lesson => lesson.status == :open) else return
  fail Mistake {
    line_number: unmarked.line_number,
    message: "mark this lesson taught or canceled, since a later one ({lessons[latest].date}) is taught",
  }
}

// A blank line, a comment at the margin or a lesson that's commented out ends a lesson's list.
// Otherwise, commenting out a lesson's line would hand its topics to the lesson before.
fn read_lines(text: Str) -> List<Line> {
  var lines = List<Line>(), is_under_lesson = false
  for index, line_text in text.lines() {
    if fields.has_inner_break(line_text) {
      fail Mistake {
        line_number: index + 1,
        message: "this line has an unusual line break in it; save the file with LF or CRLF line endings",
      }
    }

    if fields.is_indented_comment(line_text) and not fields.is_commented_out_lesson(line_text) {
      continue
    }

    line = fields.split_line(index + 1, line_text) else {
      is_under_lesson = false
      continue
    }

    if Keyword.from_name(line.keyword) is none {
      is_under_lesson = line.keyword == "lesson"
    } else if not is_under_lesson {
      fail line.mistake("a \"{line.keyword}\" line has to be right under its lesson")
    }

    lines.push(line)
  }

  lines
}

pub fn read_term(text: Str) -> Term {
  claim if succeeds { is_in_order(result.lessons) }

  lines = read_lines(text)
  topic_names = TopicNames.of(lines)
  exams = read_exams(lines, topic_names)
  names = Names.of(topic_names, exams)
  var term = Term { exams }, settings_seen = Set<Text>()
  for line in lines {
    if settings.has(line.keyword) and not settings_seen.add(line.keyword) {
      fail line.mistake("\"{line.keyword}\" is set twice")
    }

    match line.keyword {
      "gaps" => term.gaps = read_gaps(line)
      "leeway" => term.leeway = read_leeway(line)
      "review-length" => term.review_minutes = line.minutes(line.only_field())
      "shortest-part" => term.shortest_part = line.minutes(line.only_field())
      "topic" => term.topics.push(read_topic(line, names.topics))
      "test" => {}  // These are read first, since a lesson may name one that's listed later.
      "lesson" => term.lessons.push(read_lesson(line))
      word if Keyword.from_name(word) is some(keyword) =>
        read_activity(edit term, keyword, line, names)
      else => fail line.mistake("a line can't begin with \"{line.keyword}\"")
    }
  }

  refuse_circles(term)
  term.lessons.sort_by(lesson => lesson.date.day_number())
  refuse_unmarked_past(term.lessons)
  term
}
