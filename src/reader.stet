// Reads a term file. README.md describes the format.
import unicode
import ./fields { Line, Mistake }
import ./term { Days, Lesson, Term, Topic, TopicId }

const settings: List<Text> = ["gaps", "review-length", "shortest-part"]

// Finds a topic by its name, whatever the case.
type TopicNames { positions: Map<Text, TopicId> = Map() }

fn TopicNames.of(lines: [Line]) -> TopicNames {
  var names = TopicNames {}
  for line in lines {
    if line.keyword != "topic" { continue }
    name = line.fields[0]
    if names.find(name) is not none { fail line.mistake("there's already a topic \"{name}\"") }
    names.positions[unicode.name_key(name)] = names.positions.size
  }

  names
}

fn TopicNames.find(self, name: Str) -> TopicId? { @positions.get(unicode.name_key(name)) }

fn read_gaps(line: Line) -> List<Days> {
  var gaps = List<Days>()
  for word in line.only_field().trim_suffix("days").replace(",", " ").words() {
    gap = line.days(word)
    if gaps.last() is some(before) and gap <= before {
      fail line.mistake("gaps have to widen, but {gap} comes after {before}")
    }

    gaps.push(gap)
  }

  if gaps.is_empty() { fail line.mistake("expected \"gaps 2, 7, 14 days\"") }
  gaps
}

fn read_topic(line: Line, names: TopicNames) -> Topic {
  [name, length, ..] = line.fields else fail line.mistake("expected \"topic NAME | 40 min\"")
  if name.is_empty() { fail line.mistake("the topic has no name") }

  var topic = Topic { name, minutes: line.minutes(length) }
  for field in line.fields[2..] {
    some(("after", earlier)) =
      fields.cut_keyword(field) else fail line.mistake("expected \"after TOPIC\", not \"{field}\"")
    id = names.find(earlier) else fail line.mistake("there's no topic \"{earlier}\"")
    topic.prerequisites.push(id)
  }

  topic.prerequisites.sort()
  topic
}

fn refuse_circles(term: Term) {
  _ = term.teaching_order() catch circle {
    names = circle.nodes.map(id => "\"{term.topics[id].name}\"")
    chain = "{names.join(" after ")} after {names[0]}"
    fail Mistake { line_number: none, message: "prerequisites go round in a circle: {chain}" }
  }
}

fn read_lesson(line: Line) -> Lesson {
  [date, length] = line.fields else fail line.mistake("expected \"lesson 2027-01-31 | 50 min\"")
  Lesson { date: line.date(date), minutes: line.minutes(length) }
}

pub fn read_term(text: Str) -> Term {
  var lines = List<Line>()
  for index, line_text in text.lines() {
    if fields.split_line(index + 1, line_text) is some(line) { lines.push(line) }
  }

  names = TopicNames.of(lines)
  var term = Term {}, settings_seen = Set<Text>()
  for line in lines {
    if settings.has(line.keyword) and not settings_seen.add(line.keyword) {
      fail line.mistake("\"{line.keyword}\" is set twice")
    }

    match line.keyword {
      "gaps" => term.gaps = read_gaps(line)
      "review-length" => term.review_minutes = line.minutes(line.only_field())
      "shortest-part" => term.shortest_part = line.minutes(line.only_field())
      "topic" => term.topics.push(read_topic(line, names))
      "lesson" => term.lessons.push(read_lesson(line))
      else => fail line.mistake("a line can't begin with \"{line.keyword}\"")
    }
  }

  refuse_circles(term)
  term.lessons.sort_by(lesson => lesson.date)
  term
}
