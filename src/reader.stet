// Reads a term file. README.md describes the format.
import unicode
import ./fields { Line, Mistake }
import ./term { Lesson, Term, Topic }

// Finds a topic's position by its name, whatever the case.
type TopicNames { positions: Map<Text, Size> = Map() }

fn TopicNames.of(lines: [Line]) -> TopicNames {
  var names = TopicNames {}
  for line in lines {
    if line.keyword != "topic" { continue }
    name = line.fields[0]
    if names.find(name) is not none { fail line.mistake("there's already a topic \"{name}\"") }
    names.positions[unicode.name_key(name)] = names.positions.size
  }

  names
}

fn TopicNames.find(self, name: Str) -> Size? { @positions.get(unicode.name_key(name)) }

fn read_topic(line: Line) -> Topic {
  [name, length] = line.fields else fail line.mistake("expected \"topic NAME | 40 min\"")
  if name.is_empty() { fail line.mistake("the topic has no name") }
  Topic { name, minutes: line.minutes(length) }
}

fn read_lesson(line: Line) -> Lesson {
  [date, length] = line.fields else fail line.mistake("expected \"lesson 2027-01-31 | 50 min\"")
  Lesson { date: line.date(date), minutes: line.minutes(length) }
}

pub fn read_term(text: Str) -> Term {
  var lines = List<Line>()
  for index, line_text in text.lines() {
    if fields.split_line(index + 1, line_text) is some(line) { lines.push(line) }
  }

  _ = TopicNames.of(lines)
  var term = Term {}
  for line in lines {
    match line.keyword {
      "topic" => term.topics.push(read_topic(line))
      "lesson" => term.lessons.push(read_lesson(line))
      else => fail line.mistake("a line can't begin with \"{line.keyword}\"")
    }
  }

  term.lessons.sort_by(lesson => lesson.date)
  term
}
