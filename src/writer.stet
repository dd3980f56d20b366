// Writes a plan into the teacher's own file. It replaces the "new", "review" and "sit" lines under
// lessons that haven't been taught, and copies every other line as it is.
import ./fields
import ./term { Keyword, Lesson, Term, Work }

// Each line with its ending, which the last one may lack.
fn lines_with_endings(text: Str) -> List<Text> {
  var lines = text.split('\n').map(line => "{line}\n")
  _ = lines[lines.size - 1].pop()
  lines
}

fn work_text(term: Term, work: Work) -> Text {
  match work {
    :new(id) => "new {term.topics[id].name}"
    :review(id) => "review {term.topics[id].name}"
    :sit(id) => "sit {term.exams[id].name}"
  }
}

// `lessons` have to come from reading `text`, since they're found by their line numbers.
pub fn with_plan(text: Str, term: Term, lessons: [Lesson]) -> Text {
  newline = if text.contains("\r\n") { "\r\n" } else { "\n" }
  lesson_at_line = Map.of(lessons, lesson => (lesson.line_number, lesson))
  var output = "", is_replacing = false
  for index, source in lines_with_endings(text) {
    number = index + 1
    is_activity = fields.split_line(number, source) is some(line)
      and Keyword.from_name(line.keyword) is not none
    if not (is_activity and is_replacing) { output.add(source) }

    lesson = lesson_at_line.get(number) else continue
    is_replacing = lesson.status != :taught
    if not is_replacing { continue }

    for activity in lesson.activities {
      if not output.ends_with("\n") { output.add(newline) }
      output.add("  {work_text(term, activity.work)} | {activity.minutes} min{newline}")
    }
  }

  output
}
