// Writes a plan into the teacher's own file. It replaces the "new", "review" and "sit" lines under
// lessons that haven't been taught, and copies every other line as it is.
import ./fields
import ./term { Activity, Keyword, Lesson, Term }

// Each line with its ending, which the last one may lack.
fn lines_with_endings(text: Str) -> List<Text> {
  var lines = text.split('\n').map(line => "{line}\n")
  _ = lines[lines.size - 1].pop()
  lines
}

fn activity_line(term: Term, activity: Activity, newline: Str) -> Text {
  name = term.name_of(activity.work.subject())
  "  {activity.work.keyword()} {name} | {activity.minutes} min{newline}"
}

// `term` has to come from reading `text`, since its lessons are found by their line numbers.
// A lesson's plan that's unchanged replaces the old one line for line, so that comments keep their
// places in it. Any other goes right under the lesson's own line.
pub fn with_plan(text: Str, term: Term, planned: [Lesson]) -> Text {
  newline = if text.contains("\r\n") { "\r\n" } else { "\n" }
  var lesson_at_line = Map<Int, Size>()
  for at, lesson in term.lessons { lesson_at_line[lesson.line_number] = at }

  var output = "", is_replacing = false, in_place = Deque<Activity>()
  for index, source in lines_with_endings(text) {
    number = index + 1
    is_activity = fields.split_line(number, source) is some(line)
      and Keyword.from_name(line.keyword) is not none
    if not (is_activity and is_replacing) {
      output.add(source)
    } else if in_place.pop_front() is some(activity) {
      output.add(activity_line(term, activity, newline))
    }

    at = lesson_at_line.get(number) else continue
    is_replacing = planned[at].status != :taught
    if not is_replacing { continue }

    is_unchanged = term.is_unchanged_at(at, planned[at])
    for activity in planned[at].activities {
      if is_unchanged {
        in_place.push_back(activity)
      } else {
        if not output.ends_with("\n") { output.add(newline) }
        output.add(activity_line(term, activity, newline))
      }
    }
  }

  output
}
