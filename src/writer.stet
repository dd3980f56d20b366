// Writes a plan into the teacher's own file. It replaces the "new", "review" and "sit" lines under
// lessons that haven't been taught, and copies every other line as it is.
import ./fields
import ./term { Activity, Keyword, Lesson, Term }

// Each line with its ending, which the last one may lack.
fn lines_with_endings(text: Str) -> List<Text> {
  var lines = text.split('\n').map(line => "{line}\n")
  _ = lines[lines.size - 1].pop()
  lines
}

fn activity_line(term: Term, activity: Activity, newline: Str) -> Text {
  name = term.name_of(activity.work.subject())
  "  {activity.work.keyword()} {name} | {activity.minutes} min{newline}"
}

// This doesn't go by `Term.plan_lines`, since the audit does, and one slip would then fool both.
fn is_activity_line(text: Str) -> Bool {
  fields.cut_keyword(text) is some((word, _)) and Keyword.from_name(word) is not none
}

// Replaces the old plan line for line, so that comments keep their places in it.
fn write_in_place(edit output: Text, section: [Text], plan: [Text]) {
  var replaced = 0
  for line in section {
    if is_activity_line(line) {
      output.add(plan[replaced])
      replaced += 1
    } else {
      output.add(line)
    }
  }
}

// Puts the new plan right under the lesson's own line, so that any comments come below it.
fn write_on_top(edit output: Text, section: [Text], plan: [Text], newline: Str) {
  output.add(section[0])
  if not plan.is_empty() and not output.ends_with("\n") { output.add(newline) }
  for line in plan { output.add(line) }
  for line in section[1..] {
    if not is_activity_line(line) { output.add(line) }
  }
}

// `term` has to come from reading `text`, since its lessons are found by their line numbers.
// A lesson's section of the file runs from its own line up to the next lesson's.
pub fn with_plan(text: Str, term: Term, planned: [Lesson]) -> Text {
  newline = if text.contains("\r\n") { "\r\n" } else { "\n" }
  lines = lines_with_endings(text)
  file_order = List.filled_by(planned.size, at => at).sorted_by(at => term.lessons[at].line_number)
  starts = file_order.map(at => term.lessons[at].line_number - 1) + [lines.size]

  var output = lines[..starts[0]].join("")
  for place, at in file_order {
    section = lines[starts[place]..starts[place + 1]]
    if planned[at].status == :taught {
      output.add(section.join(""))
      continue
    }

    plan = planned[at].activities.map(activity => activity_line(term, activity, newline))
    if term.is_unchanged_at(at, planned[at]) {
      write_in_place(edit output, section, plan)
    } else {
      write_on_top(edit output, section, plan, newline)
    }
  }

  output
}
