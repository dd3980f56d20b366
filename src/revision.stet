// One whole run, from the file's contents to its new contents and the report.
import ./audit { TermFile }
import ./fields { Mistake }
import ./planner
import ./reader
import ./report
import ./writer

pub data Revision { file: Text, report: Text }

pub fn revise(contents: [u8]) -> Revision {
  // No file comes out of here unless it has passed the audit.
  claim if succeeds {
    any audit.broken_rule(was, now, _, _) returned none {
      was.text.bytes == contents and now.text == result.file
    }
  }

  text = contents.utf8() else fail Mistake { line_number: none, message: "save it as UTF-8 text" }
  term = reader.read_term(text)
  plan = planner.make_plan(term)
  file = writer.with_plan(text, term, plan.lessons)

  // Auditing what the next run will read covers the writer as well as the planner.
  revised = reader.read_term(file) catch e { panic("the new plan can't be read: {e.message}") }
  (old_file, new_file) = (TermFile { text, term }, TermFile { text: file, term: revised })
  if audit.broken_rule(old_file, new_file, plan.left_out, plan.outcomes) is some(rule) {
    panic("the new plan {rule.broken}")
  }

  Revision { file, report: report.plan_text(term, plan) }
}
