// One whole run, from the file's contents to its new contents and the report.
import ./fields { Mistake }
import ./planner
import ./reader
import ./report
import ./writer

pub data Revision { file: Text, report: Text }

pub fn revise(contents: [u8]) -> Revision {
  text = contents.utf8() else fail Mistake { line_number: none, message: "save it as UTF-8 text" }
  term = reader.read_term(text)
  plan = planner.make_plan(term)
  Revision {
    file: writer.with_plan(text, term, plan.lessons),
    report: report.plan_text(term, plan),
  }
}
