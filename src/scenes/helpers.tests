// Helpers for scenes, which are tests that run the real main on a simulated machine.
import server/scenarios { CommandResult, read_file, read_file_bytes, run_command, write_file }
import ../main
import ../reader

pub const small_term = "topic A | 30\nlesson 2027-01-11 | 50\n"

// Plays a scene on a machine whose term.txt holds this text. The other helpers work inside it.
pub fn with_term(text: Str, scene: fn()) {
  scenarios.run(main.main, autostart: false, files: [("term.txt", text)], scene)
}

// Changes the file as a teacher would in an editor.
pub fn edit_term(from: Str, to: Str) {
  text = read_file("term.txt") else panic("the term file is there")
  expect text.contains(from)
  write_file("term.txt", text.replace(from, to))
}

// All that a run prints, which has to succeed.
pub fn printed_plan() -> Text {
  run = run_command("term.txt")
  expect (run.exit_code, run.stderr) == (0, "")
  run.stdout
}

// The rest of the report: any notes, what moved, and what doesn't fit.
pub fn printed_after_lessons() -> Text { copy (printed_plan().cut_text("\n\n").1 else "") }

// What the file lists under each lesson, in brief.
pub fn saved_plan() -> List<Text> {
  term = reader.read_term(read_file("term.txt") else panic("the term file is there"))
  term.lessons.map(lesson => {
    lesson.activities
      .map(it => match it.work {
        :new(id) => "new {term.topics[id].name} {it.minutes}"
        :review(id) => "review {term.topics[id].name} {it.minutes}"
        :sit(id) => "sit {term.exams[id].name} {it.minutes}"
      })
      .join(", ")
  })
}

// A run exits with 1, prints only this message, and leaves every byte of the file as it was.
pub fn expect_refused(message: Str) {
  before = read_file_bytes("term.txt")
  expect run_command("term.txt") == CommandResult { exit_code: 1, stderr: "sequencer: {message}\n" }
  expect read_file_bytes("term.txt") == before
}
