// These tests run the real main on a simulated machine.
import server/scenarios { CommandResult, run_command }

fn with_term(text: Str, scene: fn()) {
  scenarios.run(main, autostart: false, files: [("term.txt", text)], scene)
}

test "lists the lessons, and tells apart those on one day" with scenarios {
  with_term("lesson 2027-01-11 | 50\nlesson 2027-01-11 | 30\n", () => {
    expect run_command("term.txt").stdout == "Mon 2027-01-11  50 min\nMon 2027-01-11 #2  30 min\n"
  })
}

test "a mistake in the file exits with 1, and a missing file with 2" with scenarios {
  with_term("\ntopic | 5\n", () => {
    expect run_command("term.txt")
      == CommandResult { exit_code: 1, stderr: "sequencer: term.txt:2: the topic has no name\n" }
    expect run_command("x")
      == CommandResult { exit_code: 2, stderr: "sequencer: \"x\": no such file or folder\n" }
  })
}
